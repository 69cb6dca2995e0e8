// Why a request was refused. The client is sent the case's name.
pub type Rejection =
  | unknown_command  // There's no such command.
  | bad_request      // The command's arguments are wrong.
  | too_large        // The request is over a limit on its size.
  | bad_report       // The report isn't JSON, or one of its fields is wrong.
  | bad_rule         // The pattern isn't JSON, or one of its fields is wrong.
  | bad_token        // The token isn't any developer's.
  | not_signed_in    // The command is for developers, and the connection hasn't sent AUTH.
  | no_such_group    // There never was such a group, or a merge or a rule has emptied it.
  | same_group       // A group can't be merged into itself.
  | not_in_group     // A variant to be split off isn't in that group.
  | empty_part       // A split has to leave a variant on each side.
  | no_such_rule     // There never was such a rule, or it has been removed.
  | too_many_rules   // There are already 500 rules.
  | over_quota       // The sender's address has reported too many new crashes in the last hour.
  | try_later        // The server is short of something, and nothing was saved.
  | maybe_saved      // The disk failed, and the change may or may not have been saved.
