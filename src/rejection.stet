// Why a request was refused. The client is sent the case's name.
pub type Rejection =
  | unknown_command  // There's no such command.
  | bad_request      // The command's arguments are wrong.
  | too_large        // The request is over a limit on its size.
  | bad_report       // The report isn't JSON, or one of its fields is wrong.
  | try_later        // The server is short of something, and nothing was saved.
  | maybe_saved      // The disk failed, and the change may or may not have been saved.
