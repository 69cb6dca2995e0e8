// What a sender can't learn from its replies.
part of state

// **Secrecy.** Anyone may report, and so learn whether a crash is known and which group it lands
// in. Neither depends on any group's or variant's fix, status, count or releases, or on a variant's
// examples or outline.
pub fn hides_details(
  take one: State,
  take another: State,
  crash: Crash,
  now: Moment,
  has_room: Bool,
) -> Bool fails nothing {
  claim if differ_only_in_details(old one, old another) { result }

  prove if differ_only_in_details(one, another)
      and one.group_for(crash) returns _
      and another.group_for(crash) returns _ {
    one.group_for(crash) == another.group_for(crash)
  } by {
    choices_agree(one, another, crash)
  }

  // allow(lost-edit): they're only there to be compared.
  one.has_variant(crash) == another.has_variant(crash)
    and one.record(crash, now, has_room) == another.record(crash, now, has_room)
}

// This names all that a reply may depend on.
spec fn differ_only_in_details(a: State, b: State) -> Bool {
  identical(a.clues, b.clues)
    and identical(a.group_rules, b.group_rules)
    and a.groups_made == b.groups_made
    and every id: VariantId {
      a.variants.row(id)?.group == b.variants.row(id)?.group
        and a.variants.row(id)?.signature == b.variants.row(id)?.signature
        and a.variants.row(id)?.shape == b.variants.row(id)?.shape
    }
}

proof fn choices_agree(a: State, b: State, crash: Crash) {
  require differ_only_in_details(a, b)
  claim if a.group_for(crash) returns in_a and b.group_for(crash) returns in_b { in_a == in_b }

  relatives_agree(a, b, crash)
  guesses_agree(a, b, crash.clue)
}

proof fn relatives_agree(a: State, b: State, crash: Crash) {
  require differ_only_in_details(a, b)
  claim if a.group_of_relative(crash) returns in_a and b.group_of_relative(crash) returns in_b {
    in_a == in_b
  }
}

proof fn guesses_agree(a: State, b: State, clue: Clue) {
  require differ_only_in_details(a, b)
  claim if a.guess_group(clue) returns in_a and b.guess_group(clue) returns in_b { in_a == in_b }
}
