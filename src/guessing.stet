// Guesses the group of a crash that has no relative and no rule, from the clues of known variants.
part of state

fn State.guess_group(self, clue: Clue) -> GroupId? {
  claim if result is some(group) { @has_clue_in(group, clue) }

  match clue {
    :plain(trail) => @group_continued_by(trail)
    :recursive(stem) => {
      if @oldest_beginning_with(stem) is some(id) {
        @group_of(id)
      } else {
        @group_continued_by(stem)
      }
    }
    :overflow(cycle) => @group_of(try @oldest_with_cycle(cycle))
  }
}

// The searches of the clues read nothing else, which is how `hides_details` knows that they agree.
fn State.oldest_beginning_with(self, stem: Trail) -> VariantId? {
  claim if result is some(id) {
    @clues.row(id) is some(saved) and saved.fits(:recursive(stem))
  }

  @clues.all_by(it => it.trail).with_prefix(stem).keys().min()
}

fn State.oldest_with_cycle(self, cycle: Digest) -> VariantId? {
  claim if result is some(id) { @clues.row(id) == Clue.overflow(cycle) }

  @clues.all_with_key(it => it.cycle, cycle).limit(1).keys().first()
}

// Returns the group of a stem that this trail is the first to continue. Otherwise one cut stack
// would gather the crashes of all its callers.
fn State.group_continued_by(self, trail: Trail) -> GroupId? {
  claim if result is some(group) { @has_clue_in(group, :plain(trail)) }

  @first_group_with_no_plain(@variants_continued_by(trail))
}

fn State.variants_continued_by(self, trail: Trail) -> List<VariantId> {
  claim every id in result {
    @clues.row(id) is some(:recursive(stem)) and trail.starts_with(stem)
  }

  // Whatever sorts between a stem and this trail has continued the stem already.
  nearest = @clues.all_by(it => it.trail).through(trail).reversed().limit(1).values()
  clue = nearest.first() else return []
  stem = clue.trail() else return []
  if not trail.starts_with(stem) { return [] }
  is_continued = @clues.all_by(it => it.trail).with_prefix(stem).after(stem).limit(1).count() > 0
  if is_continued { return [] }

  cut = @clues.all_with_key(it => it.trail, stem).keys().filter(id => not @is_plain(id))
  prove every id in cut { @clues.row(id) == Clue.recursive(stem) }
  cut
}

// Splits may have spread a stem's variants over several groups. Stacks that show no recursion stay
// apart, so a longer one takes the first group that has none.
fn State.first_group_with_no_plain(self, cut: [VariantId]) -> GroupId? {
  claim if result is some(group) {
    any at in 0..cut.size {
      is_in(@variants, cut[at], group) and not @holds_plain(group) and @are_beside_plain(cut[..at])
    }
  } else {
    @are_beside_plain(cut)
  }

  var tried = Set<GroupId>()
  for at, id in cut {
    invariant @are_beside_plain(cut[..at])
    invariant every group in tried { @holds_plain(group) }

    group = @group_of(id)
    if tried.add(group) and not @has_plain_variant(group) { return group }
  }

  none
}

fn State.has_plain_variant(self, group: GroupId) -> Bool {
  claim result == @holds_plain(group)

  members = @variants_of(group).keys()
  prove every id: VariantId { members.has(id) == is_in(@variants, id, group) }
  members.any(id => @is_plain(id))
}

fn State.is_plain(self, id: VariantId) -> Bool {
  @clues.read(id, clue => clue is :plain(_)) == true
}

// ## Terms for the claims

spec fn State.has_clue_in(self, group: GroupId, clue: Clue) -> Bool {
  any id: VariantId {
    is_in(@variants, id, group) and @clues.row(id) is some(saved) and saved.fits(clue)
  }
}

spec fn State.holds_plain(self, group: GroupId) -> Bool {
  any id: VariantId {
    is_in(@variants, id, group) and @clues.row(id) is some(:plain(_))
  }
}

spec fn State.are_beside_plain(self, ids: [VariantId]) -> Bool {
  every id in ids {
    @variants.row(id) is some(variant) and @holds_plain(variant.group)
  }
}
