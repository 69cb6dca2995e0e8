// FIX and UNFIX, and the rule that gives a group its status.
part of state

pub fn State.mark_fixed(edit self, id: GroupId, fix: Version) {
  // **Fixing.** Any group can be marked fixed in any release, and nothing else changes.
  claim succeeds == old @groups.has(id)
  claim if succeeds { @groups.row(id)?.status == Status.fixed(fix) }
  claim @differs_only_in_status(old self, id)

  // Each of its variants gets the fix, and none of their reports so far can reopen it.
  claim if (old self).is_consistent() {
    every variant: VariantId {
      if is_in(@variants, variant, id) { @standing(variant) == Standing { fix } }
    }
  }

  claim if (old self).is_consistent() { @is_consistent() }

  if not @groups.update(id, group => group.mark_fixed(fix)) { fail Rejection.no_such_group }
}

pub fn State.mark_open(edit self, id: GroupId) {
  // **Unfixing.** Any group can be made open, which forgets its fix, and nothing else changes.
  claim succeeds == old @groups.has(id)
  claim if succeeds { @groups.row(id)?.status == Status.open }
  claim @differs_only_in_status(old self, id)

  // Each of its variants loses its fix, and all of their reports count again.
  claim if (old self).is_consistent() {
    every variant: VariantId {
      if is_in(@variants, variant, id) {
        @standing(variant) == Standing { newest: @variants.row(variant)?.seen.newest }
      }
    }
  }

  claim if (old self).is_consistent() { @is_consistent() }

  if not @groups.update(id, group => group.mark_open()) { fail Rejection.no_such_group }
}

spec fn State.differs_only_in_status(self, before: State, id: GroupId) -> Bool {
  identical(self, State { ..before, groups: @groups })
    and @groups.differs_only_at(before.groups, id)
    and @groups.row(id)?.reports == before.groups.row(id)?.reports
    and @groups.row(id)?.seen == before.groups.row(id)?.seen
}

// ## The rule, in the terms that the claims use

// A variant's fix, and its reports since.
spec fn State.standing(self, id: VariantId) -> Standing? {
  variant = try @variants.row(id)
  variant.standing_under((try @groups.row(variant.group)).mark)
}

spec fn State.keeps_standings(self, before: State) -> Bool {
  every id: VariantId {
    if before.standing(id) is not none { @standing(id) == before.standing(id) }
  }
}

// Whether every variant has a group, and every group follows from its variants.
spec fn State.is_consistent(self) -> Bool {
  (every id: VariantId {
    if @variants.row(id) is some(variant) { @groups.row(variant.group) is not none }
  })
    and every id: GroupId {
      if @groups.row(id) is some(group) { follows(group, id, @variants) }
    }
}

spec fn follows(group: Group, id: GroupId, table: Variants) -> Bool {
  opaque
  is_borne_out(group, id, table) and every member: VariantId {
    if table.row(member) is some(variant) and variant.group == id { covers(group, variant) }
  }
}

// The group misses nothing of this variant's: no later fix, newer release or report that reopens
// it.
spec fn covers(group: Group, variant: Variant) -> Bool {
  standing = variant.standing_under(group.mark)
  not fixes.is_earlier(group.status.fix(), standing.fix)
    and not (group.status is :fixed(fix) and standing.is_live_in(fix))
    and not group.seen.newest.is_older_than(variant.seen.newest)
    and standing.fits(variant.seen.newest)
    and variant.standing.mark <= group.mark.number
}

// The group's fix and newest release are some variant's, and if it's reopened, one has come back.
spec fn is_borne_out(group: Group, id: GroupId, table: Variants) -> Bool {
  (any member: VariantId {
    is_in(table, member, id) and standing_in(table, member, group.mark).fix == group.status.fix()
  })
    and (any member: VariantId {
      is_in(table, member, id) and was_seen_since(table, member, group.seen.newest)
    })
    and if group.status is :reopened(fix) { has_live_variant(table, id, group.mark, fix) }
}

// Whether the group is gone if it has no variants, and otherwise follows from them.
spec fn is_rebuilt(row: Group?, mark: Mark, id: GroupId, table: Variants) -> Bool {
  group = row else return not has_members(table, id)
  has_members(table, id)
    and group.mark == mark
    and if are_readable(table, id, mark) { follows(group, id, table) }
}

// The part of `covers` that doesn't depend on the group's status or releases.
spec fn are_readable(table: Variants, id: GroupId, mark: Mark) -> Bool {
  every member: VariantId {
    if table.row(member) is some(variant) and variant.group == id {
      variant.standing_under(mark).fits(variant.seen.newest)
        and variant.standing.mark <= mark.number
    }
  }
}

spec fn has_live_variant(table: Variants, id: GroupId, mark: Mark, fix: Version) -> Bool {
  any member: VariantId {
    is_in(table, member, id) and standing_in(table, member, mark).is_live_in(fix)
  }
}

spec fn standing_in(table: Variants, id: VariantId, mark: Mark) -> Standing {
  variant = table.row(id) else return Standing {}
  variant.standing_under(mark)
}

pub proof fn new_state_is_consistent() { claim State {}.is_consistent() }

// **The rule.** A group has the latest fix among its variants, and is open if they have none. It's
// reopened exactly when one of them has been reported from that release or a newer one since its
// own FIX, or at any time if it has none.
pub proof fn status_follows_the_rule(state: State, id: GroupId, status: Status) {
  require state.is_consistent(), state.groups.row(id)?.status == status

  claim any member: VariantId {
    is_in(state.variants, member, id)
      and state.standing(member) is some(own)
      and own.fix == status.fix()
  }

  claim every member: VariantId {
    if is_in(state.variants, member, id)
        and state.standing(member) is some(own)
        and own.fix is some(fix) {
      status.fix() is some(latest) and not latest.is_older_than(fix)
    }
  }

  claim (status is :reopened(_))
    == (status.fix() is some(fix) and any member: VariantId {
      is_in(state.variants, member, id)
        and state.standing(member) is some(own)
        and if own.fix is none {
          was_seen_since(state.variants, member, fix)
        } else {
          own.is_live_in(fix)
        }
    })
}

// **Undoing.** A split that undoes the merge just before it succeeds, and gives both bugs back the
// statuses and fixes that they had.
pub fn split_undoes_merge(before: State, from: GroupId, into: GroupId) -> Bool fails nothing {
  claim if before.is_consistent() { result }

  var state = copy before
  members = Set.of(before.variants_of(from).keys())
  prove every id: VariantId { members.has(id) == is_in(before.variants, id, from) }

  // allow(lost-edit): it's only there to be compared.
  state.merge(from, into) catch _ { return true }
  prove if before.is_consistent() {
    any id: VariantId { is_in(before.variants, id, from) }
  }

  prove if before.is_consistent() {
    any id: VariantId { is_in(before.variants, id, into) }
  }

  prove if before.is_consistent() { not members.is_empty() }
  part = state.split(into, members) catch _ { return false }
  proof same_variants_give_same_status(before, from, state, part)
  proof same_variants_give_same_status(before, into, state, into)
  state.groups.get(part)?.status == before.groups.get(from)?.status
    and state.groups.get(into)?.status == before.groups.get(into)?.status
}
