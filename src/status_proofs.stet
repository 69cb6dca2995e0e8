// Lemmas which show that each change leaves every group following from its variants.
part of state

proof fn other_groups_follow(
  before: Variants,
  after: Variants,
  groups: Groups,
  one: GroupId,
  another: GroupId,
) {
  require every id: VariantId {
    after.row(id) == before.row(id)
      or ((is_in(after, id, one) or is_in(after, id, another))
        and (before.row(id) is none or is_in(before, id, one) or is_in(before, id, another)))
  }

  claim every id: GroupId {
    if id != one
        and id != another
        and groups.row(id) is some(group)
        and follows(group, id, before) {
      follows(group, id, after)
    }
  }
}

proof fn merged_group_follows(
  before: Variants,
  after: Variants,
  from: GroupId,
  gone: Group,
  into: GroupId,
  kept: Group,
  merged: Group,
) {
  require follows(gone, from, before), follows(kept, into, before), from != into
  require every id: VariantId {
    after.row(id)
      == if is_in(before, id, from) {
        moved_row(before, id, into, gone.mark, kept.mark)
      } else {
        before.row(id)
      }
  }

  require merged.mark == kept.mark, merged.seen == kept.seen.plus(gone.seen)
  require merged.status.fix() == fixes.later(kept.status.fix(), gone.status.fix())
  require if merged.status.fix() is some(fix) {
    (merged.status is :reopened(_))
      == (has_live_variant(before, into, kept.mark, fix)
        or has_live_variant(before, from, gone.mark, fix))
  }

  claim follows(merged, into, after)

  prove every id: VariantId {
    is_in(after, id, into) == (is_in(before, id, into) or is_in(before, id, from))
  }

  prove every id: VariantId {
    if is_in(before, id, from) {
      standing_in(after, id, kept.mark) == standing_in(before, id, gone.mark)
    }
  }

  prove every id: VariantId {
    if after.row(id) is some(variant) and variant.group == into { covers(merged, variant) }
  }

  prove is_borne_out(merged, into, after)
}

proof fn part_follows(
  before: Variants,
  after: Variants,
  id: GroupId,
  whole: Group,
  members: [VariantId],
  part_id: GroupId,
  part: Group,
) {
  require follows(whole, id, before), part.mark == whole.mark, members.size > 0
  require is_status_of(part.status, before, members, whole.mark),
    is_newest_of(part.seen.newest, before, members)
  require every member: VariantId { members.has(member) == is_in(after, member, part_id) }
  require every member in members {
    is_in(before, member, id)
      and (after.row(member) == before.row(member)
        or after.row(member) == moved_row(before, member, part_id, whole.mark, whole.mark))
  }

  claim follows(part, part_id, after)

  prove every member in members {
    standing_in(after, member, whole.mark) == standing_in(before, member, whole.mark)
  }

  prove every member in members { after.row(member) is some(variant) and covers(part, variant) }
  prove is_in(after, members[0], part_id)
  prove is_borne_out(part, part_id, after)
}

proof fn rebuilt_group_follows(table: Variants, members: [VariantId], id: GroupId, group: Group) {
  require members.size > 0, is_status_of(group.status, table, members, group.mark)
  require is_newest_of(group.seen.newest, table, members)
  require every member: VariantId { members.has(member) == is_in(table, member, id) }

  claim is_rebuilt(group, group.mark, id, table)

  if are_readable(table, id, group.mark) {
    prove every member in members {
      table.row(member) is some(variant) and covers(group, variant)
    }
  }
}

proof fn gathered_groups_follow(
  before: State,
  after: State,
  strays: [VariantId],
  losers: [GroupId],
  into: GroupId,
  mark: Mark,
) {
  require before.groups.row(into)?.mark == mark
  require are_gathered(before.variants, after.variants, before.groups, strays, into, mark)
  require every id in strays {
    before.variants.row(id) is some(variant) and losers.has(variant.group)
  }

  require every id: GroupId {
    if id == into or losers.has(id) {
      before.groups.row(id) is some(was)
        and is_rebuilt(after.groups.row(id), was.mark, id, after.variants)
    } else {
      after.groups.row(id) == before.groups.row(id)
    }
  }

  claim after.keeps_standings(before)
  claim if before.is_consistent() { after.is_consistent() }

  if before.is_consistent() {
    prove every id: GroupId {
      if before.groups.row(id) is some(was) { are_readable(after.variants, id, was.mark) }
    }

    prove every id: GroupId {
      if id != into and not losers.has(id) and before.groups.row(id) is some(group) {
        follows(group, id, after.variants)
      }
    } by {
      if before.groups.row(id) is some(same) {
        // It neither gained a variant nor lost one.
        untouched_group_follows(before.variants, after.variants, id, same)
      }
    }
  }
}

proof fn untouched_group_follows(before: Variants, after: Variants, id: GroupId, group: Group) {
  require follows(group, id, before)
  require every member: VariantId {
    if is_in(before, member, id) or is_in(after, member, id) {
      after.row(member) == before.row(member)
    }
  }

  claim follows(group, id, after)
}

proof fn counted_group_follows(
  before: Variants,
  after: Variants,
  counted: VariantId,
  id: GroupId,
  earlier: Group?,
  group: Group,
  seen: Sightings,
) {
  require is_counted_in(before, after, counted, id, seen, group.mark)
  require if earlier is some(was) {
    follows(was, id, before)
      and group.mark == was.mark
      and group.seen == was.seen.plus(seen)
      and group.status == was.status.after_sighting(seen.newest)
  } else {
    group == Group(seen) and every member: VariantId { not is_in(before, member, id) }
  }

  claim follows(group, id, after)

  prove after.row(counted) is some(variant) and covers(group, variant)
  prove every member: VariantId {
    if after.row(member) is some(variant) and variant.group == id { covers(group, variant) }
  }

  prove is_borne_out(group, id, after)
}

// Whether just this variant has changed, by getting the report.
spec fn is_counted_in(
  before: Variants,
  after: Variants,
  id: VariantId,
  group: GroupId,
  seen: Sightings,
  mark: Mark,
) -> Bool {
  now = after.row(id) else return false
  after.differs_only_at(before, id)
    and now.group == group
    and now.standing.mark == mark.number
    and now.standing_under(mark) == standing_in(before, id, mark).after_report(seen.newest)
    and if before.row(id) is some(was) {
      was.group == group and now.seen == was.seen.plus(seen)
    } else {
      now.seen == seen
    }
}

proof fn same_variants_give_same_status(before: State, was: GroupId, after: State, now: GroupId) {
  claim if before.is_consistent()
      and after.is_consistent()
      and after.keeps_standings(before)
      and every id: VariantId {
        is_in(before.variants, id, was) == is_in(after.variants, id, now)
      } {
    before.groups.row(was)?.status == after.groups.row(now)?.status
  } by {
    if before.groups.row(was) is some(one) and after.groups.row(now) is some(another) {
      same_standings_give_same_status(before.variants, was, one, after.variants, now, another)
    }
  }
}

proof fn same_standings_give_same_status(
  before: Variants,
  was: GroupId,
  one: Group,
  after: Variants,
  now: GroupId,
  another: Group,
) {
  require follows(one, was, before), follows(another, now, after)
  require every id: VariantId { is_in(before, id, was) == is_in(after, id, now) }
  require every id: VariantId {
    if is_in(before, id, was) {
      standing_in(before, id, one.mark) == standing_in(after, id, another.mark)
    }
  }

  claim one.status == another.status

  prove not fixes.is_earlier(one.status.fix(), another.status.fix())
  prove not fixes.is_earlier(another.status.fix(), one.status.fix())
}
