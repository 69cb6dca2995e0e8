// Terms about variants that the claims of several parts use. Those about statuses, rules and clues
// are in statuses.stet, ruling.stet and guessing.stet.
part of state

// ## Where variants are

spec fn are_distinct<Id: Exact + Equal>(ids: [Id]) -> Bool {
  every i in 0..ids.size {
    every j in 0..i { ids[i] != ids[j] }
  }
}

spec fn has_members(table: Variants, group: GroupId) -> Bool {
  any id: VariantId { is_in(table, id, group) }
}

spec fn is_in(table: Variants, id: VariantId, group: GroupId) -> Bool {
  table.row(id)?.group == group
}

spec fn moved_row(
  table: Variants,
  id: VariantId,
  to: GroupId,
  old_mark: Mark,
  new_mark: Mark,
) -> Variant? {
  (try table.row(id)).moved(to, old_mark, new_mark)
}

// Whether the variant is now in this group, with the same reports.
spec fn is_moved(before: Variants, after: Variants, id: VariantId, group: GroupId) -> Bool {
  before.row(id) is some(was)
    and after.row(id) is some(now)
    and now == Variant { ..was, group, standing: now.standing }
}

// Whether just these variants have moved to the group, which has this mark, each from its own.
spec fn are_gathered(
  before: Variants,
  after: Variants,
  groups: Groups,
  ids: [VariantId],
  to: GroupId,
  mark: Mark,
) -> Bool {
  every id: VariantId {
    if ids.has(id) {
      before.row(id) is some(was)
        and groups.row(was.group) is some(source)
        and after.row(id) == moved_row(before, id, to, source.mark, mark)
    } else {
      after.row(id) == before.row(id)
    }
  }
}

spec fn reports_in(table: Groups, id: GroupId) -> Int { table.row(id)?.reports else 0 }

// Whether the variant has the crash's shape or its signature.
spec fn is_relative(table: Variants, id: VariantId, crash: Crash) -> Bool {
  table.row(id) is some(variant)
    and (variant.shape == crash.shape or variant.signature == crash.signature)
}

spec fn has_signatures_together(table: Variants) -> Bool {
  every a: VariantId {
    every b: VariantId {
      if table.row(a) is some(one)
          and table.row(b) is some(another)
          and one.signature == another.signature {
        one.group == another.group
      }
    }
  }
}

pub proof fn new_state_has_signatures_together() {
  claim has_signatures_together(State {}.variants)
}

// ## What some variants add up to

spec fn was_seen_since(table: Variants, id: VariantId, fix: Version) -> Bool {
  table.row(id) is some(variant) and not variant.seen.newest.is_older_than(fix)
}

spec fn is_newest_of(release: Version, table: Variants, ids: [VariantId]) -> Bool {
  every fix: Version {
    release.is_older_than(fix) == every id in ids { not was_seen_since(table, id, fix) }
  }
}

// Whether it has the latest fix of these variants, and reopens just what one of them would.
spec fn sums_up(all: Standing, table: Variants, ids: [VariantId], mark: Mark) -> Bool {
  is_latest_of(all.fix, table, ids, mark) and every fix: Version {
    all.is_live_in(fix) == any id in ids { standing_in(table, id, mark).is_live_in(fix) }
  }
}

spec fn is_status_of(status: Status, table: Variants, ids: [VariantId], mark: Mark) -> Bool {
  is_latest_of(status.fix(), table, ids, mark)
    and (status is :reopened(_))
      == (status.fix() is some(fix)
        and any id in ids { standing_in(table, id, mark).is_live_in(fix) })
}

spec fn is_latest_of(fix: Version?, table: Variants, ids: [VariantId], mark: Mark) -> Bool {
  (every id in ids { not fixes.is_earlier(fix, standing_in(table, id, mark).fix) })
    and (fix is none or any id in ids { standing_in(table, id, mark).fix == fix })
}
