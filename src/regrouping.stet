// Merges and splits groups.
part of state

// Moves all of one group's variants into another, and removes it.
pub fn State.merge(edit self, from: GroupId, into: GroupId) {
  // **Merging.** It leaves the total unchanged, and any two groups can be merged.
  claim @groups.sum_change(old @groups, group => group.reports) == 0 and @reports == old @reports
  claim succeeds == (from != into and old @groups.has(from) and old @groups.has(into))
  claim if succeeds {
    reports_in(@groups, into) == reports_in(old @groups, into) + reports_in(old @groups, from)
  }

  // The group that's saved has a fix no earlier than either side's.
  claim if succeeds and @groups.row(into) is some(saved) {
    every id in [from, into] {
      if (old @groups).row(id) is some(side) { groups.keeps_fix(saved.status, side.status) }
    }
  }

  // Its fix is one of theirs, and it's reopened exactly when a side was still crashing in that.
  claim if succeeds
      and (old @groups).row(from) is some(one)
      and (old @groups).row(into) is some(another) {
    @groups.row(into) is some(saved)
      and (saved.status.fix() == one.status.fix() or saved.status.fix() == another.status.fix())
      and (saved.status is :reopened(_))
        == (saved.status.fix() is some(fix) and (one.is_live_in(fix) or another.is_live_in(fix)))
  }

  // Just the variants of `from` move, no other group changes, and a refusal changes nothing.
  claim if fails { identical(self, old self) }
  claim if succeeds {
    @groups.row(from) is none and @keeps_all_but(old self, from, into)
  }

  claim if succeeds {
    every variant: VariantId {
      @variants.row(variant)
        == if is_in(old @variants, variant, from) {
          moved_row(old @variants, variant, into)
        } else {
          (old @variants).row(variant)
        }
    }
  }

  claim if has_signatures_together(old @variants) { has_signatures_together(@variants) }

  if from == into { fail Rejection.same_group }
  var merged = @group(into)
  merged.absorb(@group(from))
  @groups.put(into, merged)
  @groups.remove(from)
  move_variants(edit @variants, @variants_of(from).keys(), into)
}

// Moves some of a group's variants into a new group, which it returns.
pub fn State.split(edit self, id: GroupId, chosen: Set<VariantId>) -> GroupId {
  // **Splitting.** It leaves the total unchanged, and the two groups share what the one had.
  claim @groups.sum_change(old @groups, group => group.reports) == 0 and @reports == old @reports
  claim if succeeds {
    reports_in(@groups, id) + reports_in(@groups, result) == reports_in(old @groups, id)
  }

  // It succeeds exactly when some of the group's variants are chosen, but not all, and no others.
  claim succeeds
    == (old @groups.has(id)
      and not chosen.is_empty()
      and (every variant in chosen { is_in(old @variants, variant, id) })
      and any variant: VariantId {
        is_in(old @variants, variant, id) and not chosen.has(variant)
      })

  // Just the chosen variants move, no other group changes, and a refusal changes nothing.
  claim if fails { identical(self, old self) }
  claim if succeeds {
    (old @groups).row(result) is none and @keeps_all_but(old self, id, result)
  }

  claim if succeeds {
    every variant: VariantId {
      @variants.row(variant)
        == if chosen.has(variant) {
          moved_row(old @variants, variant, result)
        } else {
          (old @variants).row(variant)
        }
    }
  }

  // Both parts keep the fix. One is reopened exactly when the whole was, and one of its own
  // variants has been seen in a release that isn't older than the fix.
  claim if succeeds and (old @groups).row(id) is some(earlier) {
    every part in [id, result] {
      @groups.row(part) is some(saved) and saved.status.fix() == earlier.status.fix()
    }
  }

  spec status = (old @groups).row(id)?.status
  claim if succeeds {
    (@groups.row(result)?.status is some(:reopened(_)))
      == (status is some(:reopened(fix))
        and any variant in chosen { was_seen_since(old @variants, variant, fix) })
  }

  claim if succeeds {
    (@groups.row(id)?.status is some(:reopened(_)))
      == (status is some(:reopened(fix)) and any variant: VariantId {
        is_in(@variants, variant, id) and was_seen_since(old @variants, variant, fix)
      })
  }

  whole = @group(id)
  leaving = chosen.keys()
  staying = @variants_of(id).keys().filter(variant => not chosen.has(variant))
  if not leaving.all(variant => @variants.get(variant)?.group == id) { fail Rejection.not_in_group }
  prove every variant: VariantId {
    staying.has(variant) == (is_in(@variants, variant, id) and not chosen.has(variant))
  }

  leaving_seen = sightings_of(@variants, leaving) else fail Rejection.empty_part
  staying_seen = sightings_of(@variants, staying) else fail Rejection.empty_part
  moved = leaving.sum(variant => @variants.get(variant)?.reports else panic("it's in the group"))
  @groups.put(id, whole.part(whole.reports - moved, staying_seen))
  new_id = @add_group(whole.part(moved, leaving_seen))
  move_variants(edit @variants, leaving, new_id)
  prove every variant: VariantId { staying.has(variant) == is_in(@variants, variant, id) }
  prove every variant: VariantId { leaving.has(variant) == chosen.has(variant) }
  new_id
}

fn sightings_of(variants: Variants, ids: [VariantId]) -> Sightings? {
  claim (result is none) == ids.is_empty()
  claim if result is some(all) { is_newest_of(all.newest, variants, ids) }

  var seen: Sightings? = none
  for at, id in ids {
    invariant (seen is none) == (at == 0)
    invariant if seen is some(so_far) { is_newest_of(so_far.newest, variants, ids[..at]) }

    next = variants.get(id)?.seen else panic("the variant exists")
    seen = if seen is some(so_far) { so_far.plus(next) } else { next }
  }

  seen
}

fn move_variants(edit variants: Variants, ids: [VariantId], to: GroupId) {
  claim every id: VariantId {
    variants.row(id)
      == if ids.has(id) { moved_row(old variants, id, to) } else { (old variants).row(id) }
  }

  for id in ids {
    if not variants.update(id, variant => { variant.group = to }) { panic("the variant exists") }
  }
}

// ## Terms for the claims

spec fn is_in(table: Variants, id: VariantId, group: GroupId) -> Bool {
  table.row(id)?.group == group
}

// The variant's row, as it would be in another group.
spec fn moved_row(table: Variants, id: VariantId, group: GroupId) -> Variant? {
  Variant { ..try table.row(id), group }
}

// Nothing differs but the variants, these two groups and the next group's id.
spec fn State.keeps_all_but(self, before: State, one: GroupId, another: GroupId) -> Bool {
  identical(self, State {
    ..before,
    groups: @groups,
    variants: @variants,
    groups_made: @groups_made,
  })
    and every id: GroupId {
      id == one or id == another or @groups.row(id) == before.groups.row(id)
    }
}

spec fn was_seen_since(table: Variants, id: VariantId, fix: Version) -> Bool {
  table.row(id) is some(variant) and not variant.seen.newest.is_older_than(fix)
}

spec fn is_newest_of(release: Version, table: Variants, ids: [VariantId]) -> Bool {
  every fix: Version {
    release.is_older_than(fix) == every id in ids { not was_seen_since(table, id, fix) }
  }
}
