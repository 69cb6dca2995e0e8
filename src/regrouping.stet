// Merges and splits groups, and gathers variants from several into one.
part of state

// Moves all of one group's variants and rules into another, and removes it.
pub fn State.merge(edit self, from: GroupId, into: GroupId) {
  // **Merging.** It leaves the total unchanged, and any two groups can be merged.
  claim @groups.sum_change(old @groups, report_count) == 0 and @reports == old @reports
  claim succeeds == (from != into and old @groups.has(from) and old @groups.has(into))
  claim if succeeds {
    reports_in(@groups, into) == reports_in(old @groups, into) + reports_in(old @groups, from)
  }

  // Every variant keeps its fix and its reports since, and the statuses follow from those.
  claim @keeps_standings(old self)
  claim if (old self).is_consistent() { @is_consistent() }

  // Just the variants of `from` move, no other group changes, and a refusal changes nothing.
  claim if fails { identical(self, old self) }
  claim if succeeds {
    @groups.row(from) is none and @keeps_all_but(old self, from, into)
  }

  claim if succeeds {
    every variant: VariantId {
      if is_in(old @variants, variant, from) {
        is_moved(old @variants, @variants, variant, into)
      } else {
        @variants.row(variant) == (old @variants).row(variant)
      }
    }
  }

  claim if has_signatures_together(old @variants) { has_signatures_together(@variants) }

  // The rules go along, so any that was obeyed still is.
  claim if succeeds { are_carried(old @group_rules, @group_rules, from, into) }
  claim @still_obeys(old self)
  claim if (old self).has_sound_rules() { @has_sound_rules() }

  if from == into { fail Rejection.same_group }
  kept = @group(into)
  gone = @group(from)
  status = Status.of(
    fixes.later(kept.status.fix(), gone.status.fix()),
    fix => is_live_in(@variants, into, kept, fix) or is_live_in(@variants, from, gone, fix),
  )
  merged = kept.regrouped(kept.reports + gone.reports, kept.seen.plus(gone.seen), status)
  spec saved_group = merged
  _ = move_variants(edit @variants, @groups, @variants_of(from).keys(), into, kept.mark)
  @groups.put(into, merged)
  @groups.remove(from)
  move_rules(edit @group_rules, @rules_of(from), into)

  prove if (old self).is_consistent() { @is_consistent() } by {
    merged_group_follows(old @variants, @variants, from, gone, into, kept, saved_group)
    other_groups_follow(old @variants, @variants, old @groups, from, into)
  }
}

// Whether one of a group's variants would reopen this fix, which isn't older than the group's own.
// Its status mostly settles that, so a merge into a large group seldom has to read them all.
fn is_live_in(variants: Variants, id: GroupId, group: Group, fix: Version) -> Bool {
  claim if follows(group, id, variants) and not fixes.is_earlier(fix, group.status.fix()) {
    result == has_live_variant(variants, id, group.mark, fix)
  }

  match group.status {
    :open => not group.seen.newest.is_older_than(fix)
    :fixed(_) => false
    :reopened(own) if not own.is_older_than(fix) => true
    :reopened(_) => {
      members = variants.all_with_key(it => it.group, id).keys()
      prove every member: VariantId { members.has(member) == is_in(variants, member, id) }
      standing_of(variants, members, group.mark).is_live_in(fix)
    }
  }
}

// Moves some of a group's variants into a new group, which it returns. The rules that match only
// those go with them.
pub fn State.split(edit self, id: GroupId, chosen: Set<VariantId>) -> GroupId {
  // **Splitting.** It leaves the total unchanged, and the two groups share what the one had.
  claim @groups.sum_change(old @groups, report_count) == 0 and @reports == old @reports
  claim if succeeds {
    reports_in(@groups, id) + reports_in(@groups, result) == reports_in(old @groups, id)
  }

  // It succeeds exactly when some of the group's variants are chosen, but not all, and no others.
  claim succeeds
    == (old @groups.has(id)
      and not chosen.is_empty()
      and (every variant in chosen { is_in(old @variants, variant, id) })
      and any variant: VariantId {
        is_in(old @variants, variant, id) and not chosen.has(variant)
      })

  // Just the chosen variants move, no other group changes, and a refusal changes nothing.
  claim if fails { identical(self, old self) }
  claim if succeeds {
    (old @groups).row(result) is none and @keeps_all_but(old self, id, result)
  }

  claim if succeeds {
    every variant: VariantId {
      if chosen.has(variant) {
        is_moved(old @variants, @variants, variant, result)
      } else {
        @variants.row(variant) == (old @variants).row(variant)
      }
    }
  }

  // Every variant keeps its fix and its reports since, and the statuses follow from those.
  claim @keeps_standings(old self)
  claim if (old self).is_consistent() { @is_consistent() }

  // One of the group's rules goes along just if it matches a variant that left, and none that
  // stayed.
  claim if succeeds {
    every key: RuleId {
      goes = (old @group_rules).row(key) is some(rule)
        and rule.group == id
        and (any variant in chosen { @is_match(rule.pattern, variant) })
        and not @has_match_in(id, rule.pattern)
      @group_rules.row(key)
        == if goes {
          moved_rule(old @group_rules, key, result)
        } else {
          (old @group_rules).row(key)
        }
    }
  }

  claim if (old self).has_sound_rules() { @has_sound_rules() }

  whole = @group(id)
  leaving = chosen.keys()
  staying = @variants_of(id).keys().filter(variant => not chosen.has(variant))
  if not leaving.all(variant => @variants.get(variant)?.group == id) { fail Rejection.not_in_group }
  prove every variant: VariantId {
    staying.has(variant) == (is_in(@variants, variant, id) and not chosen.has(variant))
  }

  moved = reports_of(@variants, leaving)
  part = rebuilt(whole, moved, @variants, leaving) else fail Rejection.empty_part
  rest = rebuilt(whole, whole.reports - moved, @variants, staying) else fail Rejection.empty_part
  spec parts = (rest, part)
  @groups.put(id, rest)
  new_id = @add_group(part)
  _ = move_variants(edit @variants, @groups, leaving, new_id, whole.mark)
  move_rules(edit @group_rules, @rules_leaving(id, leaving, staying), new_id)
  prove every variant: VariantId { staying.has(variant) == is_in(@variants, variant, id) }
  prove every variant: VariantId { leaving.has(variant) == chosen.has(variant) }
  prove if (old self).is_consistent() { @is_consistent() } by {
    part_follows(old @variants, @variants, id, whole, staying, id, parts.0)
    part_follows(old @variants, @variants, id, whole, leaving, new_id, parts.1)
    other_groups_follow(old @variants, @variants, old @groups, id, new_id)
  }

  prove every key: RuleId {
    if (old @group_rules).row(key) is some(rule) {
      (old self).matches_any(key, leaving)
        == (any variant in chosen { @is_match(rule.pattern, variant) })
    }
  }

  prove every key: RuleId {
    if (old @group_rules).row(key) is some(rule) {
      (old self).matches_any(key, staying) == @has_match_in(id, rule.pattern)
    }
  }

  new_id
}

// Moves variants of other groups into this one. Each group is worked out just once, after all have
// moved, since a merge for each of thousands could read this one's variants every time.
fn State.gather(edit self, strays: [VariantId], into: GroupId) {
  proved require are_distinct(strays)
  proved require every id in strays { not is_in(@variants, id, into) }

  claim @groups.sum_change(old @groups, report_count) == 0
  claim @keeps_standings(old self)
  claim if (old self).is_consistent() { @is_consistent() }
  claim every id: VariantId {
    if strays.has(id) {
      is_moved(old @variants, @variants, id, into)
    } else {
      @variants.row(id) == (old @variants).row(id)
    }
  }

  // A group that's left empty is gone, and its rules come here.
  claim @groups.row(into) is not none
  claim every id: GroupId {
    if (old @groups).row(id) is not none and has_members(@variants, id) {
      @groups.row(id) is not none
    }
  }

  claim every id: RuleId {
    is_orphan = (old @group_rules).row(id) is some(rule)
      and (old @groups).row(rule.group) is not none
      and @groups.row(rule.group) is none
    @group_rules.row(id)
      == if is_orphan { moved_rule(old @group_rules, id, into) } else { (old @group_rules).row(id) }
  }

  kept = @groups.get(into) else panic("the group exists")
  losers = move_variants(edit @variants, @groups, strays, into, kept.mark).keys()
  gained = @shrink_all(losers, into)
  members = @variants_of(into).keys()
  prove every id: VariantId { members.has(id) == is_in(@variants, id, into) }
  grown = rebuilt(kept, kept.reports + gained, @variants, members)
  @groups.put(into, grown else panic("it has gained a variant"))
  proof gathered_groups_follow(old self, self, strays, losers, into, kept.mark)
}

// Returns how many reports the groups lost.
fn State.shrink_all(edit self, losers: [GroupId], heir: GroupId) -> Int {
  proved require are_distinct(losers), not losers.has(heir)

  claim @groups.sum_change(old @groups, report_count) == -result
  claim @has_shrunk(old self, losers, heir)

  var lost = 0
  for id in losers { lost += @shrink(id, heir) }

  lost
}

// Brings a group up to date after it has lost variants to `heir`, and returns how many reports it
// lost. If it's left empty it's removed, and its rules go there too.
fn State.shrink(edit self, id: GroupId, heir: GroupId) -> Int {
  claim @groups.sum_change(old @groups, report_count) == -result
  claim @has_shrunk(old self, [id], heir)

  whole = @groups.get(id) else panic("the group exists")
  staying = @variants_of(id).keys()
  prove every member: VariantId { staying.has(member) == is_in(@variants, member, id) }
  reports = reports_of(@variants, staying)
  if rebuilt(whole, reports, @variants, staying) is some(rest) {
    @groups.put(id, rest)
  } else {
    @groups.remove(id)
    move_rules(edit @group_rules, @rules_of(id), heir)
  }

  whole.reports - reports
}

// Returns the group as it is with just these variants, or none if there aren't any.
fn rebuilt(group: Group, reports: Size, variants: Variants, members: [VariantId]) -> Group? {
  claim (result is none) == members.is_empty()
  claim if result is some(now) {
    now.reports == reports
      and now.mark == group.mark
      and is_newest_of(now.seen.newest, variants, members)
      and is_status_of(now.status, variants, members, group.mark)
  }

  claim every id: GroupId {
    if every member: VariantId { members.has(member) == is_in(variants, member, id) } {
      is_rebuilt(result, group.mark, id, variants)
    }
  } by {
    if result is some(now) { rebuilt_group_follows(variants, members, id, now) }
  }

  seen = try sightings_of(variants, members)
  group.regrouped(reports, seen, status_of(variants, members, group.mark))
}

fn reports_of(variants: Variants, ids: [VariantId]) -> Int {
  ids.sum(id => variants.get(id)?.reports else panic("the variant exists"))
}

fn sightings_of(variants: Variants, ids: [VariantId]) -> Sightings? {
  claim (result is none) == ids.is_empty()
  claim if result is some(all) { is_newest_of(all.newest, variants, ids) }

  var seen: Sightings? = none
  for at, id in ids {
    invariant (seen is none) == (at == 0)
    invariant if seen is some(so_far) { is_newest_of(so_far.newest, variants, ids[..at]) }

    next = variants.get(id)?.seen else panic("the variant exists")
    seen = if seen is some(so_far) { so_far.plus(next) } else { next }
  }

  seen
}

fn status_of(variants: Variants, ids: [VariantId], mark: Mark) -> Status {
  claim is_status_of(result, variants, ids, mark)

  standing = standing_of(variants, ids, mark)
  Status.of(standing.fix, fix => standing.is_live_in(fix))
}

fn standing_of(variants: Variants, ids: [VariantId], mark: Mark) -> Standing {
  claim sums_up(result, variants, ids, mark)

  var standing = Standing {}
  for at, id in ids {
    invariant sums_up(standing, variants, ids[..at], mark)

    variant = variants.get(id) else panic("the variant exists")
    standing = standing.plus(variant.standing_under(mark))
  }

  standing
}

// Moves variants to the group that has this mark, and returns the groups that they came from. Those
// have to be in `groups` still, for their marks.
fn move_variants(
  edit variants: Variants,
  groups: Groups,
  ids: [VariantId],
  to: GroupId,
  mark: Mark,
) -> Set<GroupId> {
  proved require are_distinct(ids)

  claim are_gathered(old variants, variants, groups, ids, to, mark)
  claim every id in ids {
    (old variants).row(id) is some(was) and result.has(was.group)
  }

  claim if every id in ids { not is_in(old variants, id, to) } { not result.has(to) }

  var sources = Set<GroupId>(), last_source: GroupId? = none, old_mark = Mark {}
  for at, id in ids {
    invariant are_gathered(old variants, variants, groups, ids[..at], to, mark)
    invariant every done in ids[..at] {
      (old variants).row(done) is some(was) and sources.has(was.group)
    }

    invariant if last_source is some(source) {
      sources.has(source) and groups.row(source)?.mark == old_mark
    }

    // In a merge or a split they're all from one group, which is then read just once.
    variant = variants.get(id) else panic("the variant exists")
    if last_source != variant.group {
      last_source = variant.group
      old_mark = groups.get(variant.group)?.mark else panic("every variant's group exists")
      sources.add(variant.group)
    }

    variants.put(id, variant.moved(to, old_mark, mark))
  }

  sources
}

// It keeps its standing, which is saved again under its new group's mark.
fn Variant.moved(self, to: GroupId, old_mark: Mark, new_mark: Mark) -> Variant {
  claim result.standing_under(new_mark) == @standing_under(old_mark)

  Variant { ..self, group: to, standing: @standing_under(old_mark).saved(new_mark, @seen.newest) }
}

// ## Terms for the claims

// Whether just these groups have been rebuilt, and the empty ones' rules have gone to `heir`.
spec fn State.has_shrunk(self, before: State, losers: [GroupId], heir: GroupId) -> Bool {
  (every id: GroupId {
    if losers.has(id) {
      before.groups.row(id) is some(was) and is_rebuilt(@groups.row(id), was.mark, id, @variants)
    } else {
      @groups.row(id) == before.groups.row(id)
    }
  })
    and every id: RuleId {
      is_orphan = before.group_rules.row(id) is some(rule)
        and losers.has(rule.group)
        and @groups.row(rule.group) is none
      @group_rules.row(id)
        == if is_orphan {
          moved_rule(before.group_rules, id, heir)
        } else {
          before.group_rules.row(id)
        }
    }
}

// Nothing differs but the variants, the rules, these two groups and the next group's id.
spec fn State.keeps_all_but(self, before: State, one: GroupId, another: GroupId) -> Bool {
  identical(self, State {
    ..before,
    groups: @groups,
    variants: @variants,
    groups_made: @groups_made,
    group_rules: @group_rules,
  })
    and every id: GroupId {
      id == one or id == another or @groups.row(id) == before.groups.row(id)
    }
}
