// Counts a report, in the group that it belongs to.
part of state

// Counts a report, and returns the group that it landed in. Without `has_room`, a known variant
// gets no new example.
pub fn State.record(edit self, crash: Crash, now: Moment, has_room: Bool = true) -> GroupId {
  spec sighting = Sightings.one(crash.example.version, now)

  // **Reopening.** A fixed bug is reopened exactly when the report lands in it, and comes from a
  // release that isn't older than the fix.
  claim every id: GroupId {
    if (old @groups).row(id)?.status is some(:fixed(fix)) {
      comes_back = id == result and not crash.example.version.is_older_than(fix)
      @groups.row(id)?.status == if comes_back { Status.reopened(fix) } else { Status.fixed(fix) }
    }
  }

  // **Other statuses.** An open or a reopened bug stays as it is, with its fix, and a new one is
  // open.
  claim every id: GroupId {
    if (old @groups).row(id) is some(earlier) and earlier.status is not :fixed(_) {
      @groups.row(id)?.status == earlier.status
    }
  }

  claim if (old @groups).row(result) is none { @groups.row(result)?.status == Status.open }
  claim @groups.differs_only_at(old @groups, result)

  // **Its variant's fix.** A known variant keeps its fix, and a new one has none. The report counts
  // as coming after that, and no other variant's standing changes.
  claim every id: VariantId {
    if @variants.row(id) is some(variant) and (old self).is_consistent() {
      earlier = (old self).standing(id) else Standing {}
      @standing(id)
        == if variant.shape == crash.shape {
          earlier.after_report(crash.example.version)
        } else {
          earlier
        }
    }
  }

  claim if (old self).is_consistent() { @is_consistent() }

  // **Counting.** The report adds one to the group that it landed in, and nothing to any other.
  claim every id: GroupId {
    reports_in(@groups, id) == reports_in(old @groups, id) + if id == result { 1 } else { 0 }
  }

  claim if (old @groups).row(result) is some(earlier) {
    @groups.row(result)?.seen == earlier.seen.plus(sighting)
  } else {
    @groups.row(result)?.seen == sighting
  }

  // **Staying put.** The report moves no variant, and so no earlier report, to another group.
  claim every id: VariantId {
    if (old @variants).row(id) is some(earlier) { @variants.row(id)?.group == earlier.group }
  }

  // **Landing.** A known shape goes to its variant's group, and a new one with a known signature
  // goes to the group of the oldest variant that has it.
  claim every id: VariantId {
    if is_followed(old @variants, id, crash) { is_in(old @variants, id, result) }
  }

  // **Rules.** Any other crash goes to the group of the newest rule that matches it. And whichever
  // way it goes, a rule that was obeyed still is.
  claim goes_by_rules(old self, crash, result)
  claim if (old self).has_no_collision(crash) { @still_obeys(old self) }
  claim if (old self).has_sound_rules() { @has_sound_rules() }

  // **Together.** If no split has parted variants of one signature, no report does.
  claim if has_signatures_together(old @variants) { has_signatures_together(@variants) }

  // **Apart.** A crash that's like nothing in a group never lands there unless one of its rules
  // says so, and so can't reopen it.
  claim if (old @groups).row(result) is not none {
    (old self).has_relative_in(result, crash)
      or has_rule_for(old @group_rules, result, crash.outline)
  }

  // **Remembering.** It's counted in the variant of its shape, so that later reports can follow.
  claim is_counted(old @variants, @variants, crash, result, sighting)
  claim every id: VariantId {
    @clues.row(id) == (old @clues).row(id)
      or (@clues.row(id) == crash.clue and @variants.row(id)?.shape == crash.shape)
  }

  seen = Sightings.one(crash.example.version, now)
  group = if @group_for(crash) is some(known) {
    @count_in_group(known, seen)
    known
  } else {
    @add_group(Group(seen))
  }

  @count_in_variant(crash, group, seen, has_room)

  // Only a new variant could part a signature, and `group_for` has put it with the others.
  proof counting_keeps_signatures_together(old @variants, @variants, crash, group, seen)
  prove if (old self).is_consistent() { @is_consistent() } by {
    if @groups.row(group) is some(saved) {
      prove every id: VariantId {
        if is_counted_in(old @variants, @variants, id, group, seen, saved.mark) {
          follows(saved, group, @variants)
        }
      } by {
        counted_group_follows(
          old @variants,
          @variants,
          id,
          group,
          (old @groups).row(group),
          saved,
          seen,
        )
      }
    }

    other_groups_follow(old @variants, @variants, old @groups, group, group)
  }

  @reports += 1
  prove if (old self).has_no_collision(crash) { @still_obeys(old self) } by {
    counting_keeps_rules_obeyed(old self, self, crash, group)
  }

  group
}

// A crash follows its variant, wherever that has been moved. A new variant joins the oldest one
// with the same signature, and failing that, goes by the rules, and then by its clue.
fn State.group_for(self, crash: Crash) -> GroupId? {
  claim every id: VariantId {
    if is_followed(@variants, id, crash) { result == @variants.row(id)?.group }
  }

  claim if result is some(group) {
    @has_relative_in(group, crash) or has_rule_for(@group_rules, group, crash.outline)
  }

  claim joins_its_signature(@variants, crash, result)
  claim goes_by_rules(self, crash, result)

  @group_of_relative(crash) else @ruled_group(crash.outline) else @guess_group(crash.clue)
}

fn State.group_of_relative(self, crash: Crash) -> GroupId? {
  claim every id: VariantId {
    if is_followed(@variants, id, crash) { result == @variants.row(id)?.group }
  }

  claim if result is some(group) {
    any id: VariantId {
      is_followed(@variants, id, crash) and is_in(@variants, id, group)
    }
  } else {
    every id: VariantId { not is_relative(@variants, id, crash) }
  }

  if @variants.find(it => it.shape, crash.shape) is some((_, known)) { return known.group }
  relatives = @variants.all_with_key(it => it.signature, crash.signature).limit(1).keys()
  @group_of(try relatives.first())
}

fn State.count_in_variant(
  edit self,
  crash: Crash,
  group: GroupId,
  seen: Sightings,
  has_room: Bool,
) {
  claim identical(@groups, old @groups)
  claim every id: VariantId {
    if (old @variants).row(id) is some(earlier) { @variants.row(id)?.group == earlier.group }
  }

  claim if every id: VariantId {
    if (old @variants).row(id)?.shape == crash.shape { is_in(old @variants, id, group) }
  } {
    is_counted(old @variants, @variants, crash, group, seen)
      and @groups.row(group) is some(saved)
      and any id: VariantId {
        @variants.row(id)?.shape == crash.shape
          and is_counted_in(old @variants, @variants, id, group, seen, saved.mark)
      }
  }

  claim every id: VariantId {
    @clues.row(id) == (old @clues).row(id)
      or (@clues.row(id) == crash.clue and @variants.row(id)?.shape == crash.shape)
  }

  claim every id: VariantId {
    if @variants.row(id)?.shape != crash.shape {
      @outlines.row(id) == (old @outlines).row(id)
    } else {
      @outlines.row(id) == crash.outline
        or ((old @variants).row(id) is not none and @outlines.row(id) == (old @outlines).row(id))
    }
  }

  Crash { signature, shape, clue, outline, example } = crash
  mark = @groups.get(group)?.mark else panic("every variant's group exists")
  if @variants.find(it => it.shape, shape) is some((id, known)) {
    @variants.put(id, known.with_report(seen, mark))
    if has_room and examples.after_offer(@examples_of(id), example) is some(kept) {
      @examples.put(id, kept)
    }

    if @clues.get(id) is some(saved) and saved.rank() < clue.rank() {
      @clues.put(id, clue)
      if clue is :overflow(_) { @outlines.put(id, outline) }  // It now has a cycle to show.
    }
  } else {
    id = VariantId(@variants.size() + 1)
    standing = Standing { newest: seen.newest }.saved(mark, seen.newest)
    @variants.insert(id, Variant { group, signature, shape, reports: 1, seen, standing })
    @outlines.insert(id, outline)
    @examples.insert(id, [example])
    @clues.insert(id, clue)
  }
}

fn Variant.with_report(self, report: Sightings, mark: Mark) -> Variant {
  seen = @seen.plus(report)
  standing = @standing_under(mark).after_report(report.newest).saved(mark, seen.newest)
  Variant { ..self, reports: @reports + 1, seen, standing }
}

fn State.count_in_group(edit self, id: GroupId, seen: Sightings) {
  claim if (old @groups).row(id)?.status is some(:fixed(fix)) {
    @groups.row(id)?.status
      == if seen.newest.is_older_than(fix) { Status.fixed(fix) } else { Status.reopened(fix) }
  } else {
    @groups.row(id)?.status == (old @groups).row(id)?.status
  }

  claim @groups.differs_only_at(old @groups, id)
  claim reports_in(@groups, id) == reports_in(old @groups, id) + 1
  claim if (old @groups).row(id) is some(earlier) {
    @groups.row(id)?.seen == earlier.seen.plus(seen) and @groups.row(id)?.mark == earlier.mark
  }

  var group = @groups.get(id) else panic("every variant's group exists")
  group.count_report(seen)
  @groups.put(id, group)
}

// ## Terms for the claims

// Whether this variant settles where the crash goes, with no guess.
spec fn is_followed(table: Variants, id: VariantId, crash: Crash) -> Bool {
  variant = table.row(id) else return false
  variant.shape == crash.shape
    or (variant.signature == crash.signature and every other: VariantId {
      if table.row(other) is some(rival) {
        rival.shape != crash.shape and (rival.signature != crash.signature or id <= other)
      }
    })
}

// Whether the crash goes to a relative if it has one, and otherwise by the newest rule for it.
spec fn goes_by_rules(state: State, crash: Crash, group: GroupId?) -> Bool {
  if any id: VariantId { is_relative(state.variants, id, crash) } {
    any id: VariantId {
      is_relative(state.variants, id, crash) and state.variants.row(id)?.group == group
    }
  } else {
    every id: RuleId {
      if is_newest_for(state.group_rules, id, crash.outline) {
        group == state.group_rules.row(id)?.group
      }
    }
  }
}

// Whether the variant of the crash's shape is in the group and has one more report, and no other
// variant has changed.
spec fn is_counted(
  before: Variants,
  after: Variants,
  crash: Crash,
  group: GroupId,
  seen: Sightings,
) -> Bool {
  (any id: VariantId {
    after.row(id)?.shape == crash.shape and is_in(after, id, group)
  })
    and every id: VariantId {
      match (before.row(id), after.row(id)) {
        (none, some(new)) => new == Variant {
          ..new,
          group,
          signature: crash.signature,
          shape: crash.shape,
          reports: 1,
          seen,
        } and every other: VariantId { before.row(other)?.shape != crash.shape }
        (some(known), some(now)) if known.shape == crash.shape => now.reports == known.reports + 1
          and now == Variant {
            ..known,
            reports: now.reports,
            seen: known.seen.plus(seen),
            standing: now.standing,
          }
        (was, now) => was == now
      }
    }
}

// Whether a new variant for this crash would be in the same group as all that share its signature.
spec fn joins_its_signature(table: Variants, crash: Crash, group: GroupId?) -> Bool {
  if has_signatures_together(table)
      and every id: VariantId { table.row(id)?.shape != crash.shape } {
    every id: VariantId {
      if table.row(id)?.signature == crash.signature { group == table.row(id)?.group }
    }
  }
}

proof fn counting_keeps_signatures_together(
  before: Variants,
  after: Variants,
  crash: Crash,
  group: GroupId,
  seen: Sightings,
) {
  require is_counted(before, after, crash, group, seen), joins_its_signature(before, crash, group)
  claim if has_signatures_together(before) { has_signatures_together(after) }
}

spec fn State.has_relative_in(self, group: GroupId, crash: Crash) -> Bool {
  @has_clue_in(group, crash.clue) or any id: VariantId {
    is_in(@variants, id, group) and is_relative(@variants, id, crash)
  }
}
