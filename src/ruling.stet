// The rules by which developers say which crashes are one bug.
part of state

const max_rules = 500

// The oldest comes first.
fn State.variants_matching(self, pattern: Pattern) -> List<VariantId> {
  claim every id: VariantId { result.has(id) == @is_match(pattern, id) }
  claim are_distinct(result)

  @variants.all().keys().filter(id => pattern.matches(@outline(id)))
}

// Gives the group a rule, and moves the variants that match into it. Returns the rule's id, and how
// many moved.
pub fn State.add_rule(edit self, group: GroupId, pattern: Pattern) -> (RuleId, Size) {
  // **Ruling.** Any group can be given a rule while there's room, and a refusal changes nothing.
  claim succeeds == (old @groups.has(group) and old @group_rules.size() < 500)
  claim if fails { identical(self, old self) }

  // It changes neither the total nor any variant's count or fix, and the statuses follow.
  claim @groups.sum_change(old @groups, report_count) == 0 and @reports == old @reports
  claim @keeps_standings(old self)
  claim if (old self).is_consistent() { @is_consistent() }
  claim @keeps_descriptions(old self)

  // Every variant that matches is in the group, and no other moves.
  claim if succeeds {
    every id: VariantId {
      if (old self).is_match(pattern, id) {
        is_moved(old @variants, @variants, id, group)
      } else {
        @variants.row(id) == (old @variants).row(id)
      }
    }
  }

  // **Together.** It parts no crashes that have the same error and calls.
  claim every a: VariantId {
    every b: VariantId {
      if @outlines.row(a) is some(outline)
          and @looks_like(b, outline)
          and (old @variants).row(a)?.group == (old @variants).row(b)?.group {
        @variants.row(a)?.group == @variants.row(b)?.group
      }
    }
  }

  // The rule has the next id. It's obeyed, and so is each older one that was.
  claim if succeeds {
    Int(result.0) == old @rules_made + 1
      and @rules_made == Int(result.0)
      and @group_rules.row(result.0) == Rule { group, pattern }
      and @obeys(result.0)
  }

  claim if (old self).has_sound_rules() { @has_sound_rules() and @still_obeys(old self) }

  if not @groups.has(group) { fail Rejection.no_such_group }
  if @group_rules.size() >= max_rules { fail Rejection.too_many_rules }

  strays = @variants_matching(pattern).filter(id => @group_of(id) != group)
  if not strays.is_empty() { @gather(strays, group) }
  @rules_made += 1
  id = RuleId(@rules_made)
  @group_rules.insert(id, Rule { group, pattern })
  (id, strays.size)
}

pub fn State.remove_rule(edit self, id: RuleId) {
  // **Unruling.** Any rule can be removed, and nothing else changes.
  claim succeeds == old @group_rules.has(id)
  claim @group_rules.row(id) is none and @group_rules.differs_only_at(old @group_rules, id)
  claim identical(self, State { ..old self, group_rules: @group_rules })
  claim if (old self).has_sound_rules() { @has_sound_rules() }

  if not @group_rules.has(id) { fail Rejection.no_such_rule }
  @group_rules.remove(id)
}

// Returns the group of the newest rule that matches.
fn State.ruled_group(self, outline: Outline) -> GroupId? {
  claim if result is some(group) { has_rule_for(@group_rules, group, outline) }
  claim every id: RuleId {
    if is_newest_for(@group_rules, id, outline) { result == @group_rules.row(id)?.group }
  }

  ids = @group_rules.all().keys()
  @group_rules.get(try ids.last_where(id => @rule_matches(id, outline)))?.group
}

fn State.rule_matches(self, id: RuleId, outline: Outline) -> Bool {
  @group_rules.read(id, rule => rule.pattern.matches(outline)) == true
}

fn State.rules_of(self, id: GroupId) -> List<RuleId> {
  @group_rules.all_with_key(it => it.group, id).keys()
}

// Returns the group's rules that match a variant that's leaving it, and none that's staying.
fn State.rules_leaving(
  self,
  id: GroupId,
  leaving: [VariantId],
  staying: [VariantId],
) -> List<RuleId> {
  claim every rule: RuleId {
    result.has(rule)
      == (@group_rules.row(rule)?.group == id
        and @matches_any(rule, leaving)
        and not @matches_any(rule, staying))
  }

  rules = @rules_of(id)
  unconcerned = @rules_matching_none(rules, leaving)
  @rules_matching_none(rules.filter(rule => not unconcerned.has(rule)), staying)
}

// This reads each rule and each outline once at most, since there may be very many pairs.
fn State.rules_matching_none(self, rules: [RuleId], variants: [VariantId]) -> List<RuleId> {
  claim every id: RuleId {
    result.has(id) == (rules.has(id) and not @matches_any(id, variants))
  }

  var left = Map.of(rules, id => (id, @group_rules.get(id) else panic("the rule exists")))
  for at, variant in variants {
    invariant every id: RuleId {
      left.has(id) == (rules.has(id) and not @matches_any(id, variants[..at]))
    }

    invariant every id, rule in left { @group_rules.row(id) == rule }

    if left.is_empty() { break }
    outline = @outline(variant)
    left.retain((_, rule) => not rule.pattern.matches(outline))
  }

  left.keys()
}

fn move_rules(edit rules: Rules, ids: [RuleId], to: GroupId) {
  claim every id: RuleId {
    rules.row(id) == if ids.has(id) { moved_rule(old rules, id, to) } else { (old rules).row(id) }
  }

  for id in ids {
    rule = rules.get(id) else panic("the rule exists")
    rules.put(id, Rule { ..rule, group: to })
  }
}

// ## Terms for the claims

spec fn State.is_match(self, pattern: Pattern, id: VariantId) -> Bool {
  @variants.row(id) is not none and @outlines.row(id) is some(outline) and pattern.matches(outline)
}

spec fn applies(rules: Rules, id: RuleId, outline: Outline) -> Bool {
  rules.row(id) is some(rule) and rule.pattern.matches(outline)
}

spec fn is_newest_for(rules: Rules, id: RuleId, outline: Outline) -> Bool {
  applies(rules, id, outline)
    and every other: RuleId { other <= id or not applies(rules, other, outline) }
}

// Whether the rule's group has every variant that it matches, unless a newer rule matches that too.
spec fn State.obeys(self, rule: RuleId) -> Bool {
  every id: VariantId {
    if @variants.row(id) is some(variant)
        and @outlines.row(id) is some(outline)
        and is_newest_for(@group_rules, rule, outline) {
      @group_rules.row(rule)?.group == variant.group
    }
  }
}

spec fn State.still_obeys(self, before: State) -> Bool {
  every rule: RuleId {
    if before.obeys(rule) { @obeys(rule) }
  }
}

// Whether every rule's group exists, and the next rule will be the newest.
spec fn State.has_sound_rules(self) -> Bool {
  every id: RuleId {
    if @group_rules.row(id) is some(rule) {
      Int(id) <= @rules_made and @groups.row(rule.group) is not none
    }
  }
}

pub proof fn new_state_has_sound_rules() { claim State {}.has_sound_rules() }

// Whether SHOW gives the variant this error and these calls.
spec fn State.looks_like(self, id: VariantId, outline: Outline) -> Bool {
  @outlines.row(id) is some(own) and own.error == outline.error and own.calls == outline.calls
}

// Whether the variants that have the crash's hashes also have its error and calls.
spec fn State.has_no_collision(self, crash: Crash) -> Bool {
  every id: VariantId {
    if is_relative(@variants, id, crash) { @looks_like(id, crash.outline) }
  }
}

spec fn State.matches_any(self, rule: RuleId, ids: [VariantId]) -> Bool {
  any id in ids {
    @outlines.row(id) is some(outline) and applies(@group_rules, rule, outline)
  }
}

spec fn State.has_match_in(self, group: GroupId, pattern: Pattern) -> Bool {
  any id: VariantId { is_in(@variants, id, group) and @is_match(pattern, id) }
}

spec fn has_rule_for(rules: Rules, group: GroupId, outline: Outline) -> Bool {
  any id: RuleId {
    rules.row(id)?.group == group and applies(rules, id, outline)
  }
}

spec fn moved_rule(rules: Rules, id: RuleId, to: GroupId) -> Rule? {
  rule = try rules.row(id)
  Rule { ..rule, group: to }
}

// Whether the rules of `from` now belong to `into`, and the others are as they were.
spec fn are_carried(before: Rules, after: Rules, from: GroupId, into: GroupId) -> Bool {
  every id: RuleId {
    after.row(id)
      == if before.row(id)?.group == from { moved_rule(before, id, into) } else { before.row(id) }
  }
}

spec fn State.keeps_descriptions(self, before: State) -> Bool {
  identical(@outlines, before.outlines)
    and identical(@examples, before.examples)
    and identical(@clues, before.clues)
}

proof fn counting_keeps_rules_obeyed(before: State, after: State, crash: Crash, group: GroupId) {
  require identical(after.group_rules, before.group_rules)
  require before.has_no_collision(crash), goes_by_rules(before, crash, group)
  require every id: VariantId {
    if after.variants.row(id) is some(now) {
      if before.variants.row(id) is some(was) {
        now.group == was.group
          and (after.outlines.row(id) == before.outlines.row(id)
            or (was.shape == crash.shape and after.outlines.row(id) == crash.outline))
      } else {
        now.group == group and after.outlines.row(id) == crash.outline
      }
    }
  }

  claim after.still_obeys(before)

  // A rule can't tell the crash from a relative, so following one obeys the rule too.
  prove every rule: RuleId {
    if before.obeys(rule) and is_newest_for(before.group_rules, rule, crash.outline) {
      before.group_rules.row(rule)?.group == group
    }
  }
}
