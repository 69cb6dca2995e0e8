// The rules by which developers say which crashes are one bug.
part of state

const max_rules = 500

// The oldest comes first.
pub fn State.variants_matching(self, pattern: Pattern) -> List<VariantId> {
  claim every id: VariantId { result.has(id) == @is_match(pattern, id) }
  claim are_distinct(result)

  @variants.all().keys().filter(id => pattern.matches(@outline(id)))
}

// Gives the group a rule, and moves the variants that match into it. Returns the rule's id, and how
// many moved.
pub fn State.add_rule(edit self, group: GroupId, pattern: Pattern) -> (RuleId, Size) {
  // **Ruling.** Any group can be given a rule while there's room, and a refusal changes nothing.
  claim succeeds == (old @groups.has(group) and old @group_rules.size() < 500)
  claim if fails { identical(self, old self) }

  // It changes neither the total nor any variant's count or fix, and the statuses follow.
  claim @groups.sum_change(old @groups, report_count) == 0 and @reports == old @reports
  claim @keeps_standings(old self)
  claim if (old self).is_consistent() { @is_consistent() }
  claim @keeps_descriptions(old self)

  // Every variant that matches is in the group, and no other moves.
  claim if succeeds {
    every id: VariantId {
      if (old self).is_match(pattern, id) {
        is_moved(old @variants, @variants, id, group)
      } else {
        @variants.row(id) == (old @variants).row(id)
      }
    }
  }

  if not @groups.has(group) { fail Rejection.no_such_group }
  if @group_rules.size() >= max_rules { fail Rejection.too_many_rules }

  strays = @variants_matching(pattern).filter(id => @group_of(id) != group)
  if not strays.is_empty() { @gather(strays, group) }
  @rules_made += 1
  id = RuleId(@rules_made)
  @group_rules.insert(id, Rule { group, pattern })
  (id, strays.size)
}

pub fn State.remove_rule(edit self, id: RuleId) {
  // **Unruling.** Any rule can be removed, and nothing else changes.
  claim succeeds == old @group_rules.has(id)
  claim @group_rules.row(id) is none and @group_rules.differs_only_at(old @group_rules, id)
  claim identical(self, State { ..old self, group_rules: @group_rules })

  if not @group_rules.has(id) { fail Rejection.no_such_rule }
  @group_rules.remove(id)
}

// Returns the group of the newest rule that matches.
fn State.ruled_group(self, outline: Outline) -> GroupId? {
  claim if result is some(group) { has_rule_for(@group_rules, group, outline) }

  ids = @group_rules.all().keys()
  @group_rules.get(try ids.last_where(id => @rule_matches(id, outline)))?.group
}

fn State.rule_matches(self, id: RuleId, outline: Outline) -> Bool {
  @group_rules.read(id, rule => rule.pattern.matches(outline)) == true
}

fn State.rules_of(self, id: GroupId) -> List<RuleId> {
  @group_rules.all_with_key(it => it.group, id).keys()
}

// Returns the group's rules that match a variant that's leaving it, and none that's staying.
fn State.rules_leaving(
  self,
  id: GroupId,
  leaving: [VariantId],
  staying: [VariantId],
) -> List<RuleId> {
  claim every rule: RuleId {
    result.has(rule)
      == (@group_rules.row(rule)?.group == id
        and @matches_any(rule, leaving)
        and not @matches_any(rule, staying))
  }

  rules = @rules_of(id)
  unconcerned = @rules_matching_none(rules, leaving)
  @rules_matching_none(rules.filter(rule => not unconcerned.has(rule)), staying)
}

// This reads each rule and each outline once at most, since there may be very many pairs.
fn State.rules_matching_none(self, rules: [RuleId], variants: [VariantId]) -> List<RuleId> {
  claim every id: RuleId {
    result.has(id) == (rules.has(id) and not @matches_any(id, variants))
  }

  var left = Map.of(rules, id => (id, @group_rules.get(id) else panic("the rule exists")))
  for at, variant in variants {
    invariant every id: RuleId {
      left.has(id) == (rules.has(id) and not @matches_any(id, variants[..at]))
    }

    invariant every id, rule in left { @group_rules.row(id) == rule }

    if left.is_empty() { break }
    outline = @outline(variant)
    left.retain((_, rule) => not rule.pattern.matches(outline))
  }

  left.keys()
}

fn move_rules(edit rules: Rules, ids: [RuleId], to: GroupId) {
  claim every id: RuleId {
    rules.row(id) == if ids.has(id) { moved_rule(old rules, id, to) } else { (old rules).row(id) }
  }

  for id in ids {
    rule = rules.get(id) else panic("the rule exists")
    rules.put(id, Rule { ..rule, group: to })
  }
}

// ## Terms for the claims

spec fn State.is_match(self, pattern: Pattern, id: VariantId) -> Bool {
  @variants.row(id) is not none and @outlines.row(id) is some(outline) and pattern.matches(outline)
}

spec fn applies(rules: Rules, id: RuleId, outline: Outline) -> Bool {
  rules.row(id) is some(rule) and rule.pattern.matches(outline)
}

spec fn State.matches_any(self, rule: RuleId, ids: [VariantId]) -> Bool {
  any id in ids {
    @outlines.row(id) is some(outline) and applies(@group_rules, rule, outline)
  }
}

spec fn State.has_match_in(self, group: GroupId, pattern: Pattern) -> Bool {
  any id: VariantId { is_in(@variants, id, group) and @is_match(pattern, id) }
}

spec fn has_rule_for(rules: Rules, group: GroupId, outline: Outline) -> Bool {
  any id: RuleId {
    rules.row(id)?.group == group and applies(rules, id, outline)
  }
}

spec fn moved_rule(rules: Rules, id: RuleId, to: GroupId) -> Rule? {
  rule = try rules.row(id)
  Rule { ..rule, group: to }
}

// Whether the rules of `from` now belong to `into`, and the others are as they were.
spec fn are_carried(before: Rules, after: Rules, from: GroupId, into: GroupId) -> Bool {
  every id: RuleId {
    after.row(id)
      == if before.row(id)?.group == from { moved_rule(before, id, into) } else { before.row(id) }
  }
}

spec fn State.keeps_descriptions(self, before: State) -> Bool {
  identical(@outlines, before.outlines)
    and identical(@examples, before.examples)
    and identical(@clues, before.clues)
}
