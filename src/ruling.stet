// The rules by which developers say which crashes are one bug.
part of state

const max_rules = 500

// The oldest comes first.
pub fn State.variants_matching(self, pattern: Pattern) -> List<VariantId> {
  @variants.all().keys().filter(id => pattern.matches(@outline(id)))
}

// Gives the group a rule, and moves the variants that match into it. Returns the rule's id, and how
// many moved.
pub fn State.add_rule(edit self, group: GroupId, pattern: Pattern) -> (RuleId, Size) {
  if not @groups.has(group) { fail Rejection.no_such_group }
  if @group_rules.size() >= max_rules { fail Rejection.too_many_rules }

  strays = @variants_matching(pattern).filter(id => @group_of(id) != group)
  if not strays.is_empty() { @gather(strays, group) }
  @rules_made += 1
  id = RuleId(@rules_made)
  @group_rules.insert(id, Rule { group, pattern })
  (id, strays.size)
}

pub fn State.remove_rule(edit self, id: RuleId) {
  if not @group_rules.has(id) { fail Rejection.no_such_rule }
  @group_rules.remove(id)
}

// Returns the group of the newest rule that matches.
fn State.ruled_group(self, outline: Outline) -> GroupId? {
  for id in reverse @group_rules.all().keys() {
    if @rule_matches(id, outline) { return @group_rules.get(id)?.group }
  }

  none
}

fn State.rule_matches(self, id: RuleId, outline: Outline) -> Bool {
  @group_rules.read(id, rule => rule.pattern.matches(outline)) == true
}

fn State.rules_of(self, id: GroupId) -> List<RuleId> {
  @group_rules.all_with_key(it => it.group, id).keys()
}

// Returns the group's rules that match a variant that's leaving it, and none that's staying.
fn State.rules_leaving(
  self,
  id: GroupId,
  leaving: [VariantId],
  staying: [VariantId],
) -> List<RuleId> {
  rules = @rules_of(id)
  unconcerned = @rules_matching_none(rules, leaving)
  @rules_matching_none(rules.filter(rule => not unconcerned.has(rule)), staying)
}

// This reads each rule and each outline once at most, since there may be very many pairs.
fn State.rules_matching_none(self, rules: [RuleId], variants: [VariantId]) -> List<RuleId> {
  var left = @group_rules.get_all(rules)
  for variant in variants {
    if left.is_empty() { break }
    outline = @outline(variant)
    left.retain(((_, rule)) => not rule.pattern.matches(outline))
  }

  left.map(((id, _)) => id)
}

fn move_rules(edit rules: Rules, ids: [RuleId], to: GroupId) {
  for id in ids {
    rule = rules.get(id) else panic("the rule exists")
    rules.put(id, Rule { ..rule, group: to })
  }
}
