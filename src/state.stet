// The stored data, and the changes that can be made to it.
part guessing, landing, older_data, regrouping, ruling, secrecy, statuses, status_proofs, terms

import server/rules { no_caller }
import server/saved_state
import server/store
import ./clues { Clue, Trail }
import ./crash { Crash, Digest, Outline }
import ./examples { Example }
import ./fixes { Mark, SavedStanding, Standing }
import ./groups { Group, Status }
import ./libraries { Libraries }
import ./patterns { Pattern }
import ./rejection { Rejection }
import ./report { Report, Stack }
import ./sightings { Sightings }
import ./signature { Trace }
import ./version { Version }

// These count up from 1, and are never used again.
pub type GroupId = distinct Int
pub type VariantId = distinct Int
pub type RuleId = distinct Int

// The reports of one shape. A group is made of one or more of these.
pub data Variant {
  group: GroupId,
  signature: Digest,
  shape: Digest,
  reports: Size,
  seen: Sightings,
  standing: SavedStanding = SavedStanding.usual(),
}

// `mark` is its group's.
fn Variant.standing_under(self, mark: Mark) -> Standing { @standing.read(mark, @seen.newest) }

pub data GroupIndexes { rank: store.Index<Int>, rank_in_stage: store.Index<(Text, Int)> }

pub GroupIndexes is store.Indexes<GroupId, Group> {
  fn add_keys(edit self, _id: GroupId, group: Group) {
    @rank.add(-group.reports)
    @rank_in_stage.add((group.status.stage().name, -group.reports))
  }
}

pub data VariantIndexes {
  group: store.Index<GroupId>,
  signature: store.Index<Digest>,
  shape: store.Index<Digest>,
}

pub VariantIndexes is store.Indexes<VariantId, Variant> {
  fn add_keys(edit self, _id: VariantId, variant: Variant) {
    @group.add(variant.group)
    @signature.add(variant.signature)
    @shape.add_unique(variant.shape)
  }
}

data ClueIndexes { trail: store.Index<Trail>, cycle: store.Index<Digest> }

ClueIndexes is store.Indexes<VariantId, Clue> {
  fn add_keys(edit self, _id: VariantId, clue: Clue) {
    match clue {
      :plain(trail) | :recursive(trail) => @trail.add(trail)
      :overflow(cycle) => @cycle.add(cycle)
    }
  }
}

// A developer's word that the crashes which match a pattern are this group's bug.
pub data Rule { group: GroupId, pattern: Pattern }

pub data RuleIndexes { group: store.Index<GroupId> }

pub RuleIndexes is store.Indexes<RuleId, Rule> {
  fn add_keys(edit self, _id: RuleId, rule: Rule) { @group.add(rule.group) }
}

pub type Groups = store.Table<GroupId, Group, store.InMemory, GroupIndexes>
pub type Variants = store.Table<VariantId, Variant, store.InMemory, VariantIndexes>
pub type Rules = store.Table<RuleId, Rule, store.InMemory, RuleIndexes>

pub type State {
  pub readonly groups: Groups = store.Table(),
  pub readonly variants: Variants = store.Table(),

  // These are apart from the variants, since every report writes one of those.
  outlines: store.Table<VariantId, Outline> = store.Table(),
  examples: store.Table<VariantId, List<Example>> = store.Table(),
  clues: store.Table<VariantId, Clue, store.InMemory, ClueIndexes> = store.Table(),
  pub readonly reports: Size = 0,  // How many have ever been received.
  groups_made: Int = 0,
  pub readonly group_rules: Rules = store.Table(),
  rules_made: Int = 0,
}

pub State is store.Tables

pub const database = saved_state.Database<State>.new()

// The rules and the claims share this, so that the prover knows that they add up the same thing.
fn report_count(group: Group) -> Int {
  claim result == group.reports

  group.reports
}

pub State is saved_state.Stored {
  // This runs after every change, and nothing is saved if a rule is broken.
  fn rules(before: State, after: State, edit tx: saved_state.Tx) {
    groups_add_up = after.groups.total_change(before.groups, report_count)
      == i128(after.reports) - i128(before.reports)
    kept_total = tx.keeps_rule("the groups' counts add up to the reports received", groups_add_up)
    proved require kept_total

    // So whatever counts reports moves none, and whatever moves them leaves the total alone.
    is_counting = after.reports != before.reports
    variants_last = after.variants.all_changes(before.variants, (_, earlier, later) => {
      was = earlier else return true
      later is some(now)
        and now.shape == was.shape
        and now.signature == was.signature
        and if is_counting {
          now.group == was.group and now.reports >= was.reports
        } else {
          now.reports == was.reports
        }
    })

    kept_variants =
      tx.keeps_rule("no variant loses a report, or moves as one is counted", variants_last)
    proved require kept_variants

    variants_add_up = after.variants.totals_match(
      before.variants,
      key: variant => variant.group,
      amount: variant => variant.reports,
      totals: after.groups,
      totals_before: before.groups,
      total: group => group.reports,
    )
    tx.guard_rule("each group's count is the sum of its variants'", variants_add_up)
  }
}

// ## Reading

pub fn State.group(self, id: GroupId) -> Group { @groups.get(id) else fail Rejection.no_such_group }

// The oldest comes first.
pub fn State.variants_of(
  self,
  id: GroupId,
) -> store.Iter<VariantId, Variant, store.InMemory, store.ByIndex<VariantId>> {
  @variants.all_with_key(it => it.group, id)
}

fn State.group_of(self, id: VariantId) -> GroupId {
  @variants.get(id)?.group else panic("the variant exists")
}

pub fn State.has_variant(self, crash: Crash) -> Bool {
  @variants.count_by(it => it.shape, crash.shape) > 0
}

pub fn State.outline(self, id: VariantId) -> Outline {
  @outlines.get(id) else panic("every variant has an outline")
}

pub fn State.examples_of(self, id: VariantId) -> List<Example> {
  @examples.get(id) else panic("every variant has examples")
}

// ## Adding

fn State.add_group(edit self, take group: Group) -> GroupId {
  @groups_made += 1
  id = GroupId(@groups_made)
  @groups.insert(id, group)
  id
}
