// The stored data, and the changes that can be made to it.
import server/saved_state
import server/store
import ./clues { Clue, Trail }
import ./crash { Crash, Digest, Outline }
import ./examples { Example }
import ./groups { Group, Status }
import ./libraries { Libraries }
import ./rejection { Rejection }
import ./sightings { Sightings }
import ./version { Version }

// Both count up from 1, and are never used again.
pub type GroupId = distinct Int
pub type VariantId = distinct Int

// The reports of one shape. A group is made of one or more of these.
pub data Variant {
  group: GroupId,
  signature: Digest,
  shape: Digest,
  reports: Size,
  seen: Sightings,
}

pub data GroupIndexes { rank: store.Index<Int>, rank_in_stage: store.Index<(Text, Int)> }

pub GroupIndexes is store.Indexes<GroupId, Group> {
  fn add_keys(edit self, _id: GroupId, group: Group) {
    @rank.add(-group.reports)
    @rank_in_stage.add((group.status.stage().name, -group.reports))
  }
}

pub data VariantIndexes {
  group: store.Index<GroupId>,
  signature: store.Index<Digest>,
  shape: store.Index<Digest>,
}

pub VariantIndexes is store.Indexes<VariantId, Variant> {
  fn add_keys(edit self, _id: VariantId, variant: Variant) {
    @group.add(variant.group)
    @signature.add(variant.signature)
    @shape.add_unique(variant.shape)
  }
}

data ClueIndexes { trail: store.Index<Trail>, cycle: store.Index<Digest> }

ClueIndexes is store.Indexes<VariantId, Clue> {
  fn add_keys(edit self, _id: VariantId, clue: Clue) {
    match clue {
      :plain(trail) | :recursive(trail) => @trail.add(trail)
      :overflow(cycle) => @cycle.add(cycle)
    }
  }
}

pub type Groups = store.Table<GroupId, Group, store.InMemory, GroupIndexes>
pub type Variants = store.Table<VariantId, Variant, store.InMemory, VariantIndexes>

pub type State {
  pub readonly groups: Groups = store.Table(),
  pub readonly variants: Variants = store.Table(),

  // These are apart from the variants, since every report writes one of those.
  outlines: store.Table<VariantId, Outline> = store.Table(),
  examples: store.Table<VariantId, List<Example>> = store.Table(),
  clues: store.Table<VariantId, Clue, store.InMemory, ClueIndexes> = store.Table(),
  pub readonly reports: Size = 0,  // How many have ever been received.
  groups_made: Int = 0,
}

pub State is store.Tables

pub const database = saved_state.Database<State>.new()

pub State is saved_state.Stored {
  // This runs after every change, and nothing is saved if a rule is broken.
  fn rules(before: State, after: State, edit tx: saved_state.Tx) {
    groups_add_up = after.groups.total_change(before.groups, group => group.reports)
      == i128(after.reports) - i128(before.reports)
    kept_total = tx.keeps_rule("the groups' counts add up to the reports received", groups_add_up)
    proved require kept_total

    variants_add_up = after.variants.totals_match(
      before.variants,
      key: variant => variant.group,
      amount: variant => variant.reports,
      totals: after.groups,
      totals_before: before.groups,
      total: group => group.reports,
    )
    tx.guard_rule("each group's count is the sum of its variants'", variants_add_up)
  }
}

// ## Reading

pub fn State.group(self, id: GroupId) -> Group { @groups.get(id) else fail Rejection.no_such_group }

// The oldest comes first.
pub fn State.variants_of(
  self,
  id: GroupId,
) -> store.Iter<VariantId, Variant, store.InMemory, store.ByIndex<VariantId>> {
  @variants.all_with_key(it => it.group, id)
}

pub fn State.has_variant(self, crash: Crash) -> Bool {
  @variants.count_by(it => it.shape, crash.shape) > 0
}

pub fn State.outline(self, id: VariantId) -> Outline {
  @outlines.get(id) else panic("every variant has an outline")
}

pub fn State.examples_of(self, id: VariantId) -> List<Example> {
  @examples.get(id) else panic("every variant has examples")
}

// ## Reports

spec fn reports_in(table: Groups, id: GroupId) -> Int { table.row(id)?.reports else 0 }

// Whether this variant settles where the crash goes, with no guess.
spec fn is_followed(table: Variants, id: VariantId, crash: Crash) -> Bool {
  variant = table.row(id) else return false
  variant.shape == crash.shape
    or (variant.signature == crash.signature and every other: VariantId {
      if table.row(other) is some(rival) {
        rival.shape != crash.shape and (rival.signature != crash.signature or id <= other)
      }
    })
}

// Whether the variant of the crash's shape is in the group and has one more report, and no other
// variant has changed.
spec fn is_counted(
  before: Variants,
  after: Variants,
  crash: Crash,
  group: GroupId,
  seen: Sightings,
) -> Bool {
  (any id: VariantId {
    after.row(id)?.shape == crash.shape and is_in(after, id, group)
  })
    and every id: VariantId {
      match (before.row(id), after.row(id)) {
        (none, some(new)) => new
          == Variant { group, signature: crash.signature, shape: crash.shape, reports: 1, seen }
        (some(known), some(now)) if known.shape == crash.shape => now.reports == known.reports + 1
          and now == Variant { ..known, reports: now.reports, seen: known.seen.plus(seen) }
        (was, now) => was == now
      }
    }
}

spec fn has_signatures_together(table: Variants) -> Bool {
  every a: VariantId {
    every b: VariantId {
      if table.row(a) is some(one)
          and table.row(b) is some(another)
          and one.signature == another.signature {
        one.group == another.group
      }
    }
  }
}

pub proof fn new_state_has_signatures_together() {
  claim has_signatures_together(State {}.variants)
}

spec fn State.has_relative_in(self, group: GroupId, crash: Crash) -> Bool {
  @has_clue_in(group, crash.clue) or any id: VariantId {
    @variants.row(id) is some(variant)
      and variant.group == group
      and (variant.shape == crash.shape or variant.signature == crash.signature)
  }
}

spec fn State.has_clue_in(self, group: GroupId, clue: Clue) -> Bool {
  any id: VariantId {
    is_in(@variants, id, group) and @clues.row(id) is some(saved) and saved.fits(clue)
  }
}

// Counts a report, and returns the group that it landed in.
pub fn State.record(edit self, crash: Crash, now: Moment) -> GroupId {
  // **Reopening.** A fixed bug is reopened exactly when the report lands in it, and comes from a
  // release that isn't older than the fix.
  claim every id: GroupId {
    if (old @groups).row(id)?.status is some(:fixed(fix)) {
      comes_back = id == result and not crash.example.version.is_older_than(fix)
      @groups.row(id)?.status == if comes_back { Status.reopened(fix) } else { Status.fixed(fix) }
    }
  }

  // **Other statuses.** An open or a reopened bug stays as it is, with its fix, and a new one is
  // open.
  claim every id: GroupId {
    if (old @groups).row(id) is some(earlier) and earlier.status is not :fixed(_) {
      @groups.row(id)?.status == earlier.status
    }
  }

  claim if (old @groups).row(result) is none { @groups.row(result)?.status == Status.open }
  claim @groups.differs_only_at(old @groups, result)

  // **Counting.** The report adds one to the group that it landed in, and nothing to any other.
  claim every id: GroupId {
    reports_in(@groups, id) == reports_in(old @groups, id) + if id == result { 1 } else { 0 }
  }

  // **Staying put.** The report moves no variant, and so no earlier report, to another group.
  claim every id: VariantId {
    if (old @variants).row(id) is some(earlier) { @variants.row(id)?.group == earlier.group }
  }

  // **Landing.** A known shape goes to its variant's group, and a new one with a known signature
  // goes to the group of the oldest variant that has it.
  claim every id: VariantId {
    if is_followed(old @variants, id, crash) { is_in(old @variants, id, result) }
  }

  // **Together.** If no split has parted variants of one signature, no report does.
  claim if has_signatures_together(old @variants) { has_signatures_together(@variants) }

  // **Apart.** A crash that's like nothing in a group never lands there, so it can't reopen it.
  claim if (old @groups).row(result) is not none { (old self).has_relative_in(result, crash) }

  // **Remembering.** It's counted in the variant of its shape, so that later reports can follow.
  claim is_counted(
    old @variants,
    @variants,
    crash,
    result,
    Sightings.one(crash.example.version, now),
  )

  claim every id: VariantId {
    @clues.row(id) == (old @clues).row(id)
      or (@clues.row(id) == crash.clue and @variants.row(id)?.shape == crash.shape)
  }

  seen = Sightings.one(crash.example.version, now)
  group = if @group_for(crash) is some(known) {
    @count_in_group(known, seen)
    known
  } else {
    @add_group(Group(seen))
  }

  @count_in_variant(crash, group, seen)
  @reports += 1
  group
}

// A crash follows its variant, wherever that has been moved. A new variant joins the oldest one
// with the same signature, and failing that, goes by its clue.
fn State.group_for(self, crash: Crash) -> GroupId? {
  claim every id: VariantId {
    if is_followed(@variants, id, crash) { result == @variants.row(id)?.group }
  }

  claim if result is some(group) { @has_relative_in(group, crash) }
  claim if has_signatures_together(@variants)
      and every id: VariantId { @variants.row(id)?.shape != crash.shape } {
    every id: VariantId {
      if @variants.row(id)?.signature == crash.signature { result == @variants.row(id)?.group }
    }
  }

  if @variants.find(it => it.shape, crash.shape) is some((_, known)) { return known.group }
  relatives = @variants.all_with_key(it => it.signature, crash.signature).limit(1).keys()
  if relatives.first() is some(oldest) { @group_of(oldest) } else { @guess_group(crash.clue) }
}

fn State.guess_group(self, clue: Clue) -> GroupId? {
  claim if result is some(group) { @has_clue_in(group, clue) }

  match clue {
    :plain(trail) => @group_continued_by(trail)
    :recursive(stem) => @group_beginning_with(stem) else @group_continued_by(stem)
    :overflow(cycle) => {
      @group_of(try @clues.all_with_key(it => it.cycle, cycle).limit(1).keys().first())
    }
  }
}

fn State.group_beginning_with(self, stem: Trail) -> GroupId? {
  claim if result is some(group) { @has_clue_in(group, :recursive(stem)) }

  @group_of(try @clues.all_by(it => it.trail).with_prefix(stem).keys().min())
}

// Returns the group of a stem that this trail is the first to continue. Otherwise one cut stack
// would gather the crashes of all its callers.
fn State.group_continued_by(self, trail: Trail) -> GroupId? {
  claim if result is some(group) { @has_clue_in(group, :plain(trail)) }

  // Whatever sorts between a stem and this trail has continued the stem already.
  nearest = @clues.all_by(it => it.trail).through(trail).reversed().limit(1).values()
  stem = try (try nearest.first()).trail()
  if not trail.starts_with(stem) { return none }
  is_continued = @clues.all_by(it => it.trail).with_prefix(stem).after(stem).limit(1).count() > 0
  if is_continued { return none }

  // Splits may have spread the stem's variants over several groups. Stacks that show no recursion
  // stay apart, so it takes the first group that has none.
  cut = @clues.all_with_key(it => it.trail, stem).keys().filter(id => not @is_plain(id))
  prove every id in cut { @clues.row(id) == Clue.recursive(stem) }
  candidates = Set.of(cut.map(id => @group_of(id))).keys()
  prove every group in candidates {
    any id in cut { is_in(@variants, id, group) }
  }

  candidates.first_where(group => not @variants_of(group).keys().any(id => @is_plain(id)))
}

fn State.is_plain(self, id: VariantId) -> Bool {
  @clues.read(id, clue => clue is :plain(_)) == true
}

fn State.group_of(self, id: VariantId) -> GroupId {
  @variants.get(id)?.group else panic("every clue has a variant")
}

fn State.count_in_variant(edit self, crash: Crash, group: GroupId, seen: Sightings) {
  claim identical(@groups, old @groups)
  claim every id: VariantId {
    if (old @variants).row(id) is some(earlier) { @variants.row(id)?.group == earlier.group }
  }

  claim if every id: VariantId {
    if (old @variants).row(id)?.shape == crash.shape { is_in(old @variants, id, group) }
  } {
    is_counted(old @variants, @variants, crash, group, seen)
  }

  claim every id: VariantId {
    @clues.row(id) == (old @clues).row(id)
      or (@clues.row(id) == crash.clue and @variants.row(id)?.shape == crash.shape)
  }

  Crash { signature, shape, clue, outline, example } = crash
  if @variants.find(it => it.shape, shape) is some((id, known)) {
    @variants.put(id, Variant { ..known, reports: known.reports + 1, seen: known.seen.plus(seen) })
    if examples.after_offer(@examples_of(id), example) is some(kept) { @examples.put(id, kept) }
    if @clues.read(id, saved => saved.rank() < clue.rank()) == true { @clues.put(id, clue) }
  } else {
    id = VariantId(@variants.size() + 1)
    @variants.insert(id, Variant { group, signature, shape, reports: 1, seen })
    @outlines.insert(id, outline)
    @examples.insert(id, [example])
    @clues.insert(id, clue)
  }
}

fn State.count_in_group(edit self, id: GroupId, seen: Sightings) {
  var group = @groups.get(id) else panic("every variant's group exists")
  group.count_report(seen)
  @groups.put(id, group)
}

fn State.add_group(edit self, take group: Group) -> GroupId {
  @groups_made += 1
  id = GroupId(@groups_made)
  @groups.insert(id, group)
  id
}

// ## Data from before there were clues

pub fn State.variants_without_clues(self) -> List<VariantId> {
  if @clues.size() == @variants.size() { return [] }
  @variants.all().keys().filter(id => not @clues.has(id))
}

pub fn State.recover_clues(edit self, ids: [VariantId], libraries: Libraries) {
  // **Upgrading.** It gives each of these variants a clue, and changes nothing else.
  claim identical(self, State { ..old self, clues: @clues })
  claim every id: VariantId {
    if ids.has(id) { @clues.row(id) is not none } else { @clues.row(id) == (old @clues).row(id) }
  }

  for id in ids {
    @clues.insert(id, Clue.recover(@outline(id), @examples_of(id), libraries))
  }
}

// ## Fixes

pub fn State.mark_fixed(edit self, id: GroupId, fix: Version) {
  // **Fixing.** Any group can be marked fixed in any release, and nothing else changes.
  claim succeeds == old @groups.has(id)
  claim if succeeds { @groups.row(id)?.status == Status.fixed(fix) }
  claim @differs_only_in_status(old self, id)

  if not @groups.update(id, group => group.mark_fixed(fix)) { fail Rejection.no_such_group }
}

pub fn State.mark_open(edit self, id: GroupId) {
  // **Unfixing.** Any group can be made open, which forgets its fix, and nothing else changes.
  claim succeeds == old @groups.has(id)
  claim if succeeds { @groups.row(id)?.status == Status.open }
  claim @differs_only_in_status(old self, id)

  if not @groups.update(id, group => group.mark_open()) { fail Rejection.no_such_group }
}

spec fn State.differs_only_in_status(self, before: State, id: GroupId) -> Bool {
  identical(self, State { ..before, groups: @groups })
    and @groups.differs_only_at(before.groups, id)
    and @groups.row(id)?.reports == before.groups.row(id)?.reports
    and @groups.row(id)?.seen == before.groups.row(id)?.seen
}

// ## Merging and splitting

spec fn is_in(table: Variants, id: VariantId, group: GroupId) -> Bool {
  table.row(id)?.group == group
}

// The variant's row, as it would be in another group.
spec fn moved_row(table: Variants, id: VariantId, group: GroupId) -> Variant? {
  Variant { ..try table.row(id), group }
}

// Nothing differs but the variants, these two groups and the next group's id.
spec fn State.keeps_all_but(self, before: State, one: GroupId, another: GroupId) -> Bool {
  identical(self, State {
    ..before,
    groups: @groups,
    variants: @variants,
    groups_made: @groups_made,
  })
    and every id: GroupId {
      id == one or id == another or @groups.row(id) == before.groups.row(id)
    }
}

// Moves all of one group's variants into another, and removes it.
pub fn State.merge(edit self, from: GroupId, into: GroupId) {
  // **Merging.** It leaves the total unchanged, and any two groups can be merged.
  claim @groups.sum_change(old @groups, group => group.reports) == 0 and @reports == old @reports
  claim succeeds == (from != into and old @groups.has(from) and old @groups.has(into))
  claim if succeeds {
    reports_in(@groups, into) == reports_in(old @groups, into) + reports_in(old @groups, from)
  }

  // The group that's saved has a fix no earlier than either side's.
  claim if succeeds and @groups.row(into) is some(saved) {
    every id in [from, into] {
      if (old @groups).row(id) is some(side) { groups.keeps_fix(saved.status, side.status) }
    }
  }

  // Its fix is one of theirs, and it's reopened exactly when a side was still crashing in that.
  claim if succeeds
      and (old @groups).row(from) is some(one)
      and (old @groups).row(into) is some(another) {
    @groups.row(into) is some(saved)
      and (saved.status.fix() == one.status.fix() or saved.status.fix() == another.status.fix())
      and (saved.status is :reopened(_))
        == (saved.status.fix() is some(fix) and (one.is_live_in(fix) or another.is_live_in(fix)))
  }

  // Just the variants of `from` move, no other group changes, and a refusal changes nothing.
  claim if fails { identical(self, old self) }
  claim if succeeds {
    @groups.row(from) is none and @keeps_all_but(old self, from, into)
  }

  claim if succeeds {
    every variant: VariantId {
      @variants.row(variant)
        == if is_in(old @variants, variant, from) {
          moved_row(old @variants, variant, into)
        } else {
          (old @variants).row(variant)
        }
    }
  }

  claim if has_signatures_together(old @variants) { has_signatures_together(@variants) }

  if from == into { fail Rejection.same_group }
  var merged = @group(into)
  merged.absorb(@group(from))
  @groups.put(into, merged)
  @groups.remove(from)
  move_variants(edit @variants, @variants_of(from).keys(), into)
}

spec fn was_seen_since(table: Variants, id: VariantId, fix: Version) -> Bool {
  table.row(id) is some(variant) and not variant.seen.newest.is_older_than(fix)
}

// Moves some of a group's variants into a new group, which it returns.
pub fn State.split(edit self, id: GroupId, chosen: Set<VariantId>) -> GroupId {
  // **Splitting.** It leaves the total unchanged, and the two groups share what the one had.
  claim @groups.sum_change(old @groups, group => group.reports) == 0 and @reports == old @reports
  claim if succeeds {
    reports_in(@groups, id) + reports_in(@groups, result) == reports_in(old @groups, id)
  }

  // It succeeds exactly when some of the group's variants are chosen, but not all, and no others.
  claim succeeds
    == (old @groups.has(id)
      and not chosen.is_empty()
      and (every variant in chosen { is_in(old @variants, variant, id) })
      and any variant: VariantId {
        is_in(old @variants, variant, id) and not chosen.has(variant)
      })

  // Just the chosen variants move, no other group changes, and a refusal changes nothing.
  claim if fails { identical(self, old self) }
  claim if succeeds {
    (old @groups).row(result) is none and @keeps_all_but(old self, id, result)
  }

  claim if succeeds {
    every variant: VariantId {
      @variants.row(variant)
        == if chosen.has(variant) {
          moved_row(old @variants, variant, result)
        } else {
          (old @variants).row(variant)
        }
    }
  }

  // Both parts keep the fix. One is reopened exactly when the whole was, and one of its own
  // variants has been seen in a release that isn't older than the fix.
  claim if succeeds and (old @groups).row(id) is some(earlier) {
    every part in [id, result] {
      @groups.row(part) is some(saved) and saved.status.fix() == earlier.status.fix()
    }
  }

  spec status = (old @groups).row(id)?.status
  claim if succeeds {
    (@groups.row(result)?.status is some(:reopened(_)))
      == (status is some(:reopened(fix))
        and any variant in chosen { was_seen_since(old @variants, variant, fix) })
  }

  claim if succeeds {
    (@groups.row(id)?.status is some(:reopened(_)))
      == (status is some(:reopened(fix)) and any variant: VariantId {
        is_in(@variants, variant, id) and was_seen_since(old @variants, variant, fix)
      })
  }

  whole = @group(id)
  leaving = chosen.keys()
  staying = @variants_of(id).keys().filter(variant => not chosen.has(variant))
  if not leaving.all(variant => @variants.get(variant)?.group == id) { fail Rejection.not_in_group }
  prove every variant: VariantId {
    staying.has(variant) == (is_in(@variants, variant, id) and not chosen.has(variant))
  }

  leaving_seen = sightings_of(@variants, leaving) else fail Rejection.empty_part
  staying_seen = sightings_of(@variants, staying) else fail Rejection.empty_part
  moved = leaving.sum(variant => @variants.get(variant)?.reports else panic("it's in the group"))
  @groups.put(id, whole.part(whole.reports - moved, staying_seen))
  new_id = @add_group(whole.part(moved, leaving_seen))
  move_variants(edit @variants, leaving, new_id)
  prove every variant: VariantId { staying.has(variant) == is_in(@variants, variant, id) }
  prove every variant: VariantId { leaving.has(variant) == chosen.has(variant) }
  new_id
}

fn sightings_of(variants: Variants, ids: [VariantId]) -> Sightings? {
  claim (result is none) == ids.is_empty()
  claim if result is some(all) { is_newest_of(all.newest, variants, ids) }

  var seen: Sightings? = none
  for at, id in ids {
    invariant (seen is none) == (at == 0)
    invariant if seen is some(so_far) { is_newest_of(so_far.newest, variants, ids[..at]) }

    next = variants.get(id)?.seen else panic("the variant exists")
    seen = if seen is some(so_far) { so_far.plus(next) } else { next }
  }

  seen
}

spec fn is_newest_of(release: Version, table: Variants, ids: [VariantId]) -> Bool {
  every fix: Version {
    release.is_older_than(fix) == every id in ids { not was_seen_since(table, id, fix) }
  }
}

fn move_variants(edit variants: Variants, ids: [VariantId], to: GroupId) {
  claim every id: VariantId {
    variants.row(id)
      == if ids.has(id) { moved_row(old variants, id, to) } else { (old variants).row(id) }
  }

  for id in ids {
    if not variants.update(id, variant => { variant.group = to }) { panic("the variant exists") }
  }
}
