// What developers can read. Each answer comes from one version of the State.
import json { Json }
import ./examples { Example }
import ./groups { Stage }
import ./patterns { Pattern }
import ./state { GroupId, State, Variant, VariantId }
import ./version { Version }

const groups_per_page = 100
const variants_per_page = 20

pub data GroupSummary is Json {
  group: Int,
  status: Stage,
  fix: Version?,
  reports: Int,
  error: Text,
  at: Text?,  // The first call of an overflow's cycle, or else of the stack, if that named any.
  variants: Int,
  oldest: Version,
  newest: Version,
  last_seen: Moment,
}

pub data VariantDetails is Json {
  variant: Int,
  reports: Int,
  error: Text,
  calls: List<Text>,
  via: List<Text>,
  oldest: Version,
  newest: Version,
  examples: List<Example>,
}

pub data Listing is Json { total_reports: Int, groups: List<GroupSummary>, next: Text? }
pub data GroupDetails is Json { summary: GroupSummary, variants: List<VariantDetails>, next: Text? }
pub data Preview is Json { variants: Int, reports: Int, groups: Int, top: List<GroupSummary> }
pub data NewRule is Json { rule: Int, moved: Int, summary: GroupSummary }

// Lists the groups with the most reports first, either all of them or those at one stage.
pub fn list(state: State, only: Stage?, cursor: Str) -> Listing {
  page = if only is some(stage) {
    ranked = state.groups.all_by(it => it.rank_in_stage).under(stage.name)
    ranked.page(cursor, groups_per_page, (id, _) => summary_of(state, id))
  } else {
    ranked = state.groups.all_by(it => it.rank)
    ranked.page(cursor, groups_per_page, (id, _) => summary_of(state, id))
  }

  Listing { total_reports: state.reports, groups: page.items, next: page.next }
}

pub fn show(state: State, id: GroupId, cursor: Str) -> GroupDetails {
  summary = summary_of(state, id)
  members = state.variants_of(id)
  page = members.page(cursor, variants_per_page, (key, variant) => describe(state, key, variant))
  GroupDetails { summary, variants: page.items, next: page.next }
}

// A full store has little memory to spare, so this takes only a byte for each group.
pub fn preview(state: State, pattern: Pattern) -> Preview {
  var variants = 0, reports = 0, groups = 0
  var is_counted = List<Bool>(), ranked = List<(Int, GroupId)>()
  for row in state.variants.all() {
    if not pattern.matches(state.outline(row.key())) { continue }
    variant = row.value()
    variants += 1
    reports += variant.reports
    is_counted.grow_to(Int(variant.group) + 1, false)
    if replace(edit is_counted[Int(variant.group)], true) { continue }

    groups += 1
    rank = (-state.group(variant.group).reports, variant.group)
    ranked.insert(ranked.partition_point(it => it < rank), rank)
    ranked.truncate(groups_per_page)
  }

  Preview { variants, reports, groups, top: ranked.map(((_, id)) => summary_of(state, id)) }
}

// A group goes by the error and the call of its oldest variant.
pub fn summary_of(state: State, id: GroupId) -> GroupSummary {
  group = state.group(id)
  oldest = state.variants_of(id).limit(1).keys().first() else panic("no group is empty")
  outline = state.outline(oldest)
  GroupSummary {
    group: Int(id),
    status: group.status.stage(),
    fix: group.status.fix(),
    reports: group.reports,
    error: outline.error,
    at: outline.cycle_start else outline.calls.first(),
    variants: state.variants.count_by(it => it.group, id),
    oldest: group.seen.oldest,
    newest: group.seen.newest,
    last_seen: group.seen.last_at,
  }
}

fn describe(state: State, id: VariantId, variant: Variant) -> VariantDetails {
  outline = state.outline(id)
  VariantDetails {
    variant: Int(id),
    reports: variant.reports,
    error: outline.error,
    calls: outline.calls,
    via: outline.via,
    oldest: variant.seen.oldest,
    newest: variant.seen.newest,
    examples: state.examples_of(id),
  }
}
