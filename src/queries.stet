// What developers can read. Each answer comes from one version of the State.
import json { Json }
import ./examples { Example }
import ./groups { Group }
import ./state { GroupId, State, Variant, VariantId }
import ./version { Version }

const groups_per_page = 100
const variants_per_page = 20

pub data GroupSummary is Json {
  group: Int,
  reports: Int,
  error: Text,
  at: Text?,  // The first of its calls, if the stack named any.
  variants: Int,
  oldest: Version,
  newest: Version,
  last_seen: Moment,
}

pub data VariantDetails is Json {
  variant: Int,
  reports: Int,
  error: Text,
  calls: List<Text>,
  via: List<Text>,
  oldest: Version,
  newest: Version,
  examples: List<Example>,
}

pub data Listing is Json { total_reports: Int, groups: List<GroupSummary>, next: Text? }
pub data GroupDetails is Json { summary: GroupSummary, variants: List<VariantDetails>, next: Text? }

// Lists the groups with the most reports first.
pub fn list(state: State, cursor: Str) -> Listing {
  ranked = state.groups.all_by(it => it.rank)
  page = ranked.page(cursor, groups_per_page, (id, group) => summarize(state, id, group))
  Listing { total_reports: state.reports, groups: page.items, next: page.next }
}

pub fn show(state: State, id: GroupId, cursor: Str) -> GroupDetails {
  summary = summarize(state, id, state.group(id))
  members = state.variants_of(id)
  page = members.page(cursor, variants_per_page, (key, variant) => describe(state, key, variant))
  GroupDetails { summary, variants: page.items, next: page.next }
}

// A group goes by the error and the call of its oldest variant.
fn summarize(state: State, id: GroupId, group: Group) -> GroupSummary {
  oldest = state.variants_of(id).limit(1).keys().first() else panic("no group is empty")
  outline = state.outline(oldest)
  GroupSummary {
    group: Int(id),
    reports: group.reports,
    error: outline.error,
    at: outline.calls.first(),
    variants: state.variants.count_by(it => it.group, id),
    oldest: group.seen.oldest,
    newest: group.seen.newest,
    last_seen: group.seen.last_at,
  }
}

fn describe(state: State, id: VariantId, variant: Variant) -> VariantDetails {
  outline = state.outline(id)
  VariantDetails {
    variant: Int(id),
    reports: variant.reports,
    error: outline.error,
    calls: outline.calls,
    via: outline.via,
    oldest: variant.seen.oldest,
    newest: variant.seen.newest,
    examples: state.examples_of(id),
  }
}
