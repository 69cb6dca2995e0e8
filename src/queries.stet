// What developers can read. Each answer comes from one version of the State.
import json { Json }
import ./state { Group, GroupId, State }
import ./version { Version }

const groups_per_page = 100

pub data GroupSummary is Json {
  group: Int,
  reports: Int,
  error: Text,
  at: Text?,  // The call that crashed, if the stack named any.
  oldest: Version,
  newest: Version,
  last_seen: Moment,
}

pub data Listing is Json { total_reports: Int, groups: List<GroupSummary>, next: Text? }

// Lists the groups with the most reports first.
pub fn list(state: State, cursor: Str) -> Listing {
  page = state.groups
    .all_by(it => it.rank)
    .page(cursor, groups_per_page, (id, group) => summarize(id, group))
  Listing { total_reports: state.reports, groups: page.items, next: page.next }
}

fn summarize(id: GroupId, group: Group) -> GroupSummary {
  GroupSummary {
    group: Int(id),
    reports: group.reports,
    error: group.error,
    at: group.at,
    oldest: group.seen.oldest,
    newest: group.seen.newest,
    last_seen: group.seen.last_at,
  }
}
