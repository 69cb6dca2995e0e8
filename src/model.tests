// A model of the server that keeps every report, and works everything out from those. It's written
// from NOTES.md and README.md, and uses none of the server's rules.
import ./protocol { Change }
import ./rejection { Rejection }
import ./report { Frame, Report }
import ./state { GroupId, VariantId }
import ./version { Version }

// ## What's drawn

// These are few, so that steps often meet.
pub type Site = total | save | load
pub type Cause = own_code | stoi | stod
pub type Depth = Int where 1 <= it <= 3
pub type Id = Int where 1 <= it <= 5

// The model compares releases by their ranks.
pub table Release | spelling: Str   | rank: Int {
  v8              | "1.8"           | 1
  v9              | "1.9"           | 2
  v10_rc9         | "1.10-rc9"      | 3
  v10_rc10        | "1.10.0-rc10"   | 4
  v10             | "1.10"          | 5
  v10_linux       | "v1.10.0+linux" | 5
  v11_beta        | "1.11-beta"     | 6
  v11             | "1.11"          | 7
}

fn Release.version(self) -> Version { version.parse(@spelling) else panic("it's a version") }

pub fn rank_of(release: Version) -> Int {
  Release.all.first_where(it => it.spelling == "{release}")?.rank else panic("nobody sent that")
}

pub data Sent { site: Site, cause: Cause = :own_code, release: Release = :v8, depth: Depth = 1 }

pub fn Sent.report(self) -> Report {
  var stack = List.filled(@depth, Frame { function: @site.name, line: @release.rank })
  if @cause is not :own_code { stack.insert(0, Frame { function: "std::{@cause.name}" }) }
  Report { error: "E", version: @release.version(), stack }
}

// An id as it is, which may be wrong, or the nth of those that would be right.
pub type Pick = id(Id) | nth(Id)

fn Pick.among(self, ids: [Int]) -> Int {
  match self {
    :nth(n) if not ids.is_empty() => ids[(n - 1) % ids.size]
    :id(id) | :nth(id) => id
  }
}

pub type Picks = List<Pick> where it.size <= 3

pub type Order =
  | fix(group: Pick, release: Release)
  | unfix(group: Pick)
  | merge(from: Pick, into: Pick)
  | split(group: Pick, variants: Picks)

pub type Step = report(Sent) | order(Order)

// ## The model

pub type Answer = group(Int) | refused(Rejection)
pub data Received { sent: Sent, variant: Int, group: Int }
pub data Bug { fix: Int? = none, is_back: Bool = false }

pub data Model {
  received: List<Received> = [],
  bugs: Map<Int, Bug> = Map(),
  bugs_made: Int = 0,
  variants_made: Int = 0,
}

pub fn Model.reports_in(self, group: Int) -> List<Received> {
  @received.filter(it => it.group == group)
}

pub fn Model.variants_in(self, group: Int) -> List<Int> {
  Set.of(@reports_in(group).map(it => it.variant)).keys()
}

fn Model.add_bug(edit self, bug: Bug) -> Int {
  @bugs_made += 1
  @bugs[@bugs_made] = bug
  @bugs_made
}

fn Model.bug(self, group: GroupId) -> Bug {
  @bugs.get(Int(group)) else fail Rejection.no_such_group
}

fn Model.was_seen_since(self, group: Int, fix: Int?) -> Bool {
  fix is some(first) and @reports_in(group).any(it => it.sent.release.rank >= first)
}

// Returns the group that the report lands in.
pub fn Model.receive(edit self, sent: Sent) -> Int {
  similar = @received.filter(it => it.sent.site == sent.site)
  same = similar.first_where(it => it.sent.cause == sent.cause)
  group = same?.group else similar.first()?.group else @add_bug(Bug {})
  if same is none { @variants_made += 1 }
  @received.push(Received { sent, variant: same?.variant else @variants_made, group })

  edit bug = @bugs.get(group) else panic("every report has a bug")
  if bug.fix is some(fix) and sent.release.rank >= fix { bug.is_back = true }
  group
}

// Turns an order's picks into ids.
pub fn Model.change_for(self, order: Order) -> Change {
  groups = @bugs.keys().sorted()
  match order {
    :fix(group, release) => :fix(GroupId(group.among(groups)), release.version())
    :unfix(group) => :unfix(GroupId(group.among(groups)))
    :merge(from, into) => :merge(GroupId(from.among(groups)), GroupId(into.among(groups)))
    :split(group, variants) => {
      id = group.among(groups)
      :split(GroupId(id), Set.of(variants.map(it => VariantId(it.among(@variants_in(id))))))
    }
  }
}

pub fn Model.apply(edit self, change: Change) -> Answer {
  group = {
    match change {
      :fix(id, release) => @mark(id, Bug { fix: rank_of(release) })
      :unfix(id) => @mark(id, Bug {})
      :merge(from, into) => @merge(from, into)
      :split(id, variants) => @split(id, variants.map(it => Int(it)))
    }
  } catch reason {
    return :refused(reason)
  }

  :group(group)
}

fn Model.mark(edit self, group: GroupId, bug: Bug) -> Int {
  _ = @bug(group)
  @bugs[Int(group)] = bug
  Int(group)
}

fn Model.merge(edit self, from: GroupId, into: GroupId) -> Int {
  if from == into { fail Rejection.same_group }
  sides = [(Int(from), @bug(from)), (Int(into), @bug(into))]
  fix = sides.filter_map(((_, bug)) => bug.fix).max()
  is_back = sides.any(((id, bug)) => (bug.fix is none or bug.is_back) and @was_seen_since(id, fix))
  @bugs[Int(into)] = Bug { fix, is_back }
  _ = @bugs.swap_remove(Int(from))
  for edit it in @received {
    if it.group == Int(from) { it.group = Int(into) }
  }

  Int(into)
}

fn Model.split(edit self, group: GroupId, chosen: [Int]) -> Int {
  bug = @bug(group)
  members = @variants_in(Int(group))
  if not chosen.all(it => members.has(it)) { fail Rejection.not_in_group }
  if chosen.is_empty() or members.all(it => chosen.has(it)) { fail Rejection.empty_part }

  new_group = @add_bug(bug)
  for edit it in @received {
    if chosen.has(it.variant) { it.group = new_group }
  }

  for id in [Int(group), new_group] {
    @bugs[id] = Bug { ..bug, is_back: bug.is_back and @was_seen_since(id, bug.fix) }
  }

  new_group
}
