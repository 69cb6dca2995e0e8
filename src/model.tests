// A model of the server that keeps every report, and works everything out from those. It's written
// from NOTES.md and README.md, and uses none of the server's rules.
import json
import random
import ./protocol { GroupChange }
import ./rejection { Rejection }
import ./report { ErrorType, Frame, Report, Stack }
import ./state { GroupId, VariantId }
import ./version { Version }

// ## What's drawn

// A site's stack is its inner calls, some turns of its cycle, and its outer calls. The rest is
// worked out by hand: the calls that are `kept`, those that only tell variants apart, and the stem
// or the runaway cycle that's its `clue` if it shows recursion.
pub table Site | inner: Str | turn: Str | outer: Str | kept: Str        | via: Str | clue: Str {
  total        | ""         | "total"   | ""         | "total"          | ""       | "total"
  save         | ""         | "save"    | ""         | "save"           | ""       | "save"
  load         | ""         | "load"    | ""         | "load"           | ""       | "load"
  from_a       | "tip"      | "go"      | "a top"    | "tip go a top"   | ""       | "tip go a top"
  from_b       | "tip"      | "go"      | "b top"    | "tip go b top"   | ""       | "tip go b top"
  cut          | "tip"      | "go"      | ""         | "tip go"         | ""       | "tip go"
  cut_at_a     | "tip"      | "go"      | "a"        | "tip go a"       | ""       | "tip go a"
  cut_in_turn  | "tip"      | "go hop"  | ""         | "tip go hop"     | ""       | "tip go"
  cut_at_turn  | "tip"      | "go hop"  | "go"       | "tip go"         | "hop"    | "tip go"
  overflow     | ""         | "go hop"  | "top"      | "go hop top"     | ""       | "go hop"
  overflow_key | "key"      | "go hop"  | ""         | "go hop key"     | ""       | "go hop"
  overflow_tip | "tip"      | "hop go"  | ""         | "go hop tip"     | ""       | "go hop"
  overflow_app | "add"      | "hop go"  | "app"      | "add app go hop" | ""       | "go hop"
  overflow_go  | "tip"      | "go"      | ""         | "go tip"         | ""       | "go"
}

fn Site.is_overflow(self) -> Bool { @name.starts_with("overflow") }

// These are few, so that steps often meet.
pub type Cause = own_code | stoi | stod
pub type Depth = Int where 1 <= it <= 3
pub type Id = Int where 1 <= it <= 5

// The model compares releases by their ranks.
pub table Release | spelling: Str   | rank: Int {
  v8              | "1.8"           | 1
  v9              | "1.9"           | 2
  v9_post         | "1.9.post1"     | 3
  v10_dev         | "1.10.dev11"    | 4
  v10_rc9         | "1.10-rc9"      | 5
  v10_rc10        | "1.10.0-rc10"   | 6
  v10_bare_rc10   | "1.10RC10"      | 6
  v10             | "1.10"          | 7
  v10_linux       | "v1.10.0+linux" | 7
  v10_final       | "1.10.Final"    | 7
  v11_beta        | "1.11-beta"     | 8
  v11             | "1.11"          | 9
}

fn Release.version(self) -> Version { version.parsed(@spelling) }

pub fn rank_of(release: Version) -> Int {
  Release.all.first_where(it => it.spelling == "{release}")?.rank else panic("nobody sent that")
}

pub data Sent { site: Site, cause: Cause = :own_code, release: Release = :v8, depth: Depth = 1 }

fn Sent.calls(self) -> List<Text> {
  "{@site.inner} {"{@site.turn} ".repeat(@depth)} {@site.outer}".words().map(word => "{word}")
}

pub fn Sent.report(self) -> Report {
  var frames = @calls().map(function => Frame { function, line: @release.rank })
  if @cause is not :own_code { frames.insert(0, Frame { function: "std::{@cause.name}" }) }
  error: ErrorType = if @site.is_overflow() { "StackOverflowError" } else { "E" }
  Report { error, version: @release.version(), stack: Stack { frames } }
}

fn Sent.signature(self) -> (Bool, Str) { (@site.is_overflow(), @site.kept) }

fn Sent.is_variant_of(self, other: Sent) -> Bool {
  @signature() == other.signature()
    and (@site.is_overflow() or (@site.via, @cause) == (other.site.via, other.cause))
}

fn Sent.shows_recursion(self) -> Bool { Set.of(@calls()).size < @calls().size }

// The calls that a longer stack would begin with.
fn Sent.start(self) -> Text {
  "{if @shows_recursion() { @site.clue } else { @site.kept }} "
}

// An id as it is, which may be wrong, or the nth of those that would be right.
pub type Pick = id(Id) | nth(Id)

fn Pick.among(self, ids: [Int]) -> Int {
  match self {
    :nth(n) if not ids.is_empty() => ids[(n - 1) % ids.size]
    :id(id) | :nth(id) => id
  }
}

pub type Picks = List<Pick> where it.size <= 3

pub type Order =
  | fix(group: Pick, release: Release)
  | unfix(group: Pick)
  | merge(from: Pick, into: Pick)
  | split(group: Pick, variants: Picks)

// A pattern, and the `kept` calls that it matches, which are worked out by hand.
pub table Look | error: Str | calls: Str    | matched: Str {
  total        | "E"        | "total"       | "total"
  with_a       | "*"        | "*a*"         | "total,save,load"
  with_t       | "E*"       | "t*"          | "total,tip go,tip go a,tip go hop,tip go a top,tip go b top"
  tip_go       | "*"        | "tip go"      | "tip go,tip go a,tip go hop,tip go a top,tip go b top"
  from_a       | "E"        | "tip go a"    | "tip go a,tip go a top"
  from_top     | "E"        | "tip * * top" | "tip go a top,tip go b top"
  overflow     | "*"        | "go"          | ""
  other_error  | "F"        | "total"       | ""
}

pub fn Look.pattern(self) -> Text {
  json.object().put("error", @error).put("calls", @calls.words().map(call => "{call}")).finish()
}

fn Look.matches(self, sent: Sent) -> Bool { @matched.split(',').has(sent.site.kept) }

pub type Ruling = add(group: Pick, look: Look) | remove(rule: Pick)
pub type Step = report(Sent) | order(Order) | ruling(Ruling)

// ## The model

pub type Answer = group(Int) | refused(Rejection)
pub type RuleAnswer = rule(id: Int, moved: Int) | removed | refused(Rejection)
pub data Received { sent: Sent, variant: Int, group: Int }
pub data Rule { id: Int, group: Int, look: Look }
pub data Bug { fix: Int?, is_back: Bool }

// A variant's FIX, and how many reports the server had received when it was given.
pub data Fix { rank: Int, given_after: Size }

pub fn Bug.stage(self) -> Str {
  if @fix is none { "open" } else if @is_back { "reopened" } else { "fixed" }
}

pub data Model {
  received: List<Received> = [],
  fixes: Map<Int, Fix> = Map(),
  bugs_made: Int = 0,
  variants_made: Int = 0,
  rules: List<Rule> = [],
  rules_made: Int = 0,
}

pub fn Model.reports_in(self, group: Int) -> List<Received> {
  @received.filter(it => it.group == group)
}

pub fn Model.variants_in(self, group: Int) -> List<Int> {
  Set.of(@reports_in(group).map(it => it.variant)).keys()
}

pub fn Model.groups(self) -> List<Int> { Set.of(@received.map(it => it.group)).keys().sorted() }

pub fn Model.bug(self, group: Int) -> Bug {
  variants = @variants_in(group)
  fix = variants.filter_map(variant => @fixes.get(variant)?.rank).max()
  is_back = fix is some(first) and variants.any(variant => {
    since = @fixes.get(variant)?.given_after else 0
    @received[since..].any(it => it.variant == variant and it.sent.release.rank >= first)
  })

  Bug { fix, is_back }
}

fn Model.add_bug(edit self) -> Int {
  @bugs_made += 1
  @bugs_made
}

fn Model.members(self, group: GroupId) -> List<Int> {
  if not @groups().has(Int(group)) { fail Rejection.no_such_group }
  @variants_in(Int(group))
}

// Returns the report that each variant is known by, oldest variant first. That's its first with no
// recursion, or for an overflow its first with some, and failing that, its very first.
fn Model.telling_reports(self) -> List<Received> {
  List.filled_by(@variants_made, i => {
    reports = @received.filter(it => it.variant == i + 1)
    reports.first_where(it => it.sent.shows_recursion() == it.sent.site.is_overflow())
      else reports[0]
  })
}

// The releases of a variant's examples.
pub fn Model.examples_of(self, variant: Int) -> List<Release> {
  var kept = List<Release>()
  for report in @received.filter(it => it.variant == variant) {
    release = report.sent.release
    if kept.size == 3 {
      older = if kept[1].rank <= kept[2].rank { 1 } else { 2 }
      if kept.any(it => it.rank == release.rank) or release.rank < kept[older].rank { continue }
      _ = kept.remove(older)
    }

    kept.push(release)
  }

  kept
}

// The call that a group is listed at. An overflow's `clue` is its cycle, sorted.
pub fn Model.place_of(self, group: Int) -> Text {
  oldest = @telling_reports().first_where(it => it.group == group) else panic("no group is empty")
  oldest.sent.start().cut(' ').0
}

fn Model.guess(self, sent: Sent) -> Int? {
  known = @telling_reports()
  peers = known.filter(it => it.sent.site.is_overflow() == sent.site.is_overflow())
  recursive = peers.filter(it => it.sent.shows_recursion())
  if sent.site.is_overflow() {
    return recursive.first_where(
      it => sent.shows_recursion() and it.sent.site.clue == sent.site.clue
    )?.group
  }

  longer =
    peers.first_where(it => sent.shows_recursion() and it.sent.start().starts_with(sent.start()))
  shorter = recursive.first_where(cut => {
    stem = cut.sent.start()
    is_continued = peers.any(it => it.sent.start() != stem and it.sent.start().starts_with(stem))
    has_plain = known.any(it => it.group == cut.group and not it.sent.shows_recursion())
    sent.start().starts_with(stem) and not is_continued and not has_plain
  })

  longer?.group else shorter?.group
}

// Returns the group that the report lands in.
pub fn Model.receive(edit self, sent: Sent) -> Int {
  similar = @received.filter(it => it.sent.signature() == sent.signature())
  same = similar.first_where(it => it.sent.is_variant_of(sent))
  ruled = @rules.last_where(it => it.look.matches(sent))?.group
  group = same?.group else similar.first()?.group else ruled else @guess(sent) else @add_bug()
  if same is none { @variants_made += 1 }
  @received.push(Received { sent, variant: same?.variant else @variants_made, group })
  group
}

// Turns an order's picks into ids.
pub fn Model.change_for(self, order: Order) -> GroupChange {
  groups = @groups()
  match order {
    :fix(group, release) => :fix(GroupId(group.among(groups)), release.version())
    :unfix(group) => :unfix(GroupId(group.among(groups)))
    :merge(from, into) => :merge(GroupId(from.among(groups)), GroupId(into.among(groups)))
    :split(group, variants) => {
      id = group.among(groups)
      :split(GroupId(id), Set.of(variants.map(it => VariantId(it.among(@variants_in(id))))))
    }
  }
}

pub fn Model.apply(edit self, change: GroupChange) -> Answer {
  group = {
    match change {
      :fix(id, release) => @mark(id, Fix { rank: rank_of(release), given_after: @received.size })
      :unfix(id) => @mark(id, none)
      :merge(from, into) => @merge(from, into)
      :split(id, variants) => @split(id, variants.map(it => Int(it)))
    }
  } catch reason {
    return :refused(reason)
  }

  :group(group)
}

fn Model.mark(edit self, group: GroupId, fix: Fix?) -> Int {
  for variant in @members(group) {
    if fix is some(given) { @fixes[variant] = given } else { _ = @fixes.swap_remove(variant) }
  }

  Int(group)
}

fn Model.merge(edit self, from: GroupId, into: GroupId) -> Int {
  if from == into { fail Rejection.same_group }
  members = @members(from) + @members(into)
  for edit it in @received {
    if members.has(it.variant) { it.group = Int(into) }
  }

  @carry_rules(Int(from), Int(into))
  Int(into)
}

fn Model.carry_rules(edit self, from: Int, into: Int) {
  for edit rule in @rules {
    if rule.group == from { rule.group = into }
  }
}

fn Model.split(edit self, group: GroupId, chosen: [Int]) -> Int {
  members = @members(group)
  if not chosen.all(it => members.has(it)) { fail Rejection.not_in_group }
  if chosen.is_empty() or members.all(it => chosen.has(it)) { fail Rejection.empty_part }

  new_group = @add_bug()
  for edit it in @received {
    if chosen.has(it.variant) { it.group = new_group }
  }

  (stayed, left) = (@reports_in(Int(group)), @reports_in(new_group))
  for edit rule in @rules {
    follows = left.any(it => rule.look.matches(it.sent))
      and not stayed.any(it => rule.look.matches(it.sent))
    if rule.group == Int(group) and follows { rule.group = new_group }
  }

  new_group
}

pub fn Model.matching(self, look: Look) -> List<Received> {
  @received.filter(it => look.matches(it.sent))
}

// Turns a ruling's pick into the id of a group or a rule.
pub fn Model.id_for(self, ruling: Ruling) -> Int {
  match ruling {
    :add(group, _) => group.among(@groups())
    :remove(rule) => rule.among(@rules.map(it => it.id))
  }
}

pub fn Model.obey(edit self, ruling: Ruling) -> RuleAnswer {
  id = @id_for(ruling)
  if ruling is :add(_, look) { return @add_rule(id, look) }
  if not @rules.any(it => it.id == id) { return :refused(:no_such_rule) }
  @rules.retain(it => it.id != id)
  :removed
}

fn Model.add_rule(edit self, group: Int, look: Look) -> RuleAnswer {
  earlier = @groups()
  if not earlier.has(group) { return :refused(:no_such_group) }
  moved = Set.of(@matching(look).filter(it => it.group != group).map(it => it.variant))
  for edit it in @received {
    if look.matches(it.sent) { it.group = group }
  }

  for emptied in earlier.filter(id => not @groups().has(id)) { @carry_rules(emptied, group) }
  @rules_made += 1
  @rules.push(Rule { id: @rules_made, group, look })
  :rule(@rules_made, moved.size)
}

// ## Long histories

// Generated lists are mostly too short to reach a guess that follows a merge and a split. These
// steps are many, and keep to a few sites.
pub fn long_history(seed: u64, size: Size) -> List<Step> {
  var rng = random.new(seed)
  var sites = List<Site>(), steps = List<Step>()
  while steps.size < size {
    if steps.size % 8 == 0 { sites.push(Site.all[rng.below(Site.all.size)]) }
    site = sites[rng.below(sites.size)]
    cause = Cause.all[rng.below(Cause.all.size)]
    release = Release.all[rng.below(Release.all.size)]
    picks = List.filled_by(3, _ => Pick.nth(1 + rng.below(5)))
    steps.push(match rng.below(12) {
      0 | 1 => :order(:fix(picks[0], release))
      2 => :order(:unfix(picks[0]))
      3 => :order(:merge(picks[0], picks[1]))
      4 | 5 => :order(:split(picks[0], [picks[1], picks[2]]))
      else => :report(Sent { site, cause, release, depth: 1 + rng.below(3) })
    })
  }

  steps
}

// The same, with rules made and removed along the way.
pub fn ruled_history(seed: u64, size: Size) -> List<Step> {
  var rng = random.new(~seed)
  var steps = List<Step>()
  for step in long_history(seed, size) {
    steps.push(step)
    pick = Pick.nth(1 + rng.below(5))
    match rng.below(16) {
      0..=2 => steps.push(:ruling(:add(pick, Look.all[rng.below(Look.all.size)])))
      3 => steps.push(:ruling(:remove(pick)))
      else => {}
    }
  }

  steps
}
