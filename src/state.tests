import ./model { Answer, Look, Model, rank_of, Received, RuleAnswer, Ruling, Sent, Step }
import ./protocol { GroupChange }
import ./queries
import ./recursion
import ./report { ErrorType, Frame }
import ./version

// Makes the change that the server makes for a report.
fn State.receive(edit self, report: Report) -> GroupId {
  crash = Crash.of(report, Libraries {})
  group = @record(crash, Moment.epoch())
  @replace_recovered_cycle(crash, Libraries {})
  group
}

// ## Against the model

fn State.answer(edit self, change: GroupChange) -> Answer {
  {
    match change {
      :fix(group, release) => @mark_fixed(group, release)
      :unfix(group) => @mark_open(group)
      :merge(from, into) => @merge(from, into)
      :split(group, variants) => return :group(Int(@split(group, variants)))
    }
  } catch reason {
    return :refused(reason)
  }

  match change {
    :fix(group, _) | :unfix(group) | :merge(_, group) | :split(group, _) => :group(Int(group))
  }
}

fn State.obey(edit self, ruling: Ruling, id: Int) -> RuleAnswer {
  if ruling is :add(_, look) {
    (rule, moved) = @add_rule(GroupId(id), patterns.parse(look.pattern())) catch reason {
      return :refused(reason)
    }

    return :rule(Int(rule), moved)
  }

  @remove_rule(RuleId(id)) catch reason { return :refused(reason) }
  :removed
}

fn expect_preview(state: State, expected: Model, look: Look) {
  found = queries.preview(state, patterns.parse(look.pattern()))
  reports = expected.matching(look)
  holders = Set.of(reports.map(it => it.group))
  expect found.variants == Set.of(reports.map(it => it.variant)).size
  expect found.reports == reports.size and found.groups == holders.size
  expect found.top == queries.list(state, none, "").groups.filter(it => holders.has(it.group))
}

fn expect_summary(reports: [Received], count: Int, oldest: Version, newest: Version) {
  ranks = reports.map(it => it.sent.release.rank)
  expect count == ranks.size and rank_of(oldest) == ranks.min() and rank_of(newest) == ranks.max()
}

fn show_all(state: State, id: GroupId, cursor: Str = "") -> queries.GroupDetails {
  var shown = queries.show(state, id, cursor)
  if shown.next is some(next) { shown.variants.append(show_all(state, id, next).variants) }
  shown
}

fn expect_agreement(state: State, expected: Model) {
  listing = queries.list(state, none, "")
  expect listing.total_reports == expected.received.size
  expect listing.groups.map(it => it.group)
    == expected.groups().sorted_by(id => (-expected.reports_in(id).size, id))
  expect state.group_rules.all().map(row => (Int(row.key()), Int(row.value().group)))
    == expected.rules.map(it => (it.id, it.group))

  for id in expected.groups() {
    bug = expected.bug(id)
    shown = show_all(state, GroupId(id))
    group = shown.summary
    expect_summary(expected.reports_in(id), group.reports, group.oldest, group.newest)
    expect group.fix.map(fix => rank_of(fix)) == bug.fix
    expect (group.status is :reopened) == bug.is_back
    expect group.at == expected.place_of(id)

    expect shown.variants.map(it => it.variant) == expected.variants_in(id)
    for variant in shown.variants {
      reports = expected.received.filter(it => it.variant == variant.variant)
      expect_summary(reports, variant.reports, variant.oldest, variant.newest)
      expect variant.examples.size == min(reports.size, 3)
      expect variant.examples.map(it => "{it.version}")
        == expected.examples_of(variant.variant).map(it => "{it.spelling}")
      expect variant.examples[0].stack == reports[0].sent.report().stack.frames
    }
  }
}

// Returns the state that the steps lead to.
fn compare(steps: [Step]) -> State {
  var state = State {}, expected = Model {}
  for step in steps {
    before = copy state
    match step {
      :report(sent) => {
        group = state.receive(sent.report())
        expect Int(group) == expected.receive(sent)
      }
      :order(order) => {
        change = expected.change_for(order)
        expect state.answer(change) == expected.apply(change)
      }
      :ruling(ruling) => {
        if ruling is :add(_, look) { expect_preview(state, expected, look) }
        answer = state.obey(ruling, expected.id_for(ruling))
        expect answer == expected.obey(ruling)
      }
    }

    expect rules_allow(before, state)
    expect_agreement(state, expected)
  }

  state
}

test "the State agrees with a list of every report" (steps: List<Step>) {
  set_time_limit(120s)

  // These give the other steps some groups to work on.
  opening: List<Step> = [
    :report(Sent { site: :total }),
    :report(Sent { site: :total, cause: :stoi, release: :v10 }),
    :report(Sent { site: :total, cause: :stod, release: :v10_rc9 }),
    :report(Sent { site: :save, release: :v9 }),
  ]
  _ = compare(opening + steps)
}

test "the State agrees with the model where guesses meet merges, splits and fixes" (seed: u64) {
  set_time_limit(120s)
  _ = compare(model.long_history(seed, 48))
}

test "the State agrees with the model where rules meet guesses, merges, splits and fixes" (
  seed: u64,
) {
  set_time_limit(120s)
  _ = compare(model.ruled_history(seed, 48))
}

test "after any history, a split that undoes a merge gives both bugs their statuses back" (
  seed: u64,
) {
  set_time_limit(120s)
  before = compare(model.long_history(seed, 32))
  ids = before.groups.all().keys()
  for from in ids {
    for into in ids.filter(id => id != from) {
      var state = copy before
      state.merge(from, into)
      part = state.split(into, Set.of(before.variants_of(from).keys()))
      expect state.group(part).status == before.group(from).status
      expect state.group(into).status == before.group(into).status
    }
  }
}

test "undoing a merge gives back a fix's spelling, where variants spell one release differently" {
  var state = State {}
  for site, spelling in ["1.5", "v1.5.0", "1.5+linux"] {
    group = state.send(["call{site}"])
    state.mark_fixed(group, version.parsed(spelling))
  }

  (from, into) = each((GroupId(1), GroupId(2)), (GroupId(2), GroupId(1)))
  state.merge(from, into)
  status = state.group(into).status
  state.merge(GroupId(3), into)
  _ = state.split(into, Set.of([VariantId(3)]))
  expect state.group(into).status == status
}

test "without room, a report is counted but isn't kept as an example" {
  var state = State {}
  crash = Crash.of(Sent { site: :total }.report(), Libraries {})
  for has_room in [true, false, true, false] { _ = state.record(crash, Moment.epoch(), has_room) }

  expect state.reports == 4 and state.examples_of(VariantId(1)).size == 2
}

// ## The store's rules

fn rules_allow(before: State, after: State) -> Bool {
  var tx = saved_state.fake_tx("", Moment.epoch())
  saved_state.run_rules(before, after, edit tx)
  tx.broken_rule is none
}

test "the rules refuse a change that makes the counts disagree" {
  var before = State {}
  for site in ["total", "save", "load"] { _ = before.send([site]) }

  var miscounted = copy before, misplaced = copy before
  miscounted.reports += 1
  _ = move_variants(edit misplaced.variants, before.groups, [VariantId(1)], GroupId(2), Mark {})
  expect not rules_allow(before, miscounted)
  expect not rules_allow(before, misplaced)
}

test "the rules refuse a change that both counts a report and moves earlier ones" {
  var before = State {}
  for site in ["total", "save"] { _ = before.send([site]) }

  var after = copy before
  after.merge(GroupId(1), GroupId(2))
  expect rules_allow(before, after)
  _ = after.send(["load"])
  expect not rules_allow(before, after)
}

test "the rules refuse a change that forgets a variant, even if the counts add up" {
  var before = State {}
  _ = before.send(["total"])

  var after = copy before
  after.variants.remove(VariantId(1))
  after.groups.remove(GroupId(1))
  after.reports = 0
  expect not rules_allow(before, after)
}

// ## Which reports land together

type Few = Int where 0 <= it <= 4
type Turns = Int where 1 <= it <= 40

fn State.send_frames(edit self, frames: List<Frame>, error: ErrorType = "TypeError") -> GroupId {
  @receive(Report { error, version: version.parsed("1.8"), stack: Stack { frames } })
}

// `calls` has the functions' names, innermost first.
fn State.send(edit self, calls: [Text], error: ErrorType = "TypeError") -> GroupId {
  @send_frames(calls.map(function => Frame { function }), error)
}

fn names(prefix: Str, count: Size) -> List<Text> { List.filled_by(count, i => "{prefix}{i}") }

fn repeated(cycle: [Text], times: Size) -> List<Text> {
  List.filled_by(cycle.size * times, i => cycle[i % cycle.size])
}

// `spare` is how many frames the sender keeps beyond the first repeated one, if it has a limit.
data Run { depth: Turns, spare: u8? }

test "a bug is one group at any depth, wherever it's cut and in any order" (
  inner: Few,
  others: Few,
  outer: Few,
  ends_as_it_began: Bool,
  most_spare: u8?,
  runs: List<Run>,
) {
  cycle = ["walk"] + names("visit", others)
  var state = State {}
  for run in runs {
    var calls = names("leaf", inner) + repeated(cycle, run.depth)
    if ends_as_it_began { calls.push("walk") }
    calls.extend(names("main", outer))

    // Stacks that show no recursion are compared exactly, so those all get the longest cut.
    shows_recursion = run.depth > 1 or ends_as_it_began
    for limit in [most_spare, if shows_recursion { run.spare } else { none }] {
      if limit is some(spare) { calls.truncate(inner + cycle.size + 1 + spare) }
    }

    expect state.send(calls) == GroupId(1)
  }
}

// Returns the groups that these stacks land in, on an empty server.
fn groups_of(stacks: [Str], error: ErrorType = "TypeError") -> List<Int> {
  var state = State {}
  stacks.map(stack => Int(state.send(stack.words().map(word => "{word}"), error)))
}

test "a cut stack doesn't bring together the crashes of two callers" {
  cut = "leaf walk walk walk"
  (render, export) = each(
    ("leaf walk render main", "leaf walk export main"),
    ("leaf walk export main", "leaf walk render main"),
    ("leaf walk walk render main", "leaf walk walk export main"),
    ("leaf walk walk export main", "leaf walk walk render main"),
  )
  expect groups_of([cut, render, export]) == [1, 1, 2]
  expect groups_of([render, cut, export]) == [1, 1, 2]
  expect groups_of([render, export, cut]) == [1, 2, 1]
}

test "a stem is made of whole names, and belongs to one error" {
  expect groups_of(["leaf walk walk", "leaf walker main"]) == [1, 2]

  var state = State {}
  expect state.send(["walk", "walk"], "KeyError") != state.send(["walk", "main"], "TypeError")
}

test "a stem may have 1,024 calls, and a longer one is compared exactly" {
  (size, group) = each((1_024, 1), (1_025, 2))
  cut = names("leaf", size - 1) + ["walk", "walk"]
  (first, second) = each((cut, cut + ["main"]), (cut + ["main"], cut))
  var state = State {}
  _ = state.send(first)
  expect state.send(second) == GroupId(group)
}

// These are few, so that one stack often begins with another.
type Name = leaf | walk | visit
type Names = List<Name> where it.size <= 5

test "whatever came before, depth parts no whole stacks, and a guess joins no two plain ones" (
  stacks: List<Names>,
) {
  var state = State {}, seen = Map<List<Text>, GroupId>(), plain_groups = Set<GroupId>()
  for stack in stacks {
    calls = stack.map(it => "{it.name}")
    collapsed = recursion.collapse(calls)
    group = state.send(calls)
    if seen.get(collapsed) is some(earlier) {
      expect group == earlier
    } else if collapsed == calls {
      expect not plain_groups.has(group)
    }

    seen[collapsed] = group
    if collapsed == calls { plain_groups.add(group) }
  }
}

test "a stack that has been seen without recursion stands for no longer one" {
  expect groups_of(["leaf walk walk", "leaf walk", "leaf walk render"]) == [1, 1, 2]
  expect groups_of([
    "leaf walk walk",
    "leaf walk walk render",
    "leaf walk",
    "leaf walk render main",
  ]) == [1, 1, 1, 2]
}

test "a cut stack takes a longer one once it's split from a plain one, whichever came first" {
  cut: List<Text> = ["leaf", "walk", "walk"]
  plain: List<Text> = ["std::stoi", "leaf", "walk"]
  var state = State {}
  for calls in each([cut, plain], [plain, cut]) { _ = state.send(calls) }
  _ = state.split(GroupId(1), Set.of([VariantId(each(1, 2))]))
  expect state.send(["leaf", "walk", "render"]) == state.send(cut)
}

type Loop = walk | parse

// `phase` is where in the cycle it called its helpers, and `helpers` says which and how many.
data Runaway { cycle: Loop, phase: Few, helpers: (Name, Few), outer: Few, run: Run }

test "overflows land together just when they ran away in the same cycle" (
  others: Few,
  overflows: List<Runaway>,
) {
  var state = State {}, cycles = List<Loop>()
  for Runaway { cycle, phase, helpers: (helper, size), outer, run } in overflows {
    turn = ["{cycle.name}"] + names("visit", others)
    var calls = names("{helper.name}_help", size)
      + repeated(turn, run.depth + 5)[phase..]
      + names("main", outer)
    if run.spare is some(spare) { calls.truncate(size + turn.size + 1 + spare) }

    cycles.push_unique(cycle)
    expect cycles.get(Int(state.send(calls, "StackOverflowError")) - 1) == cycle
  }
}

test "an overflow is listed at its cycle, however many other calls sort before that" (
  helpers: u8,
  others: Few,
  outer: Few,
  first_depth: Turns,
) {
  var state = State {}
  for depth in [first_depth, 5] {
    turns = repeated(names("walk", others) + ["visit"], depth)
    _ = state.send(names("help", helpers) + turns + names("app", outer), "RecursionError")
  }

  expect queries.summary_of(state, GroupId(1)).at == "visit"
}

test "an overflow stays listed at its first cycle, if the same calls later show another" {
  var state = State {}
  for cycle in ["walk", "visit"] {
    _ = state.send(repeated([cycle], 9) + ["app", "visit", "walk"], "RecursionError")
  }

  expect state.variants.size() == 1 and queries.summary_of(state, GroupId(1)).at == "walk"
}

test "overflows that show no recursion are told apart by all their calls" {
  expect groups_of(["key size", "key size main", "label", "key key"], "StackOverflowError")
    == [1, 2, 3, 4]
}

test "an overflow's cycle is learned even if its first report didn't show it" {
  stacks = ["walk visit main", "walk visit walk visit main", "key visit walk visit"]
  expect groups_of(stacks, "StackOverflowError") == [1, 1, 1]
}

// ## Frames

type Source = cart | login
type Spelling = missing | empty | named
type Noise = bare_address | binary | unknown_symbol | library | anonymous_library

// A place in the application's code, as a runtime writes it, with the frames inside it.
data Place { source: Source, function: Spelling, line: Int?, address: Text?, noise: List<Noise> }

table Noise.frame(self) -> Frame {
  :bare_address      => Frame { address: "0x1f" }
  :binary            => Frame { file: "/opt/libfoo.so.1", line: 0, address: "0x1f" }
  :unknown_symbol    => Frame { function: "??" }
  :library           => Frame { function: "next", file: "node_modules/router/route.js" }
  :anonymous_library => Frame { file: "node_modules/router/index.js", line: 9 }
}

fn Place.frames(self) -> List<Frame> {
  function: Text? = match @function {
    :missing => none
    :empty => ""
    :named => "total"
  }

  own = Frame { function, file: "src/{@source.name}.js", line: @line, address: @address }
  @noise.map(it => it.frame()) + [own]
}

test "crashes land together just when they're in the same file and function" (
  one: Place,
  another: Place,
) {
  is_same =
    one.source == another.source and (one.function is :named) == (another.function is :named)
  var state = State {}
  expect (state.send_frames(one.frames()) == state.send_frames(another.frames())) == is_same
}

// ## Data from before there were clues

test "an old variant is matched by its examples, or by its calls if its stack was too long" {
  turns = "walk visit list ".repeat(100)
  (error, saved, later, group): (ErrorType, Text, Text, Int) = each(
    ("TypeError", "leaf walk main", "leaf walk walk", 1),
    ("TypeError", "leaf {turns} walk visit", "leaf walk main", 1),
    ("TypeError", "leaf {turns} walk render main", "leaf walk walk render", 1),
    ("TypeError", "leaf {turns} walk render main", "leaf walk export main", 2),
    ("TypeError", "leaf walk", "leaf walk main", 2),
    ("StackOverflowError", "key {turns} main", "label {turns}", 1),
  )
  var state = State {}
  _ = state.send(saved.words().map(word => "{word}"), error)
  state.clues.clear()

  state.recover_clues(state.variants_without_clues(), Libraries {})
  expect state.variants_without_clues() == []
  expect state.send(later.words().map(word => "{word}"), error) == GroupId(group)
}

test "an old variant that has no clue yet still gets its reports" {
  var state = State {}
  _ = state.send(["leaf", "walk", "walk"])
  state.clues.clear()

  expect state.send(["leaf", "walk"]) == GroupId(1)
  expect state.send(["twig"]) == GroupId(2)
  expect state.variants_without_clues() == [VariantId(1)]
}

// Leaves the data as an older build saved it, which had clues but no `cycle_start`.
fn State.forget_cycle_starts(edit self) {
  for id in @outlines.all().keys() {
    @outlines.put(id, Outline { ..@outline(id), cycle_start: none })
  }
}

// An overflow in one of two functions, which names both. Its helpers may fill an example.
data Spiral { cycle: Loop, helpers: u8 }

// Each name is padded to `width`, since an example has only the start of a long one.
fn Spiral.calls(self, width: Size = 0) -> List<Text> {
  helper = if @cycle is :walk { Loop.parse } else { Loop.walk }
  repeated([helper.name.pad_end(width, 'x')], 1 + @helpers % 60)
    + repeated([@cycle.name.pad_end(width, 'x')], 70)
}

// Returns the groups that runaways in `walk` and in `parse` would join, with another helper.
fn State.guesses(self, width: Size = 0) -> List<GroupId?> {
  Loop.all.map(cycle => {
    calls = ["key"] + repeated([cycle.name.pad_end(width, 'x')], 2)
    @guess_group(Clue.of(Trace { error: "RecursionError", calls, library_call: none }))
  })
}

type Spirals = List<Spiral> where it.size <= 3

test "once an old overflow is reported again, its group is as if that report had begun it" (
  saved: Spiral,
  later: Spirals,
  has_long_names: Bool,
) {
  set_time_limit(120s)
  width = if has_long_names { 201 } else { 0 }
  var upgraded = State {}, fresh = State {}
  _ = upgraded.send(saved.calls(width), "RecursionError")
  upgraded.forget_cycle_starts()
  upgraded.clues.clear()
  upgraded.recover_clues(upgraded.variants_without_clues(), Libraries {})

  for spiral in later {
    calls = spiral.calls(width)
    expect upgraded.send(calls, "RecursionError") == fresh.send(calls, "RecursionError")
    expect upgraded.guesses(width) == fresh.guesses(width)
    expect upgraded.outline(VariantId(1)) == fresh.outline(VariantId(1))
  }
}

test "an old cycle that differs from its first example's came from a report, and stays" {
  var state = State {}
  _ = state.send(Spiral { cycle: :walk, helpers: 40 }.calls(), "RecursionError")
  state.forget_cycle_starts()
  _ = state.send(Spiral { cycle: :parse, helpers: 0 }.calls(), "RecursionError")
  expect state.variants.size() == 1 and state.guesses() == [GroupId(1), none]
}

test "a report that shows no cycle leaves an old one as it is" {
  var state = State {}
  _ = state.send(["walk", "walk", "main"], "RecursionError")
  state.forget_cycle_starts()
  _ = state.send(["walk", "main"], "RecursionError")
  expect state.send(["key", "walk", "walk"], "RecursionError") == GroupId(1)
}
