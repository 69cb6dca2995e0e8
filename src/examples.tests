import ./version

// Offers an example from each release in turn, and returns those kept, as (release, turn).
fn kept_of(releases: [u8]) -> List<(Text, Int)> {
  var kept = List<Example>()
  for turn, release in releases {
    offered = Example { version: version.parsed("{release}"), depth: turn, stack: [] }
    if after_offer(kept, offered) is some(changed) { kept = changed }
  }

  kept.map(example => ("{example.version}", example.depth))
}

expect kept_of([1, 1, 1, 1, 1]) == [("1", 0), ("1", 1), ("1", 2)]
expect kept_of([1, 3, 2, 4, 4, 0]) == [("1", 0), ("3", 1), ("4", 3)]
expect kept_of([9, 5, 3, 4, 2, 9]) == [("9", 0), ("5", 1), ("4", 3)]
expect kept_of([1, 8, 9, 2]) == [("1", 0), ("8", 1), ("9", 2)]

test "there's always an example from the newest release" (releases: List<u8>) {
  newest = releases.max() else return
  expect kept_of(releases).any(((release, _)) => release == "{newest}")
}

test "the second newest release has an example too, so the newest may be a mistake" (
  releases: List<u8>,
) {
  newest = releases.max() else return
  before = releases.filter(release => release < newest).max() else return
  kept = kept_of(releases).map(((release, _)) => release)
  expect kept.has("{before}") or kept[1..] == ["{newest}", "{newest}"]
}

test "an example is small, however large its report was" {
  frame = Frame { function: "é".repeat(999), file: "{"dir/".repeat(99)}cart.c", line: 7 }
  stack = Stack { frames: List.filled(900, frame) }
  example = Example.of(Report { error: "E", version: version.parsed("1"), stack })
  expect example.depth == 900 and example.stack.size == 50
  expect example.stack[0]
    == Frame { function: "é".repeat(100), file: "r/{"dir/".repeat(48)}cart.c", line: 7 }
}
