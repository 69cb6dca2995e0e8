// The few reports that are kept of each variant, with their line numbers and addresses.
import json { Json }
import ./report { Frame, max_frames_shown, Report, Stack }
import ./version { Version }

const max_examples = 3
const max_field_size = 200

// A report, cut down to its innermost frames. `depth` is how many it had.
pub data Example is Json { version: Version, depth: Int, stack: List<Frame> }

pub fn Example.of(report: Report) -> Example {
  Stack { frames, omitted } = report.stack
  stack = frames.first_items(max_frames_shown).map(frame => shortened(frame))
  Example { version: report.version, depth: frames.size + omitted, stack }
}

fn shortened(frame: Frame) -> Frame {
  Frame {
    ..frame,
    function: frame.function.map(text => "{text.first_bytes(max_field_size)}"),
    file: frame.file.map(text => "{text.last_bytes(max_field_size)}"),
    address: frame.address.map(text => "{text.first_bytes(max_field_size)}"),
  }
}

// Returns the examples to keep now, or none if they stay as they are. The first few are kept, and
// after that only one from a release that none of them has, so most reports write no example.
pub fn after_offer(kept: [Example], offered: Example) -> List<Example>? {
  require kept.size <= max_examples

  spec now_kept = result else kept
  claim 1 <= now_kept.size <= max_examples
  claim if kept.size > 0 { now_kept[0] == kept[0] }

  // **No one report can stop them.** The offered release has an example afterwards, unless two are
  // from newer ones.
  claim has_release(now_kept, offered.version)
    or now_kept.count(example => offered.version.is_older_than(example.version)) >= 2

  // And a release loses its example only to two newer ones.
  claim every example in kept {
    has_release(now_kept, example.version)
      or now_kept.count(it => example.version.is_older_than(it.version)) >= 2
  }

  if kept.size < max_examples { return kept + [offered] }
  if kept.any(example => example.version.is_same_release(offered.version)) { return none }

  // The very first one stays, and so does the newer of the other two.
  (older, newer) = if kept[2].version.is_older_than(kept[1].version) { (2, 1) } else { (1, 2) }
  if not kept[older].version.is_older_than(offered.version) { return none }
  [kept[0], kept[newer], offered]
}

spec fn has_release(examples: [Example], release: Version) -> Bool {
  any example in examples { example.version.is_same_release(release) }
}
