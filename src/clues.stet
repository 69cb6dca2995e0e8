// What links reports whose signatures differ, but that are probably one bug. It's a guess, so a
// clue is no part of a shape, and what it brings together can be split again.
import codec
import json
import sha256
import ./crash { Digest }
import ./recursion
import ./signature { Signature, Trace }

// A trail has to fit in an index's key, which may take 8,192 bytes.
const max_trail_calls = 1_024
const hash_size = 7

// An error and some calls, as a short hash of each. One stack begins with another just when its
// trail does, so an index of trails finds the stacks that a cut one may have come from.
pub type Trail = Text

pub type Clue =
  | plain(Trail)      // The stack is taken to be whole.
  | recursive(Trail)  // It may have been cut short, and this is its stem.
  | overflow(Digest)  // It ran out, and this stands for the error and the cycle.

pub fn Clue.of(trace: Trace) -> Clue {
  if signature.is_stack_overflow(trace.error) {
    if recursion.runaway_cycle(trace.calls) is some(cycle) {
      return :overflow(sha256.sha256(json.encode(Signature { error: trace.error, calls: cycle })))
    }
  } else if recursion.stem(trace.calls) is some(stem) and stem.size <= max_trail_calls {
    return :recursive(trail_of(trace.error, stem))
  }

  Clue.of_whole_stack(trace.error, recursion.collapse(trace.calls))
}

pub fn Clue.of_whole_stack(error: Str, calls: [Text]) -> Clue { :plain(trail_of(error, calls)) }

// A variant's reports may give different clues, and it keeps the first of the highest rank that
// they give. Once one has shown no recursion, the variant no longer stands for longer stacks. But
// an overflow's cycle is worth keeping, whichever report shows it. A cycle that no report gave may
// yield to one of the same rank, as older_data.stet says.
pub table Clue.rank(self) -> Int {
  :recursive(_) => 0
  :plain(_)     => 1
  :overflow(_)  => 2
}

// Whether two clues may be of one bug: they have the same cycle, or one may be cut from the other.
pub spec fn Clue.fits(self, other: Clue) -> Bool {
  match (self, other) {
    (:overflow(cycle), :overflow(another)) => cycle == another
    (:recursive(stem), :plain(trail)) | (:plain(trail), :recursive(stem)) => trail.starts_with(stem)
    (:recursive(stem), :recursive(another)) =>
      stem.starts_with(another) or another.starts_with(stem)
    else => false
  }
}

pub fn Clue.trail(self) -> Trail? {
  match self {
    :plain(trail) | :recursive(trail) => trail
    :overflow(_) => none
  }
}

fn trail_of(error: Str, calls: [Text]) -> Trail {
  short_hash(error) + calls.first_items(max_trail_calls).map(call => short_hash(call)).join("")
}

fn short_hash(name: Str) -> Text { codec.base64(sha256.sha256(name)).first_bytes(hash_size) }
