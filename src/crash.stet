// What is saved of a report. It's worked out before the change that saves it, so that other writes
// don't wait for that, and it's small however large the report was.
import json { Json }
import sha256
import ./clues { Clue }
import ./examples { Example }
import ./libraries { Libraries }
import ./recursion
import ./report { Frame, Report }
import ./signature { Shape, Trace }

const max_calls_shown = 50
const max_call_size = 300

pub type Digest = [u8; 32]

// The start of a variant's shape, for a person to read.
pub data Outline {
  error: Text,
  calls: List<Text>,
  via: List<Text>,

  // The first call of an overflow's cycle, in sorted order, once a report has shown that cycle. A
  // cycle that was recovered from older data has none.
  cycle_start: Text? = none,
}

pub fn Outline.has_reported_cycle(self) -> Bool { @cycle_start is not none }

// The digests cover the whole stack, though the outline may not.
pub data Crash { signature: Digest, shape: Digest, clue: Clue, outline: Outline, example: Example }

pub fn Crash.of(take report: Report, libraries: Libraries) -> Crash {
  // **The release.** The one that's compared with a fix is the one that the report names.
  claim result.example.version == old report.version

  trace = Trace.of(report, libraries)
  example = Example.of(report)

  // The frames, the cycle and the shape may each take megabytes, so just one is held at a time.
  _ = take report
  clue = Clue.of(trace)
  cycle_start = if clue is :overflow(_) { start_of_cycle(trace.calls) } else { none }
  shape = Shape.of(trace)
  Crash {
    signature: sha256.sha256(json.encode(shape.signature)),
    shape: sha256.sha256(json.encode(shape)),
    clue,
    outline: Outline {
      error: trace.error,
      calls: shortened(shape.signature.calls),
      via: shortened(shape.via),
      cycle_start,
    },
    example,
  }
}

fn start_of_cycle(calls: [Text]) -> Text? { shortened(try recursion.runaway_cycle(calls)).first() }

fn shortened(calls: [Text]) -> List<Text> {
  calls.first_items(max_calls_shown).map(call => "{call.first_bytes(max_call_size)}")
}

// ## What makes no difference
// These hold whatever the reports' versions are. Each is an equality, so it can be repeated and
// combined with the others.

// **Positions.** Reports that differ only in their frames' lines and addresses are one variant.
pub proof fn positions_are_ignored(a: Report, b: Report, libraries: Libraries) {
  require Crash.of(a, libraries) returns _, Crash.of(b, libraries) returns _
  require a.error == b.error, signature.differ_only_in_positions(a.stack.frames, b.stack.frames)
  claim Crash.of(a, libraries).is_twin_of(Crash.of(b, libraries))

  signature.trace_ignores_positions(a.stack.frames, b.stack.frames, libraries)
  same_calls_agree(a, b, libraries)
}

// **Depth.** So are reports that differ only by one more turn of a cycle of frames.
pub proof fn depth_is_ignored(
  a: Report,
  b: Report,
  inner: [Frame],
  cycle: [Frame],
  outer: [Frame],
  libraries: Libraries,
) {
  require Crash.of(a, libraries) returns _, Crash.of(b, libraries) returns _
  require a.error == b.error
  require a.stack.frames == inner + cycle + outer, b.stack.frames == inner + cycle + cycle + outer
  claim Crash.of(a, libraries).is_twin_of(Crash.of(b, libraries))

  signature.trace_ignores_depth(inner, cycle, outer, libraries)
  same_calls_agree(a, b, libraries)
}

// **Library frames.** Adding them, or nameless frames, anywhere in a stack that has a call of the
// application's own leaves its signature as it was.
pub proof fn library_frames_are_ignored(
  a: Report,
  b: Report,
  inner: [Frame],
  added: [Frame],
  outer: [Frame],
  libraries: Libraries,
) {
  require Crash.of(a, libraries) returns _, Crash.of(b, libraries) returns _
  require a.error == b.error,
    a.stack.frames == inner + outer,
    b.stack.frames == inner + added + outer
  require every frame in added { signature.own_name(frame, libraries) is none }
  require any frame in a.stack.frames { signature.own_name(frame, libraries) is not none }
  claim Crash.of(a, libraries).signature == Crash.of(b, libraries).signature

  prove signature.own_names(added, libraries).size == 0
  prove signature.told(a.stack.frames, libraries) == signature.told(b.stack.frames, libraries)

  same_calls_agree(a, b, libraries)
}

proof fn same_calls_agree(a: Report, b: Report, libraries: Libraries) {
  require Crash.of(a, libraries) returns _, Crash.of(b, libraries) returns _
  require a.error == b.error
  require signature.have_same_calls(
    signature.told(a.stack.frames, libraries),
    signature.told(b.stack.frames, libraries),
  )
  claim Crash.of(a, libraries).signature == Crash.of(b, libraries).signature
  claim if signature.failed_call(a.stack.frames, libraries)
      == signature.failed_call(b.stack.frames, libraries) {
    Crash.of(a, libraries).shape == Crash.of(b, libraries).shape
  }

  one = Trace.of(a, libraries)
  another = Trace.of(b, libraries)
  signature.shapes_agree(one, another, Shape.of(one), Shape.of(another))
}

spec fn Crash.is_twin_of(self, other: Crash) -> Bool {
  @signature == other.signature and @shape == other.shape
}
