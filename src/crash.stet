// What is saved of a report. It's worked out before the change that saves it, so that other writes
// don't wait for that, and it's small however large the report was.
import json { Json }
import sha256
import ./clues { Clue }
import ./examples { Example }
import ./libraries { Libraries }
import ./report { Report }
import ./signature { Shape, Trace }

const max_calls_shown = 50
const max_call_size = 300

pub type Digest = [u8; 32]

// The start of a variant's shape, for a person to read.
pub data Outline { error: Text, calls: List<Text>, via: List<Text> }

// The digests cover the whole stack, though the outline may not.
pub data Crash { signature: Digest, shape: Digest, clue: Clue, outline: Outline, example: Example }

pub fn Crash.of(report: Report, libraries: Libraries) -> Crash {
  // **The release.** The one that's compared with a fix is the one that the report names.
  claim result.example.version == report.version

  trace = Trace.of(report, libraries)
  shape = Shape.of(trace)
  Crash {
    signature: sha256.sha256(json.encode(shape.signature)),
    shape: sha256.sha256(json.encode(shape)),
    clue: Clue.of(trace),
    outline: Outline {
      error: report.error,
      calls: shortened(shape.signature.calls),
      via: shortened(shape.via),
    },
    example: Example.of(report),
  }
}

fn shortened(calls: [Text]) -> List<Text> {
  calls.first_items(max_calls_shown).map(call => "{call.first_bytes(max_call_size)}")
}
