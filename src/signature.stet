// Reduces a report to what identifies its bug.
import json { Json }
import sha256
import ./calls
import ./libraries { Libraries }
import ./report { Frame, Report }

pub type Digest = [u8; 32]

// Reports with the same signature are the same bug.
pub data Signature is Json { error: Text, calls: List<Text> }

pub fn Signature.of(report: Report, libraries: Libraries) -> Signature {
  Signature { error: report.error, calls: telling_calls(report.stack, libraries) }
}

// Returns the application's own calls. If there are none, the libraries' are all that there is to
// go by.
fn telling_calls(stack: [Frame], libraries: Libraries) -> List<Text> {
  own = stack.filter_map(frame => if libraries.has(frame) { none } else { calls.name_of(frame) })
  if own.is_empty() { stack.filter_map(frame => calls.name_of(frame)) } else { own }
}

pub fn Signature.digest(self) -> Digest { sha256.sha256(json.encode(self)) }
