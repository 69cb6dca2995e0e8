// Reduces a report to what identifies its bug.
import json { Json }
import sha256
import ./calls
import ./libraries { Libraries }
import ./recursion
import ./report { Frame, Report }

// What runtimes call a stack overflow, in lower case and without separators.
const overflow_errors: List<Text> = [
  "stackoverflow", "recursionerror", "systemstackerror", "maximumcallstack", "toomuchrecursion",
]

pub type Digest = [u8; 32]

// Reports with the same signature are the same bug.
pub data Signature is Json { error: Text, calls: List<Text> }

pub fn Signature.of(report: Report, libraries: Libraries) -> Signature {
  stack = telling_calls(report.stack, libraries)

  // A stack runs out at whichever call of a cycle happens to be next, and the sender may have cut
  // it short, so the order of its calls says nothing.
  if is_stack_overflow(report.error) {
    return Signature { error: report.error, calls: Set.of(stack).keys().sorted() }
  }

  Signature { error: report.error, calls: recursion.collapse(stack) }
}

fn is_stack_overflow(error: Str) -> Bool {
  letters = error.lower_ascii().replace(" ", "").replace("_", "").replace("-", "")
  overflow_errors.any(name => letters.contains(name))
}

// Returns the application's own calls. If there are none, the libraries' are all that there is to
// go by.
fn telling_calls(stack: [Frame], libraries: Libraries) -> List<Text> {
  own = stack.filter_map(frame => if libraries.has(frame) { none } else { calls.name_of(frame) })
  if own.is_empty() { stack.filter_map(frame => calls.name_of(frame)) } else { own }
}

pub fn Signature.digest(self) -> Digest { sha256.sha256(json.encode(self)) }
