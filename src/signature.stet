// Reduces a report to what identifies its bug.
part signature_proofs

import json { Json }
import ./calls
import ./libraries { Libraries }
import ./recursion
import ./report { Frame, Report }

// What runtimes call a stack overflow, in lower case and without separators.
const overflow_errors: List<Text> = [
  "stackoverflow", "recursionerror", "systemstackerror", "maximumcallstack", "toomuchrecursion",
]

// A report without its incidental frames. Its calls still have their recursion.
pub data Trace { error: Text, calls: List<Text>, library_call: Text? }

pub fn Trace.of(report: Report, libraries: Libraries) -> Trace {
  claim result.error == report.error and result.calls == told(report.stack.frames, libraries)
  claim result.library_call == failed_call(report.stack.frames, libraries)

  Trace {
    error: report.error,
    calls: telling_calls(report.stack.frames, libraries),
    library_call: failed_library_call(report.stack.frames, libraries),
  }
}

// Reports with the same signature are taken for the same bug.
pub data Signature is Json { error: Text, calls: List<Text> }

// A signature, and the calls that it left out but that might yet mean another bug. Reports of one
// shape are a *variant*, which is the least that a developer can split from a group.
pub data Shape is Json { signature: Signature, via: List<Text> }

pub fn Shape.of(trace: Trace) -> Shape {
  claim result.is_shape_of(trace)

  Trace { error, calls: stack, library_call } = trace

  // A stack runs out at whichever call of a cycle happens to be next, and the sender may have cut
  // it short, so the order of its calls says nothing.
  if is_stack_overflow(error) {
    signature = Signature { error, calls: Set.of(stack).keys().sorted() }
    return Shape { signature, via: [] }
  }

  kept = recursion.collapse(stack)
  var via = Set.of(stack)
  for at, call in kept {
    invariant every name: Text {
      via.has(name) == (stack.has(name) and not kept[..at].has(name))
    }

    via.swap_remove(call)
  }

  if library_call is some(call) { via.add(call) }
  Shape { signature: Signature { error, calls: kept }, via: via.keys().sorted() }
}

pub fn is_stack_overflow(error: Str) -> Bool {
  letters = error.lower_ascii().replace(" ", "").replace("_", "").replace("-", "")
  overflow_errors.any(name => letters.contains(name))
}

// Returns the application's own calls. If there are none, the libraries' are all that there is to
// go by.
fn telling_calls(stack: [Frame], libraries: Libraries) -> List<Text> {
  claim result == told(stack, libraries)

  own = stack.filter_map(frame => own_name(frame, libraries))
  if own.is_empty() { stack.filter_map(frame => calls.name_of(frame)) } else { own }
}

pub fn own_name(frame: Frame, libraries: Libraries) -> Text? {
  if libraries.has(frame) { none } else { calls.name_of(frame) }
}

// If the crash was inside a library, returns the function there that the application had called.
fn failed_library_call(stack: [Frame], libraries: Libraries) -> Text? {
  claim result == failed_call(stack, libraries)

  var latest: Text? = none
  for at, frame in stack {
    invariant latest == all_names(stack[..at]).last()
    invariant every i in 0..at { own_name(stack[i], libraries) is none }

    name = calls.name_of(frame) else continue
    if not libraries.has(frame) { return latest }
    latest = name
  }

  none
}
