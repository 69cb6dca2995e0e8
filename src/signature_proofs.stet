// What a trace and a shape are, and the lemmas behind the claims in crash.stet.
part of signature

pub spec fn all_names(stack: [Frame]) -> [Text] { stack.filter_map(frame => calls.name_of(frame)) }

pub spec fn own_names(stack: [Frame], libraries: Libraries) -> [Text] {
  stack.filter_map(frame => own_name(frame, libraries))
}

pub spec fn told(stack: [Frame], libraries: Libraries) -> [Text] {
  if own_names(stack, libraries).size == 0 { all_names(stack) } else { own_names(stack, libraries) }
}

pub spec fn failed_call(stack: [Frame], libraries: Libraries) -> Text? {
  all_names(stack[..try first_own(stack, libraries)]).last()
}

pub spec fn first_own(stack: [Frame], libraries: Libraries) -> Int? {
  stack.find_where(frame => own_name(frame, libraries) is not none)
}

pub spec fn is_rising(names: [Text]) -> Bool {
  every j in 0..names.size {
    every i in 0..j { names[i] < names[j] }
  }
}

pub spec fn Shape.is_shape_of(self, trace: Trace) -> Bool {
  kept = @signature.calls
  @signature.error == trace.error
    and if is_stack_overflow(trace.error) {
      @via.size == 0
        and is_rising(kept)
        and every call: Text { kept.has(call) == trace.calls.has(call) }
    } else {
      kept == recursion.collapsed(trace.calls) and is_rising(@via) and every call: Text {
        @via.has(call)
          == (trace.library_call == call or (trace.calls.has(call) and not kept.has(call)))
      }
    }
}

pub spec fn differ_only_in_positions(a: [Frame], b: [Frame]) -> Bool {
  a.size == b.size and every i in 0..a.size {
    b[i] == Frame { ..a[i], line: b[i].line, address: b[i].address }
  }
}

pub proof fn trace_ignores_positions(a: [Frame], b: [Frame], libraries: Libraries) {
  require differ_only_in_positions(a, b)
  claim told(a, libraries) == told(b, libraries)
  claim failed_call(a, libraries) == failed_call(b, libraries)

  prove own_names(a, libraries) == own_names(b, libraries)
  prove every n in 0..=a.size { all_names(a[..n]) == all_names(b[..n]) }
}

pub proof fn trace_ignores_depth(
  inner: [Frame],
  cycle: [Frame],
  outer: [Frame],
  libraries: Libraries,
) {
  spec shallow = inner + cycle + outer
  spec deep = inner + cycle + cycle + outer
  claim have_same_calls(told(shallow, libraries), told(deep, libraries))
  claim failed_call(shallow, libraries) == failed_call(deep, libraries)

  names_add_up(inner, cycle, libraries)
  names_add_up(inner + cycle, outer, libraries)
  names_add_up(inner + cycle, cycle, libraries)
  names_add_up(inner + cycle + cycle, outer, libraries)
  turn_changes_no_calls(all_names(inner), all_names(cycle), all_names(outer))
  turn_changes_no_calls(
    own_names(inner, libraries),
    own_names(cycle, libraries),
    own_names(outer, libraries),
  )
}

proof fn names_add_up(inner: [Frame], outer: [Frame], libraries: Libraries) {
  claim all_names(inner + outer) == all_names(inner) + all_names(outer)
  claim own_names(inner + outer, libraries)
    == own_names(inner, libraries) + own_names(outer, libraries)
  claim failed_call(inner + outer, libraries)
    == if own_names(inner, libraries).size > 0 {
      failed_call(inner, libraries)
    } else if own_names(outer, libraries).size > 0 {
      failed_call(outer, libraries) else all_names(inner).last()
    } else {
      none
    }

  first_own_exists(inner, libraries)
  if first_own(inner, libraries) is some(at) {
    // The outer frames play no part.
    prove first_own(inner + outer, libraries) == at
  } else if first_own(outer, libraries) is some(at) {
    // All of the inner frames come before the application's first call.
    prove first_own(inner + outer, libraries) == inner.size + at
    prove (inner + outer)[..inner.size + at] == inner + outer[..at]
  }
}

proof fn first_own_exists(stack: [Frame], libraries: Libraries) {
  claim (first_own(stack, libraries) is none) == (own_names(stack, libraries).size == 0)
}

pub spec fn have_same_calls(a: [Text], b: [Text]) -> Bool {
  recursion.collapsed(a) == recursion.collapsed(b)
    and every call: Text { a.has(call) == b.has(call) }
}

proof fn turn_changes_no_calls(inner: [Text], cycle: [Text], outer: [Text]) {
  claim have_same_calls(inner + cycle + outer, inner + cycle + cycle + outer)

  recursion.depth_is_ignored(inner, cycle, outer)
}

pub proof fn shapes_agree(a: Trace, b: Trace, of_a: Shape, of_b: Shape) {
  require of_a.is_shape_of(a), of_b.is_shape_of(b)
  require a.error == b.error, have_same_calls(a.calls, b.calls)
  claim of_a.signature == of_b.signature
  claim if a.library_call == b.library_call { of_a == of_b }

  if is_stack_overflow(a.error) {
    same_members_sorted(of_a.signature.calls, of_b.signature.calls, (x, y) => x < y)
  } else if a.library_call == b.library_call {
    prove every call in of_a.via { of_b.via.has(call) } by { prove of_a.via.has(call) }
    prove every call in of_b.via { of_a.via.has(call) } by { prove of_b.via.has(call) }
    same_members_sorted(of_a.via, of_b.via, (x, y) => x < y)
  }
}
