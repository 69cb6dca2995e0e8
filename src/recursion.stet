// Finds the recursion in a stack, and takes it out.

// Wherever a function was called again before it had returned, keeps one of its calls and drops all
// that came between. So both `leaf visit main` and `leaf visit children visit main` become the
// former. The stack is innermost first.
pub fn collapse(calls: [Text]) -> List<Text> {
  claim result == collapsed(calls)

  var outermost = Map<Str, Size>()
  for at, call in calls {
    invariant every i in 0..at {
      outermost.get(calls[i]) is some(last) and i <= last < at and calls[last] == calls[i]
    }

    outermost[call] = at
  }

  var kept = List<Text>(), next = 0
  while next < calls.size {
    invariant 0 <= next <= calls.size and kept + collapsed(calls[next..]) == collapsed(calls)

    last = outermost.get(calls[next]) else panic("every call was entered above")
    kept.push(calls[next])
    next = last + 1
  }

  kept
}

// Returns the collapsed calls that a longer stack would begin with, if this one was cut from it.
// That leaves out an unfinished turn of a cycle, so the stem of `leaf walk visit walk visit` is
// `leaf walk`. A stack that shows no recursion has none.
pub fn stem(calls: [Text]) -> List<Text>? {
  var kept = collapse(calls)
  if kept.size == calls.size { return none }

  var spans = Map<Str, (Size, Size)>()
  for at, call in calls { spans.get_or_insert(call, (at, at)).1 = at }

  // The last call is part of a cycle if it's also seen inside the one before it.
  while kept is [.., callee, caller] {
    (_, callee_end) = spans.get(callee) else panic("every call was entered above")
    (caller_start, _) = spans.get(caller) else panic("every call was entered above")
    if caller_start > callee_end { break }
    _ = kept.pop()
  }

  kept
}

// Returns the functions of the cycle that filled a stack, sorted, or none if it shows no recursion.
pub fn runaway_cycle(calls: [Text]) -> List<Text>? {
  var places = Map<Str, List<Size>>()
  for at, call in calls { places.get_or_insert(call, []).push(at) }

  // In a tie the outer function wins, since helpers are at the inner end.
  commonest = try places.values().max_by(found => (found.size, found[0]))
  if commonest.size < 2 { return none }

  // Only the middle turns count, since a helper or a caller may use that function too.
  skipped = (commonest.size - 1) / 4
  Set.of(calls[commonest[skipped]..commonest[commonest.size - 1 - skipped]]).keys().sorted()
}

pub spec fn collapsed(calls: [Text]) -> [Text] {
  // Every call that's kept was in the stack, and the one that crashed stays first.
  claim every call in result { calls.has(call) }
  claim if calls.size > 0 { result.size > 0 and result[0] == calls[0] }

  if calls.size == 0 { return [] }
  [calls[0]] + collapsed(calls[(calls.find_last_where(call => call == calls[0]) else 0) + 1..])
}

// **Depth.** Going once more around any cycle of calls, anywhere in a stack, changes nothing.
pub proof fn depth_is_ignored(inner: [Text], cycle: [Text], outer: [Text]) {
  claim collapsed(inner + cycle + cycle + outer) == collapsed(inner + cycle + outer)
  decreases inner.size

  // If the first call's last appearance is in the cycle or beyond, both stacks skip to the same
  // place. Otherwise both skip within `inner`, which leaves a smaller case.
  shallow = inner + cycle + outer
  if cycle.size == 0 { return }
  last = shallow.find_last_where(call => call == shallow[0]) else 0
  if last < inner.size { depth_is_ignored(inner[last + 1..], cycle, outer) }
}

// A stack with no recursion loses nothing, so different bugs aren't run together.
pub proof fn plain_stack_is_kept(calls: [Text]) {
  require every i in 0..calls.size {
    every j in 0..i { calls[i] != calls[j] }
  }

  claim collapsed(calls) == calls

  if calls.size > 0 { plain_stack_is_kept(calls[1..]) }
}
