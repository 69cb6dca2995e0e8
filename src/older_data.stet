// Gives clues to the variants that older builds saved without them, and corrects those clues as
// reports arrive. Nothing here changes data that only this build has written.
part of state

// ## At startup

const clues_per_change = 200

// If the store is too full for this, the server still runs, and the next start does the rest.
pub fn prepare_older_data(libraries: Libraries) {
  ids = database.state().variants_without_clues()
  for batch in ids.chunks(clues_per_change) {
    database.change(no_caller(), (state, _) => state.recover_clues(batch, libraries)) catch e {
      return Log.line("can't prepare old variants for matching: {e}")
    }
  }
}

fn State.variants_without_clues(self) -> List<VariantId> {
  if @clues.size() == @variants.size() { return [] }
  @variants.all().keys().filter(id => not @clues.has(id))
}

fn State.recover_clues(edit self, ids: [VariantId], libraries: Libraries) {
  // **Upgrading.** It gives each of these variants a clue, and changes nothing else.
  claim identical(self, State { ..old self, clues: @clues })
  claim every id: VariantId {
    if ids.has(id) { @clues.row(id) is not none } else { @clues.row(id) == (old @clues).row(id) }
  }

  for id in ids {
    @clues.insert(id, recovered_clue(@outline(id), @examples_of(id), libraries))
  }
}

// An example is only the inner end of a stack, which is enough to show an overflow's cycle, but
// otherwise has to have all the calls.
fn recovered_clue(outline: Outline, kept: [Example], libraries: Libraries) -> Clue {
  found = kept.filter_map(example => {
    stack = Stack { frames: example.stack }
    trace = Trace.of(Report { error: outline.error, version: example.version, stack }, libraries)
    clue = Clue.of(trace)
    is_enough = clue is :overflow(_) or outline.calls.all(call => trace.calls.has(call))
    if is_enough { clue } else { none }
  })

  found.max_by(clue => clue.rank()) else Clue.of_whole_stack(outline.error, outline.calls)
}

// ## After each report

// An example's few frames may show a helper's cycle, and not the one that ran away. So a recovered
// cycle gives way to the first that a report of its variant shows. `libraries` is only for reading
// an example again, to tell whether the cycle was recovered.
pub fn State.replace_recovered_cycle(edit self, crash: Crash, libraries: Libraries) {
  // **Correcting.** At most, the crash's own variant gets its clue and its `cycle_start`.
  claim identical(self, State { ..old self, clues: @clues, outlines: @outlines })
  claim every id: VariantId {
    (@clues.row(id) == (old @clues).row(id) and @outlines.row(id) == (old @outlines).row(id))
      or (@variants.row(id)?.shape == crash.shape
        and @clues.row(id) == crash.clue
        and (old @outlines).row(id) is some(was)
        and @outlines.row(id) == Outline { ..was, cycle_start: crash.outline.cycle_start })
  }

  claim @still_obeys(old self)

  if crash.clue is not :overflow(_) { return }
  (id, _) = @variants.find(it => it.shape, crash.shape) else return
  if not @may_have_recovered_cycle(id, libraries) { return }
  @clues.put(id, crash.clue)
  @outlines.put(id, Outline { ..@outline(id), cycle_start: crash.outline.cycle_start })
}

// A report's cycle is saved with a `cycle_start`, but some older builds had none. One of their
// cycles is known to be a report's only if the first example shows a different one.
fn State.may_have_recovered_cycle(self, id: VariantId, libraries: Libraries) -> Bool {
  outline = @outline(id)
  if outline.has_reported_cycle() { return false }
  saved = @clues.get(id) else return false
  if saved is not :overflow(_) { return false }

  shown = recovered_clue(outline, @examples_of(id)[..1], libraries)
  shown == saved or shown is not :overflow(_)
}
