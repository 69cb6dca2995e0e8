// What a developer says that a bug looks like.
import glob
import json { Json }
import ./crash { Outline }
import ./rejection { Rejection }
import ./signature

const max_calls = 8

// A text that isn't empty, in which "*" stands for any characters. `for_glob` says the same in that
// library's terms, and `min_size` is that of the shortest text that matches.
pub type Wildcard { spelling: Text, for_glob: Text, min_size: Int }

pub Wildcard is Equal

pub Wildcard is Shown {
  fn text(self) -> Text { @spelling }
}

pub Wildcard is FromText {
  misfit = "can't be empty"

  fn read(text: Str) -> Wildcard? {
    if text.is_empty() { return none }
    var for_glob = text.replace("\\", "\\\\").replace("?", "\\?")

    // Each star that's left uses up a character, so a match takes no longer for having more.
    while for_glob.contains("**") { for_glob = for_glob.replace("**", "*") }
    Wildcard { spelling: text, for_glob, min_size: text.size - text.count("*") }
  }
}

// The library reads all of a long pattern, however short the text is.
fn Wildcard.matches(self, text: Str) -> Bool {
  text.size >= @min_size and glob.matches_wildcard(@for_glob, text)
}

fn Wildcard.is_only_stars(self) -> Bool { @for_glob == "*" }

pub data Pattern is Json { error: Wildcard, calls: List<Wildcard> }

pub fn parse(source: [u8]) -> Pattern {
  // A field that was ignored would make a rule broader than its author meant.
  pattern = json.decode_strict<Pattern>(source) catch _ { fail Rejection.bad_rule }
  first = pattern.calls.first() else fail Rejection.bad_rule
  if first.is_only_stars() or pattern.calls.size > max_calls { fail Rejection.bad_rule }
  pattern
}

// An overflow's calls are sorted, so it has no first ones to go by.
pub fn Pattern.matches(self, outline: Outline) -> Bool {
  Outline { error, calls, .. } = outline
  if calls.size < @calls.size { return false }
  for at, call in @calls {
    if not call.matches(calls[at]) { return false }
  }

  @error.matches(error) and not signature.is_stack_overflow(error)
}
