// Names a stack frame in a way that stays the same from one run or build to the next.
import ./paths
import ./positions { without_outer_addresses, without_positions, word_bytes }
import ./report { Frame }

const binary_extensions: List<Text> = [
  "so", "dylib", "dll", "exe", "sys", "bin", "out", "elf", "o", "a", "ko", "node", "pyd", "wasm",
  "jar", "apk", "dex", "odex", "oat", "app", "framework", "bundle",
]

// What runtimes write for a function that has no name.
const placeholders: List<Text> = ["<unknown>", "<anonymous>", "(anonymous)", "?"]

// Returns a name such as "total (cart.py)" or "<anonymous> (cart.js)", or none if the frame has no
// symbols. The file is part of it because many languages don't qualify their functions' names.
pub fn name_of(frame: Frame) -> Text? {
  file = paths.file_name(frame.file else "")
  function = function_in(frame.function else "") else {
    return if is_source(file) { "<anonymous> ({file})" } else { none }
  }

  // Debuggers write "??", or just its address, for a function that they have no symbol for.
  if function.trim_chars("?").is_empty() { return none }
  if file.is_empty() { function } else { "{function} ({file})" }
}

// Returns the function without its positions, or none if it was left blank or is a placeholder.
pub fn function_in(written: Str) -> Text? {
  function = without_positions(without_outer_addresses(written))
  if written.is_blank() or placeholders.has(function) { none } else { function }
}

// This goes by the name alone, so that a frame's line and address make no difference. A number at
// the end is a binary's version, as in "libc.so.6".
fn is_source(file: Str) -> Bool {
  (_, after_dot) = file.cut_last('.')
  ending = after_dot else return false
  extension = ending[..ending.skip(0, word_bytes)].lower_ascii()
  extension.get(0) is some('a'..='z') and not binary_extensions.has(extension)
}

// A frame's line and address make no difference to its name.
pub proof fn position_is_ignored(frame: Frame, line: Int?, address: Text?) {
  claim name_of(Frame { ..frame, line, address }) == name_of(frame)
}
