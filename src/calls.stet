// Names a stack frame in a way that stays the same from one run or build to the next.
import ./report { Frame }

const digits = ascii_set("0123456789")
const hex_digits = ascii_set("0123456789abcdefABCDEF")
const word_bytes = ascii_set_where(c => c is 'a'..='z' | 'A'..='Z' | '0'..='9' | '_')

const binary_extensions: List<Text> = [
  "so", "dylib", "dll", "exe", "sys", "bin", "out", "elf", "o", "a", "ko", "node", "pyd", "wasm",
  "jar", "apk", "dex", "odex", "oat", "app", "framework", "bundle",
]

// Returns a name such as "total (cart.py)" or "<anonymous> (cart.js)", or none if the frame has no
// symbols. The file is part of it because many languages don't qualify their functions' names.
pub fn name_of(frame: Frame) -> Text? {
  file = without_positions(base_name(frame.file else ""))
  written = frame.function else ""
  if written.is_blank() and is_source(file) { return "<anonymous> ({file})" }
  function = without_positions(written)

  // Debuggers write "??" for a function that they have no symbol for.
  if function.trim_chars("?").is_empty() { return none }
  if file.is_empty() { function } else { "{function} ({file})" }
}

// This goes by the name alone, so that a frame's line and address make no difference. A number at
// the end is a binary's version, as in "libc.so.6".
fn is_source(file: Str) -> Bool {
  (_, after_dot) = file.cut_last('.')
  ending = after_dot else return false
  extension = ending[..ending.skip(0, word_bytes)].lower_ascii()
  extension.get(0) is some('a'..='z') and not binary_extensions.has(extension)
}

// A file's folder depends on where the program was built or installed, and a URL's query on when.
fn base_name(path: Str) -> Text {
  (before_query, _) = path.cut('?')
  before_query.replace("\\", "/").split('/').last() else ""
}

// Removes addresses, as in "parse+0x1c", and line and column numbers, as in "cart.js:12:7".
pub fn without_positions(text: Str) -> Text {
  if not text.has(':') and not text.contains("0x") { return text.trim() }

  var kept = "", from = 0, at = 0
  while at < text.size {
    if address_end(text.bytes, at) is some(end) {
      kept.add(text[from..at].trim_end().trim_suffix("+").trim_suffix("/").trim_end())
      from = end
      at = end
    } else if line_number_end(text.bytes, at) is some(end) {
      kept.add(text[from..at])
      from = end
      at = end
    } else {
      at += 1
    }
  }

  kept.add(text[from..])
  kept.trim()
}

fn address_end(text: [u8], at: Size) -> Int? {
  if is_in_word(text, at - 1) or not text[at..].starts_with("0x") { return none }
  number_end(text, at + 2, hex_digits)
}

fn line_number_end(text: [u8], at: Size) -> Int? {
  if text[at] == ':' { number_end(text, at + 1, digits) } else { none }
}

// Returns where the number that begins at `from` ends, or none if there's no whole number there.
fn number_end(text: [u8], from: Int, allowed: AsciiSet) -> Int? {
  end = text.skip(from, allowed)
  if end > from and not is_in_word(text, end) { end } else { none }
}

fn is_in_word(text: [u8], at: Int) -> Bool { text.get(at) is some(byte) and word_bytes.has(byte) }

// A frame's line and address make no difference to its name.
pub proof fn position_is_ignored(frame: Frame, line: Int?, address: Text?) {
  claim name_of(Frame { ..frame, line, address }) == name_of(frame)
}
