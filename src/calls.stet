// Names a stack frame in a way that stays the same from one run or build to the next.
import ./report { Frame }

const digits = ascii_set("0123456789")
const digits_and_commas = ascii_set("0123456789,")
const hex_digits = ascii_set("0123456789abcdefABCDEF")
const blanks = ascii_set(" \t\n\r\u{c}")
const word_bytes = ascii_set_where(c => c is 'a'..='z' | 'A'..='Z' | '0'..='9' | '_')

const binary_extensions: List<Text> = [
  "so", "dylib", "dll", "exe", "sys", "bin", "out", "elf", "o", "a", "ko", "node", "pyd", "wasm",
  "jar", "apk", "dex", "odex", "oat", "app", "framework", "bundle",
]

// What runtimes write for a function that has no name.
const placeholders: List<Text> = ["<unknown>", "<anonymous>", "(anonymous)", "?"]

// Returns a name such as "total (cart.py)" or "<anonymous> (cart.js)", or none if the frame has no
// symbols. The file is part of it because many languages don't qualify their functions' names.
pub fn name_of(frame: Frame) -> Text? {
  file = without_positions(base_name(frame.file else ""))
  function = function_in(frame.function else "") else {
    return if is_source(file) { "<anonymous> ({file})" } else { none }
  }

  // Debuggers write "??", or just its address, for a function that they have no symbol for.
  if function.trim_chars("?").is_empty() { return none }
  if file.is_empty() { function } else { "{function} ({file})" }
}

// Returns the function without its positions, or none if it was left blank or is a placeholder.
pub fn function_in(written: Str) -> Text? {
  function = without_positions(without_outer_addresses(written))
  if written.is_blank() or placeholders.has(function) { none } else { function }
}

// Drops the addresses that spaces set off at either end, as in "[0x7f3a] abort 7ff6a1b2c3d4+0x1c".
fn without_outer_addresses(text: Str) -> Str {
  var from: Int? = none, to = 0, at = text.skip(0, blanks)
  while at < text.size {
    past_address = address_end(text.bytes, at) else at
    end = word_end(text.bytes, past_address)
    if end > past_address {
      from = from else at
      to = end
    }

    at = text.skip(end, blanks)
  }

  text[(from else 0)..to]
}

// The space in ":line 12" doesn't set its number off.
fn word_end(text: [u8], from: Int) -> Int {
  var at = from
  loop {
    end = at + (text[at..].find_in(blanks) else return text.size)
    word = text[at..end].strip_suffix(":line") else return end
    at = line_number_end(text, at + word.size) else return end
  }
}

// Returns where the address at `at` ends, along with any brackets, offset and line that it has.
fn address_end(text: [u8], at: Int) -> Int? {
  closing = closing_bracket(text[at]) else return bare_address_end(text, at)
  end = try bare_address_end(text, at + 1)
  if text.get(end) == closing { past_positions(text, end + 1) } else { none }
}

table closing_bracket(opening: u8) -> u8? {
  '['  => ']'
  '('  => ')'
  '<'  => '>'
  else => none
}

// One may have no "0x". But a short number may be a name, as in a bundle.
fn bare_address_end(text: [u8], at: Int) -> Int? {
  from = if text.get(at) == '+' { text.skip(at + 1, blanks) } else { at }
  if hex_number_end(text, from) is some(end) { return past_positions(text, end) }
  end = try number_end(text, from, hex_digits)
  if end - from >= 8 and text[from].is_digit() { past_positions(text, end) } else { none }
}

fn past_positions(text: [u8], from: Int) -> Int {
  var end = from
  while position_end(text, text.skip(end, blanks)) is some(next) { end = next }
  end
}

// Returns where an offset such as "+ 28", a size such as "/0x40", or a line ends.
fn position_end(text: [u8], at: Int) -> Int? {
  match try text.get(at) {
    '+' => {
      from = text.skip(at + 1, blanks)
      hex_number_end(text, from) else number_end(text, from, digits)
    }
    '/' => hex_number_end(text, at + 1)
    '(' => {
      end = try number_end(text, at + 1, digits_and_commas)
      if text.get(end) == ')' { end + 1 } else { none }
    }
    else => line_number_end(text, at)
  }
}

// This goes by the name alone, so that a frame's line and address make no difference. A number at
// the end is a binary's version, as in "libc.so.6".
fn is_source(file: Str) -> Bool {
  (_, after_dot) = file.cut_last('.')
  ending = after_dot else return false
  extension = ending[..ending.skip(0, word_bytes)].lower_ascii()
  extension.get(0) is some('a'..='z') and not binary_extensions.has(extension)
}

// A file's folder depends on where the program was built or installed, and a URL's query on when.
fn base_name(path: Str) -> Text {
  path[..query_start(path.bytes)].replace("\\", "/").split('/').last() else ""
}

// Outside a URL, a "?" just before a slash is part of a folder, as in `\\?\C:\shop`.
fn query_start(path: [u8]) -> Int {
  var at = path.find_or_end('?')
  scheme_end = path.find_bytes("://") else path.size
  while at < scheme_end and path[at..] is ['?', '/' | '\\', ..] {
    at += 1 + path[at + 1..].find_or_end('?')
  }

  at
}

// Removes addresses, as in "parse+0x1c", and line and column numbers, as in "cart.js:12:7".
pub fn without_positions(text: Str) -> Text { without_last_number(without_marked_numbers(text)) }

// Removes an offset, as in "parse + 28", or a line, as in "cart.cpp(42,7)". Anywhere but at the
// end, those may be part of the name, as in "at<N+1>".
fn without_last_number(name: Str) -> Text {
  if name.cut_last('+') is (before, some(offset)) and is_decimal(offset.trim_start()) {
    return before.trim_end()
  }

  if name.strip_suffix(")") is some(open)
      and open.cut_last('(') is (before, some(inside))
      and inside.split(',').all(it => is_decimal(it)) {
    return before.trim_end()
  }

  name
}

fn is_decimal(text: Str) -> Bool { number_end(text.bytes, 0, digits) == text.size }

// Removes the numbers that follow "0x", ":" or ":line ", wherever they are.
fn without_marked_numbers(text: Str) -> Text {
  if not text.has(':') and not text.contains("0x") and not text.contains("0X") {
    return text.trim()
  }

  var kept = "", from = 0, at = 0
  while at < text.size {
    if hex_number_end(text.bytes, at) is some(end) {
      before = text[from..at].trim_end()
      kept.add((before.strip_suffix("+") else before.trim_suffix("/")).trim_end())
      from = end
      at = end
    } else if line_number_end(text.bytes, at) is some(end) {
      kept.add(text[from..at])
      from = end
      at = end
    } else {
      at += 1
    }
  }

  kept.add(text[from..])
  kept.trim()
}

fn hex_number_end(text: [u8], at: Size) -> Int? {
  if is_in_word(text, at - 1) or text[at..] is not ['0', 'x' | 'X', ..] { return none }
  number_end(text, at + 2, hex_digits)
}

fn line_number_end(text: [u8], at: Size) -> Int? {
  if text[at] != ':' { return none }
  mark = if text[at..].starts_with(":line ") { ":line " } else { ":" }
  number_end(text, at + mark.size, digits)
}

// Returns where the number that begins at `from` ends, or none if there's no whole number there.
fn number_end(text: [u8], from: Int, allowed: AsciiSet) -> Int? {
  end = text.skip(from, allowed)
  if end > from and not is_in_word(text, end) { end } else { none }
}

fn is_in_word(text: [u8], at: Int) -> Bool { text.get(at) is some(byte) and word_bytes.has(byte) }

// A frame's line and address make no difference to its name.
pub proof fn position_is_ignored(frame: Frame, line: Int?, address: Text?) {
  claim name_of(Frame { ..frame, line, address }) == name_of(frame)
}
