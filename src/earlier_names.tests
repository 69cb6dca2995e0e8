// How earlier builds read positions and paths. Saved variants were named by this, so today's code
// has to agree with it on any text. It's a copy on purpose: don't merge it with what it checks.

const digits = ascii_set("0123456789")
const digits_and_commas = ascii_set("0123456789,")
const hex_digits = ascii_set("0123456789abcdefABCDEF")
const blanks = ascii_set(" \t\n\r\u{c}")
const word_bytes = ascii_set_where(c => c is 'a'..='z' | 'A'..='Z' | '0'..='9' | '_')

pub fn past_positions(text: [u8], from: Int) -> Int {
  var end = from
  while position_end(text, text.skip(end, blanks)) is some(next) { end = next }
  end
}

fn position_end(text: [u8], at: Int) -> Int? {
  match try text.get(at) {
    '+' => {
      from = text.skip(at + 1, blanks)
      hex_number_end(text, from) else number_end(text, from, digits)
    }
    '/' => hex_number_end(text, at + 1)
    '(' => {
      end = try number_end(text, at + 1, digits_and_commas)
      if text.get(end) == ')' { end + 1 } else { none }
    }
    else => line_number_end(text, at)
  }
}

pub fn without_positions(text: Str) -> Text { without_last_number(without_marked_numbers(text)) }

fn without_last_number(name: Str) -> Text {
  if name.cut_last('+') is (before, some(offset)) and is_decimal(offset.trim_start()) {
    return before.trim_end()
  }

  if name.strip_suffix(")") is some(open)
      and open.cut_last('(') is (before, some(inside))
      and inside.split(',').all(it => is_decimal(it)) {
    return before.trim_end()
  }

  name
}

fn is_decimal(text: Str) -> Bool { number_end(text.bytes, 0, digits) == text.size }

fn without_marked_numbers(text: Str) -> Text {
  if not text.has(':') and not text.contains("0x") and not text.contains("0X") {
    return text.trim()
  }

  var kept = "", from = 0, at = 0
  while at < text.size {
    if hex_number_end(text.bytes, at) is some(end) {
      before = text[from..at].trim_end()
      kept.add((before.strip_suffix("+") else before.trim_suffix("/")).trim_end())
      from = end
      at = end
    } else if line_number_end(text.bytes, at) is some(end) {
      kept.add(text[from..at])
      from = end
      at = end
    } else {
      at += 1
    }
  }

  kept.add(text[from..])
  kept.trim()
}

fn hex_number_end(text: [u8], at: Size) -> Int? {
  if is_in_word(text, at - 1) or text[at..] is not ['0', 'x' | 'X', ..] { return none }
  number_end(text, at + 2, hex_digits)
}

fn line_number_end(text: [u8], at: Size) -> Int? {
  if text[at] != ':' { return none }
  mark = if text[at..].starts_with(":line ") { ":line " } else { ":" }
  number_end(text, at + mark.size, digits)
}

fn number_end(text: [u8], from: Int, allowed: AsciiSet) -> Int? {
  end = text.skip(from, allowed)
  if end > from and not is_in_word(text, end) { end } else { none }
}

fn is_in_word(text: [u8], at: Int) -> Bool { text.get(at) is some(byte) and word_bytes.has(byte) }

pub fn file_name(path: Str) -> Text { without_positions(base_name(path)) }

fn base_name(path: Str) -> Text {
  path[..query_start(path.bytes)].replace("\\", "/").split('/').last() else ""
}

fn query_start(path: [u8]) -> Int {
  var at = path.find_or_end('?')
  scheme_end = path.find_bytes("://") else path.size
  while at < scheme_end and path[at..] is ['?', '/' | '\\', ..] {
    at += 1 + path[at + 1..].find_or_end('?')
  }

  at
}

pub fn path_of(file: Str) -> Text {
  written = with_slashes("/{file}")
  (folder, name) = written.cut_last('/')
  "{folder}/{without_positions(name else "")}"
}

fn with_slashes(path: Str) -> Text { path.replace("\\", "/") }
