// Finds the addresses, offsets and line numbers that tools write into a frame's text. Saved
// variants were named by this, so any change to what it drops gives known crashes new groups.

const digits = ascii_set("0123456789")
const digits_and_commas = ascii_set("0123456789,")
const hex_digits = ascii_set("0123456789abcdefABCDEF")
const blanks = ascii_set(" \t\n\r\u{c}")
pub const word_bytes = ascii_set_where(c => c is 'a'..='z' | 'A'..='Z' | '0'..='9' | '_')

// ## The forms of a position

type Place = anywhere | at_end | nowhere

// Where each form is dropped from a name, and whether it's part of an address that it follows.
// A plain number may be part of a name, as in "at<N+1>", so only one is dropped, and only from the
// end. The last two rows differ for no better reason than that saved variants were named so.
table Form   | in_name: Place | joins_address: Bool {
  hex_offset | :anywhere      | true   // "+0x1c" or "+ 0x1c"
  size       | :anywhere      | true   // "/0x40"
  line       | :anywhere      | true   // ":12" or ":line 12"
  hex        | :anywhere      | false  // "0x1c", which is an address of its own
  offset     | :at_end        | true   // "+28" or "+ 28"
  bracketed  | :at_end        | true   // "(12)" or "(12,7)"
  loose_size | :anywhere      | false  // "/ 0x40"
  gapped     | :nowhere       | true   // "(12,)" or "(,)"
}

// Returns the form of the position that begins at `at`, and where it ends. It's inline for speed.
inline fn position_at(text: [u8], at: Int) -> (Form, Int)? {
  match try text.get(at) {
    '0' => (:hex, try hex_number_end(text, at))
    ':' => (:line, try line_number_end(text, at))
    '+' => {
      from = text.skip(at + 1, blanks)
      if hex_number_end(text, from) is some(end) { return (:hex_offset, end) }
      (:offset, try number_end(text, from, digits))
    }
    '/' => {
      from = text.skip(at + 1, blanks)
      (if from == at + 1 { :size } else { :loose_size }, try hex_number_end(text, from))
    }
    '(' => {
      end = try number_end(text, at + 1, digits_and_commas)
      if text.get(end) != ')' { return none }
      has_gap = text[at + 1..end].split(',').any(number => number.is_empty())
      (if has_gap { :gapped } else { :bracketed }, end + 1)
    }
    else => none
  }
}

// ## In a name

// Removes offsets, as in "parse+0x1c", and line and column numbers, as in "cart.js:12:7".
pub fn without_positions(name: Str) -> Text { without_last_number(without_marked_numbers(name)) }

// Removes the forms that are dropped anywhere, which all have a "0x" or a ":".
fn without_marked_numbers(name: Str) -> Text {
  if not name.has(':') and not name.contains("0x") and not name.contains("0X") {
    return name.trim()
  }

  var kept = "", from = 0, at = 0
  while at < name.size {
    if start_of_marked(name.bytes, at) is some(start)
        and position_at(name.bytes, start) is some((form, end))
        and form.in_name is :anywhere {
      // The spaces before a line stay, and those before the other forms don't.
      kept.add(if form is :line { name[from..start] } else { name[from..start].trim_end() })
      from = end
      at = end
    } else {
      at += 1
    }
  }

  kept.add(name[from..])
  kept.trim()
}

// If there's a "0x" or a ":" at `at`, returns where a position that has it would begin. Trying
// every byte would give the same names, but more slowly.
fn start_of_marked(text: [u8], at: Int) -> Int? {
  if text[at] == ':' { return at }
  if text[at..] is not ['0', 'x' | 'X', ..] { return none }
  before = text[..at].trim_end()
  if before is [.., '+' | '/'] { before.size - 1 } else { at }
}

// Removes one of the forms that are only dropped at the end, which are in brackets or follow a "+".
fn without_last_number(name: Str) -> Text {
  at = name.find_last(if name.ends_with(")") { '(' } else { '+' }) else return name
  (form, end) = position_at(name.bytes, at) else return name
  if form.in_name is :at_end and end == name.size { name[..at].trim_end() } else { name }
}

// ## Around a function

// Drops the addresses that spaces set off at either end, as in "[0x7f3a] abort 7ff6a1b2c3d4+0x1c".
pub fn without_outer_addresses(text: Str) -> Str {
  var from: Int? = none, to = 0, at = text.skip(0, blanks)
  while at < text.size {
    past_address = address_end(text.bytes, at) else at
    end = word_end(text.bytes, past_address)
    if end > past_address {
      from = from else at
      to = end
    }

    at = text.skip(end, blanks)
  }

  text[(from else 0)..to]
}

// The space in ":line 12" doesn't set its number off.
fn word_end(text: [u8], from: Int) -> Int {
  var at = from
  loop {
    end = at + (text[at..].find_in(blanks) else return text.size)
    word = text[at..end].strip_suffix(":line") else return end
    at = line_number_end(text, at + word.size) else return end
  }
}

// Returns where the address at `at` ends, along with any brackets, offset and line that it has.
fn address_end(text: [u8], at: Int) -> Int? {
  closing = closing_bracket(text[at]) else return bare_address_end(text, at)
  end = try bare_address_end(text, at + 1)
  if text.get(end) == closing { past_positions(text, end + 1) } else { none }
}

table closing_bracket(opening: u8) -> u8? {
  '['  => ']'
  '('  => ')'
  '<'  => '>'
  else => none
}

// One may have no "0x". But a short number may be a name, as in a bundle.
fn bare_address_end(text: [u8], at: Int) -> Int? {
  from = if text.get(at) == '+' { text.skip(at + 1, blanks) } else { at }
  if hex_number_end(text, from) is some(end) { return past_positions(text, end) }
  end = try number_end(text, from, hex_digits)
  if end - from >= 8 and text[from].is_digit() { past_positions(text, end) } else { none }
}

fn past_positions(text: [u8], from: Int) -> Int {
  var end = from
  while position_at(text, text.skip(end, blanks)) is some((form, next)) and form.joins_address {
    end = next
  }

  end
}

// ## Numbers

fn hex_number_end(text: [u8], at: Size) -> Int? {
  if is_in_word(text, at - 1) or text[at..] is not ['0', 'x' | 'X', ..] { return none }
  number_end(text, at + 2, hex_digits)
}

fn line_number_end(text: [u8], at: Size) -> Int? {
  if text[at] != ':' { return none }
  mark = if text[at..].starts_with(":line ") { ":line " } else { ":" }
  number_end(text, at + mark.size, digits)
}

// Returns where the number that begins at `from` ends, or none if there's no whole number there.
fn number_end(text: [u8], from: Int, allowed: AsciiSet) -> Int? {
  end = text.skip(from, allowed)
  if end > from and not is_in_word(text, end) { end } else { none }
}

fn is_in_word(text: [u8], at: Int) -> Bool { text.get(at) is some(byte) and word_bytes.has(byte) }
