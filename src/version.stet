// A release's version, such as "2.10.1", "1.0rc1" or "v3.0-rc2+build.7", and the order of releases.

const max_size = 128
const digits = ascii_set("0123456789")
const digits_and_dots = ascii_set("0123456789.")
const letters = ascii_set_where(c => c is 'a'..='z' | 'A'..='Z')

// A run of digits, as ("", 12), or of letters, as ("rc", 0). So "rc9" comes before "rc10".
type Piece = (Text, Int)

// Versions with the same numbers come in this order.
type Phase = development | prerelease | release | repair

pub type Version {
  spelling: Text,
  numbers: List<Int>,  // Without zeros at the end, since 1.2 is 1.2.0.
  phase: Phase,
  label: List<Piece>,  // Its place in that phase.
}

pub Version is Equal

pub Version is Shown {
  fn text(self) -> Text { @spelling }
}

pub Version is FromText {
  misfit = "must be a version such as 1.4.2 or 2.0.0-rc1"

  fn read(text: Str) -> Version? { parse(text) }
}

pub fn parse(text: Str) -> Version? {
  if text.size > max_size or not text.bytes.all(c => c is '!'..='~') { return none }

  // What follows a "+" names a build, and has no place in the order.
  (release, _) = text.trim_prefix("v").cut('+')
  dotted = release[..release.skip(0, digits_and_dots)].trim_suffix(".")
  var numbers = List<Int>()
  for part in dotted.split('.') { numbers.push(try part.parse_digits(10)) }
  while numbers.last() == 0 { _ = numbers.pop() }

  (phase, label) = try parse_ending(release[dotted.size..])
  Version { spelling: text, numbers, phase, label }
}

// Reads all that follows the dotted numbers, such as "-beta.2", "rc1", ".Final" or nothing.
fn parse_ending(ending: Str) -> (Phase, List<Piece>)? {
  if ending.strip_prefix("-") is some(label) { return (:prerelease, try parse_prerelease(label)) }

  name = ending.lower_ascii()
  if name is "" | ".release" | ".final" | ".ga" { return (:release, []) }

  word = name[..try name.bytes.find_in(digits)]
  number: Piece = ("", try name[word.size..].parse_digits(10))
  match word {
    ".dev" => (:development, [number])
    "a" | ".a" | "b" | ".b" | "rc" | ".rc" => (:prerelease, [(word.trim_prefix("."), 0), number])
    ".post" => (:repair, [number])
    else => none
  }
}

fn parse_prerelease(label: Str) -> List<Piece>? {
  var pieces = List<Piece>(), at = 0
  while at < label.size {
    from = at
    if digits.has(label[at]) {
      at = label.skip(from, digits)
      pieces.push(("", try label[from..at].parse_digits(10)))
    } else if letters.has(label[at]) {
      at = label.skip(from, letters)
      pieces.push((label[from..at].lower_ascii(), 0))
    } else if label[at] is '.' | '-' | '_' {
      at += 1
    } else {
      return none
    }
  }

  if pieces.is_empty() { none } else { pieces }
}

pub fn Version.is_older_than(self, other: Version) -> Bool {
  if @numbers != other.numbers { return @numbers < other.numbers }
  if @phase != other.phase { return Int(@phase) < Int(other.phase) }
  @label < other.label
}

pub fn Version.is_same_release(self, other: Version) -> Bool {
  not @is_older_than(other) and not other.is_older_than(self)
}

// This also orders the spellings of one release, such as 1.2 and 1.2.0.
pub fn Version.sorts_before(self, other: Version) -> Bool {
  @is_older_than(other) or (not other.is_older_than(self) and @spelling < other.spelling)
}

pub fn newer(a: Version, b: Version) -> Version {
  if a.is_older_than(b) { b } else { a }
}

pub fn older(a: Version, b: Version) -> Version {
  if b.is_older_than(a) { b } else { a }
}

// Releases stand in one line, so "older than the fix" can't depend on what's compared first.
pub proof fn releases_are_in_order(a: Version, b: Version, c: Version) {
  claim not (a.is_older_than(b) and b.is_older_than(a))
  claim if a.is_older_than(c) { a.is_older_than(b) or b.is_older_than(c) }
}
