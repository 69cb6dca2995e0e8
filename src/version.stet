// A release's version, such as "2.10.1", "1.0rc1" or "v3.0-rc2+build.7", and the order of releases.

const max_size = 128
const digits = ascii_set("0123456789")
const digits_and_dots = ascii_set("0123456789.")
const letters = ascii_set_where(c => c is 'a'..='z' | 'A'..='Z')

// A run of digits, as ("", 12), or of letters, as ("rc", 0). So "rc9" comes before "rc10".
type Piece = (Text, Int)

pub type Version {
  spelling: Text,
  numbers: List<Int>,  // Without zeros at the end, since 1.2 is 1.2.0.
  prerelease: List<Piece>,
}

pub Version is Equal

pub Version is Shown {
  fn text(self) -> Text { @spelling }
}

pub Version is FromText {
  misfit = "must be a version such as 1.4.2 or 2.0.0-rc1"

  fn read(text: Str) -> Version? { parse(text) }
}

pub fn parse(text: Str) -> Version? {
  if text.size > max_size or not text.bytes.all(c => c is '!'..='~') { return none }

  // What follows a "+" names a build, and has no place in the order.
  (release, _) = text.trim_prefix("v").cut('+')
  dotted = release[..release.skip(0, digits_and_dots)].trim_suffix(".")
  var numbers = List<Int>()
  for part in dotted.split('.') { numbers.push(try part.parse_digits(10)) }
  while numbers.last() == 0 { _ = numbers.pop() }

  prerelease = try parse_ending(release[dotted.size..])
  Version { spelling: text, numbers, prerelease }
}

// Reads all that follows the dotted numbers, such as "-beta.2", "rc1", ".Final" or nothing.
fn parse_ending(ending: Str) -> List<Piece>? {
  if ending.strip_prefix("-") is some(label) { return parse_prerelease(label) }

  word = ending[..ending.bytes.find_in(digits) else ending.size].lower_ascii()
  number = ending[word.size..]
  match word {
    "" | ".release" | ".final" | ".ga" if number.is_empty() => []
    "a" | ".a" | "b" | ".b" | "rc" | ".rc" => [
      (word.trim_prefix("."), 0),
      ("", try number.parse_digits(10)),
    ]
    else => none
  }
}

fn parse_prerelease(label: Str) -> List<Piece>? {
  var pieces = List<Piece>(), at = 0
  while at < label.size {
    from = at
    if digits.has(label[at]) {
      at = label.skip(from, digits)
      pieces.push(("", try label[from..at].parse_digits(10)))
    } else if letters.has(label[at]) {
      at = label.skip(from, letters)
      pieces.push((label[from..at].lower_ascii(), 0))
    } else if label[at] is '.' | '-' | '_' {
      at += 1
    } else {
      return none
    }
  }

  if pieces.is_empty() { none } else { pieces }
}

pub fn Version.is_older_than(self, other: Version) -> Bool {
  if @numbers != other.numbers { return @numbers < other.numbers }

  // A prerelease comes before the release itself.
  not @prerelease.is_empty() and (other.prerelease.is_empty() or @prerelease < other.prerelease)
}

// This also orders the spellings of one release, such as 1.2 and 1.2.0.
pub fn Version.sorts_before(self, other: Version) -> Bool {
  @is_older_than(other) or (not other.is_older_than(self) and @spelling < other.spelling)
}

pub fn newer(a: Version, b: Version) -> Version {
  if a.is_older_than(b) { b } else { a }
}

pub fn older(a: Version, b: Version) -> Version {
  if b.is_older_than(a) { b } else { a }
}

// Releases stand in one line, so "older than the fix" can't depend on what's compared first.
pub proof fn releases_are_in_order(a: Version, b: Version, c: Version) {
  claim not (a.is_older_than(b) and b.is_older_than(a))
  claim if a.is_older_than(c) { a.is_older_than(b) or b.is_older_than(c) }
}
