// For any test that needs a version.
pub fn parsed(text: Str) -> Version { parse(text) else panic("{text} isn't a version") }

test "releases are ordered by their numbers, and then by their endings" {
  // Those on one line are the same release.
  lines = """
    0 0.0.0
    0.0.1
    0.9
    0.10
    0.10.post1
    1.0.dev0
    1.0.dev9 v1.DEV09+linux
    1.0.dev10
    1.0.0-0
    1.0.0-1
    1.0-a2 1.0a2 1.A2
    1.0.0-alpha 1-ALPHA
    1.0.0-alpha.1
    1.0.0-alpha.beta
    1.0-b9 1.0b9
    1.0-b10 1.0B10 1.0.b010
    1.0.0-beta.2
    1.0.0-beta.11
    1.0-dev9
    1.0-final
    1.0-post9
    1.0.0-rc9 1.0-rc.9+linux 1.0rc9 v1.0.0.RC9+linux
    1.0.0-rc10
    1 v1.0 1.0.0+build-7 01.00 1.0.RELEASE 1.Final v1.0.0.ga+linux
    1.0.post0
    1.0.post9 v1.POST09+linux
    1.0.post10
    1.0.0.1.dev1
    1.0.0.1-rc1
    1.0.0.1
    1.2
    1.4.2-5-gabc
    1.4.2
    1.4.2.5+gabc
    1.4.3
    10.0
    20270106.1
    """.lines()
  for i, line in lines {
    for j, other_line in lines {
      for a in line.words() {
        for b in other_line.words() { expect parsed(a).is_older_than(parsed(b)) == (i < j) }
      }
    }
  }
}

test "a version that has no clear place in the order is refused" {
  text = each("", "v", "latest", "1..2", "1.", "-1", "1.0-", "1.1.1a", "1 .0", "1-é", "1-a/b")
  expect parse(text) is none
}

test "an ending is refused unless it's exactly one of those that are known" {
  texts = """
    1.0rc 1.0.rc 1.0rc+1 1.0rc.1 1.0rc-1 1.0rc_1 1.0rc1. 1.0rc1.2 1.0rc1-2 1.0rc1x 1.0a1b2
    1.0..rc1 1.0_rc1 1.0.-rc1 rc1 .rc1 vrc1 V1.0rc1 1.0c1 1.0alpha1 1.0.Beta1 1.0.M1 1.0.latest
    1.0RELEASE 1.0.RELEASE2 1.0.RELEASE. 1.0.GA.1 1.0.Final-1 1.0.GA.Final 1.0rc1.Final .GA
    1.0dev3 1.0.dev 1.0.dev.3 1.0post1 1.0.post 1.0.post1.dev2 1.0rc1.post1 1.0.post1-2 .post1
    1.0rc99999999999999999999 1.0.post99999999999999999999
    """
  for text in texts.words() { expect parse(text) is none }
}

expect parse("1.0rc1+{"x".repeat(121)}") is not none
expect parse("1.0rc1+{"x".repeat(122)}") is none
expect parse("99999999999999999999") is none
expect parse("1+{"x".repeat(127)}") is none
expect "{parsed("v1.20-RC1+b")}" == "v1.20-RC1+b"

test "plain versions compare as their numbers do" (a: (u8, u8, u8), b: (u8, u8, u8)) {
  expect parsed("{a.0}.{a.1}.{a.2}").is_older_than(parsed("{b.0}.{b.1}.{b.2}")) == (a < b)
}

// ## The first forms
// Versions are saved as they were spelled, and read again by each build. So this is how the first
// builds read and compared them, which must stay as it is.

type FirstForm { numbers: List<Int>, label: List<(Text, Int)> }

fn FirstForm.of(text: Str) -> FirstForm? {
  (dotted, label) = text.trim_prefix("v").cut('+').0.cut('-')
  var form = FirstForm { numbers: [], label: [] }
  for part in dotted.split('.') { form.numbers.push(try part.parse_digits(10)) }
  while form.numbers.last() == 0 { _ = form.numbers.pop() }

  words = label else return form
  if not words.bytes.all(c => c.is_digit() or c.is_letter() or c is '.' | '-' | '_') { return none }
  for run in words.bytes.chunks_by(c => (c.is_digit(), c.is_letter())) {
    if run[0].is_digit() { form.label.push(("", try run.parse_digits(10))) }
    if run[0].is_letter() { form.label.push((run.utf8_lossy().lower_ascii(), 0)) }
  }

  if form.label.is_empty() { none } else { form }
}

fn FirstForm.is_older_than(self, other: FirstForm) -> Bool {
  (@numbers, @label.is_empty(), @label) < (other.numbers, other.label.is_empty(), other.label)
}

test "versions with a hyphen or no ending keep the order that they've always had" {
  labels = "0 1 a a1 A.2 alpha1 b1 dev dev3 DEV.10 final ga post1 rc1 rc1.dev2 rc1-2 release z_1"
  endings = ["", "+rc1", "+b.post1"].map(it => "{it}") + labels.words().map(label => "-{label}")
  texts = ["0", "1", "v1.0", "1.0.0.1"].flat_map(dotted => endings.map(it => "{dotted}{it}"))
  forms = texts.map(text => FirstForm.of(text) else panic("{text} was a version"))
  for i, a in texts {
    for j, b in texts {
      expect parsed(a).is_older_than(parsed(b)) == forms[i].is_older_than(forms[j])
    }
  }
}

// Every text of up to five parts that begins with this one.
fn texts_from(first: Str) -> List<Text> {
  parts = ["", "0", "1", ".", "-", "+", "_", "v", "a", "RC", ".Final", ".dev", ".post"]
  var texts: List<Text> = [first]
  for _ in 0..4 {
    texts = texts.flat_map(text => parts.map(part => "{text}{part}"))
  }

  texts
}

// Whether it's dotted numbers with just one of the endings that README.md lists.
fn has_listed_ending(text: Str) -> Bool {
  name = text.trim_prefix("v").cut('+').0.lower_ascii()
  stem = name[..(name.bytes.find_last_where(c => not c.is_digit()) else -1) + 1]
  endings = if stem == name { ".release .final .ga" } else { "a b rc .a .b .rc .dev .post" }
  endings.words().any(ending => {
    stem.strip_suffix(ending) is some(dotted)
      and dotted.split('.').all(part => part.parse_digits(10) is not none)
  })
}

test "the first forms are read as they were, and only the listed endings are accepted besides" {
  for text in texts_from(each("", "1", "v1.0")) {
    if FirstForm.of(text) is some(form) {
      phase: Phase = if form.label.is_empty() { :release } else { :prerelease }
      expect parsed(text)
        == Version { spelling: text, numbers: form.numbers, phase, label: form.label }
    } else {
      expect (parse(text) is not none) == has_listed_ending(text)
    }
  }
}
