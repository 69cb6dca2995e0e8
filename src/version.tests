fn release(text: Str) -> Version { parse(text) else panic("{text} isn't a version") }

test "releases are ordered by their numbers, and prereleases come first" {
  // Those on one line are the same release.
  lines = """
    0 0.0.0
    0.0.1
    0.9
    0.10
    1.0.0-1
    1.0.0-alpha 1-ALPHA
    1.0.0-alpha.1
    1.0.0-alpha.beta
    1.0.0-beta.2
    1.0.0-beta.11
    1.0.0-rc9 1.0-rc.9+linux
    1.0.0-rc10
    1 v1.0 1.0.0+build-7 01.00
    1.0.0.1-rc1
    1.0.0.1
    1.2
    1.4.2-5-gabc
    1.4.2
    1.4.2.5+gabc
    1.4.3
    10.0
    20270106.1
    """.lines()
  for i, line in lines {
    for j, other_line in lines {
      for a in line.words() {
        for b in other_line.words() { expect release(a).is_older_than(release(b)) == (i < j) }
      }
    }
  }
}

test "a version that has no clear place in the order is refused" {
  text = each("", "v", "latest", "1..2", "1.", "-1", "1.0-", "1.1.1a", "1 .0", "1-é", "1-a/b")
  expect parse(text) is none
}

expect parse("99999999999999999999") is none
expect parse("1+{"x".repeat(127)}") is none
expect "{release("v1.20-RC1+b")}" == "v1.20-RC1+b"

test "plain versions compare as their numbers do" (a: (u8, u8, u8), b: (u8, u8, u8)) {
  expect release("{a.0}.{a.1}.{a.2}").is_older_than(release("{b.0}.{b.1}.{b.2}")) == (a < b)
}
