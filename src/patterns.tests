fn pattern(error: Str, calls: List<Text>) -> Pattern {
  parse(json.object().put("error", error).put("calls", calls).finish())
}

fn outline(error: Str, calls: List<Text>) -> Outline { Outline { error, calls, via: [] } }

fn fits(wildcard: Str, call: Str) -> Bool { pattern("E", [wildcard]).matches(outline("E", [call])) }

expect fits("price (main.*.js)", "price (main.3fa1.js)")
expect fits("total*", "total") and fits("t*é*l", "téél")
expect not fits("total", "subtotal") and not fits("total", "totals") and not fits("total", "Total")
expect not fits("ab*ba", "aba")
expect fits(`valid? [a-z]\d`, `valid? [a-z]\d`)
expect not fits("a?", "ab") and not fits("[ab]", "a") and not fits(`a\*`, "a*")

table Letter | text: Str {
  a          | "a"
  accent     | "é"
  star       | "*"
  query      | "?"
  backslash  | "\\"
}

type Letters = List<Letter> where it.size <= 7

fn spelled(letters: [Letter]) -> Text { letters.map(it => it.text).join("") }

// Tries every way to share the text among the stars.
fn fits_slowly(wildcard: [Letter], text: [Letter]) -> Bool {
  first = wildcard.first() else return text.is_empty()
  if first is not :star {
    return text.first() == first and fits_slowly(wildcard[1..], text[1..])
  }

  fits_slowly(wildcard[1..], text) or (not text.is_empty() and fits_slowly(wildcard, text[1..]))
}

test "a star stands for any characters, and nothing else is special" (
  wildcard: Letters,
  other: Letters,
) {
  // Two drawn texts seldom match, so this also tries some that do, or nearly do.
  filled = wildcard.flat_map(it => if it is :star { other } else { [it] })
  for text in [other, filled, filled + other, other + filled, filled.reversed()] {
    expected = fits_slowly(wildcard, text)
    if not wildcard.is_empty() {
      expect pattern(spelled(wildcard), ["f"]).matches(outline(spelled(text), ["f"])) == expected
    }

    expect fits("f{spelled(wildcard)}", "f{spelled(text)}") == expected
  }
}

test "a variant may have more calls than a pattern, but not fewer, and their order counts" {
  price = pattern("Type*", ["price", "total"])
  expect price.matches(outline("TypeError", ["price", "total"]))
  expect price.matches(outline("TypeError", ["price", "total", "cart"]))
  expect not price.matches(outline("TypeError", ["price"]))
  expect not price.matches(outline("TypeError", ["total", "price"]))
  expect not price.matches(outline("TypeError", ["tax", "price", "total"]))
  expect not price.matches(outline("KeyError", ["price", "total"]))
  expect not pattern("*", ["price", "*"]).matches(outline("TypeError", ["price"]))
}

test "no pattern matches a stack overflow" {
  error = each("RecursionError", "java.lang.StackOverflowError", "too much recursion")
  expect not pattern(each("*", error), ["walk"]).matches(outline(error, ["walk"]))
}

test "a pattern has one to eight calls" {
  size = each(0..=9)
  if 1 <= size <= 8 {
    expect pattern("E", List.filled(size, "a")).calls.size == size
  } else {
    expect pattern("E", List.filled(size, "a")) fails :bad_rule
  }
}

test "anything but a pattern is a bad rule" {
  source = each(
    "",
    `{`,
    `null`,
    `{"calls":["a"]}`,
    `{"error":"E"}`,
    `{"error":"","calls":["a"]}`,
    `{"error":"E","calls":["a",""]}`,
    `{"error":"E","calls":["*"]}`,
    `{"error":"E","calls":["***","a"]}`,
    `{"error":"E","calls":"a"}`,
    `{"error":"E","calls":[1]}`,
    `{"error":1,"calls":["a"]}`,
    `{"error":"E","calls":["a"],"via":["b"]}`,
    `{"error":"E","calls":["a"],"calls":["b"]}`,
    `{"error":"E","calls":["a"]} more`,
  )
  expect parse(source) fails :bad_rule
}

test "a pattern is shown as it was written" {
  source = `{"error":"**","calls":["a  b?","\\***c"]}`
  expect json.encode(parse(source)) == source
}
