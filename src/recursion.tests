fn without_recursion(stack: Str) -> Text { collapse(stack.words().map(word => "{word}")).join(" ") }

expect without_recursion("") == ""
expect without_recursion("leaf walk walk walk main") == "leaf walk main"
expect without_recursion("even odd even odd even odd main") == "even odd main"

test "a crash at the root of a tree is the same as one further down" {
  stack = each(
    "leaf visit main",
    "leaf visit list visit main",
    "leaf visit map visit list list visit main",
  )
  expect without_recursion(stack) == "leaf visit main"
}

fn stem_of(stack: Str) -> Text? { (try stem(stack.words().map(word => "{word}"))).join(" ") }

test stem_of {
  ""                                     => none
  "leaf walk main"                       => none
  "leaf walk walk"                       => "leaf walk"
  "leaf walk walk render main"           => "leaf walk render main"
  "leaf walk visit list walk visit list" => "leaf walk"
  "leaf walk visit walk visit main"      => "leaf walk visit main"
  "leaf walk walk render render"         => "leaf walk render"
}

fn cycle_of(stack: Str) -> Text? {
  (try runaway_cycle(stack.words().map(word => "{word}"))).join(" ")
}

test cycle_of {
  ""                                    => none
  "key size walk main"                  => none
  "key walk walk"                       => "walk"
  "key size walk visit list walk visit" => "list visit walk"
  "print print walk visit walk"         => "visit walk"
}

test "a cycle leaves out helpers and callers, even those that repeat or that call into it" {
  helpers = each("", "print print print", "key walk size walk", "visit key visit")
  outer = each("", "wrap render wrap main", "render walk main")
  turns = "walk visit walk list ".repeat(20)
  expect cycle_of("{helpers} {turns} {outer}") == "list visit walk"
}
