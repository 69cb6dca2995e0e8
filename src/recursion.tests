fn without_recursion(stack: Str) -> Text { collapse(stack.words().map(word => "{word}")).join(" ") }

expect without_recursion("") == ""
expect without_recursion("leaf walk walk walk main") == "leaf walk main"
expect without_recursion("even odd even odd even odd main") == "even odd main"

test "a crash at the root of a tree is the same as one further down" {
  stack = each(
    "leaf visit main",
    "leaf visit list visit main",
    "leaf visit map visit list list visit main",
  )
  expect without_recursion(stack) == "leaf visit main"
}

fn stem_of(stack: Str) -> Text? { (try stem(stack.words().map(word => "{word}"))).join(" ") }

test stem_of {
  ""                                     => none
  "leaf walk main"                       => none
  "leaf walk walk"                       => "leaf walk"
  "leaf walk walk render main"           => "leaf walk render main"
  "leaf walk visit list walk visit list" => "leaf walk"
  "leaf walk visit walk visit main"      => "leaf walk visit main"
  "leaf walk walk render render"         => "leaf walk render"
}
