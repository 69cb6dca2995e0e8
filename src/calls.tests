fn named(function: Str, file: Str = "") -> Text? { name_of(Frame { function, file }) }

test "addresses and line numbers are removed from a function's name" {
  function = each("parse", "parse+0x1c", "parse + 0x7FFF01", "parse:12", "parse:12:7", "0x40 parse")
  expect named(function) == "parse"
}

test "names that only look like positions are kept" {
  function = each("blur10x10", "Grid::3d", "to_0xff", "operator+", "sha256", "0xygen", "größe")
  expect named(function) == function
}

expect named(each("total:line 12345678", "total + 12345678")) == "total"
expect named("operator++0x10") == "operator+"
expect named("Cart$$Lambda/0x0000000800c03000.run") == "Cart$$Lambda.run"

test "only a file's own name counts" {
  file = each("cart.js", "/srv/v2/cart.js", `C:\app\cart.js`, "cart.js:3:9", "a/cart.js?v=1/2")
  expect named("total", file) == "total (cart.js)"
}

type Folder = plain | empty | dotted | drive | question | only_question
type Query = missing | empty | version | path | address | questions

table Folder.written(self) -> Str {
  :plain         => "shop"
  :empty         => ""
  :dotted        => "v1.js"
  :drive         => "C:shop"
  :question      => "what?"
  :only_question => "?"
}

table Query.written(self) -> Str {
  :missing   => ""
  :empty     => "?"
  :version   => "?v=3"
  :path      => "?./loader/index.js"
  :address   => "?from=https://shop.example/index.js"
  :questions => `?a?/b?\c.js`
}

test "a call has its file's name, whatever folders come before that and whatever query after" (
  folders: List<(Folder, Bool)>,
  query: Query,
) {
  path =
    folders.map(((it, is_windows)) => "{it.written()}{if is_windows { `\` } else { "/" }}").join("")
  file = "{path}cart.js{query.written()}"
  expect named("run", file) == "run (cart.js)" and named("", file) == "<anonymous> (cart.js)"
}

test "in a URL, any ? begins the query" (query: Text) {
  start = each("https://shop.example/", "webpack:///./", `file:///C:\shop\`)
  expect named("run", "{start}cart.js?{each("", "/", `\`)}{query}") == "run (cart.js)"
}

test "a frame with no symbol has no name" {
  expect named(each("", " ", "??", "0x7f3a9c00"), "app.so") is none
  expect name_of(Frame { address: "0x7f3a9c00" }) is none
}

test "a frame with a source file and no function is an anonymous call in that file" {
  file = each("cart.js", `C:\app\cart.js`, "cart.js:3:9", "https://shop.example/cart.js?v=1.so")
  expect name_of(Frame { function: each(none, "", " "), file }) == "<anonymous> (cart.js)"
}

test "a name that only resembles a placeholder is kept" {
  function = each("unknown", "anonymous", "<Unknown>", "Object.<anonymous>", "<module>", "empty?")
  expect named(function, "cart.js") == "{function} (cart.js)"
}

test "a binary isn't taken for a source file" {
  file = each("", "shop", "/opt/v1.x/shop", "SHOP.EXE", "libfoo.so.1", "libfoo.so+0x1f", "[vdso]")
  expect name_of(Frame { file, line: 3 }) is none
}

expect named("", "libfoo.so (deleted)") is none
expect named(each("??", "0x7f3a9c00"), "cart.c") is none

test "positions never change a name" (function: Text, file: Text, offset: u32, line: u32) {
  moved = named("{function}+0x{offset.hex(1)}", "{file}:{line}")
  expect moved == named("{function}+0x0", "{file}:1")
}

test "a name with a position after it is just that name" (n: u32) {
  suffix = each(
    "+0x{n.hex(1)}",
    "+0X{n.hex(1).upper_ascii()}",
    " + 0x{n.hex(8)}",
    "+0x{n.hex(1)}/0x40",
    "+{n}",
    " + {n}",
    ":{n}",
    ":{n}:7",
    ":line {n}",
    "({n})",
    "({n},7)",
  )
  function = each(
    "total",
    "sha256",
    "größe",
    "-[Cart total:]",
    "total(int)",
    "at<N+1>",
    "operator+",
    "operator/",
    "[]",
    "4821",
  )
  expect named("{function}{suffix}") == function

  // Only a function has a size after it. In a file's path, a "/" ends a folder.
  if not suffix.has('/') {
    expect named(function, "Cart+Total2.m{suffix}") == "{function} (Cart+Total2.m)"
  }
}

test "an address alone is no name, however it's written" (address: u32) {
  hex = address.hex(1)
  written = each("0x{hex}", "+0x{hex}", "0X{hex}", address.hex(16), "00007FF6{address.hex(8)}")
  (open, close) = each(("", ""), ("[", "]"), ("(", ")"), ("<", ">"))
  expect named("{open}{written}{close}", "shop") is none
}

// ## Addresses, however they're written

type Base = prefixed | capitals | eight_digits | sixteen_digits
type Offset = missing | hex | spaced_hex | decimal | spaced_decimal | with_size
type Line = missing | colon | word | brackets | spaced_brackets

table Brackets | open: Str | close: Str {
  bare         | ""        | ""
  square       | "["       | "]"
  round        | "("       | ")"
  angled       | "<"       | ">"
}

data Address {
  number: u32,
  base: Base,
  has_sign: Bool,
  brackets: Brackets,
  offset: Offset,
  distance: u32,
  is_offset_inside: Bool,
}

fn Address.written(self) -> Text {
  number = match @base {
    :prefixed => "0x{@number.hex(1)}"
    :capitals => "0X{@number.hex(8).upper_ascii()}"
    :eight_digits => "7{(@number >> 4).hex(7)}"
    :sixteen_digits => "00007ff6{@number.hex(8)}"
  }

  offset: Text = match @offset {
    :missing => ""
    :hex => "+0x{@distance.hex(1)}"
    :spaced_hex => " + 0x{@distance.hex(1)}"
    :decimal => "+{@distance}"
    :spaced_decimal => " + {@distance}"
    :with_size => "+0x{@distance.hex(1)}/0x40"
  }

  start = "{@brackets.open}{if @has_sign { "+" } else { "" }}{number}"
  start + if @is_offset_inside { offset + @brackets.close } else { "{@brackets.close}{offset}" }
}

table Line.written(self) -> Str {
  :missing         => ""
  :colon           => ":12:7"
  :word            => ":line 12"
  :brackets        => "(12)"
  :spaced_brackets => " (12,7)"
}

type Addresses = List<Address> where it.size <= 2

fn between(before: [Address], function: Str, after: [Address]) -> Text {
  (before.map(it => it.written()) + ["{function}"] + after.map(it => it.written())).join(" ")
}

test "a frame that has only addresses is ignored, whatever its file" (
  first: Address,
  others: Addresses,
  line: Line,
) {
  expect named(between(others, first.written() + line.written(), []), each("", "cart.c")) is none
}

test "addresses before a function and after it change nothing of how it's read" (
  before: Addresses,
  after: Addresses,
  line: Line,
) {
  function = each(
    "price",
    "std::abort",
    "<unknown>",
    "(anonymous)",
    "??",
    "price + 28",
    "price(12)",
    "operator[]",
    "operator+",
    "operator/",
    "operator new",
    "+[Cart total:]",
    "b6f3a1c4",
    "4821",
    "größe",
  )
  written = between(before, function, after) + if after.is_empty() { "" } else { line.written() }
  expect function_in(written) == function_in(function)
  expect named(written, "cart.c") == named(function, "cart.c")
}

test "a number that isn't an address, or isn't set off at one end, stays in the name" {
  function = each(
    "b6f3a1c4 price",
    "price 1234567",
    "price [12]",
    "7ff6a1b2c3d4g price",
    "7ff6a1b2c3d4.price",
    "price_7ff6a1b2c3d4",
    "price[7ff6a1b2c3d4]",
    "price [7ff6a1b2c3d4)",
    "price 7ff6a1b2c3d4 const",
    "20240101+price",
  )
  expect named(function) == function
}
