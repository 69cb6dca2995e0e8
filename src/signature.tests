import ./report { ErrorType, Stack }
import ./version

fn shape_of(error: ErrorType, frames: List<Frame>) -> Shape {
  report = Report { error, version: version.parsed("1.0"), stack: Stack { frames } }
  Shape.of(Trace.of(report, Libraries {}))
}

// `stack` has the functions' names, innermost first.
fn named(stack: Str) -> List<Frame> { stack.words().map(function => Frame { function }) }

fn calls_of(stack: Str, error: ErrorType = "TypeError") -> Text {
  shape_of(error, named(stack)).signature.calls.join(" ")
}

fn via_of(stack: Str) -> Text { shape_of("TypeError", named(stack)).via.join(" ") }

expect calls_of("std::abort total std::for_each ?? main __libc_start_main") == "total main"

test "crashes that are wholly inside libraries are told apart by those frames" {
  expect calls_of("std::abort ?? std::thread") == "std::abort std::thread"
}

expect calls_of("") == ""

test "one file's anonymous functions look alike, so what's between two only tells variants apart" {
  stack = [Frame { file: "a.js", line: 3 }, Frame { function: "total" }, Frame { file: "a.js" }]
  shape = shape_of("TypeError", stack)
  expect shape.signature.calls == ["<anonymous> (a.js)"] and shape.via == ["total"]
}

expect calls_of("walk std::for_each walk std::for_each walk main") == "walk main"

test "a stack overflow is one bug, wherever in its cycle the stack ran out" {
  error: ErrorType = each("java.lang.StackOverflowError", "RecursionError", "stack-overflow")
  expect calls_of(each("odd even odd even main", "even odd even main"), error) == "even main odd"
  expect calls_of(each("odd even odd even", "even odd even odd"), error) == "even odd"
}

expect is_stack_overflow(each("SystemStackError", "Maximum call stack", "too much recursion"))
expect not is_stack_overflow(each("RangeError", "SIGSEGV"))

test "unless the stack overflowed, it matters which function of a cycle crashed" {
  expect calls_of("odd even odd even main") != calls_of("even odd even main")
}

test "a shape has the library call that failed, and the calls that went with the recursion" {
  expect via_of("std::throw ?? std::stoi ?? parse std::invoke main") == "std::stoi"
  expect via_of("query wrap search wrap checkout wrap main") == "checkout search"
  expect via_of(each("walk walk walk main", "std::abort std::thread", "")) == ""
}

type Function = parse | walk | visit | main | library | unnamed
data Call { function: Function, line: Int, address: u32 }

// `shift` moves every line and address, as a new build would.
fn frames_of(stack: [Call], shift: u8) -> List<Frame> {
  stack.map(call => Frame {
    function: match call.function {
      :unnamed => "0x{(Int(call.address) + shift).hex(8)}"
      :library => "std::invoke"
      else => "{call.function.name}+0x{shift.hex(1)}"
    },
    file: "/build/{shift}/app.cc:{shift}",
    line: call.line -% Int(shift),
    address: "0x{(Int(call.address) + shift).hex(8)}",
  })
}

test "line numbers, addresses and depth never change a shape" (
  inner: List<Call>,
  cycle: List<Call>,
  outer: List<Call>,
  depth: u8,
  shift: u8,
) {
  error: ErrorType = each("SIGSEGV", "StackOverflowError")
  var deep = inner + cycle
  for _ in 0..depth % 8 { deep.extend(cycle) }
  expect shape_of(error, frames_of(deep + outer, shift))
    == shape_of(error, frames_of(inner + cycle + outer, 0))
}

test "a position in a frame's text doesn't decide whether it's a library's" {
  libraries = Libraries { extra: ["db"] }
  (bare, placed) = each(
    (Frame { function: "std::abort" }, Frame { function: "0x7f3a std::abort" }),
    (Frame { function: "db.query" }, Frame { function: "0x7f3a db.query+0x1c" }),
    (
      Frame { function: "total", file: "bin/shop" },
      Frame { function: "total", file: "bin/shop+0x1db" },
    ),
    (
      Frame { function: "total", file: "src/node" },
      Frame { function: "total", file: "src/node:12" },
    ),
  )
  expect telling_calls([placed, Frame { function: "main" }], libraries)
    == telling_calls([bare, Frame { function: "main" }], libraries)
}

table Home | file: Text? {
  nowhere  | none
  source   | "src/cart.js"
  binary   | "libfoo.so"
  library  | "node_modules/router/route.js"
}

table Nameless | spelling: Str {
  unknown      | "<unknown>"
  angled       | "<anonymous>"
  rounded      | "(anonymous)"
  question     | "?"
}

data Written { name: Function?, otherwise: Nameless, home: Home, library: Bool? }

test "a stack is read the same, however its missing names are spelled" (stack: List<Written>) {
  position = each("", "+0x1c", ":12:7")
  libraries = each(Libraries {}, Libraries { extra: ["<", "(", "?"] })
  bare = stack.map(it => Frame {
    function: it.name.map(name => "{name}"),
    file: it.home.file,
    library: it.library,
  })

  spelled = List.filled_by(stack.size, i => Frame {
    ..bare[i],
    function: bare[i].function else "{stack[i].otherwise.spelling}{position}",
  })

  expect telling_calls(spelled, libraries) == telling_calls(bare, libraries)
  expect failed_library_call(spelled, libraries) == failed_library_call(bare, libraries)
}
