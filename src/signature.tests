// `stack` has the functions' names, innermost first.
fn calls_of(stack: Str) -> Text {
  report = Report { error: "TypeError", stack: stack.words().map(function => Frame { function }) }
  Signature.of(report, Libraries {}).calls.join(" ")
}

expect calls_of("std::abort total std::for_each ?? main __libc_start_main") == "total main"

test "crashes that are wholly inside libraries are told apart by those frames" {
  expect calls_of("std::abort ?? std::thread") == "std::abort std::thread"
}

expect calls_of("") == ""
