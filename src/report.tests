import ./crash { Crash }
import ./libraries { Libraries }

// A report as the library reads it, with every frame.
data Plain is Json { error: ErrorType, version: Version, stack: List<Frame> }

fn body_with(stack: Str) -> Text { `{"error":"E","version":"1","stack":` + stack + "}" }

type Name = total | main
data Drawn { function: Name?, file: Name?, line: Int?, library: Bool?, is_blank: Bool }

test "leaving out frames that can't name a call changes nothing that's saved" (
  blanks: u8,
  drawn: List<Drawn>,
) {
  frames = List.filled(blanks % 60, Frame { line: 7 }) + drawn.map(it => Frame {
    function: if it.is_blank { none } else { it.function.map(name => "std::{name}") },
    file: if it.is_blank { none } else { it.file.map(name => "{name}.c") },
    line: it.line,
    library: it.library,
  })

  report = json.decode<Report>(body_with(json.encode(frames)))
  whole = Report { error: "E", version: report.version, stack: Stack { frames } }
  expect Crash.of(report, Libraries {}) == Crash.of(whole, Libraries {})
}

test "blank frames past an example's take no room" {
  report = json.decode<Report>(body_with(json.encode(List.filled(900, Frame { line: 7 }))))
  expect report.stack.frames.size == 50 and report.stack.omitted == 850
}

test "a bad report is explained as the library would" {
  body = each(
    "[]",
    "null",
    `{"error":"E","version":"1"}`,
    `{"error":"","version":"1","stack":[]}`,
    `{"error":"E","version":"1","stack":[],"stack":[]}`,
    body_with("null"),
    body_with(`{}`),
    body_with("[1]"),
    body_with("[null]"),
    body_with(`[{},]`),
    body_with(`[{}`),
    body_with("[" + `{},`.repeat(60) + `{"line":"7"}]`),
    body_with(`[{},{"file":"a","file":"b"}]`),
  )
  fault = json.find_read_error<Plain>(body) else panic("it's bad")
  expect json.find_read_error<Report>(body).map(it => "{it}") == "{fault}"
}
