// Parses the line that begins each request.
import ./rejection { Rejection }

pub const max_line_size = 4_096
pub const max_report_size = 1 << 20

pub type ReportSize = Int where 0 <= it <= max_report_size

pub type Request =
  | report(ReportSize)  // That many bytes of JSON follow the line.

pub fn parse(line: [u8]) -> Request {
  text = line.utf8() else fail Rejection.unknown_command
  match text.words().list() {
    ["REPORT", size] => :report(ReportSize.of(parse_number(size)) else fail Rejection.too_large)
    ["REPORT", ..] => fail Rejection.bad_request
    else => fail Rejection.unknown_command
  }
}

fn parse_number(word: Str) -> Int { word.parse_digits(10) else fail Rejection.bad_request }
