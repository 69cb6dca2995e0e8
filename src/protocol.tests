test "any line is either a request or refused" (command: Text, rest: List<u8>) {
  start = each(
    "",
    "REPORT ",
    "AUTH ",
    "LIST ",
    "SHOW ",
    "FIX 1 ",
    "MERGE ",
    "SPLIT 1 ",
    "PREVIEW ",
    "RULE ",
    "UNRULE ",
  )
  _ = parse(concat([start, command, rest])) catch reason {
    expect reason is :unknown_command | :bad_request | :too_large
  }
}

expect parse("REPORT 1048576") == :report(max_report_size)
expect parse("REPORT 99999999999999999999") fails :bad_request
