import ./earlier_names

table Piece | text: Str {
  nothing   | ""
  name      | "é.c"
  slash     | "/"
  backslash | "\\"
  question  | "?"
  scheme    | "://"
  line      | ":12"
  hex       | "0x40"
  space     | " "
}

fn expect_as_earlier(path: Str) {
  expect file_name(path) == earlier_names.file_name(path)
  expect searchable(path) == earlier_names.path_of(path)
}

test "paths are cut as earlier builds cut them, in every text of up to five pieces" {
  var paths: List<Text> = [""]
  for _ in 0..5 {
    paths = paths.flat_map(path => Piece.all.map(it => "{path}{it.text}"))
  }

  for path in paths { expect_as_earlier(path) }
}

test "paths are cut as earlier builds cut them, in drawn text" (pieces: List<Piece>, odd: Text) {
  drawn = pieces.map(it => it.text).join("")
  for path in [drawn, odd, drawn + odd, odd + drawn] { expect_as_earlier(path) }
}
