import ./earlier_names

test without_positions {
  "f + 0x1c/0x40 g" => "f g"
  "f :12 g"         => "f  g"
  "f / 0x40"        => "f"
  "f+1 g"           => "f+1 g"
  "f(12)+1"         => "f(12)"
  "f(12,7):3"       => "f"
  "f(12,)"          => "f(12,)"
}

test without_outer_addresses {
  "[0x1 + 0x1c/0x40:12] f" => "f"
  "[0x1(12)+1] f"          => "f"
  "[0x1(12,)] f"           => "f"
  "[0x1/ 0x40] f"          => "[0x1/ 0x40] f"
  "[0x1 0x2] f"            => "[0x1 0x2] f"
}

// ## Against the earlier builds

table Piece    | text: Str {
  nothing      | ""
  letter       | "f"
  accent       | "é"
  zero         | "0"
  number       | "12"
  hex          | "0x1c"
  hex_mark     | "0X"
  plus         | "+"
  slash        | "/"
  open         | "("
  close        | ")"
  comma        | ","
  colon        | ":"
  line_mark    | ":line "
  space        | " "
  tab          | "\t"
  vertical_tab | "\u{b}"
}

fn expect_as_earlier(text: Str) {
  expect without_positions(text) == earlier_names.without_positions(text)
  for from in 0..=text.size {
    expect past_positions(text.bytes, from) == earlier_names.past_positions(text.bytes, from)
  }
}

test "positions are read as earlier builds read them, in every text of up to four pieces" {
  set_time_limit(120s)
  var texts: List<Text> = [""]
  for _ in 0..4 {
    texts = texts.flat_map(text => Piece.all.map(it => "{text}{it.text}"))
  }

  for text in texts { expect_as_earlier(text) }
}

test "positions are read as earlier builds read them, in drawn text" (
  pieces: List<Piece>,
  odd: Text,
) {
  drawn = pieces.map(it => it.text).join("")
  for text in [drawn, odd, drawn + odd, odd + drawn] { expect_as_earlier(text) }
}
