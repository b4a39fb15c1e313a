// How times, money and tables are written for players.
import unicode { Align }

// Writes a number of minutes after 8:00.
pub fn clock(minute: Int) -> Text { "{8 + minute / 60}:{(minute % 60).zero_pad(2)}" }

pub spec fn is_money(text: Str, dollars: Int) -> Bool {
  text.bytes == (if dollars < 0 { "-$".bytes } else { "$".bytes }) + signed_decimal(dollars.abs())
}

pub fn money(dollars: Int) -> Text {
  claim is_money(result, dollars)

  if dollars < 0 { "-${-dollars}" } else { "${dollars}" }
}

pub fn indented(lines: [Text]) -> Text { lines.map(line => "  {line}\n").join("") }

pub fn columns(rows: [List<Text>], alignments: [Align] = []) -> Text {
  unicode.format_table(rows, alignments).lines().map(line => "  {line}\n").join("")
}

expect [0, 7, 65].map(minute => clock(minute)) == ["8:00", "8:07", "9:05"]
expect [-5, 0, 12].map(dollars => money(dollars)) == ["-$5", "$0", "$12"]
