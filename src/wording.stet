// How times, money and tables are written for players.
import unicode { Align }

// Writes a number of minutes after 8:00.
pub fn clock(minute: Int) -> Text { "{8 + minute / 60}:{(minute % 60).zero_pad(2)}" }

// A stretch of time, in a sentence and in a table.
pub fn times_in_words(start: Int, end: Int) -> Text { "{clock(start)} to {clock(end)}" }

pub fn times_in_cell(start: Int, end: Int) -> Text { "{clock(start)}-{clock(end)}" }

pub spec fn is_money(text: Str, dollars: Int) -> Bool {
  text.bytes == (if dollars < 0 { "-$".bytes } else { "$".bytes }) + signed_decimal(dollars.abs())
}

pub fn money(dollars: Int) -> Text {
  claim is_money(result, dollars)

  if dollars < 0 { "-${-dollars}" } else { "${dollars}" }
}

pub fn indented<T: Shown>(lines: [T]) -> Text { lines.map(line => "  {line}\n").join("") }

pub fn columns(rows: [List<Text>], alignments: [Align] = []) -> Text {
  indented(unicode.format_table(rows, alignments).lines())
}

expect [0, 7, 65].map(minute => clock(minute)) == ["8:00", "8:07", "9:05"]
expect times_in_words(5, 12) == "8:05 to 8:12" and times_in_cell(5, 12) == "8:05-8:12"
expect [-5, 0, 12].map(dollars => money(dollars)) == ["-$5", "$0", "$12"]
