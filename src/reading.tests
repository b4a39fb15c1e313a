// Reads the game's text back, for tests.

// Each line, with single spaces between its words.
pub fn spaced(text: Str) -> List<Text> { text.lines().map(line => line.words().list().join(" ")) }

// The text between two headings.
pub fn section(told: Str, heading: Str, next: Str) -> Text {
  rest = told.cut_text(heading).1 else panic("{heading} is missing")
  rest.cut_text(next).0
}

pub fn promises_section(report: Str) -> Text { section(report, "\nPromises\n", "Totals\n") }

fn dollars_in(word: Str) -> Int {
  word.replace("$", "").to_int() else panic("{word} isn't an amount")
}

// Reads the table of names and totals that follows a heading.
pub fn totals_after(heading: Str, told: Str) -> Map<Text, Int> {
  var totals = Map<Text, Int>()
  for line in (told.cut_text(heading).1 else panic("{heading} is missing")).lines() {
    row = line.strip_prefix("  ") else break
    (name, total) = row.cut_last(' ')
    totals[name.trim()] = dollars_in(total else panic("{row} has no total"))
  }

  totals
}

pub data AccountRow { name: Text, fine: Int, net: Int }

// The rows of a report's earnings and fines, which are its only lines with three amounts.
pub fn accounts_in(report: Str) -> List<AccountRow> {
  report.lines().filter(line => line.count("$") == 3).map(row => {
    [.., fine, net] = row.words().list() else panic("{row} isn't an account")
    AccountRow { name: row.cut('$').0.trim(), fine: dollars_in(fine), net: dollars_in(net) }
  })
}

pub fn account_of(name: Str, report: Str) -> AccountRow {
  accounts_in(report).first_where(row => row.name == name) else panic("{name} has no account")
}

// Each line that Old Reg says.
pub fn boasts_in(told: Str) -> List<Text> {
  told.lines().filter(line => line.starts_with("<Old Reg>")).map(line => "{line}")
}

// His boast ends like "at Deli, 8:05 to 8:12. Let 'em wait.", and a report has "8:05-8:12  Deli".
pub fn has_boasted_stop(report: Str, boast: Str) -> Bool {
  [.., place, start, "to", end, "Let", "'em", "wait."] = boast.words().list() else return false
  report.contains("Old Reg  {start}-{end.trim_suffix(".")}  {place.trim_suffix(",")} ")
}

// The name, place, start and end of each promise in the last listing.
pub fn promises_in(told: Str) -> List<[Text; 4]> {
  var found = List<[Text; 4]>()
  listing = told.split_text("Promised on the rails\n").last() else panic("there's always a part")
  for line in listing.lines() {
    row = line.strip_prefix("  ") else break
    [.., place, times] = row.words().list() else panic("{row} isn't a promise")
    (start, end) = times.cut('-')
    found.push([row.cut_text("  ").0, place, start, end else panic("{row} has no end")])
  }

  found
}
