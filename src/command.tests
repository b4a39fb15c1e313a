import ./helpers { bay, rails }
import ./wording

expect parse("join Ann") == :join("ann", "depot")
expect parse("join ann2 attic") == :join("ann2", "attic")
expect parse("  RAILS  Deli 7 ") == :play(:park(rails(:deli, 7)))
expect parse("bay d 7 at 12") == :play(:park(bay(:deli, 7, 12)))
expect parse("timetable gold") == :play(:show(:timetable(:gold)))
expect parse(" SAY  Café, 8:10? ") == :play(:say("Café, 8:10?"))
expect parse("replay 8:20") == :play(:show(:replay(20)))
expect parse("Promise d 7 at 8:12") == :play(:promise(rails(:deli, 7, 12)))
expect parse("preview") == :play(:show(:preview(none)))
expect parse("preview 8:11") == :play(:show(:preview(11)))
expect parse("retract") == :play(:retract)
expect parse("promises") == :play(:show(:promises))

expect parse("promise deli") fails :misused(
  "Type promise PLACE MINUTES, or promise PLACE MINUTES at TIME."
)

expect parse(" ") == :blank
expect parse("honk") fails :not_a_command
expect parse([0xff]) fails :not_a_command

test "a misused command gets advice" {
  line = each(
    "join",
    "join ann:",
    "join abcdefghijklm",
    "join ann my room",
    "say",
    "say hi\rbob leaves.",
    "say \u{1b}[2J",
    "timetable",
    "timetable pink",
    "rails deli",
    "rails xanadu 5",
    "rails deli 0",
    "rails deli -1",
    "rails deli 31",
    "rails deli 99999999999999999999",
    "bay deli 5 at",
    "bay deli 5 at 8:04",
    "bay deli 5 at 8:36",
    "bay deli 5 at 9:10",
    "preview 8:36",
    "promise",
    "promise xanadu 5",
    "promise deli 31",
    "promise deli 5 at 8:04",
  )
  expect parse(line) fails :misused(_)
}

test "every stop can be typed" (request: Request) {
  time = if request.start is some(start) { " at {wording.clock(start)}" } else { "" }
  line = "{request.parking} {request.place.title} {request.minutes}{time}"
  expect parse(line) == :play(:park(request))
}

test "no line makes the parser panic" (rest: List<u8>) {
  _ = parse(concat([
    each("", "join ", "say ", "rails ", "promise ", "bay d 5 at "),
    rest,
  ])) catch _ {}
}
