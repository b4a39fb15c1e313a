// Reads the lines that players type.
import ./plan { Parking, Request, ShiftMinute, Stay }
import ./promises { Pledge }
import ./town { Line }

// What a driver can do inside a game.
pub type Action = show(View) | park(Request) | undo | done | say(Text) | promise(Pledge) | retract

pub type View =
  | map
  | orders
  | timetable(Line)
  | plan
  | who
  | replay(ShiftMinute?)
  | promises
  | preview(ShiftMinute?)

pub type Command = join(name: Text, room: Text) | play(Action) | help | rules | quit | blank

pub type Mistake = not_a_command | misused(advice: Text)

const default_room = "depot"
const max_name_size = 12

pub fn parse(line: [u8]) -> Command {
  text = line.utf8() else fail Mistake.not_a_command
  lower_case = text.lower_ascii()
  words = lower_case.words().list()
  match words {
    [] => :blank
    ["help"] => :help
    ["rules"] => :rules
    ["quit"] => :quit
    ["join", name] => :join(parse_name(name), default_room)
    ["join", name, room] => :join(parse_name(name), parse_name(room))
    ["join", ..] => fail Mistake.misused("Type join NAME, or join NAME ROOM.")
    ["map"] => :play(:show(:map))
    ["orders"] => :play(:show(:orders))
    ["timetable", name] if Line.from_name(name) is some(found) => :play(:show(:timetable(found)))
    ["timetable", ..] => fail Mistake.misused("Type timetable red, blue, green or gold.")
    ["plan"] => :play(:show(:plan))
    ["who"] => :play(:show(:who))
    ["replay"] => :play(:show(:replay(none)))
    ["replay", time] => :play(:show(:replay(parse_time(time))))
    ["preview"] => :play(:show(:preview(none)))
    ["preview", time] => :play(:show(:preview(parse_time(time))))
    ["rails", ..] => :play(:park(parse_request(:rails, words)))
    ["bay", ..] => :play(:park(parse_request(:bay, words)))
    ["undo"] => :play(:undo)
    ["done"] => :play(:done)
    ["promise", ..] => :play(:promise(parse_request(:rails, words)))
    ["retract"] => :play(:retract)
    ["promises"] => :play(:show(:promises))
    ["say", ..] => :play(:say(parse_speech(text.trim()["say".size..].trim())))
    else => fail Mistake.not_a_command
  }
}

// Everyone sees a name, so it mustn't be able to pass for a message.
fn parse_name(word: Str) -> Text {
  if word.size > max_name_size or not word.bytes.all(byte => byte is 'a'..='z' | '0'..='9') {
    fail Mistake.misused("A name is up to {max_name_size} letters (a to z) and digits.")
  }

  word
}

// With a control character, a message could overwrite its sender's name on a rival's screen.
fn parse_speech(text: Str) -> Text {
  if text.is_empty() or text.char_list().any(char => char.is_unsafe_to_print()) {
    fail Mistake.misused("Type say, and then some plain text.")
  }

  text
}

fn parse_request(parking: Parking, words: [Str]) -> Request {
  verb = words[0]
  start: ShiftMinute? = match words {
    [_, _, _] => none
    [_, _, _, "at", time] => parse_time(time)
    else => fail Mistake.misused("Type {verb} PLACE MINUTES, or {verb} PLACE MINUTES at TIME.")
  }

  place = town.find_place(words[1]) else fail Mistake.misused("There's no such place on the map.")
  Request { place, parking, minutes: parse_stay(words[2]), start }
}

fn parse_stay(word: Str) -> Stay {
  if word.parse_digits(10) is some(number) and Stay.of(number) is some(stay) { return stay }
  fail Mistake.misused("A stop lasts from 1 to 30 minutes.")
}

fn parse_time(word: Str) -> ShiftMinute {
  digits = word.trim_prefix("8:")
  if digits.parse_digits(10) is some(number) and ShiftMinute.of(number) is some(minute) {
    return minute
  }

  fail Mistake.misused("Give a time in the shift, which runs from 8:05 to 8:35.")
}
