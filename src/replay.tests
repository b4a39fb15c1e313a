import ./helpers { bay, plan_of, rails }
import ./game
import ./model { modeled_queue_at, modeled_trams_at }
import ./plan { Request }
import ./town { Line }

test "the worst minute shows the vans, and the queue that they caused" {
  stops = [rails(:florist, 9), rails(:florist, 9), bay(:inn, 9), rails(:deli, 1, 13)]
  picture = draw(stops.map(stop => plan_of([stop])), none)
  expect picture.lines()[..6].join("\n") == """
    The last round at 8:13, with the vans on the rails. Red+3 is a tram 3 min late.
                        v Blue                        v Green
                        Abbey                         Bakery
    Red >               |Blue+4                       |
    Cinema====Deli======[Elm]=====Florist===Grocer====[Hall]====Inn=======Joiner
               VAN, +1  |Red+5     2 VANS             |Green
    """
}

test "every minute of the longest jam can be drawn" {
  picture = draw([plan_of([rails(each(:opera, :zoo, :union), 30)])], each(5..=35))
  expect picture.lines().all(line => line.size <= 80)
}

test "vans that share a place with a held tram are counted" {
  stops = [rails(:elm, 10), rails(:deli, 3, 10), rails(:deli, 3, 10)]
  picture = draw(stops.map(stop => plan_of([stop])), 11)
  expect picture.lines()[4..6].join("\n") == """
    Cinema====Deli======[Elm]=====Florist===Grocer====[Hall]====Inn=======Joiner
     Red       2 VANS+4 |VAN                          |
    """
}

// What's under a place, from just after any track up to where the next place's track would be.
fn note_at(picture: Str, place: Place) -> Text {
  row = (picture.lines().get(2 * place.row + 3) else "").pad_end(80)
  row[10 * place.column + 1..10 * place.column + 10].trim_end()
}

fn vans_in(note: Str) -> Int {
  (count, rest) = note.cut_text("VAN")
  if rest is none {
    0
  } else if count == "" {
    1
  } else {
    count.trim().to_int() else panic("no count")
  }
}

// Each van makes one stop. Every place's note and every queue is read back, and compared with the
// model.
fn expect_all_shown(requests: [Request], minute: ShiftMinute) {
  plans = requests.map(request => plan_of([request]))
  stops = plans.flat_map(planned => planned.stops)
  parked = stops.filter(stop => stop.parking == :rails and stop.start <= minute < stop.end)
  trams = modeled_trams_at(minute, stops)
  picture = draw(plans, minute)
  expect picture.lines().all(line => line.size <= 80)

  var queues = ""
  for line in [Line.red, :blue, :green, :gold] {
    queue = modeled_queue_at(minute, line, stops)
    first = queue.min() else continue
    waiting = "{queue.size} {line.title} {if queue.size == 1 { "tram" } else { "trams" }}"
    queues.add("Waiting to enter town: {waiting}, since 8:{first.zero_pad(2)}.\n")
  }

  map = picture.cut_text("Waiting").0
  expect picture[map.size..] == queues
  for place in Place.all {
    note = note_at(map, place)
    vans = parked.count(stop => stop.place == place)
    expect note.size <= 8  // This leaves a gap before the next.
    expect vans_in(note) == vans
    if trams.get(place) is some((line, late)) {
      expect note.cut('+').1 == if late > 0 { "{late}" } else { none }
      expect vans > 0 or note.starts_with(line.title)
    } else {
      expect not note.has('+') and (vans > 0 or note == "")
    }
  }
}

test "every van on the rails and every tram's lateness can be read from the map" (
  requests: [Request; game.max_drivers],
  minute: ShiftMinute,
) {
  expect_all_shown(requests, minute)
}

test "so can any number of vans that pull in where a tram is held" {
  route = each(Line.all).route()
  step = each(1..route.size)
  (count, minute) = each((1, 34), (2, 14), (7, 34))
  behind = List.filled(count, rails(route[step - 1], 23, 12))
  expect_all_shown([rails(route[step], 30)] + behind, minute)
}

test "so can the queues when every line is blocked" {
  step = each(0, 2)
  expect_all_shown(Line.all.map(line => rails(line.route()[step], 22)), each(5..=35))
}
