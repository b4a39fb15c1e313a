// Draws a minute of a finished round, or of an expected one, to show who was holding up what.
import ./blame
import ./plan { Plan, ShiftMinute }
import ./street_map
import ./town { Line, Place }
import ./traffic { Obstruction, Run }
import ./wording { clock }

pub type Subject = last_round | preview

// With no minute, it shows the worst one.
pub fn draw(plans: [Plan], wanted: ShiftMinute?, subject: Subject = :last_round) -> Text {
  run = blame.run_with(plans)
  minute: Int = wanted else worst_minute(run, plans)
  vans = vans_on_rails(plans, minute)
  var notes = Map<Place, Text>()
  for van in vans {
    count = vans.count(other => other.place == van.place)
    notes[van.place] = if count == 1 { "VAN" } else { "{count} VANS" }
  }

  for index, tram in run.trams {
    :in_town(place) = run.spot(index, minute) else continue
    late = tram.step_due(minute) - run.steps[minute][index]
    suffix = if late > 0 { "+{late}" } else { "" }
    notes[place] = match vans.count(van => van.place == place) {
      0 => "{tram.line.title}{suffix}"
      1 => "VAN, {suffix}"
      count if late < 10 => "{count} VANS{suffix}"
      count => "{count}VANS{suffix}"  // A note only has room for eight characters.
    }
  }

  heading = match subject {
    :last_round => "The last round at {clock(minute)}, with the vans on the rails."
    :preview => "A preview at {clock(minute)}, if rivals do as they promise."
  }

  "{heading} Red+3 is a tram 3 min late.\n{street_map.draw(notes)}{queues(run, minute)}"
}

// There's a row for each line that has trams held beyond the map.
fn queues(run: Run, minute: Int) -> Text {
  var text = ""
  for line in Line.all {
    outside = run.trams_on(line).filter(tram => run.steps[minute][tram] < 0)
    overdue = outside.map(tram => run.trams[tram].enters()).filter(due => due <= minute)
    since = overdue.min() else continue
    waiting = overdue.size.with_noun("{line.title} tram", "{line.title} trams")
    text.add("Waiting to enter town: {waiting}, since {clock(since)}.\n")
  }

  text
}

fn vans_on_rails(plans: [Plan], minute: Int) -> List<Obstruction> {
  blame.obstructions_of(plans).filter(van => van.start <= minute < van.end)
}

// The last minute at which the most trams were standing, while a van was still there to be seen.
fn worst_minute(run: Run, plans: [Plan]) -> Int {
  shift = List.filled_by(plan.shift_end - plan.shift_start, offset => plan.shift_start + offset)
  shift.max_by(minute => {
    has_van = not vans_on_rails(plans, minute).is_empty()
    (has_van, run.held_spots(minute).size, minute)
  }) else panic("the shift isn't empty")
}
