// The house driver, who gives a lone player someone to beat, and someone to hide behind.
import ./day { Day, Order }
import ./plan { Parking, Plan, Request, Stay }
import ./wording { times_in_words }

// No player can take this name, since it has a space.
pub const name = "Old Reg"

// He takes the best-paid orders in turn, and only blocks a line with no more riders than this.
const quiet_line_riders = 5
const parcels_per_stop = 5

fn parking_for(today: Day, order: Order) -> Parking {
  is_busy =
    today.riders.any((line, riders) => line.route().has(order.place) and riders > quiet_line_riders)
  if is_busy { :bay } else { :rails }
}

pub fn plan_for(today: Day) -> Plan {
  var planned = Plan()
  for order in today.orders.sorted_by(order => -Int(order.pay)) {
    // His first stop is always on the rails, so that there's cover to be had.
    parking: Parking = if planned.stops.is_empty() { :rails } else { parking_for(today, order) }
    minutes_each = order.minutes_per_parcel(parking)
    time_left = plan.shift_end - planned.earliest_arrival(order.place) - day.unloading_minutes
    parcels = min(time_left / minutes_each, min(Int(order.parcels), parcels_per_stop))
    if parcels < 1 { continue }

    minutes: Stay = day.unloading_minutes + parcels * minutes_each
    planned.add(Request { place: order.place, parking, minutes }) catch _ {
      panic("each shop has one order, and the stop fits in the shift")
    }
  }

  planned
}

// Unlike a player, he always tells the truth about his first stop.
pub fn boast(planned: Plan) -> Text {
  stop = planned.stops.first() else return ""
  times = times_in_words(stop.start, stop.end)
  "<{name}> I'll be on the rails at {stop.place.title}, {times}. Let 'em wait.\n"
}
