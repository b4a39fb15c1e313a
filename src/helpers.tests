// Short ways to write plans and days in tests.
import ./day { Day, Order }
import ./plan { Plan, Request, ShiftMinute, Stay }
import ./town { Line, Place }

pub fn rails(place: Place, minutes: Stay, start: ShiftMinute? = none) -> Request {
  Request { place, parking: :rails, minutes, start }
}

pub fn bay(place: Place, minutes: Stay, start: ShiftMinute? = none) -> Request {
  Request { place, parking: :bay, minutes, start }
}

// The plan of a driver who asks for each of these in turn, and ignores any refusal.
pub fn plan_of(requests: [Request]) -> Plan {
  var planned = Plan()
  for request in requests {
    planned.add(request) catch _ {}
  }

  planned
}

// Ten people ride each Red tram, and the other lines are empty.
pub fn red_day() -> Day {
  Day {
    orders: [
      Order { place: :deli, parcels: 6, pay: 10, bay_minutes: 2 },
      Order { place: :joiner, parcels: 8, pay: 20, bay_minutes: 3 },
    ],
    riders: Map.of_pairs([(Line.red, u8(10))]),
    changers: Map(),
  }
}
