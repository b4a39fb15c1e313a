// Short ways to write plans in tests.
import ./plan { Plan, Request, ShiftMinute, Stay }
import ./town { Place }

pub fn rails(place: Place, minutes: Stay, start: ShiftMinute? = none) -> Request {
  Request { place, parking: :rails, minutes, start }
}

pub fn bay(place: Place, minutes: Stay, start: ShiftMinute? = none) -> Request {
  Request { place, parking: :bay, minutes, start }
}

// The plan of a driver who asks for each of these in turn, and ignores any refusal.
pub fn plan_of(requests: [Request]) -> Plan {
  var planned = Plan()
  for request in requests {
    planned.add(request) catch _ {}
  }

  planned
}
