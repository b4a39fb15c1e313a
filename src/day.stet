// What's new in each round: the shops' orders, and how busy the trams are. All drivers get the
// same.
import random { Rng }
import ./passengers { Connection, Party }
import ./plan { Parking, Plan, Stop }
import ./timetable { Tram }
import ./town { Line, Place }

const orders_per_day = 6

// Every stop begins with this. Without it, the best plan is always to dodge between the trams.
pub const unloading_minutes = 2

// `pay` is for each parcel.
pub data Order { place: Place, parcels: u8, pay: u8, bay_minutes: u8 } where bay_minutes >= 1

pub fn Order.minutes_per_parcel(self, parking: Parking) -> Int {
  match parking {
    :rails => 1
    :bay => @bay_minutes
  }
}

// Each tram carries its line's `riders` to the end, and the `changers` to their junction.
pub data Day { orders: List<Order>, riders: Map<Line, u8>, changers: Map<Connection, u8> }

pub fn draw(edit rng: Rng) -> Day {
  shops = rng.sample(Place.all.filter(place => not place.is_junction()), orders_per_day)
  orders = shops.sorted_by(place => Int(place)).map(place => Order {
    place,
    parcels: u8(rng.between(5, 10)),
    pay: u8(rng.between(25, 60)),
    bay_minutes: u8(rng.between(2, 4)),
  })

  riders = Map.of(Line.all, line => (line, u8(rng.between(3, 8))))
  changers = Map.of(Connection.all, connection => (connection, u8(rng.between(1, 3))))
  Day { orders, riders, changers }
}

// How many are on a tram for one connection, or with none, for the end of its line.
spec fn Day.aboard(self, tram: Tram, connection: Connection?) -> Int {
  change = connection else return Int(@riders.get(tram.line) else 0)
  if change.from != tram.line or tram.enters() >= plan.shift_end { return 0 }
  Int(@changers.get(change) else 0)
}

spec fn people_in(parties: [Party], tram: Int, connection: Connection?) -> Int {
  parties
    .filter(party => party.tram == tram and party.connection == connection)
    .sum(party => Int(party.people))
}

// Nobody plans a change from a tram that enters after the shift, as the timetable is ending by
// then.
pub fn Day.parties(self) -> List<Party> {
  claim every party in result { passengers.can_ride(timetable.trams, party) }
  claim result.size <= 5 * timetable.trams.size  // Its riders, and the four connections at most.

  // Every tram has all of its passengers, and none is counted twice.
  claim every index, tram in timetable.trams {
    every connection: Connection? {
      people_in(result, index, connection) == @aboard(tram, connection)
    }
  }

  proof pigeonhole_in_range(@changers.keys(), connection => Int(connection), 0, 4)
  var parties = List<Party>()
  for index, tram in timetable.trams {
    invariant parties.size <= 5 * index
    invariant every at, each in timetable.trams {
      every wanted: Connection? {
        people_in(parties, at, wanted) == if at < index { @aboard(each, wanted) } else { 0 }
      }
    }

    if @riders.get(tram.line) is some(people) { parties.push(Party { tram: index, people }) }
    if tram.enters() >= plan.shift_end { continue }
    for connection, people in @changers {
      invariant parties.size + _rest.size() <= 5 * index + 5
      invariant every at, each in timetable.trams {
        every wanted: Connection? {
          is_done =
            at < index or (at == index and not (wanted is some(change) and _rest.has(change)))
          people_in(parties, at, wanted) == if is_done { @aboard(each, wanted) } else { 0 }
        }
      }

      if connection.from == tram.line { parties.push(Party { tram: index, people, connection }) }
    }
  }

  parties
}

pub fn Day.order_at(self, place: Place) -> Order? {
  @orders.first_where(order => order.place == place)
}

pub data Delivery { parcels: Int, pay: Int }

pub fn Day.delivery(self, stop: Stop) -> Delivery {
  // A stop is paid for the parcels that it delivers, and those are no more than the shop ordered.
  claim match @order_at(stop.place) {
    some(order) => 0 <= result.parcels <= order.parcels and result.pay == result.parcels * order.pay
    none => result.parcels == 0 and result.pay == 0
  }

  // It delivers every parcel that there's time for after unloading, and no other.
  claim if @order_at(stop.place) is some(order) {
    walk = if stop.parking == :rails { 1 } else { Int(order.bay_minutes) }
    every parcel in 1..=Int(order.parcels) {
      (parcel <= result.parcels) == (stop.start + unloading_minutes + parcel * walk <= stop.end)
    }
  }

  order = @order_at(stop.place) else return Delivery { parcels: 0, pay: 0 }
  walking_minutes = max(stop.end - stop.start - unloading_minutes, 0)
  parcels = min(walking_minutes / order.minutes_per_parcel(stop.parking), Int(order.parcels))
  Delivery { parcels, pay: parcels * order.pay }
}

pub fn Day.earnings(self, planned: Plan) -> Int { planned.stops.sum(stop => @delivery(stop).pay) }
