// What's new in each round: the shops' orders, and how busy the trams are. All drivers get the
// same.
import random { Rng }
import ./passengers { Connection, Party }
import ./plan { Parking, Plan, Stop }
import ./timetable
import ./town { Line, Place }

const orders_per_day = 6

// Every stop begins with this. Without it, the best plan is always to dodge between the trams.
pub const unloading_minutes = 2

// `pay` is for each parcel.
pub data Order { place: Place, parcels: u8, pay: u8, bay_minutes: u8 } where bay_minutes >= 1

pub fn Order.minutes_per_parcel(self, parking: Parking) -> Int {
  match parking {
    :rails => 1
    :bay => @bay_minutes
  }
}

// Each tram carries its line's `riders` to the end, and the `changers` to their junction.
pub data Day { orders: List<Order>, riders: Map<Line, u8>, changers: Map<Connection, u8> }

pub fn draw(edit rng: Rng) -> Day {
  shops = rng.sample(Place.all.filter(place => not place.is_junction()), orders_per_day)
  orders = shops.sorted_by(place => Int(place)).map(place => Order {
    place,
    parcels: u8(rng.between(5, 10)),
    pay: u8(rng.between(25, 60)),
    bay_minutes: u8(rng.between(2, 4)),
  })

  riders = Map.of(Line.all, line => (line, u8(rng.between(3, 8))))
  changers = Map.of(Connection.all, connection => (connection, u8(rng.between(1, 3))))
  Day { orders, riders, changers }
}

// Nobody plans a change from a tram that enters after the shift, as the timetable is ending by
// then.
pub fn Day.parties(self) -> List<Party> {
  claim every party in result { passengers.can_ride(timetable.trams, party) }

  var parties = List<Party>()
  for index, tram in timetable.trams {
    if @riders.get(tram.line) is some(people) { parties.push(Party { tram: index, people }) }
    if tram.enters() >= plan.shift_end { continue }
    for connection, people in @changers {
      if connection.from == tram.line { parties.push(Party { tram: index, people, connection }) }
    }
  }

  parties
}

pub fn Day.order_at(self, place: Place) -> Order? {
  @orders.first_where(order => order.place == place)
}

pub data Delivery { parcels: Int, pay: Int }

pub fn Day.delivery(self, stop: Stop) -> Delivery {
  // A stop is paid for the parcels that it delivers, and those are no more than the shop ordered.
  claim match @order_at(stop.place) {
    some(order) => 0 <= result.parcels <= order.parcels and result.pay == result.parcels * order.pay
    none => result.parcels == 0 and result.pay == 0
  }

  order = @order_at(stop.place) else return Delivery { parcels: 0, pay: 0 }
  walking_minutes = max(stop.end - stop.start - unloading_minutes, 0)
  parcels = min(walking_minutes / order.minutes_per_parcel(stop.parking), Int(order.parcels))
  Delivery { parcels, pay: parcels * order.pay }
}

pub fn Day.earnings(self, planned: Plan) -> Int { planned.stops.sum(stop => @delivery(stop).pay) }
