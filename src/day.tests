import ./helpers { bay, plan_of, rails, red_day }
import ./traffic

test "after unloading, the rails deliver a parcel a minute, until the order is filled" {
  expect red_day().earnings(plan_of([rails(:joiner, each(1, 2))])) == 0
  expect red_day().earnings(plan_of([rails(:joiner, 5)])) == 60
  expect red_day().earnings(plan_of([rails(:joiner, 30)])) == 160
  expect red_day().earnings(plan_of([rails(:joiner, 8), rails(:deli, 6)])) == 160
}

test "from the bay, only whole walks count" {
  expect red_day().earnings(plan_of([bay(:joiner, 4)])) == 0
  expect red_day().earnings(plan_of([bay(:joiner, 8)])) == 40
}

expect red_day().earnings(plan_of([rails(:zoo, 10)])) == 0

test "orders are at different shops, and on time everyone makes their connection" (seed: u32) {
  var rng = random.new(seed)
  today = draw(edit rng)
  expect Set.of(today.orders.map(order => order.place)).size == 6
  expect today.parties().count(party => party.connection is none) == timetable.trams.size
  expect passengers.missed_connections(traffic.run(timetable.trams, []), today.parties()) == 0
}
