import ./helpers { bay, plan_of, rails }

test "each stop begins when the van can get there, unless the driver says later" {
  planned = plan_of([rails(:deli, 5), bay(:grocer, 3), rails(:zoo, 2), bay(:wharf, 5, 30)])
  expect planned.stops.map(stop => (stop.start, stop.end))
    == [(5, 10), (12, 15), (18, 20), (30, 35)]
  expect planned.obstructions().map(van => van.place) == [:deli, :zoo]
}

test "a stop that can't be made is refused, and changes nothing" {
  var planned = plan_of([rails(:deli, 5)])
  expect planned.add(bay(:deli, 1)) fails :already_stopped_there
  expect planned.add(bay(:elm, 1, 11)) fails :cannot_arrive_before(12)
  expect planned.add(bay(:elm, 24)) fails :would_end_at(36)
  expect planned == plan_of([rails(:deli, 5)])
  planned.add(bay(:elm, 23, 12))
  expect planned.add(bay(:zoo, 1)) fails :would_end_at(40)
}

test "undo takes back the last stop" {
  var planned = plan_of([rails(:deli, 5), bay(:zoo, 5)])
  expect planned.undo()
  expect planned == plan_of([rails(:deli, 5)])
  expect planned.undo()
  expect not planned.undo()
}
