test "a place is found by its name or its first letter" {
  place = each(Place.all)
  expect find_place(place.name) == place
  expect find_place(place.name.first_bytes(1)) == place
  expect place.title.lower_ascii() == place.name
}

expect find_place("") is none
expect find_place("delight") is none
expect Place.all.filter(place => place.is_junction()) == [:elm, :hall, :quay, :tower]
expect Place.all.all(place => not place.lines().is_empty())

test "a line goes one block at each step" {
  route = each(Line.all).route()
  for step in 1..route.size { expect blocks_between(route[step - 1], route[step]) == 1 }
}

fn places_after(place: Place) -> List<Place> {
  Line.all.filter_map(line => line.route().get((try line.route().find(place)) + 1))
}

test "no chain of tracks is a circle" {
  var reached: List<Place> = [each(Place.all)]
  for _ in Place.all { reached = reached.flat_map(place => places_after(place)) }
  expect reached.is_empty()
}
