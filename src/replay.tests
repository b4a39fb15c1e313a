import ./helpers { bay, plan_of, rails }

test "the worst minute shows the vans, and the queue that they caused" {
  stops = [rails(:florist, 9), rails(:florist, 9), bay(:inn, 9), rails(:deli, 1, 13)]
  picture = draw(stops.map(stop => plan_of([stop])), none)
  expect picture.lines()[..6].join("\n") == """
    The last round at 8:13, with the vans on the rails. Red+3 is a tram 3 min late.
                        v Blue                        v Green
                        Abbey                         Bakery
    Red >               |Blue+4                       |
    Cinema====Deli======[Elm]=====Florist===Grocer====[Hall]====Inn=======Joiner
               VAN, +1  |Red+5     2 VANS             |Green
    """
}

test "every minute of the longest jam can be drawn" {
  picture = draw([plan_of([rails(each(:opera, :zoo, :union), 30)])], each(5..=35))
  expect picture.lines().all(line => line.size <= 80)
}

test "vans that share a place with a held tram are counted" {
  stops = [rails(:elm, 10), rails(:deli, 3, 10), rails(:deli, 3, 10)]
  picture = draw(stops.map(stop => plan_of([stop])), 11)
  expect picture.lines()[4..6].join("\n") == """
    Cinema====Deli======[Elm]=====Florist===Grocer====[Hall]====Inn=======Joiner
     Red       2 VANS+4 |VAN                          |
    """
}
