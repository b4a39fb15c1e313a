test "the map shows lines, junctions and notes" {
  notes: Map<Place, Text> = Map.of_pairs([(Place.kiosk, "7x$12"), (Place.vintner, "12345678")])
  expect draw(notes) == """
                        v Blue                        v Green
                        Abbey                         Bakery
    Red >               |                             |
    Cinema====Deli======[Elm]=====Florist===Grocer====[Hall]====Inn=======Joiner
                        |                             |
                        Kiosk                         Library
                        |7x$12                        |
                        Market                        Nursery
                        |                             |                   < Gold
    Opera=====Printer===[Quay]====Records===Salon=====[Tower]===Union=====Vintner
                        |                             |                    12345678
                        Wharf                         Zoo

    """
}
