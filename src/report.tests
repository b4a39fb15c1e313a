import ./helpers { bay, plan_of, rails, red_day }
import ./plan { Request }

fn report_of(today: Day, ann: [Request], bob: [Request], ann_promised: [Request] = []) -> Text {
  plans: List<Plan> = [plan_of(ann), plan_of(bob)]
  all_promised: List<Plan> = [plan_of(ann_promised), Plan()]
  Report {
    today,
    names: ["ann", "bob"],
    plans,
    all_promised,
    settlement: blame.settle(today, plans),
  }.text()
}

test "a report has stops, delays, earnings and fines" {
  expect report_of(red_day(), [rails(:joiner, 5), bay(:deli, 6)], [rails(:joiner, 6)]) == """
    Stops
      ann  8:05-8:10  Joiner  rails  3 parcels  $60
           8:13-8:19  Deli    bay    2 parcels  $20
      bob  8:05-8:11  Joiner  rails  4 parcels  $80
    Delays
      1 Red tram ran 3 min late.
      Journeys took 660 passenger minutes, against 630 on time.
    Earnings and fines
      Driver  Earned  Minutes with van  without  Fine  Net
      ann        $80               660      660    $0  $80
      bob        $80               660      650   $10  $70
      ann hid behind another van: alone, the fine would have been $20.
      bob hid behind another van: alone, the fine would have been $30.

    """
}

test "a quiet round says so" {
  text = report_of(red_day(), [bay(:deli, 30)], [])
  expect text.contains("  bob  none\nDelays\n  Every tram kept its timetable.\nEarnings")
}

// Red reaches Elm at 8:08, and would be at Florist at 8:09.
expect report_of(red_day(), [rails(:florist, 6)], []).contains("blocked Elm junction for 2 min.")

test "a report counts missed connections" {
  var today = red_day()
  today.changers[:red_to_blue] = 2
  expect report_of(today, [rails(:deli, 5)], []).contains("2 passengers missed a connection.")
}

test "a gap between trams isn't safe once a rival has made them late" {
  text = report_of(red_day(), [rails(:inn, 4)], [rails(:joiner, 4, 9)])
  expect text.contains("bob made a jam worse: alone, the fine would have been $0.")
}

test "a report ends with the promises, and what a broken one did to a fine" {
  promised = [rails(:joiner, 6), rails(:inn, 1, 20)]
  text = report_of(red_day(), [rails(:inn, 1, 20)], [rails(:joiner, 6)], promised)
  expect text.ends_with("""
    Promises
      ann  Joiner  8:05-8:11  broken
      ann  Inn     8:20-8:21  kept
      On the promises, bob's fine would have been $0.

    """)
}

test "a promise is kept by being on the rails there for all of its time, or longer" {
  (stop, outcome) = each(
    (rails(:deli, 3, 10), "kept"),
    (rails(:deli, 5, 9), "kept"),
    (rails(:deli, 2, 10), "broken"),
    (rails(:deli, 9, 11), "broken"),
    (rails(:elm, 3, 10), "broken"),
    (bay(:deli, 3, 10), "broken"),
  )
  text = report_of(red_day(), [stop], [], [rails(:deli, 3, 10)])
  expect text.ends_with("Promises\n  ann  Deli  8:10-8:13  {outcome}\n")
}
