import ./helpers { bay, plan_of, rails, red_day }
import ./passengers { Connection }
import ./plan { Request }

// The fines of vans that make one stop each.
fn fines(today: Day, stops: [Request]) -> List<Int> {
  settle(today, stops.map(stop => plan_of([stop]))).accounts.map(account => account.fine)
}

expect fines(red_day(), []).is_empty()

// Red is due at Joiner at 8:08, 8:13 and so on.
test "a van alone pays for each minute that it holds each passenger" {
  account = account_if_alone(red_day(), plan_of([rails(:joiner, 6)]))
  expect (account.earned, account.fine, account.net()) == (80, 30, 50)
}

test "four minutes fit between two trams, and five never do" {
  expect fines(red_day(), [rails(:joiner, 4, 9)]) == [0]
  expect fines(red_day(), [rails(:joiner, 5, each(5..=30))])[0] > 0
}

test "a van in the bay pays nothing for the jam beside it" {
  expect fines(red_day(), [bay(:joiner, 6), rails(:joiner, 6)]) == [0, 30]
}

test "two vans that cover each other both go free" {
  expect fines(red_day(), [rails(:joiner, 6), rails(:joiner, 6)]) == [0, 0]
}

test "the last van to leave pays for just its extra minutes" {
  expect fines(red_day(), [rails(:joiner, 5), rails(:joiner, 6)]) == [0, 10]
}

test "a van can hide down the line, where no tram is coming" {
  expect fines(red_day(), [rails(:joiner, 8, 9)]) == [40 + 10]  // The next tram has to queue too.
  expect fines(red_day(), [rails(:deli, 10), rails(:joiner, 8, 9)])[1] == 0
}

test "a van that happens to shorten journeys isn't paid for it" {
  today = Day {
    orders: [],
    riders: Map(),
    changers: Map.of_pairs([(Connection.red_to_blue, u8(10))]),
  }

  settled = settle(today, [plan_of([rails(:deli, 10)]), plan_of([rails(:abbey, 8)])])
  expect settled.minutes < settled.accounts[1].minutes_without
  expect settled.accounts[1].fine == 0
}
