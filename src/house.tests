import random
import ./blame
import ./helpers { bay, plan_of, rails, red_day }

expect plan_for(red_day()) == plan_of([rails(:joiner, 7), bay(:deli, 12)])
expect boast(plan_for(red_day())).contains("on the rails at Joiner, 8:05 to 8:12.")

test "he always begins on the rails, and on the whole makes a living" {
  var rng = random.new(1), total = 0
  for _ in 0..100 {
    today = day.draw(edit rng)
    planned = plan_for(today)
    expect planned.stops[0].parking == :rails
    total += blame.account_if_alone(today, planned).net()
  }

  expect total / 100 > 200
}
