// The pages that explain the game.

pub const greeting = """
  BACK IN FIVE MINUTES
  Deliver parcels, block trams, and pay for exactly the delay that you add.
  Type `join NAME` to play, or `rules` to learn how.

  """

pub const commands = """
  join NAME [ROOM]                 play, in the depot or in a room that you name
  rails PLACE MINUTES [at TIME]    add a stop on the rails: rails deli 7
  bay PLACE MINUTES [at TIME]      add a stop in the loading bay: bay z 8 at 8:20
  undo                             take back your last stop
  plan                             your stops, and forecasts of your fine
  done                             say that you're ready for the round to run
  map, orders                      the town, and today's parcels and passengers
  timetable LINE                   when the red, blue, green or gold trams are due
  replay [TIME]                    a map of the last round's jams
  who                              the drivers' totals, and who is still planning
  say TEXT                         talk to the room; you needn't tell the truth
  promise PLACE MINUTES [at TIME]  tell the room that you'll be on the rails
  retract                          take back your last promise
  promises                         what everyone has promised in this round
  preview [TIME]                   a map of your stops and your rivals' promises
  rules, help, quit
  A place's first letter is enough.

  """

pub const rules = """
  You drive a van from 8:05 to 8:35. All drivers have the same orders to fill,
  and plan their stops in secret. The richest after five rounds wins.

  STOPS  Start anywhere, and call at each place once at most. Driving takes a
    minute for every three blocks, and one more to park. Unloading takes two.
    Then from the rails you deliver a parcel a minute. The loading bay is in
    nobody's way, but it's a longer walk.
  TRAMS  They come every five minutes, move one place a minute, and can't pass a
    van or each other. One that's held on a [junction] blocks the other line,
    and late passengers miss their connections.
  FINES  The round is run with every van, and again without yours. You pay $1
    for each passenger minute that your van added, and never less than $0.
  PROMISES  `promise` tells the room where you'll be on the rails. It has the
    limits of `rails` but adds no stop, and breaking it costs nothing. You can
    `retract` your last one, but not during the countdown. Promises end with the
    round, and don't count while you're away. Old Reg always keeps his.
    `promises` marks yours "no stop yet" if your plan as it stands would break
    it, and `plan` and `done` remind you. Rivals see neither, so you may bluff.
  FORECASTS  `plan` gives your fine if your rivals do just as they promise, and
    with two or more, without each one's van. `preview` shows it on the map. The
    report says who kept their word, and what you'd have paid on the promises.
  HINT   If a tram would have been stuck anyway, it isn't your fault.

  """

expect (commands + rules).lines().all(line => line.size <= 80)
