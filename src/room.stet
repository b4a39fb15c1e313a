// A room that has players: its game, and the clock that the game's countdown follows.
import ./command { Action }
import ./game { Game, Output }

// How often the countdowns are looked at. One ends up to this much early, so as not to be late.
pub const clock_interval = 500ms

// A game has no clock, and only counts the ticks that it's given. The deadline says when those are
// due.
pub type Room { pub readonly game: Game, pub readonly deadline: MonotonicTime? = none }
  // The deadline comes and goes with the countdown.
  claim (@deadline is not none) == @game.is_counting_down()
  // Nothing moves it while the countdown runs.
  claim every pub method {
    if old @deadline is some(was) and @deadline is some(deadline) { deadline == was }
  }

pub fn Room.new(take game: Game) -> Room {
  require not game.is_counting_down()

  Room { game }
}

// The deadline of a game that has just been changed, given the one that it had.
fn deadline_for(game: Game, was: MonotonicTime?, now: MonotonicTime) -> MonotonicTime? {
  if game.is_counting_down() { was else (now + 1s * game.countdown) } else { none }
}

pub fn Room.join(edit self, name: Str) -> Output { @game.join(name) }

pub fn Room.leave(edit self, name: Str, now: MonotonicTime) -> Output {
  output = @game.leave(name)
  @deadline = deadline_for(@game, @deadline, now)
  output
}

pub fn Room.act(edit self, name: Str, action: Action, now: MonotonicTime) -> Output {
  output = @game.act(name, action)
  @deadline = deadline_for(@game, @deadline, now)
  output
}

pub fn Room.tick(edit self, now: MonotonicTime) -> Text {
  text = @game.tick()
  @deadline = deadline_for(@game, @deadline, now)
  text
}

pub fn Room.is_tick_due(self, now: MonotonicTime) -> Bool {
  @deadline is some(deadline)
    and @game.seconds_left is some(seconds)
    and deadline - now < 1s * (seconds - 1) + clock_interval
}
