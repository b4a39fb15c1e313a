// Runs every room's countdown, in the background.
import shared_state
import tasks
import ./lobby { Shared }
import ./room

// Returns when the server stops.
pub fn keep_time() {
  while tasks.sleep(room.clock_interval) is :woke {
    now = Clock.monotonic()
    rooms = shared_state.read(Shared, state => state.rooms_owed_a_tick(now))

    // Each of these waits behind other work, so they all wait at once.
    tasks.each_index(rooms.size, index => {
      tasks.isolated(
        () => shared_state.change(Shared, (state, tx) => state.catch_up(edit tx, rooms[index], now))
      ) catch why {
        Log.line("a room's countdown failed: {why}")
      }
    })
  }
}
