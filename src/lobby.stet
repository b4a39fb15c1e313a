// The state that all connections share: a game for each room, and an outbox for each player. A
// change runs on a draft, so if it fails or panics, the state stays as it was.
import shared_state { SharedState, Table, Tx, Visitor }
import tasks
import ./command { Action }
import ./game { Countdown, Game, Output }
import ./kept_games { KeptGames }
import ./outboxes { Outbox, Outboxes, Player }

// How often the countdowns are looked at. One ends up to this much early, so as not to be late.
const clock_interval = 500ms

// A player is `dropped` if their connection ends in any way but by `quit`.
pub type Parting = quit | dropped

pub shared port Shared = SharedState<Lobby>

pub type Lobby {
  countdown: Countdown,
  games: Table<Text, Game> = Table(),
  deadlines: Table<Text, MonotonicTime> = Table(),  // When each room's latest countdown is up.
  outboxes: Outboxes = Outboxes(),
  kept_games: KeptGames = KeptGames(),
}

fn Lobby.visit_tables(edit self, edit visitor: Visitor) {
  @games.visit(edit visitor)
  @deadlines.visit(edit visitor)
  @outboxes.visit(edit visitor)
  @kept_games.visit(edit visitor)
}

pub fn new(countdown: Countdown) -> SharedState<Lobby> {
  shared_state.new(Lobby { countdown }, Lobby.visit_tables)
}

// A reply goes to nobody but the player who asked, and an announcement stays in their room.
spec fn is_meant_for(to: Player, text: Str, asker: Player, output: Output) -> Bool {
  (to == asker and text == output.reply) or (to.room == asker.room and text == output.announcement)
}

spec fn keeps_other_rooms(room: Str, before: Lobby, after: Lobby) -> Bool {
  outboxes.keeps_other_rooms(room, before.outboxes, after.outboxes) and every other: Text {
    other == room or identical(after.games.get(other), before.games.get(other))
  }
}

spec fn has_run_round(room: Str, before: Lobby, after: Lobby) -> Bool {
  before.games.get(room) is some(was)
    and after.games.get(room) is some(now)
    and now.round != was.round
}

// Only a room that has players is in `games`, so there are never more of those than connections.
pub fn Lobby.join(edit self, edit tx: Tx, player: Player, seed: u64, now: MonotonicTime) {
  claim keeps_other_rooms(player.room, old self, self)
  claim outboxes.crowds_out_nobody(player, old @outboxes, @outboxes)
  claim before Game.join(game, name) {
    name == player.name and if (old @games).get(player.room) is some(was) { identical(game, was) }
  }

  // In an empty room, I join the game that I was dropped from in the last ten minutes, if it has
  // been kept. Otherwise I join a new one, so I never get a game that was kept for another name.
  claim before Game.join(game, _) {
    (old @games).has(player.room)
      or if (old @kept_games).by_room.get(player.room) is some(kept)
          and kept.name == player.name
          and now - kept.since <= 10m {
            identical(game, kept.game)
          } else {
            last Game.new returned fresh and identical(game, fresh)
          }
  }

  claim before Outboxes.send_or_disconnect(_, _, to, text) {
    last Game.join returned output and is_meant_for(to, text, player, output)
  }

  if not @games.has(player.room) {
    @games.put(player.room, @kept_games.waiting_for(player, now) else Game(seed, @countdown))
    @kept_games.forget(player.room)
  }

  output = @games.at_to_edit(player.room).join(player.name)
  @outboxes.open(player, now)
  @outboxes.send_or_disconnect(edit tx, player, output.reply)
  @announce(edit tx, player, output, now)
}

pub fn Lobby.leave(edit self, edit tx: Tx, player: Player, parting: Parting, now: MonotonicTime) {
  claim keeps_other_rooms(player.room, old self, self)
  claim has_run_round(player.room, old self, self)
    or outboxes.crowds_out_nobody(player, old @outboxes, @outboxes)
  claim before Game.leave(_, name) { name == player.name }
  claim before Outboxes.send_or_disconnect(_, _, to, text) {
    last Game.leave returned output and to.room == player.room and text == output.announcement
  }

  // A dropped line never ends a game.
  claim if parting == :dropped and not @games.has(player.room) {
    @kept_games.by_room.get(player.room) is some(kept)
      and kept.name == player.name
      and kept.since == now
  }

  output = @games.at_to_edit(player.room).leave(player.name)
  if @games.at(player.room).players().is_empty() {
    if parting == :dropped { @kept_games.keep(player, @games.at(player.room), now) }
    @games.remove(player.room)
    @deadlines.remove(player.room)
  } else {
    @announce(edit tx, player, output, now)
  }

  @outboxes.close(player)
}

pub fn Lobby.act(edit self, edit tx: Tx, player: Player, action: Action, now: MonotonicTime) {
  // Nobody else is sent anything when a player plans.
  claim if action is :park(_) | :undo | :show(_) {
    outboxes.keeps_others(player, old @outboxes, @outboxes)
  }

  claim keeps_other_rooms(player.room, old self, self)
  claim has_run_round(player.room, old self, self)
    or outboxes.crowds_out_nobody(player, old @outboxes, @outboxes)
  claim before Game.act(game, name, asked) {
    name == player.name and asked == action and identical(game, (old @games).at(player.room))
  }

  claim before Outboxes.send_or_disconnect(_, _, to, text) {
    last Game.act returned output and is_meant_for(to, text, player, output)
  }

  // A countdown's deadline is set as it begins, and no command moves it.
  claim if (old @games).at(player.room).is_counting_down() {
    identical(@deadlines, old @deadlines)
  } else if @games.at(player.room).is_counting_down() {
    @deadlines.get(player.room) == now + 1s * @countdown
  }

  edit running = @games.at_to_edit(player.room)
  was_counting_down = running.is_counting_down()
  output = running.act(player.name, action)
  if running.is_counting_down() and not was_counting_down {
    @deadlines.put(player.room, now + 1s * @countdown)
  }

  @outboxes.send_or_disconnect(edit tx, player, output.reply)
  @announce(edit tx, player, output, now)
}

fn Lobby.tick(edit self, edit tx: Tx, room: Str) {
  claim keeps_other_rooms(room, old self, self)
  claim before Outboxes.send_or_disconnect(_, _, to, text) {
    last Game.tick returned told and to.room == room and text == told
  }

  text = @games.at_to_edit(room).tick()
  @outboxes.broadcast_or_disconnect(edit tx, room, @games.at(room).players(), text)
}

fn Lobby.is_tick_due(self, room: Str, now: MonotonicTime) -> Bool {
  seconds = @games.get(room)?.seconds_left else return false
  @deadlines.at(room) - now < 1s * (seconds - 1) + clock_interval
}

// Gives a room's countdown all the ticks that it's owed, however long the server has been busy.
fn Lobby.catch_up(edit self, edit tx: Tx, room: Str, now: MonotonicTime) {
  // A countdown whose deadline has come is over.
  claim if (old @deadlines).get(room) is some(deadline) and deadline <= now {
    @games.get(room)?.seconds_left is not some(1..=1200)
  }

  while @is_tick_due(room, now) { @tick(edit tx, room) }
}

// Runs every room's countdown until the server stops.
pub fn keep_time() {
  while tasks.sleep(clock_interval) is :woke {
    now = Clock.monotonic()
    rooms = shared_state.read(
      Shared,
      state => state.deadlines.keys_where((room, _) => state.is_tick_due(room, now)),
    )

    // Each of these waits behind other work, so they all wait at once.
    tasks.each_index(rooms.size, index => {
      tasks.isolated(
        () => shared_state.change(Shared, (state, tx) => state.catch_up(edit tx, rooms[index], now))
      ) catch why {
        Log.line("a room's countdown failed: {why}")
      }
    })
  }
}

pub fn Lobby.has_output(self, player: Player) -> Bool { @outboxes.has_output(player) }

pub fn Lobby.take_output(edit self, player: Player) -> Outbox {
  claim (old @outboxes).of(player) == result
  claim outboxes.keeps_others(player, old @outboxes, @outboxes) and identical(@games, old @games)

  @outboxes.take_output(player)
}

// Sends a player's room the announcement that they have caused. Unless it has a report, it's
// chatter, which may be skipped.
fn Lobby.announce(edit self, edit tx: Tx, speaker: Player, output: Output, now: MonotonicTime) {
  claim if output.has_report { Outboxes.send_or_skip never called }
  claim if output.announcement.is_empty() { identical(self, old self) }

  if output.announcement.is_empty() { return }
  names = @games.at(speaker.room).players()
  if output.has_report {
    @outboxes.broadcast_or_disconnect(edit tx, speaker.room, names, output.announcement)
  } else {
    @outboxes.broadcast_or_skip(edit tx, speaker, names, output.announcement, now)
  }
}
