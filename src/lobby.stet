// The state that all connections share: a game for each room, and an outbox for each player. A
// change runs on a draft, so if it fails or panics, the state stays as it was.
import shared_state { KeyQueue, SharedState, Table, Tx, Visitor }
import tasks
import ./airtime { Meter }
import ./command { Action }
import ./game { Countdown, Game, Output }

pub const max_outbox_size = 64 << 10  // A player who falls further behind is disconnected.

// Chatter is any announcement that rivals can repeat at will: talk, promises, joining, leaving and
// `done`. It's rationed, and may only fill this much of an outbox, so that they can't get a player
// disconnected.
const max_chatter_size = 32 << 10
const output_added = tasks.Notify.new()

const keeping_time = 10m
const max_kept_games = 1000

// How often the countdowns are looked at. One ends up to this much early, so as not to be late.
const clock_interval = 500ms

pub data Player { room: Text, name: Text }

// This is woken when the player has something new to be sent.
pub fn Player.notify(self) -> tasks.Notify { output_added.derive_from_text("{@room} {@name}") }

// What a player has yet to be sent. If `is_last` is set, their connection ends after that.
pub data Outbox { text: Text = "", has_missed_chatter: Bool = false, is_last: Bool = false }

// A player is `dropped` if their connection ends in any way but by `quit`.
pub type Parting = quit | dropped

// The game of an empty room, which waits for the player who was last in it.
data KeptGame { game: Game, name: Text, since: MonotonicTime }

pub shared port Shared = SharedState<Lobby>

pub type Lobby {
  countdown: Countdown,
  games: Table<Text, Game> = Table(),
  deadlines: Table<Text, MonotonicTime> = Table(),  // When each room's latest countdown is up.
  outboxes: Table<Player, Outbox> = Table(),
  meters: Table<Player, Meter> = Table(),
  kept_games: Table<Text, KeptGame> = Table(),
  kept_rooms: KeyQueue<Text> = KeyQueue(),  // The keys of `kept_games`, oldest first.
}

fn Lobby.visit_tables(edit self, edit visitor: Visitor) {
  @games.visit(edit visitor)
  @deadlines.visit(edit visitor)
  @outboxes.visit(edit visitor)
  @meters.visit(edit visitor)
  @kept_games.visit(edit visitor)
  @kept_rooms.visit(edit visitor)
}

pub fn new(countdown: Countdown) -> SharedState<Lobby> {
  shared_state.new(Lobby { countdown }, Lobby.visit_tables)
}

// A reply goes to nobody but the player who asked, and an announcement stays in their room.
spec fn is_meant_for(to: Player, text: Str, asker: Player, output: Output) -> Bool {
  (to == asker and text == output.reply) or (to.room == asker.room and text == output.announcement)
}

spec fn keeps_other_outboxes(player: Player, before: Lobby, after: Lobby) -> Bool {
  every other: Player {
    other == player or after.outboxes.get(other) == before.outboxes.get(other)
  }
}

spec fn keeps_other_rooms(room: Str, before: Lobby, after: Lobby) -> Bool {
  keeps_games = every other: Text {
    other == room or identical(after.games.get(other), before.games.get(other))
  }

  keeps_games and every other: Player {
    other.room == room or after.outboxes.get(other) == before.outboxes.get(other)
  }
}

spec fn has_run_round(room: Str, before: Lobby, after: Lobby) -> Bool {
  before.games.get(room) is some(was)
    and after.games.get(room) is some(now)
    and now.round != was.round
}

// They're still connected, and have lost none of the space that's kept for replies and reports.
spec fn is_no_more_crowded(player: Player, before: Lobby, after: Lobby) -> Bool {
  was = before.outboxes.get(player) else return true
  now = after.outboxes.get(player) else return false
  now.is_last == was.is_last and now.text.size <= max(was.text.size, max_outbox_size / 2)
}

spec fn crowds_out_nobody(player: Player, before: Lobby, after: Lobby) -> Bool {
  every other: Player { other == player or is_no_more_crowded(other, before, after) }
}

// Only a room that has players is in `games`, so there are never more of those than connections.
pub fn Lobby.join(edit self, edit tx: Tx, player: Player, seed: u64, now: MonotonicTime) {
  claim keeps_other_rooms(player.room, old self, self)
  claim crowds_out_nobody(player, old self, self)
  claim before Game.join(game, name) {
    name == player.name and if (old @games).get(player.room) is some(was) { identical(game, was) }
  }

  // In an empty room, I join the game that I was dropped from in the last ten minutes, if it has
  // been kept. Otherwise I join a new one, so I never get a game that was kept for another name.
  claim before Game.join(game, _) {
    (old @games).has(player.room)
      or if (old @kept_games).get(player.room) is some(kept)
          and kept.name == player.name
          and now - kept.since <= 10m {
            identical(game, kept.game)
          } else {
            last Game.new returned fresh and identical(game, fresh)
          }
  }

  claim before Lobby.tell(_, _, to, text) {
    last Game.join returned output and is_meant_for(to, text, player, output)
  }

  if not @games.has(player.room) {
    @games.put(player.room, @game_kept_for(player, now) else Game(seed, @countdown))
    @forget_game(player.room)
  }

  output = @games.at_to_edit(player.room).join(player.name)
  @outboxes.put(player, Outbox {})
  @meters.put(player, Meter(now))
  @deliver(edit tx, player, output, now)
}

pub fn Lobby.leave(edit self, edit tx: Tx, player: Player, parting: Parting, now: MonotonicTime) {
  claim keeps_other_rooms(player.room, old self, self)
  claim has_run_round(player.room, old self, self) or crowds_out_nobody(player, old self, self)
  claim before Game.leave(_, name) { name == player.name }
  claim before Lobby.tell(_, _, to, text) {
    last Game.leave returned output and to.room == player.room and text == output.announcement
  }

  // A dropped line never ends a game.
  claim if parting == :dropped and not @games.has(player.room) {
    @kept_games.get(player.room) is some(kept) and kept.name == player.name and kept.since == now
  }

  output = @games.at_to_edit(player.room).leave(player.name)
  @outboxes.remove(player)
  if @games.at(player.room).players().is_empty() {
    if parting == :dropped { @keep_game(player, now) }
    @games.remove(player.room)
    @deadlines.remove(player.room)
  } else {
    @tell_room(edit tx, player, output, now)
  }

  @meters.remove(player)
}

fn Lobby.keep_game(edit self, player: Player, now: MonotonicTime) {
  if @kept_rooms.size() == max_kept_games and @kept_rooms.first() is some(oldest) {
    @forget_game(oldest)
  }

  kept = KeptGame { game: @games.at(player.room), name: player.name, since: now }
  @kept_games.put(player.room, kept)
  @kept_rooms.push_back(player.room)
}

fn Lobby.game_kept_for(self, player: Player, now: MonotonicTime) -> Game? {
  kept = try @kept_games.get(player.room)
  if kept.name == player.name and now - kept.since <= keeping_time { kept.game } else { none }
}

fn Lobby.forget_game(edit self, room: Str) {
  @kept_games.remove(room)
  @kept_rooms.remove(room)
}

pub fn Lobby.act(edit self, edit tx: Tx, player: Player, action: Action, now: MonotonicTime) {
  // Nobody else is sent anything when a player plans.
  claim if action is :park(_) | :undo | :show(_) { keeps_other_outboxes(player, old self, self) }
  claim keeps_other_rooms(player.room, old self, self)
  claim has_run_round(player.room, old self, self) or crowds_out_nobody(player, old self, self)
  claim before Game.act(game, name, asked) {
    name == player.name and asked == action and identical(game, (old @games).at(player.room))
  }

  claim before Lobby.tell(_, _, to, text) {
    last Game.act returned output and is_meant_for(to, text, player, output)
  }

  // A countdown's deadline is set as it begins, and no command moves it.
  claim if (old @games).at(player.room).is_counting_down() {
    identical(@deadlines, old @deadlines)
  } else if @games.at(player.room).is_counting_down() {
    @deadlines.get(player.room) == now + 1s * @countdown
  }

  edit running = @games.at_to_edit(player.room)
  was_counting_down = running.is_counting_down()
  output = running.act(player.name, action)
  if running.is_counting_down() and not was_counting_down {
    @deadlines.put(player.room, now + 1s * @countdown)
  }

  @deliver(edit tx, player, output, now)
}

fn Lobby.tick(edit self, edit tx: Tx, room: Str) {
  claim keeps_other_rooms(room, old self, self)
  claim before Lobby.tell(_, _, to, text) {
    last Game.tick returned announcement and to.room == room and text == announcement
  }

  announcement = @games.at_to_edit(room).tick()
  @announce(edit tx, room, announcement)
}

fn Lobby.is_tick_due(self, room: Str, now: MonotonicTime) -> Bool {
  seconds = @games.get(room)?.seconds_left else return false
  @deadlines.at(room) - now < 1s * (seconds - 1) + clock_interval
}

// Gives a room's countdown all the ticks that it's owed, however long the server has been busy.
fn Lobby.catch_up(edit self, edit tx: Tx, room: Str, now: MonotonicTime) {
  // A countdown whose deadline has come is over.
  claim if (old @deadlines).get(room) is some(deadline) and deadline <= now {
    @games.get(room)?.seconds_left is not some(1..=1200)
  }

  while @is_tick_due(room, now) { @tick(edit tx, room) }
}

// Runs every room's countdown until the server stops.
pub fn keep_time() {
  while tasks.sleep(clock_interval) is :woke {
    now = Clock.monotonic()
    rooms = shared_state.read(
      Shared,
      state => state.deadlines.keys_where((room, _) => state.is_tick_due(room, now)),
    )

    // Each of these waits behind other work, so they all wait at once.
    tasks.each_index(rooms.size, index => {
      tasks.isolated(
        () => shared_state.change(Shared, (state, tx) => state.catch_up(edit tx, rooms[index], now))
      ) catch why {
        Log.line("a room's countdown failed: {why}")
      }
    })
  }
}

pub fn Lobby.has_output(self, player: Player) -> Bool { @outboxes.at(player) != Outbox {} }

pub fn Lobby.take_output(edit self, player: Player) -> Outbox {
  claim result == (old @outboxes).at(player)
  claim keeps_other_outboxes(player, old self, self) and identical(@games, old @games)

  replace(edit @outboxes.at_to_edit(player), Outbox {})
}

fn Lobby.deliver(edit self, edit tx: Tx, player: Player, output: Output, now: MonotonicTime) {
  @tell(edit tx, player, output.reply)
  @tell_room(edit tx, player, output, now)
}

fn Lobby.tell_room(edit self, edit tx: Tx, speaker: Player, output: Output, now: MonotonicTime) {
  claim if output.has_report { Lobby.offer never called }

  if output.has_report {
    @announce(edit tx, speaker.room, output.announcement)
  } else {
    @chatter(edit tx, speaker, output.announcement, now)
  }
}

fn Lobby.announce(edit self, edit tx: Tx, room: Str, text: Str) {
  claim keeps_other_rooms(room, old self, self)
  claim if text.is_empty() { identical(self, old self) }

  for name in @games.at(room).players() { @tell(edit tx, Player { room, name }, text) }
}

fn Lobby.chatter(edit self, edit tx: Tx, speaker: Player, text: Str, now: MonotonicTime) {
  claim keeps_other_rooms(speaker.room, old self, self) and identical(@games, old @games)
  claim if text.is_empty() { identical(self, old self) }
  claim every player: Player { is_no_more_crowded(player, old self, self) }

  if text.is_empty() { return }
  volume = @meters.at_to_edit(speaker).speak(text.size, now)
  for name in @games.at(speaker.room).players() {
    player = Player { room: speaker.room, name }
    if player == speaker {
      @offer(edit tx, player, text)  // It's all the answer that they get, so it isn't rationed.
      continue
    }

    match @meters.at_to_edit(player).listen(text.size, volume, now) {
      :hears => @offer(edit tx, player, text)
      :begins_to_miss => @note_missed_chatter(edit tx, player)
      :still_misses => {}
    }
  }
}

fn Lobby.offer(edit self, edit tx: Tx, player: Player, text: Str) {
  claim keeps_other_outboxes(player, old self, self) and identical(@games, old @games)
  claim is_no_more_crowded(player, old self, self)

  // Only a player who is half an outbox behind misses it, and then that's noted.
  claim if (old @outboxes).get(player) is some(was) and not was.is_last {
    @outboxes.get(player) is some(now)
      and if was.text.size + text.size <= max_outbox_size / 2 {
        now.text == was.text + text
      } else {
        now.has_missed_chatter
      }
  }

  if @outboxes.at(player).text.size + text.size <= max_chatter_size {
    @tell(edit tx, player, text)
  } else {
    @note_missed_chatter(edit tx, player)
  }
}

fn Lobby.note_missed_chatter(edit self, edit tx: Tx, player: Player) {
  @outboxes.at_to_edit(player).has_missed_chatter = true
  tx.wake_all(player.notify())
}

fn Lobby.tell(edit self, edit tx: Tx, player: Player, text: Str) {
  claim if text.is_empty() { identical(self, old self) }
  claim keeps_other_outboxes(player, old self, self) and identical(@games, old @games)

  // The text goes whole on the end of their outbox, unless they're too far behind for it to fit.
  claim if (old @outboxes).get(player) is some(was) {
    @outboxes.get(player) is some(now)
      and if was.is_last or was.text.size + text.size > max_outbox_size {
        now.is_last or text.is_empty()
      } else {
        not now.is_last and now.text == was.text + text
      }
  }

  if text.is_empty() { return }
  edit outbox = @outboxes.at_to_edit(player)
  if outbox.is_last { return }
  outbox.is_last = outbox.text.size + text.size > max_outbox_size
  outbox.text.add(if outbox.is_last { "You fell too far behind.\n" } else { text })
  tx.wake_all(player.notify())
}
