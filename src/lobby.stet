// The state that all connections share. It takes each event to its room, and what comes of it to
// the players' outboxes. A change runs on a draft, so if it fails or panics, the state stays as it
// was.
import shared_state { SharedState, Table, Tx, Visitor }
import ./command { Action }
import ./game { Countdown, Game, Output }
import ./kept_games { KeptGames }
import ./outboxes { Outbox, Outboxes, Player }
import ./room { Room }

// A player is `dropped` if their connection ends in any way but by `quit`.
pub type Parting = quit | dropped

pub shared port Shared = SharedState<Lobby>

pub type Lobby {
  countdown: Countdown,
  rooms: Table<Text, Room> = Table(),
  outboxes: Outboxes = Outboxes(),
  kept_games: KeptGames = KeptGames(),
}

fn Lobby.visit_tables(edit self, edit visitor: Visitor) {
  @rooms.visit(edit visitor)
  @outboxes.visit(edit visitor)
  @kept_games.visit(edit visitor)
}

pub fn new(countdown: Countdown) -> SharedState<Lobby> {
  shared_state.new(Lobby { countdown }, Lobby.visit_tables)
}

// A reply goes to nobody but the player who asked, and an announcement stays in their room.
spec fn is_meant_for(to: Player, text: Str, asker: Player, output: Output) -> Bool {
  (to == asker and text == output.reply) or (to.room == asker.room and text == output.announcement)
}

spec fn keeps_other_rooms(room: Str, before: Lobby, after: Lobby) -> Bool {
  outboxes.keeps_other_rooms(room, before.outboxes, after.outboxes) and every other: Text {
    other == room or identical(after.rooms.get(other), before.rooms.get(other))
  }
}

spec fn has_run_round(room: Str, before: Lobby, after: Lobby) -> Bool {
  before.rooms.get(room) is some(was)
    and after.rooms.get(room) is some(now)
    and now.game.round != was.game.round
}

// Only a room that has players is in `rooms`, so there are never more of those than connections.
pub fn Lobby.join(edit self, edit tx: Tx, player: Player, seed: u64, now: MonotonicTime) {
  claim keeps_other_rooms(player.room, old self, self)
  claim outboxes.crowds_out_nobody(player, old @outboxes, @outboxes)
  claim before Game.join(game, name) {
    name == player.name
      and if (old @rooms).get(player.room) is some(was) { identical(game, was.game) }
  }

  // In an empty room, I join the game that I was dropped from in the last ten minutes, if it has
  // been kept. Otherwise I join a new one, so I never get a game that was kept for another name.
  claim before Game.join(game, _) {
    (old @rooms).has(player.room)
      or if (old @kept_games).by_room.get(player.room) is some(kept)
          and kept.name == player.name
          and now - kept.since <= 10m {
            identical(game, kept.game)
          } else {
            last Game.new returned fresh and identical(game, fresh)
          }
  }

  claim before Game.new(_, countdown) { countdown == old @countdown }
  claim before Outboxes.send_or_disconnect(_, _, to, text) {
    last Game.join returned output and is_meant_for(to, text, player, output)
  }

  if not @rooms.has(player.room) {
    @rooms.put(player.room, Room(@kept_games.waiting_for(player, now) else Game(seed, @countdown)))
    @kept_games.forget(player.room)
  }

  output = @rooms.at_to_edit(player.room).join(player.name)
  @outboxes.open(player, now)
  @outboxes.send_or_disconnect(edit tx, player, output.reply)
  @announce(edit tx, player, output, now)
}

pub fn Lobby.leave(edit self, edit tx: Tx, player: Player, parting: Parting, now: MonotonicTime) {
  claim keeps_other_rooms(player.room, old self, self)
  claim has_run_round(player.room, old self, self)
    or outboxes.crowds_out_nobody(player, old @outboxes, @outboxes)
  claim before Game.leave(_, name) { name == player.name }
  claim before Outboxes.send_or_disconnect(_, _, to, text) {
    last Game.leave returned output and to.room == player.room and text == output.announcement
  }

  // A dropped line never ends a game.
  claim if parting == :dropped and not @rooms.has(player.room) {
    @kept_games.by_room.get(player.room) is some(kept)
      and kept.name == player.name
      and kept.since == now
  }

  output = @rooms.at_to_edit(player.room).leave(player.name, now)
  if @rooms.at(player.room).game.players().is_empty() {
    if parting == :dropped { @kept_games.keep(player, @rooms.at(player.room).game, now) }
    @rooms.remove(player.room)
  } else {
    @announce(edit tx, player, output, now)
  }

  @outboxes.close(player)
}

pub fn Lobby.act(edit self, edit tx: Tx, player: Player, action: Action, now: MonotonicTime) {
  // Nobody else is sent anything when a player plans.
  claim if action is :park(_) | :undo | :show(_) {
    outboxes.keeps_others(player, old @outboxes, @outboxes)
  }

  claim keeps_other_rooms(player.room, old self, self)
  claim has_run_round(player.room, old self, self)
    or outboxes.crowds_out_nobody(player, old @outboxes, @outboxes)
  claim before Game.act(game, name, asked) {
    name == player.name and asked == action and identical(game, (old @rooms).at(player.room).game)
  }

  claim before Outboxes.send_or_disconnect(_, _, to, text) {
    last Game.act returned output and is_meant_for(to, text, player, output)
  }

  // A countdown's deadline is set as it begins, and no command moves it.
  claim if @rooms.at(player.room).deadline is some(deadline) {
    was = (old @rooms).at(player.room)
    deadline == (was.deadline else (now + 1s * was.game.countdown))
  }

  output = @rooms.at_to_edit(player.room).act(player.name, action, now)
  @outboxes.send_or_disconnect(edit tx, player, output.reply)
  @announce(edit tx, player, output, now)
}

fn Lobby.tick(edit self, edit tx: Tx, room: Str, now: MonotonicTime) {
  claim keeps_other_rooms(room, old self, self)
  claim before Outboxes.send_or_disconnect(_, _, to, text) {
    last Game.tick returned told and to.room == room and text == told
  }

  text = @rooms.at_to_edit(room).tick(now)
  @outboxes.broadcast_or_disconnect(edit tx, room, @rooms.at(room).game.players(), text)
}

pub fn Lobby.rooms_owed_a_tick(self, now: MonotonicTime) -> List<Text> {
  @rooms.keys_where((_, room) => room.is_tick_due(now))
}

// Gives a room's countdown all the ticks that it's owed, however long the server has been busy.
pub fn Lobby.catch_up(edit self, edit tx: Tx, room: Str, now: MonotonicTime) {
  // A countdown whose deadline has come is over.
  claim if (old @rooms).get(room)?.deadline is some(deadline) and deadline <= now {
    not @rooms.at(room).game.is_counting_down()
  }

  if not @rooms.has(room) { return }  // Its last player has left since it was looked at.
  while @rooms.at(room).is_tick_due(now) {
    invariant @rooms.has(room)
    invariant if @rooms.at(room).deadline is some(deadline) {
      (old @rooms).at(room).deadline == deadline
    }

    @tick(edit tx, room, now)
  }
}

pub fn Lobby.has_output(self, player: Player) -> Bool { @outboxes.has_output(player) }

pub fn Lobby.take_output(edit self, player: Player) -> Outbox {
  claim (old @outboxes).of(player) == result
  claim outboxes.keeps_others(player, old @outboxes, @outboxes) and identical(@rooms, old @rooms)

  @outboxes.take_output(player)
}

// Sends a player's room the announcement that they have caused. Unless it has a report, it's
// chatter, which may be skipped.
fn Lobby.announce(edit self, edit tx: Tx, speaker: Player, output: Output, now: MonotonicTime) {
  claim if output.has_report { Outboxes.send_or_skip never called }
  claim if output.announcement.is_empty() { identical(self, old self) }

  if output.announcement.is_empty() { return }
  names = @rooms.at(speaker.room).game.players()
  if output.has_report {
    @outboxes.broadcast_or_disconnect(edit tx, speaker.room, names, output.announcement)
  } else {
    @outboxes.broadcast_or_skip(edit tx, speaker, names, output.announcement, now)
  }
}
