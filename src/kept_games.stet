// The games of empty rooms. Each waits a while for the player who was last in it, and was dropped.
import shared_state { KeyQueue, Table, Visitor }
import ./game { Game }
import ./outboxes { Player }

const keeping_time = 10m
const max_kept_games = 1000

pub data KeptGame { game: Game, name: Text, since: MonotonicTime }

pub type KeptGames {
  pub readonly by_room: Table<Text, KeptGame> = Table(),
  rooms: KeyQueue<Text> = KeyQueue(),  // The keys of `by_room`, oldest first.
}

pub fn KeptGames.new() -> KeptGames { KeptGames {} }

pub fn KeptGames.visit(edit self, edit visitor: Visitor) {
  @by_room.visit(edit visitor)
  @rooms.visit(edit visitor)
}

pub fn KeptGames.keep(edit self, player: Player, take game: Game, now: MonotonicTime) {
  if @rooms.size() == max_kept_games and @rooms.first() is some(oldest) { @forget(oldest) }
  @by_room.put(player.room, KeptGame { game, name: player.name, since: now })
  @rooms.push_back(player.room)
}

pub fn KeptGames.waiting_for(self, player: Player, now: MonotonicTime) -> Game? {
  kept = try @by_room.get(player.room)
  if kept.name == player.name and now - kept.since <= keeping_time { kept.game } else { none }
}

pub fn KeptGames.forget(edit self, room: Str) {
  @by_room.remove(room)
  @rooms.remove(room)
}
