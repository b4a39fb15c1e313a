// Handles one connection: it reads each line, and sends the replies and the news from the room.
import net
import rate_limit { Bucket, BucketLimit }
import semaphore { Semaphore }
import shared_state
import sockets { Sockets }
import tasks
import server/listener
import server/rate
import ./airtime
import ./command { Action, Command, Mistake }
import ./help
import ./lobby { Parting, Shared }
import ./outboxes { Player }

const max_line_size = 512
const player_idle_timeout = 30m

// A link is dead once it has answered nothing for this long. The wait starts again if a quiet link
// is then sent something, so twice this has to be under two minutes.
const link_timeout = 50s
const probe_interval = 10s

// A faster client is slowed, so that it can't flood a room or keep the server busy.
const line_pace = BucketLimit { n: 5, per: 1s, burst: 30 }

// Coming and going is another way to flood a room. This is for each address in each room.
const join_pace = rate.Rate { name: "joins", n: 30, per: 1m }

pub const options: listener.Options = listener.Options {
  idle_timeout: 5m,  // This is time enough to read the rules before joining.
  shutdown_timeout: 4s,
  files_per_connection: 0,
  memory_per_connection: 3 * outboxes.max_outbox_size,
  limits: tasks.Limits { cpu: :per_slice(10s), memory: 8 << 20 },
}

// Players' actions wait in line for its one permit.
pub shared port ActionQueue = Semaphore

// However the connection ends, its Membership is dropped, and that takes the player out of the
// room.
unique type Membership { player: Player } cleanup leave(player, :dropped)

fn Membership.end(take self, parting: Parting) {
  leave(@player, parting)
  @cancel_cleanup()
}

fn leave(player: Player, parting: Parting) {
  shared_state.change(
    Shared,
    (state, tx) => state.leave(edit tx, player, parting, Clock.monotonic()),
  )
}

fn join(player: Player) -> Membership {
  seed = Random.bytes(8).load_le64(0)
  shared_state.change(Shared, (state, tx) => state.join(edit tx, player, seed, Clock.monotonic()))
  Membership { player }
}

pub fn handle_connection(edit connection: listener.Connection) {
  // It plays as the player whom it has just added to the lobby.
  claim before play(_, _, player) {
    last lobby.Lobby.join(_, _, joined, _, _) returned _ and joined == player
  }

  watch_link(connection.socket)
  connection.send(help.greeting)
  var allowance = Bucket.full(line_pace, Clock.monotonic())
  if admit(edit connection, edit allowance) is some(membership) {
    parting = play(edit connection, edit allowance, membership.player)
    membership.end(parting)
  }

  connection.send("Goodbye.\n")
}

// Has the system probe a quiet link and break a dead one. A socket that lacks these options, as a
// Unix socket does, is served without them.
fn watch_link(socket: net.Conn) {
  _ = Sockets.set_option(socket, :keepalive_idle, :time(probe_interval))
  _ = Sockets.set_option(socket, :keepalive_interval, :time(probe_interval))
  _ = Sockets.set_option(socket, :user_timeout, :time(link_timeout))
}

// Talks to a visitor until they join. Returns none if the connection should end instead.
fn admit(edit connection: listener.Connection, edit allowance: Bucket) -> Membership? {
  loop {
    connection.mark_idle()  // A shutdown doesn't wait for a connection that is between requests.
    line = connection.read_line(max_line_size)
    wait_for_turn(edit connection, edit allowance)
    given = command.parse(line) catch mistake {
      if mistake is :misused(advice) {
        connection.send("{advice}\n")
        continue
      }

      // The client may be speaking some other protocol.
      connection.send("That isn't a command. Connect again, and type `join NAME`.\n")
      return none
    }

    match given {
      :join(name, room) => {
        if not rate.spend(join_pace, "{connection.source()} {room}", 1) {
          connection.send("You've tried that room too often. Wait a minute.\n")
          continue
        }

        return join(Player { room, name }) catch refusal {
          connection.send(match refusal {
            :name_taken => "That name is taken in this room.\n"
            :room_full => "That room is full. Name another: join NAME ROOM.\n"
          })

          continue
        }
      }
      :play(_) => connection.send("Type `join NAME` first.\n")
      :help => connection.send(help.commands)
      :rules => connection.send(help.rules)
      :quit => return none
      :blank => {}
    }
  }
}

// Returns when the player quits, or falls too far behind.
fn play(edit connection: listener.Connection, edit allowance: Bucket, player: Player) -> Parting {
  // A connection acts as its own player, and is sent nobody else's outbox.
  claim before lobby.Lobby.act(_, _, actor, _, _) { actor == player }
  claim before lobby.Lobby.take_output(_, owner) { owner == player }

  connection.idle_timeout = player_idle_timeout
  loop {
    outbox = shared_state.change(Shared, (state, _) => state.take_output(player))
    connection.send(outbox.text)
    if outbox.is_last { return :dropped }
    if outbox.is_notice_due { connection.send(airtime.notice) }

    given = next_command(edit connection, edit allowance, player) else continue
    match given {
      :join(_, _) => connection.send("You've already joined.\n")
      :play(action) => act(player, action)
      :help => connection.send(help.commands)
      :rules => connection.send(help.rules)
      :quit => return :quit
      :blank => {}
    }
  }
}

// A forecast takes milliseconds, and hundreds may be asked for at once. Letting other tasks run
// between actions keeps the countdowns and their reports from waiting behind them all.
fn act(player: Player, action: Action) {
  semaphore.with_permit(ActionQueue, () => {
    _ = tasks.sleep(0s)
    shared_state.change(
      Shared,
      (state, tx) => state.act(edit tx, player, action, Clock.monotonic()),
    )
  }) catch _ {
    fail listener.EndReason.draining
  }
}

fn wait_for_turn(edit connection: listener.Connection, edit allowance: Bucket) {
  while allowance.try_take(line_pace, Clock.monotonic()) is :wait(pause) {
    connection.flush()

    // Otherwise a backlog of lines that need no reply would hide a dead link.
    if Net.peek(connection.socket) is :broken { fail listener.EndReason.aborted }
    if tasks.sleep(pause) is not :woke { fail listener.EndReason.draining }
  }
}

// Returns none if there's news to send first, or if the line was a mistake, which it answers.
fn next_command(
  edit connection: listener.Connection,
  edit allowance: Bucket,
  player: Player,
) -> Command? {
  connection.mark_idle()
  arrived = connection.read_line_or(
    max_line_size,
    player.notify(),
    () => shared_state.read(Shared, state => state.has_output(player)),
  ) catch :too_long {
    connection.skip_line()
    wait_for_turn(edit connection, edit allowance)
    connection.send("That line is too long.\n")
    return none
  }

  line = try arrived
  wait_for_turn(edit connection, edit allowance)
  command.parse(line) catch mistake {
    connection.send(match mistake {
      :not_a_command => "That isn't a command. Try `help`.\n"
      :misused(advice) => "{advice}\n"
    })

    return none
  }
}

// The listener calls this whenever a connection ends, unless handle_connection returned normally.
pub fn send_goodbye(socket: net.Conn, reason: listener.EndReason) {
  match reason {
    :full => _ = Net.write(socket, "The server is full. Try again later.\n")
    :draining => _ = Net.write(socket, "The server is shutting down. Goodbye.\n")
    :idle => _ = Net.write(socket, "You've been quiet for too long. Goodbye.\n")
    :too_long | :stopped(_) | :closed | :aborted => {}
  }
}
