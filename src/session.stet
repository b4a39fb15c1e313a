// Handles one connection: it reads each line, and sends the replies and the news from the room.
import net
import rate_limit { Bucket, BucketLimit }
import semaphore { Semaphore }
import shared_state
import sockets { Sockets }
import tasks
import server/listener
import server/rate
import ./airtime
import ./command { Action, Command, Mistake }
import ./help
import ./lobby { Parting, Shared }
import ./outboxes { Player }

const max_line_size = 512
const player_idle_timeout = 30m

// A link is dead once it has answered nothing for this long. The wait starts again if a quiet link
// is then sent something, so twice this has to be under two minutes.
const link_timeout = 50s
const probe_interval = 10s

// A faster client is slowed, so that it can't flood a room or keep the server busy.
const line_pace = BucketLimit { n: 5, per: 1s, burst: 30 }

// Coming and going is another way to flood a room. This is for each address in each room.
const join_pace = rate.Rate { name: "joins", n: 30, per: 1m }

pub const options: listener.Options = listener.Options {
  idle_timeout: 5m,  // This is time enough to read the rules before joining.
  shutdown_timeout: 4s,
  files_per_connection: 0,
  memory_per_connection: 3 * outboxes.max_outbox_size,
  limits: tasks.Limits { cpu: :per_slice(10s), memory: 8 << 20 },
}

// Players' actions wait in line for its one permit.
pub shared port ActionQueue = Semaphore

// However the connection ends, its Membership is dropped, and that takes the player out of the
// room.
unique type Membership { player: Player } cleanup leave(player, :dropped)

fn Membership.quit(take self) {
  leave(@player, :quit)
  @cancel_cleanup()
}

fn leave(player: Player, parting: Parting) {
  shared_state.change(
    Shared,
    (state, tx) => state.leave(edit tx, player, parting, Clock.monotonic()),
  )
}

fn join(player: Player) -> Membership {
  seed = Random.bytes(8).load_le64(0)
  shared_state.change(Shared, (state, tx) => state.join(edit tx, player, seed, Clock.monotonic()))
  Membership { player }
}

pub fn handle_connection(edit connection: listener.Connection) {
  watch_link(connection.socket)
  connection.send(help.greeting)
  answer_lines(edit connection)
  connection.send("Goodbye.\n")
}

// Has the system probe a quiet link and break a dead one. A socket that lacks these options, as a
// Unix socket does, is served without them.
fn watch_link(socket: net.Conn) {
  _ = Sockets.set_option(socket, :keepalive_idle, :time(probe_interval))
  _ = Sockets.set_option(socket, :keepalive_interval, :time(probe_interval))
  _ = Sockets.set_option(socket, :user_timeout, :time(link_timeout))
}

// Returns when the client quits, or has to go. They're a visitor until they have a membership, and
// then a player.
fn answer_lines(edit connection: listener.Connection) {
  // A connection acts as the player whom it joined as, and is sent nobody else's outbox.
  claim before lobby.Lobby.act(_, _, actor, _, _) {
    last lobby.Lobby.join(_, _, joined, _, _) returned _ and joined == actor
  }

  claim before lobby.Lobby.take_output(_, owner) {
    last lobby.Lobby.join(_, _, joined, _, _) returned _ and joined == owner
  }

  var allowance = Bucket.full(line_pace, Clock.monotonic())
  var membership: Membership? = none
  loop {
    if membership is some(member) and send_outbox(edit connection, member.player) is :fell_behind {
      return
    }

    input = read_input(edit connection, membership) else continue
    wait_for_turn(edit connection, edit allowance)
    match input {
      // A visitor and a player get the same answer to these.
      :command(:blank) => {}
      :command(:help) => connection.send(help.commands)
      :command(:rules) => connection.send(help.rules)
      :mistake(:misused(advice)) => connection.send("{advice}\n")
      :command(:quit) => {
        if take membership is some(member) { member.quit() }
        return
      }

      // These are for a player,
      :command(:play(action)) if membership is some(member) => act(member.player, action)
      :command(:join(_, _)) if membership is not none => connection.send("You've already joined.\n")
      :mistake(:not_a_command) if membership is not none =>
        connection.send("That isn't a command. Try `help`.\n")
      :too_long => connection.send("That line is too long.\n")

      // and these for a visitor, who may be speaking some other protocol.
      :command(:play(_)) => connection.send("Type `join NAME` first.\n")
      :command(:join(name, room)) => membership = admit(edit connection, Player { room, name })
      :mistake(:not_a_command) =>
        return connection.send("That isn't a command. Connect again, and type `join NAME`.\n")
    }
  }
}

type Input = command(Command) | mistake(Mistake) | too_long

// Waits for a line. For a player, it returns none if there's something to send first. For a
// visitor, a line that's too long ends the connection.
fn read_input(edit connection: listener.Connection, membership: Membership?) -> Input? {
  connection.mark_idle()  // A shutdown doesn't wait for a connection that is between requests.
  line = match membership {
    none => connection.read_line(max_line_size)
    some(member) => {
      arrived = connection.read_line_or(
        max_line_size,
        member.player.notify(),
        () => shared_state.read(Shared, state => state.has_output(member.player)),
      ) catch :too_long {
        connection.skip_line()
        return :too_long
      }

      try arrived
    }
  }

  :command(command.parse(line) catch mistake { return :mistake(mistake) })
}

// Makes a visitor a player, or else tells them why not.
fn admit(edit connection: listener.Connection, player: Player) -> Membership? {
  if not rate.spend(join_pace, "{connection.source()} {player.room}", 1) {
    connection.send("You've tried that room too often. Wait a minute.\n")
    return none
  }

  membership = join(player) catch refusal {
    connection.send(match refusal {
      :name_taken => "That name is taken in this room.\n"
      :room_full => "That room is full. Name another: join NAME ROOM.\n"
    })

    return none
  }

  connection.idle_timeout = player_idle_timeout
  membership
}

type Delivery = kept_up | fell_behind

fn send_outbox(edit connection: listener.Connection, player: Player) -> Delivery {
  outbox = shared_state.change(Shared, (state, _) => state.take_output(player))
  connection.send(outbox.text)
  if outbox.is_last { return :fell_behind }
  if outbox.is_notice_due { connection.send(airtime.notice) }
  :kept_up
}

// A forecast takes milliseconds, and hundreds may be asked for at once. Letting other tasks run
// between actions keeps the countdowns and their reports from waiting behind them all.
fn act(player: Player, action: Action) {
  semaphore.with_permit(ActionQueue, () => {
    _ = tasks.sleep(0s)
    shared_state.change(
      Shared,
      (state, tx) => state.act(edit tx, player, action, Clock.monotonic()),
    )
  }) catch _ {
    fail listener.EndReason.draining
  }
}

fn wait_for_turn(edit connection: listener.Connection, edit allowance: Bucket) {
  while allowance.try_take(line_pace, Clock.monotonic()) is :wait(pause) {
    connection.flush()

    // Otherwise a backlog of lines that need no reply would hide a dead link.
    if Net.peek(connection.socket) is :broken { fail listener.EndReason.aborted }
    if tasks.sleep(pause) is not :woke { fail listener.EndReason.draining }
  }
}

// The listener calls this whenever a connection ends, unless handle_connection returned normally.
pub fn send_goodbye(socket: net.Conn, reason: listener.EndReason) {
  match reason {
    :full => _ = Net.write(socket, "The server is full. Try again later.\n")
    :draining => _ = Net.write(socket, "The server is shutting down. Goodbye.\n")
    :idle => _ = Net.write(socket, "You've been quiet for too long. Goodbye.\n")
    :too_long | :stopped(_) | :closed | :aborted => {}
  }
}
