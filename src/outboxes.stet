// What each player has yet to be sent. There are two ways to send text, which differ in what
// happens to a player who is behind:
//
// - `..._or_disconnect` never skips any. It's for replies, reports and the countdown.
// - `..._or_skip` never disconnects anyone. It's for chatter, which is whatever rivals can repeat
//   at will: talk, promises, joining, leaving and `done`.
import shared_state { Table, Tx, Visitor }
import tasks
import ./airtime { Meter }

pub const max_outbox_size = 64 << 10
const max_chatter_size = 32 << 10  // Chatter may only fill this much of an outbox.
const output_added = tasks.Notify.new()

pub data Player { room: Text, name: Text }

// This is woken when the player has something new to be sent.
pub fn Player.notify(self) -> tasks.Notify { output_added.derive_from_text("{@room} {@name}") }

pub data Outbox {
  text: Text = "",
  // They have yet to be told that they missed chatter, for want of ration or of space here. It's
  // cleared as the outbox is taken, while a meter's `is_in_gap` lasts until they hear some again.
  is_notice_due: Bool = false,
  is_last: Bool = false,  // Their connection ends after this.
}

data Recipient { outbox: Outbox = Outbox {}, meter: Meter }

pub type Outboxes { recipients: Table<Player, Recipient> = Table() }

pub fn Outboxes.new() -> Outboxes { Outboxes {} }

pub fn Outboxes.visit(edit self, edit visitor: Visitor) { @recipients.visit(edit visitor) }

pub spec fn Outboxes.of(self, player: Player) -> Outbox? { @recipients.get(player)?.outbox }

pub spec fn keeps_others(player: Player, before: Outboxes, after: Outboxes) -> Bool {
  every other: Player { other == player or after.of(other) == before.of(other) }
}

pub spec fn keeps_other_rooms(room: Str, before: Outboxes, after: Outboxes) -> Bool {
  every other: Player { other.room == room or after.of(other) == before.of(other) }
}

// They're still connected, and have lost none of the space that's kept for replies and reports.
spec fn is_no_more_crowded(player: Player, before: Outboxes, after: Outboxes) -> Bool {
  was = before.of(player) else return true
  now = after.of(player) else return false
  now.is_last == was.is_last and now.text.size <= max(was.text.size, max_outbox_size / 2)
}

pub spec fn crowds_out_nobody(player: Player, before: Outboxes, after: Outboxes) -> Bool {
  every other: Player { other == player or is_no_more_crowded(other, before, after) }
}

pub fn Outboxes.open(edit self, player: Player, now: MonotonicTime) {
  @recipients.put(player, Recipient { meter: Meter(now) })
}

pub fn Outboxes.close(edit self, player: Player) { @recipients.remove(player) }

pub fn Outboxes.has_output(self, player: Player) -> Bool {
  @recipients.at(player).outbox != Outbox {}
}

pub fn Outboxes.take_output(edit self, player: Player) -> Outbox {
  claim (old self).of(player) == result and keeps_others(player, old self, self)

  replace(edit @recipients.at_to_edit(player).outbox, Outbox {})
}

pub fn Outboxes.broadcast_or_disconnect(
  edit self,
  edit tx: Tx,
  room: Str,
  names: [Text],
  text: Str,
) {
  claim keeps_other_rooms(room, old self, self)
  claim if text.is_empty() { identical(self, old self) }

  for name in names { @send_or_disconnect(edit tx, Player { room, name }, text) }
}

// Sends a speaker's chatter to each of these names in their room whose ration has space for it.
pub fn Outboxes.broadcast_or_skip(
  edit self,
  edit tx: Tx,
  speaker: Player,
  names: [Text],
  text: Str,
  now: MonotonicTime,
) {
  require not text.is_empty()
  claim keeps_other_rooms(speaker.room, old self, self)
  claim every player: Player { is_no_more_crowded(player, old self, self) }

  volume = @recipients.at_to_edit(speaker).meter.speak(text.size, now)
  for name in names {
    player = Player { room: speaker.room, name }
    if player == speaker {
      // It's all the answer that they get, so it isn't rationed.
      @send_or_skip(edit tx, player, text)
      continue
    }

    match @recipients.at_to_edit(player).meter.listen(text.size, volume, now) {
      :hears => @send_or_skip(edit tx, player, text)
      :begins_to_miss => @make_notice_due(edit tx, player)
      :still_misses => {}
    }
  }
}

pub fn Outboxes.send_or_disconnect(edit self, edit tx: Tx, player: Player, text: Str) {
  claim if text.is_empty() { identical(self, old self) }
  claim keeps_others(player, old self, self)

  // The text goes whole on the end of their outbox, unless they're too far behind for it to fit.
  claim if (old self).of(player) is some(was) {
    @of(player) is some(now)
      and if was.is_last or was.text.size + text.size > max_outbox_size {
        now.is_last or text.is_empty()
      } else {
        not now.is_last and now.text == was.text + text
      }
  }

  if text.is_empty() { return }
  edit outbox = @recipients.at_to_edit(player).outbox
  if outbox.is_last { return }
  outbox.is_last = outbox.text.size + text.size > max_outbox_size
  outbox.text.add(if outbox.is_last { "You fell too far behind.\n" } else { text })
  tx.wake_all(player.notify())
}

pub fn Outboxes.send_or_skip(edit self, edit tx: Tx, player: Player, text: Str) {
  claim keeps_others(player, old self, self)
  claim is_no_more_crowded(player, old self, self)

  // Only a player who is half an outbox behind misses it, and then that's noted.
  claim if (old self).of(player) is some(was) and not was.is_last {
    @of(player) is some(now)
      and if was.text.size + text.size <= max_outbox_size / 2 {
        now.text == was.text + text
      } else {
        now.is_notice_due
      }
  }

  if @recipients.at(player).outbox.text.size + text.size <= max_chatter_size {
    @send_or_disconnect(edit tx, player, text)  // It fits, so this disconnects nobody.
  } else {
    @make_notice_due(edit tx, player)
  }
}

fn Outboxes.make_notice_due(edit self, edit tx: Tx, player: Player) {
  @recipients.at_to_edit(player).outbox.is_notice_due = true
  tx.wake_all(player.notify())
}
