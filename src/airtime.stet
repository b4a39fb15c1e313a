// Rations a room's chatter, so that a player who reads 1 KB a second is never far behind. The
// server can't see how far a client has read, since the network holds minutes' worth of text for
// one that slow. So it goes by what it has sent, and every player has the same ration.

pub const notice = "The room was too noisy, and you missed some of it. Try `who`.\n"

// The rest of the 1 KB is for replies and reports.
const heard_bytes_per_second = 600

// A seventh of that, so that all of a player's rivals can talk this much at once.
const ordinary_bytes_per_second = 85

// How much of that a speaker can save up. A newcomer has little, or rejoining would renew it.
const max_savings = 24s
const first_savings = 5s

// How far chatter may run ahead of a listener's ration. What a flood leaves is enough for seven
// speakers' savings.
pub table Volume | max_backlog: Duration {
  ordinary       | 53s
  flood          | 28s
}

// One player's use of their rations, each as the time up to which it's spent.
pub type Meter {
  said_until: MonotonicTime,
  heard_until: MonotonicTime,
  // The ration refused the latest chatter, so this gap has had its notice.
  is_in_gap: Bool = false,
}

pub fn Meter.new(now: MonotonicTime) -> Meter {
  Meter { said_until: now - first_savings, heard_until: now }
}

// Judges a piece of chatter that this player has caused.
pub fn Meter.speak(edit self, size: Size, now: MonotonicTime) -> Volume {
  // In a flood, each piece that gets through may be followed by a notice.
  cost = 1s * (size + notice.size) / ordinary_bytes_per_second
  until = max(@said_until, now - max_savings) + cost
  if until > now { return :flood }
  @said_until = until
  :ordinary
}

// A player is due the notice once for each run of chatter that they miss.
pub type Hearing = hears | begins_to_miss | still_misses

// Decides whether this player is sent a piece of a rival's chatter.
pub fn Meter.listen(edit self, size: Size, volume: Volume, now: MonotonicTime) -> Hearing {
  // A client that reads chatter at 600 bytes a second has read all of it, notices included, by
  // `heard_until`, and no chatter is sent that it would take over 53 seconds to reach the end of.
  spec sent = match result {
    :hears => size
    :begins_to_miss => notice.size
    :still_misses => 0
  }

  claim @heard_until >= old @heard_until
  claim sent == 0 or @heard_until >= max(old @heard_until, now) + 1s * sent / 600
  claim if result == :hears { @heard_until - now <= 53s }

  // Chatter is only skipped once the ration has run well ahead, and each gap has one notice.
  claim if size <= 1000 and old @heard_until - now <= 25s { result == :hears }
  claim @is_in_gap == (result != :hears)
  claim (result == :begins_to_miss) == (@is_in_gap and not old @is_in_gap)

  from = max(@heard_until, now)
  if from + time_to_hear(size) - now <= volume.max_backlog {
    @heard_until = from + time_to_hear(size)
    @is_in_gap = false
    return :hears
  }

  if @is_in_gap { return :still_misses }
  @heard_until = from + time_to_hear(notice.size)
  @is_in_gap = true
  :begins_to_miss
}

fn time_to_hear(size: Size) -> Duration { 1s * size / heard_bytes_per_second }
