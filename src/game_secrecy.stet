// Proves that nothing a player is sent depends on a rival's plan. Nothing calls this code. Each
// proof makes one call in two games that differ only in rivals' plans. The viewer is sent the same
// in both, and afterward they still differ only in those, so this carries on from call to call
// until the round is run. A new way to change a game needs a proof here too.
part of game

// Only the rivals' plans differ. The house driver's is no secret, as it follows from the orders.
spec fn look_alike(viewer: Str, one: Game, other: Game) -> Bool {
  identical(other, Game { ..one, plans: other.plans })
    and other.plans.get(viewer) == one.plans.get(viewer)
}

proof fn openings_look_alike(viewer: Str, newcomer: Str, one: Game, other: Game) {
  claim if look_alike(viewer, one, other)
      and one.opening(newcomer) returns told
      and other.opening(newcomer) returns also_told {
    told == also_told
  }
}

proof fn forecasts_look_alike(viewer: Str, one: Game, other: Game) {
  claim if look_alike(viewer, one, other)
      and one.forecast(viewer) returns told
      and other.forecast(viewer) returns also_told {
    told == also_told
  }
}

pub fn a_tick_keeps_secrets(viewer: Str, edit one: Game, edit other: Game) -> ProofOnly<Bool>
    fails nothing {
  proved require look_alike(viewer, one, other)
  proved require one.seconds_left != 1
  claim result

  (told, also_told) = (one.tick(), other.tick())
  proof_only(told == also_told and look_alike(viewer, one, other))
}

pub fn leaving_keeps_secrets(
  viewer: Str,
  name: Str,
  edit one: Game,
  edit other: Game,
) -> ProofOnly<Bool> fails nothing {
  proved require look_alike(viewer, one, other)
  proved require are_well_seated(one.drivers)
  proved require every seat, driver in one.drivers {
    driver.name != name or not are_ready(one.drivers.without(seat))
  }

  claim result

  (told, also_told) = (one.leave(name), other.leave(name))
  proof_only(told == also_told and look_alike(viewer, one, other))
}

type Admission = admitted(Output) | refused(JoinRefusal)

fn admission(edit game: Game, name: Str) -> Admission {
  :admitted(game.join(name) catch refusal { return :refused(refusal) })
}

pub fn joining_keeps_secrets(
  viewer: Str,
  name: Str,
  edit one: Game,
  edit other: Game,
) -> ProofOnly<Bool> fails nothing {
  proved require look_alike(viewer, one, other)
  claim result

  (told, also_told) = (admission(edit one, name), admission(edit other, name))
  proof openings_look_alike(viewer, name, one, other)  // This keeps the proof quick.
  proof_only(told == also_told and look_alike(viewer, one, other))
}

// A rival does this in just one of the games, so the viewer can't even tell that they did.
pub fn a_rival_plans_unseen(
  viewer: Str,
  rival: Str,
  action: Action,
  edit one: Game,
  other: Game,
) -> ProofOnly<Bool> fails nothing {
  proved require look_alike(viewer, one, other)
  proved require rival != viewer and rival != house.name and action is :park(_) | :undo | :show(_)
  claim result

  told = one.act(rival, action)
  proof_only(told.announcement == "" and look_alike(viewer, one, other))
}

pub fn looking_keeps_secrets(
  viewer: Str,
  view: View,
  edit one: Game,
  edit other: Game,
) -> ProofOnly<Bool> fails nothing {
  proved require look_alike(viewer, one, other)
  claim result

  (told, also_told) = (one.act(viewer, :show(view)), other.act(viewer, :show(view)))
  proof_only(told == also_told and look_alike(viewer, one, other))
}

pub fn parking_keeps_secrets(
  viewer: Str,
  request: Request,
  edit one: Game,
  edit other: Game,
) -> ProofOnly<Bool> fails nothing {
  proved require look_alike(viewer, one, other)
  claim result

  (told, also_told) = (one.act(viewer, :park(request)), other.act(viewer, :park(request)))
  proof forecasts_look_alike(viewer, one, other)  // This keeps the proof quick.
  proof_only(told == also_told and look_alike(viewer, one, other))
}

pub fn undoing_keeps_secrets(viewer: Str, edit one: Game, edit other: Game) -> ProofOnly<Bool>
    fails nothing {
  proved require look_alike(viewer, one, other)
  claim result

  (told, also_told) = (one.act(viewer, :undo), other.act(viewer, :undo))
  proof_only(told == also_told and look_alike(viewer, one, other))
}

pub fn talking_keeps_secrets(
  viewer: Str,
  name: Str,
  speech: Text,
  edit one: Game,
  edit other: Game,
) -> ProofOnly<Bool> fails nothing {
  proved require look_alike(viewer, one, other)
  claim result

  (told, also_told) = (one.act(name, :say(speech)), other.act(name, :say(speech)))
  proof_only(told == also_told and look_alike(viewer, one, other))
}

// Whether a promise is accepted, and what's said of it, doesn't show whether it's true.
pub fn promising_keeps_secrets(
  viewer: Str,
  name: Str,
  pledge: Pledge,
  edit one: Game,
  edit other: Game,
) -> ProofOnly<Bool> fails nothing {
  proved require look_alike(viewer, one, other)
  claim result

  (told, also_told) = (one.act(name, :promise(pledge)), other.act(name, :promise(pledge)))
  proof_only(told == also_told and look_alike(viewer, one, other))
}

pub fn retracting_keeps_secrets(
  viewer: Str,
  name: Str,
  edit one: Game,
  edit other: Game,
) -> ProofOnly<Bool> fails nothing {
  proved require look_alike(viewer, one, other)
  claim result

  (told, also_told) = (one.act(name, :retract), other.act(name, :retract))
  proof_only(told == also_told and look_alike(viewer, one, other))
}

// `done` needs a stop, so it does tell the room that there is one. Its reply, which has reminders,
// only goes to the driver who typed it.
pub fn being_done_keeps_secrets(
  viewer: Str,
  name: Str,
  edit one: Game,
  edit other: Game,
) -> ProofOnly<Bool> fails nothing {
  proved require look_alike(viewer, one, other)
  proved require one.plan_of(name).stops.is_empty() == other.plan_of(name).stops.is_empty()
  proved require have_own_names(one.drivers) and not is_last_to_finish(one, name)
  claim result

  (told, also_told) = (one.act(name, :done), other.act(name, :done))
  is_news_alike =
    told.announcement == also_told.announcement and told.has_report == also_told.has_report
  proof_only(
    is_news_alike and (name != viewer or told == also_told) and look_alike(viewer, one, other)
  )
}
