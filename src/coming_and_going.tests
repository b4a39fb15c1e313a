// Players join, finish and leave in any order, and the room is compared with a plain model of who
// is driving, and on what total. Each round's nets are read from its report.
import random
import ./game { Game }
import ./helpers { bay, rails }
import ./reading { accounts_in, boasts_in, totals_after }

type Name = ann | bob | cy
type Step = come_or_go(Name) | finish(Name) | time_passes
type Reg = driving | went_home | away

const reg = "Old Reg"
const countdown = 3

data Model {
  players: List<Text> = ["ann"],
  done: List<Text> = [],
  totals: Map<Text, Int> = Map(),
  reg: Reg = :driving,
  boast: Text,
  round: Int = 1,
}

fn Model.expect_table(self, table: Map<Text, Int>) {
  drivers: List<Text> = if @reg == :driving { @players + [reg] } else { @players }
  expect table == Map.of(drivers, name => (name, @totals.get(name) else 0))
}

fn Model.run_round(edit self, told: Str) {
  report = told.cut_text("=== Report of round {@round} ").1 else panic("the round didn't run")
  for row in accounts_in(report) {
    expect @players.has(row.name) or (row.name == reg and @reg == :driving)
    @totals.get_or_insert(row.name, 0) += row.net
  }

  expect report.contains("  {reg}  8:05-") == (@reg == :driving)
  @expect_table(totals_after("Totals\n", report))
  if @round == 5 { @totals.clear() }
  @round = @round % 5 + 1
  @done = []
  @reg = if @players.size == 1 { :driving } else { :away }
  @boast = boasts_in(report).join("")
}

fn Model.leave(edit self, name: Str, told: Str) {
  was_counting_down = not @done.is_empty()
  @players.retain(player => player != name)
  @done.retain(player => player != name)
  is_back = @players.size == 1 and @reg == :went_home
  if is_back { @reg = :driving }
  expect boasts_in(told.cut_text("=== Report").0) == if is_back { [@boast] } else { [] }
  expect told.contains("The countdown is off.") == (was_counting_down and @done.is_empty())
  if @done.size == @players.size { @run_round(told) }
}

fn Model.take_step(edit self, edit room: Game, step: Step) {
  match step {
    :come_or_go(who) if not @players.has(who.name) => {
      _ = room.join(who.name)
      expect room.act(who.name, :show(:plan)).reply == "You have no stops yet.\n"
      @players.push(who.name)
      if @reg == :driving { @reg = :went_home }
    }
    :come_or_go(who) if @players.size > 1 => @leave(who.name, room.leave(who.name).announcement)
    // The last player comes back, to find the round as it was.
    :come_or_go(who) => {
      _ = room.leave(who.name)
      expect boasts_in(room.join(who.name).reply) == if @reg == :driving { [@boast] } else { [] }
    }
    :finish(who) => if @players.has(who.name) {
      _ = room.act(
        who.name,
        :park(if who == :cy { bay(:deli, 9) } else { rails(:deli, 4 + Int(who)) }),
      )
      told = room.act(who.name, :done).announcement
      @done.push_unique(who.name)
      if @done.size == @players.size { @run_round(told) }
    }
    :time_passes => {
      var told = ""
      for _ in 0..countdown { told.add(room.tick()) }
      if not @done.is_empty() { @run_round(told) }
    }
  }
}

fn play(seed: u32, steps: [Step]) {
  var room = Game(seed, countdown)
  var model = Model { boast: boasts_in(room.join("ann").reply)[0] }
  for step in steps {
    model.take_step(edit room, step)
    told = room.act(model.players[0], :show(:who)).reply
    model.expect_table(totals_after("Round {model.round} of 5\n", told))
    planning = model.players.filter(name => not model.done.has(name)).join(", ")
    limit = if model.done.is_empty() { "" } else { ", for {countdown} s at most" }
    expect told.ends_with("Waiting for {planning}{limit}.\n")
  }
}

test "whoever comes and goes, the right drivers are there, on their own totals" (
  seed: u32,
  steps: List<Step>,
) {
  play(seed, steps)
}

test "the same holds from one game into the next" {
  seed = each(0..4)
  var rng = random.new(seed)
  steps = List.filled_by(120, _ => {
    who = Name.all[rng.below(3)]
    [Step.come_or_go(who), :come_or_go(who), :finish(who), :finish(who), :time_passes][rng.below(5)]
  })

  play(u32(seed), steps)
}
