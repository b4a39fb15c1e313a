// One room's game: its drivers, their secret plans, and the round that they're in.
part game_house_driver, game_rules, game_secrecy

import random { Rng }
import ./blame
import ./briefing
import ./command { Action, View }
import ./day { Day }
import ./house
import ./plan { Plan, Request }
import ./promise_wording
import ./promises { Book, Pledge }
import ./replay
import ./report { Report }
import ./traffic { Obstruction }
import ./wording { columns, is_money, money }

pub const max_drivers = 8
const rounds_per_game = 5
const last_call_seconds = 20

// The whole room may see all of this.
data Driver { name: Text, is_done: Bool = false }

// The reply goes to the driver who acted, and then the announcement to everyone in the room.
pub data Output { reply: Text = "", announcement: Text = "", has_report: Bool = false }

pub type JoinRefusal = name_taken | room_full

// How many seconds the others have, once one driver is done. It's well under a player's idle
// timeout, so that nobody is dropped for waiting.
pub type Countdown = Int where 1 <= it <= 1200

pub type Game {
  pub readonly countdown: Countdown,
  rng: Rng,
  today: Day,
  pub readonly round: Int = 1,
  drivers: List<Driver> = [],
  // For everyone who has driven in this game, even if they've left.
  totals: Map<Text, Int> = Map(),
  plans: Map<Text, Plan> = Map(),  // The players' secret plans, for those who have begun one.
  house_plan: Plan?,               // It's no secret. It's none if this round began without him.
  book: Book = Book(),             // The players' promises, which are public.
  pub readonly seconds_left: Countdown? = none,
  last_plans: List<Plan>? = none,  // These are public, since their round has been run.
}
  // No call leaves a driver who is done waiting without a countdown, or a lone player without the
  // house driver in a round that began with him.
  claim every pub method {
    if is_in_play(old self) { is_in_play(self) }
  }
  // Only a last `done`, a rival's leaving or the end of the countdown moves a total.
  claim every pub method except [act, leave, tick] {
    if is_in_play(old self) { is_same_round(old self, self) }
  }
  // While a game lasts, only a round that I drive in changes my total, whoever comes and goes.
  claim every pub method {
    if is_in_play(old self) { pays_only_drivers(old self, self) }
  }
  // Until the round is run, only `act` changes the plan of a player who stays.
  claim every pub method except [act] {
    if is_in_play(old self) and @round == old @round { keeps_plans(old self, self) }
  }
  // Nothing in a round changes the house driver's plan, or whether the round began with him.
  claim every pub method {
    if is_in_play(old self) and @round == old @round { @house_plan == old @house_plan }
  }
  // Once the countdown is running, I can count on every promise of a player who stays.
  claim every pub method {
    if is_in_play(old self) and old @seconds_left is not none and @round == old @round {
      loses_no_promise(old self, self)
    }
  }
  // No call puts time back on a countdown.
  claim every pub method {
    @countdown == old @countdown
      and if old @seconds_left is some(was) and @seconds_left is some(now) { now <= was }
  }

pub fn Game.new(seed: u64, countdown: Countdown) -> Game {
  claim is_in_play(result) and result.drivers.is_empty() and result.round == 1
  claim result.countdown == countdown
  claim every name: Text { result.total_of(name) == 0 }

  var rng = random.new(seed)
  today = day.draw(edit rng)

  // The first round opens for whoever joins first.
  Game { countdown, rng, today, house_plan: house_plan_for(today, 1) }
}

fn Game.names(self) -> List<Text> { @drivers.map(driver => driver.name) }

fn Game.plan_of(self, name: Str) -> Plan {
  if name == house.name { @house_plan else Plan() } else { @plans.get(name) else Plan() }
}

// The house driver promises just what he plans.
fn Game.promised_by(self, name: Str) -> Plan {
  if name == house.name { @plan_of(name) } else { @book.promised_by(name) }
}

fn Game.all_promised(self) -> List<Plan> { @drivers.map(driver => @promised_by(driver.name)) }

fn Game.total_of(self, name: Str) -> Int { @totals.get(name) else 0 }

// The drivers who have a connection.
pub fn Game.players(self) -> List<Text> { @names().filter(name => name != house.name) }

fn Game.seat_of(self, name: Str) -> Int {
  claim 0 <= result < @drivers.size and @drivers[result].name == name

  @drivers.find_where(driver => driver.name == name) else panic("only a driver who joined can act")
}

// A driver may join at any time, and takes part in the round that's being planned.
pub fn Game.join(edit self, name: Str) -> Output {
  // A free seat can always be had, and a name that's in use never, so no two players share one.
  spec is_taken = name == house.name or (old @drivers).any(driver => driver.name == name)
  claim fails == (is_taken or old @drivers.size >= max_drivers)
  claim if succeeds { @drivers.has(Driver { name }) } else { identical(self, old self) }
  claim every driver in old @drivers { driver.name == house.name or @drivers.has(driver) }
  claim if succeeds { not result.has_report }

  if name == house.name or @drivers.any(driver => driver.name == name) {
    fail JoinRefusal.name_taken
  }

  if @drivers.size >= max_drivers { fail JoinRefusal.room_full }
  @drivers.push(Driver { name })
  @update_house_driver()
  @book.restore(name)
  restored = promise_wording.standing_again(name, @book.promised_by(name))
  warning = if @is_counting_down() { @waiting_for() } else { "" }
  Output {
    reply: "\n{briefing.map(@today)}\n{@opening(newcomer: name)}{warning}",
    announcement: "{name} joins. Driving: {@names().join(", ")}.\n{restored}",
  }
}

pub fn Game.leave(edit self, name: Str) -> Output {
  require name != house.name
  claim result.has_report == (@round != old @round)

  // If all who stay are done, their round is settled. Otherwise no total moves.
  spec before = old self
  spec others = left_driving(before, before.drivers.without(before.seat_of(name)))
  claim if is_in_play(before) {
    if are_ready(others) {
      report = report_for(before, others)
      is_settled_once(others, report, before, self) and result.announcement.contains(report.text())
    } else {
      @drivers == others and is_same_round(before, self)
    }
  }

  @drivers.remove(@seat_of(name))
  @plans.swap_remove(name)
  @book.set_aside(name)
  @update_house_driver()
  var announcement = "{name} leaves.\n"

  // He only drives against one player, so if he's here after one has left, he has just come back.
  if @has_house_driver() {
    planned = @plan_of(house.name)
    announcement.add(house.boast(planned) + promise_wording.standing_again(house.name, planned))
  }

  // These keep the proof quick.
  prove if is_in_play(before) { identical(@drivers[..], others) }
  prove if is_in_play(before) { are_well_seated(@drivers) and keeps_plans(before, self) }
  prove if is_in_play(before) {
    every driver in @drivers {
      @plan_of(driver.name) == before.plan_of(driver.name)
        and @book.promised_by(driver.name) == before.book.promised_by(driver.name)
    }
  }

  prove if is_in_play(before) and report_for(self, @drivers) returns report {
    identical(report, report_for(before, others))
  } by {
    report_goes_by_names(self, @drivers, before, others)
  }

  spec left = self

  has_report = @is_everyone_done()
  if has_report {
    announcement.add(@run_round())
    prove if is_in_play(before) and report_for(left, left.drivers) returns report {
      is_settled_once(others, report, before, self)
    }
  } else if @is_counting_down() and not @has_waiting_player() {
    @seconds_left = none
    announcement.add("The countdown is off.\n")
  }

  Output { announcement, has_report }
}

spec fn differs_only_in_plan_of(name: Str, before: Game, after: Game) -> Bool {
  identical(after, Game { ..before, plans: after.plans }) and every other: Text {
    other == name or after.plans.get(other) == before.plans.get(other)
  }
}

spec fn differs_only_in_promises_of(name: Str, before: Game, after: Game) -> Bool {
  identical(after, Game { ..before, book: after.book })
    and promises.keeps_others_promises(name, before.book, after.book)
}

pub fn Game.act(edit self, name: Str, action: Action) -> Output {
  require name != house.name
  claim result.has_report == (@round != old @round)

  // Planning tells the room nothing, and changes nothing but the driver's own plan.
  claim if action is :park(_) | :undo | :show(_) {
    result.announcement == "" and differs_only_in_plan_of(name, old self, self)
  }

  // A stop that the van can make goes into the plan, and `undo` takes out the last one.
  spec planned = (old self).plan_of(name)
  claim match action {
    :park(request) if planned.can_make(request) => plan.is_added(request, planned, @plan_of(name))
    :park(_) | :show(_) | :say(_) | :promise(_) | :retract => @plan_of(name) == planned
    :undo => @plan_of(name).stops == planned.stops[..max(planned.stops.size - 1, 0)]
    :done => true
  }

  // A promise is judged against the driver's own promises, and changes nothing but those.
  spec promised = (old @book).promised_by(name)
  claim if action is :promise(_) | :retract { differs_only_in_promises_of(name, old self, self) }
  claim match action {
    :promise(pledge) if promised.can_make(pledge) =>
      plan.is_added(pledge, promised, @book.promised_by(name))
    :retract if old @seconds_left is none =>
      @book.promised_by(name).stops == promised.stops[..max(promised.stops.size - 1, 0)]
    :promise(_) | :retract => @book.promised_by(name) == promised
    :park(_) | :undo | :show(_) | :say(_) | :done =>
      result.has_report or identical(@book, old @book)
  }

  // The last driver's `done` settles the round, and no other action moves a total.
  spec before = old self
  claim if is_in_play(before) {
    if action is :done and is_last_to_finish(before, name) {
      report = report_for(before, before.drivers)
      is_settled_once(before.drivers, report, before, self)
        and result.announcement.contains(report.text())
    } else {
      is_same_round(before, self)
        and @drivers.size == before.drivers.size
        and (action is :park(_) | :undo or keeps_plans(before, self))
    }
  }

  seat = @seat_of(name)
  match action {
    :show(view) => Output { reply: @view(name, view) }
    :park(request) => {
      @plans.get_or_insert(name, Plan()).add(request) catch reason {
        return Output { reply: briefing.refusal(reason) }
      }

      Output { reply: @view(name, :plan) }
    }
    :undo => {
      if not @plans.get_or_insert(name, Plan()).undo() {
        return Output { reply: "There's nothing to undo.\n" }
      }

      Output { reply: @view(name, :plan) }
    }
    :done => @finish_planning(seat)
    :say(speech) => Output { announcement: "<{name}> {speech}\n" }
    :promise(pledge) => @promise(name, pledge)
    :retract => @retract(name)
  }
}

fn Game.promise(edit self, name: Str, pledge: Pledge) -> Output {
  made = @book.add(name, pledge) catch reason {
    return Output { reply: promise_wording.refusal(reason) }
  }

  Output { announcement: promise_wording.made(name, made) }
}

fn Game.retract(edit self, name: Str) -> Output {
  if @is_counting_down() { return Output { reply: promise_wording.too_late_to_retract } }
  place = @book.retract(name) else return Output { reply: promise_wording.none_to_retract }
  Output { announcement: promise_wording.retracted(name, place) }
}

pub fn Game.is_counting_down(self) -> Bool { @seconds_left is not none }

// Takes a second off the countdown, and returns what to tell everyone.
pub fn Game.tick(edit self) -> Text {
  claim if old @seconds_left is some(was) and was > 1 { @seconds_left == was - 1 }
  claim if is_in_play(old self) {
    if old @seconds_left == 1 {
      report = report_for(old self, old @drivers)
      is_settled_once(old @drivers, report, old self, self) and result.contains(report.text())
    } else {
      is_same_round(old self, self) and @drivers == old @drivers
    }
  }

  seconds = (@seconds_left else return "") - 1
  if seconds == 0 { return "Time's up.\n{@run_round()}" }
  @seconds_left = seconds
  if seconds == last_call_seconds { @waiting_for() } else { "" }
}

fn Game.view(self, name: Str, view: View) -> Text {
  claim if view is :plan { result.ends_with(@reminders(name)) }

  match view {
    :map => briefing.map(@today)
    :orders => briefing.orders(@today)
    :timetable(line) => briefing.times(line)
    :plan => @forecast(name) + @reminders(name)
    :replay(minute) => replay.draw(@last_plans else return "No round has been run yet.\n", minute)
    :who => "Round {@round} of {rounds_per_game}\n{@standings()}{@waiting_for()}"
    :promises => promise_wording.listing(@names(), @all_promised(), name, @plan_of(name))
      else promise_wording.none_made
    :preview(minute) => {
      expected = promises.expected_plans(@all_promised(), @seat_of(name), @plan_of(name))
      replay.draw(expected, minute, :preview)
    }
  }
}

fn Game.forecast(self, name: Str) -> Text {
  // If my rivals keep their word, I'm shown the very fine that the report would give me.
  claim if have_own_names(@drivers) and can_count_on_rivals(self, name) {
    if report_for(self, @drivers) returns report {
      result.contains(
        promise_wording.if_promises_are_kept(report.settlement.accounts[@seat_of(name)].fine)
      )
    }
  }

  (seat, planned, all_promised) = (@seat_of(name), @plan_of(name), @all_promised())
  alone = briefing.forecast_alone(@today, planned)
  on_promises = promise_wording.forecast_on_promises(@today, @names(), all_promised, seat, planned)
  proof forecast_is_the_fine(self, seat, all_promised)
  alone + on_promises
}

// These give a driver's plan away, so they only ever go in a reply.
fn Game.reminders(self, name: Str) -> Text {
  // They're for just the promises that the report would call broken.
  claim any promise_wording.no_stop_yet(reminded) returned text {
    text == result
      and if is_seated(name, @drivers) and report_for(self, @drivers) returns report {
        every promise: Obstruction {
          reminded.has(promise) == report.calls_broken(@seat_of(name), promise)
        }
      }
  }

  promise_wording.no_stop_yet(promises.unbacked(@promised_by(name), @plan_of(name)))
}

// This is for the whole room, or else for a newcomer, who has no stops yet.
fn Game.opening(self, newcomer: Str? = none) -> Text {
  boast = if @has_house_driver() { house.boast(@plan_of(house.name)) } else { "" }
  listing = promise_wording.listing(@names(), @all_promised(), newcomer, Plan()) else ""
  "=== Round {@round} of {rounds_per_game} ===\n{briefing.orders(@today)}{boast}{listing}"
    + "Add stops, as in `rails {@today.orders[0].place} 7`, and then type `done`. Or try `help`.\n"
}

fn Game.standings(self) -> Text {
  claim any columns(rows, _) returned table { table == result and lists_totals(rows, self) }

  ranked = @drivers.sorted_by(driver => -@total_of(driver.name))
  columns(ranked.map(driver => [driver.name, money(@total_of(driver.name))]), [:left, :right])
}

fn Game.waiting_for(self) -> Text {
  planning = @drivers.filter(driver => not driver.is_done).map(driver => driver.name)
  limit = if @seconds_left is some(seconds) { ", for {seconds} s at most" } else { "" }
  "Waiting for {planning.join(", ")}{limit}.\n"
}

fn Game.finish_planning(edit self, seat: Int) -> Output {
  require 0 <= seat < @drivers.size
  spec was = old self
  claim result.has_report == (@round != was.round)
  claim result.has_report or identical(@book, was.book)

  // An accepted `done` that leaves me waiting gives my reminders.
  spec name = was.drivers[seat].name
  claim if not result.has_report and not was.plan_of(name).stops.is_empty() {
    result.reply.starts_with(was.reminders(name))
  }

  claim if is_in_play(was) { pays_only_drivers(was, self) }
  claim if is_in_play(was) {
    is_in_play(self)
      and if is_last_to_finish(was, was.drivers[seat].name) {
        report = report_for(was, was.drivers)
        is_settled_once(was.drivers, report, was, self)
          and result.announcement.contains(report.text())
      } else {
        is_same_round(was, self)
          and @drivers.size == was.drivers.size
          and identical(@plans, was.plans)
      }
  }

  // Otherwise a `done` that arrived just after a round had run would throw away the next one.
  if @plan_of(@drivers[seat].name).stops.is_empty() {
    return Output { reply: "Add a stop first.\n" }
  }

  reminders = @reminders(@drivers[seat].name)
  if @drivers[seat].is_done { return Output { reply: reminders + @waiting_for() } }

  @drivers[seat].is_done = true
  proof report_goes_by_names(self, @drivers, was, was.drivers)
  news = "{@drivers[seat].name} is done."
  if @is_everyone_done() {
    return Output { announcement: "{news}\n{@run_round()}", has_report: true }
  }

  if not @is_counting_down() { @seconds_left = @countdown }
  Output { reply: reminders, announcement: "{news} {@waiting_for()}" }
}

fn Game.has_waiting_player(self) -> Bool {
  @drivers.any(driver => driver.is_done and driver.name != house.name)
}

fn Game.is_everyone_done(self) -> Bool {
  claim result == are_ready(@drivers)

  not @players().is_empty() and @drivers.all(driver => driver.is_done)
}

// Settles the round and opens the next, and returns what to tell everyone.
fn Game.run_round(edit self) -> Text {
  spec report = report_for(old self, old @drivers)
  spec is_due = are_well_seated(old @drivers)
    and 1 <= old @round <= rounds_per_game
    and has_player(old @drivers)
  claim if is_due { is_in_play(self) }
  claim if is_due { is_settled_once(old @drivers, report, old self, self) }
  claim if is_due { pays_only_drivers(old self, self) }
  claim result.contains(report.text())

  // The totals that are shown, and those that decide the game, include this round.
  claim before Game.standings(game) { is_just_paid(report, old self, game) }
  claim before Game.verdict(game) { is_just_paid(report, old self, game) }
  claim @round != old @round and @seconds_left is none and @countdown == old @countdown

  finished = @settle()
  @last_plans = finished.plans
  var text = "\n=== Report of round {@round} ===\n{finished.text()}Totals\n{@standings()}"
  text.add("Type `replay` to see it on the map.\n")
  if @round < rounds_per_game {
    @round += 1
  } else {
    text.add("\n*** {@verdict()} A new game begins. ***\n")
    @round = 1
    @totals.clear()
  }

  @seconds_left = none
  @book = Book()
  @today = day.draw(edit @rng)
  proof players_are_counted(@drivers)
  @house_plan = house_plan_for(@today, @players().size)
  @update_house_driver()
  "{text}\n{@opening()}"
}

// Pays and fines each driver, and clears the players' plans.
fn Game.settle(edit self) -> Report {
  claim identical(self, Game { ..old self, drivers: @drivers, totals: @totals, plans: @plans })
  claim @plans.is_empty()
  claim result.settlement == blame.settle(old @today, result.plans)
  claim identical(result, report_for(old self, old @drivers))

  // Each driver's total moves by the account of their own plan.
  claim @drivers.size == old @drivers.size and result.plans.size == @drivers.size
  claim every seat, before in old @drivers {
    @drivers[seat].name == before.name
      and result.plans[seat] == (old self).plan_of(before.name)
      and not @drivers[seat].is_done
  }

  claim if have_own_names(old @drivers) { are_paid(old @drivers, result, old self, self) }

  plans = @drivers.map(driver => @plan_of(driver.name))
  all_promised = @all_promised()
  @plans.clear()
  settlement = blame.settle(@today, plans)
  for edit driver in @drivers { driver.is_done = false }
  names = @names()
  for seat, name in names {
    invariant if have_own_names(old @drivers) {
      every at, account in settlement.accounts {
        @total_of(names[at])
          == (old self).total_of(names[at])
            + if at < seat { account.earned - account.fine } else { 0 }
      }
    }

    invariant every other: Text {
      names.has(other) or @total_of(other) == (old self).total_of(other)
    }

    @totals.get_or_insert(name, 0) += settlement.accounts[seat].net()
  }

  Report { today: @today, names, plans, all_promised, settlement }
}

fn Game.verdict(self) -> Text {
  best = @names().map(name => @total_of(name)).max() else panic("a round is only run with drivers")
  winners = @names().filter(name => @total_of(name) == best)
  "{winners.join(" and ")} {if winners.size == 1 { "wins" } else { "tie" }} with {money(best)}!"
}
