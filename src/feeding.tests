// Plays whole days, a minute at a time, with feeders that keep to the protocol but jam and lose
// messages. The checks use what really fell from the hoppers, and not the service's own record.
import random
import time { TimeOfDay }
import tzdata
import server/saved_state
import ./access
import ./check_in { CheckIn, Report }
import ./feeders { Feeder }
import ./rations { GapMinutes, MealCount, Ration }
import ./round
import ./samples { loaded_feeder, usual_ration }
import ./state { Enclosure }

data Machine {
  id: Text,
  hopper_grams: Grams = 5_000_000,
  jammed_until: Moment = Moment.epoch(),
  offline_until: Moment = Moment.epoch(),
  unsent: List<Report> = [],
}

// Where the zoo is, and the first day that's played. Any change of the clocks is on the second day.
table Place       | zone_name: Str       | first_day: Str | clocks_change: Bool {
  utc             | "UTC"                | "2027-03-01"   | false
  far_east        | "Pacific/Kiritimati" | "2027-12-31"   | false
  far_west        | "Pacific/Pago_Pago"  | "2028-02-28"   | false
  odd_offset      | "Asia/Kathmandu"     | "2027-03-01"   | false
  short_day       | "Europe/London"      | "2027-03-27"   | true
  long_day        | "Europe/London"      | "2027-10-30"   | true
  no_first_hour   | "America/Santiago"   | "2027-09-04"   | true
  no_last_hour    | "America/Nuuk"       | "2027-03-26"   | true
  last_hour_twice | "America/Nuuk"       | "2027-10-29"   | true
}

data Serving { at: Moment, date: Date, grams: Int, meal: Text }

// The chance in percent of each kind of trouble, at each opportunity.
type Percent = Int where 0 <= it <= 60
data Trouble { jam: Percent = 0, lost_message: Percent = 0, outage: Percent = 0 }

type World {
  state: State,
  ration: Ration,
  trouble: Trouble,
  rng: random.Rng,
  local: Zone,
  now: Moment,
  machines: List<Machine> = [],
  servings: List<Serving> = [],
}

fn World.new(ration: Ration, trouble: Trouble, seed: u32, place: Place) -> World {
  local = tzdata.load(place.zone_name) else panic("no such zone")
  now = local.start_of_day(Date.parse(place.first_day) else panic("not a date"))
  expect (local.offset_at(now + 24h - 1m) != local.offset_at(now + 50h)) == place.clocks_change

  var world = World { state: State {}, ration, trouble, rng: random.new(seed), local, now }
  world.state.enclosures.put("otters", Enclosure { name: "Otters", ration, seed })
  for id in ["pond", "log", "rocks"].first_items(1 + seed % 3) {
    world.state.feeders.put(id, Feeder { ..loaded_feeder(5_000_000, world.now), key_hash: id })
    world.machines.push(Machine { id })
  }

  world
}

fn World.happens(edit self, percent: Int) -> Bool { @rng.below(100) < percent }

fn World.today(self) -> Date { @local.to_local(@now).date }

fn World.eaten_today(self) -> Int {
  today = @today()
  @servings.filter(it => it.date == today).sum(it => it.grams)
}

// In the hour after the clocks change, the time that they show may have been skipped or shown
// before.
fn World.is_feeding_time(self) -> Bool {
  @ration.opens <= @local.to_local(@now).time <= @ration.closes
    or @local.offset_at(@now) != @local.offset_at(@now - 1h)
}

fn World.serve(edit self, meal: Str, grams: Int) {
  if grams == 0 { return }
  expect grams <= @ration.max_meal_grams
  expect @eaten_today() + grams <= @ration.daily_grams
  expect not @servings.any(it => it.meal == meal)
  if @servings.last() is some(last) {
    expect (@now - last.at).seconds() >= 60 * @ration.min_gap_minutes
  }

  @servings.push(Serving { at: @now, date: @today(), grams, meal })
}

fn World.run_machine(edit self, edit machine: Machine) {
  if @now < machine.offline_until or @happens(@trouble.lost_message) { return }
  sent = CheckIn {
    hopper_grams: machine.hopper_grams,
    jammed: @now < machine.jammed_until,
    dispensed: machine.unsent,
  }

  var tx = saved_state.fake_tx(machine.id, @now, access.feeder_role)
  answer = check_in.check_in(edit @state, edit tx, sent, @local)
  if @happens(@trouble.lost_message) { return }

  // Its reports have all arrived, so a meal that's still unconfirmed is one that it never heard of.
  machine.unsent = answer.unconfirmed_meals.map(meal => Report { meal, grams: 0 })
  order = answer.order else return
  expect not sent.jammed and @is_feeding_time()
  var grams = order.grams
  if @happens(@trouble.jam) {
    grams = grams * @rng.below(3) / 3
    machine.jammed_until = @now + 1m * @rng.below(600)
  }

  @serve(order.meal, grams)
  machine.hopper_grams -= grams
  machine.unsent.push(Report { meal: order.meal, grams })
  if @happens(@trouble.outage) { machine.offline_until = @now + 1m * @rng.below(600) }
}

fn World.look(self) -> Survey {
  survey(@state, "otters", @now, @local) else panic("no otters")
}

// The keeper does as the round says, and never remembers to confirm it.
fn World.run_keeper(edit self) {
  found = @look()
  due = round.stop_at(found)?.feed_by_hand?.next_meal else return
  if due.not_before > @now { return }
  meal = order_from_keeper(edit @state, found, "kim", "{@now}")
  @serve(meal.id, meal.ordered_grams)
}

// Calls `check` every ten minutes, and stops at the day's last minute.
fn World.play_day(edit self, has_keeper: Bool, check: fn(World)) {
  date = @local.to_local(@now + 1m).date
  midnight = @local.start_of_day(date)
  next_midnight = @local.start_of_day(date.plus_days(1) else panic("not a date"))
  for minute in 0..(next_midnight - midnight) / 1m {
    @now = midnight + 1m * minute
    var machines = replace(edit @machines, [])
    for edit machine in machines { @run_machine(edit machine) }
    @machines = machines
    if has_keeper and minute % 30 == 0 { @run_keeper() }
    if minute % 10 == 9 { check(self) }
  }
}

type MealGrams = Int where 1 <= it <= 20_000
type Minutes = Int where 0 <= it < 1440

data Shape {
  meals: MealCount,
  meal: MealGrams,
  headroom: u8,
  gap: GapMinutes,
  slack: Minutes,
  opens: Minutes,
}

// Every kind of ration that the service accepts, including those with no time or grams to spare.
fn Shape.ration(self) -> Ration {
  gap = min(@gap, 1440 / @meals - 5)
  length = min(5 * @meals + gap * (@meals - 1) + @slack, 1439)
  opens = min(@opens, 1439 - length)
  ration = Ration {
    daily_grams: @meals * @meal - @headroom % @meals,
    max_meal_grams: @meal + @headroom,
    meals_per_day: @meals,
    min_gap_minutes: gap,
    opens: TimeOfDay.from_ms_since_midnight(60_000 * opens),
    closes: TimeOfDay.from_ms_since_midnight(60_000 * (opens + length)),
  }

  expect ration.flaw() is none
  ration
}

fn World.short_grams(self) -> Int { round.stop_at(@look())?.feed_by_hand?.short_grams else 0 }

// A day that loses an hour may have no room for a tight ration.
type SteadyPlace = Place where not it.clocks_change

test "on good days, the feeders give exactly the ration, and no keeper is called" (
  shape: Shape,
  seed: u32,
  place: SteadyPlace,
) {
  set_time_limit(5m)
  var world = World(shape.ration(), Trouble {}, seed, place)
  for days in 1..=2 {
    world.play_day(false, it => { expect it.short_grams() == 0 })
    expect world.eaten_today() == world.ration.daily_grams
    expect world.servings.size == days * min(shape.meals, world.ration.daily_grams)
  }
}

test "whatever goes wrong, no limit is broken, and missing food is on the round" (
  shape: Shape,
  trouble: Trouble,
  has_keeper: Bool,
  seed: u32,
  place: Place,
) {
  set_time_limit(5m)
  var world = World(shape.ration(), trouble, seed, place)
  for _ in 0..2 {
    world.play_day(has_keeper, _ => {})
    open_meals = world.look().situation.today.meals.filter(meal => not meal.is_confirmed())
    missing = world.ration.daily_grams - world.eaten_today()
    unexplained = missing - world.short_grams() - open_meals.sum(meal => meal.ordered_grams)
    expect 20 * shape.meals * unexplained <= world.ration.daily_grams
  }
}

test "with a keeper who follows the round, jams cost the animals nothing" (
  jam: Percent,
  seed: u32,
  place: Place,
) {
  set_time_limit(5m)
  var world = World(usual_ration(), Trouble { jam }, seed, place)
  world.play_day(true, _ => {})
  expect 988 <= world.eaten_today() <= 1000
}
