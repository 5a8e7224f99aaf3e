// Plays whole days, a check-in at a time, with feeders that keep to the protocol but jam and lose
// messages. The checks use what really fell from the hoppers, and not the service's own record.
import error
import random
import time { TimeOfDay }
import tzdata
import server/saved_state
import ./access
import ./check_in { CheckIn, Report }
import ./feeder_routes { Move }
import ./feeders { Feeder }
import ./hand_meals { Confirmation }
import ./meal_routes { HandFeed }
import ./rations { GapMinutes, MealCount, Ration }
import ./round
import ./samples { bears_ration, clock, loaded_feeder, usual_ration }
import ./state { Enclosure }

data Machine {
  id: Text,
  hopper_grams: Grams,
  jammed_until: Moment = Moment.epoch(),
  offline_until: Moment = Moment.epoch(),
  unsent: List<Report> = [],
  enclosure_id: Text = "otters",
}

// Where the zoo is, and the first day that's played. Any change of the clocks is on the second day.
table Place       | zone_name: Str       | first_day: Str | clocks_change: Bool {
  utc             | "UTC"                | "2027-03-01"   | false
  far_east        | "Pacific/Kiritimati" | "2027-12-31"   | false
  far_west        | "Pacific/Pago_Pago"  | "2028-02-28"   | false
  odd_offset      | "Asia/Kathmandu"     | "2027-03-01"   | false
  short_day       | "Europe/London"      | "2027-03-27"   | true
  long_day        | "Europe/London"      | "2027-10-30"   | true
  no_first_hour   | "America/Santiago"   | "2027-09-04"   | true
  no_last_hour    | "America/Nuuk"       | "2027-03-26"   | true
  last_hour_twice | "America/Nuuk"       | "2027-10-29"   | true
}

data Serving { at: Moment, date: Date, grams: Int, meal: Text }

// An order that a keeper has taken, and is on the way to give.
data Bucket { meal: Text, grams: Int, arrives: Moment }

// The chance in percent of each kind of trouble, at each opportunity.
type Percent = Int where 0 <= it <= 60
data Trouble { jam: Percent = 0, lost_message: Percent = 0, outage: Percent = 0 }

type World {
  state: State,
  ration: Ration,
  trouble: Trouble,
  rng: random.Rng,
  local: Zone,
  now: Moment,
  machines: List<Machine> = [],
  servings: List<Serving> = [],
  bucket: Bucket? = none,
  busy: Percent = 0,  // the chance that staff run an errand, every five minutes
  other_rations: List<Ration> = [],
  tick: Duration = 1m,  // the time between check-ins
  light_by: Int = 0,  // the grams by which every feeder's meal is under its order
  noise: Int = 0,  // the most by which a scale reads too high
  miscount: Percent = 0,  // the chance that a meal sticks and is reported, or falls and isn't
  moves: Percent = 0,  // the chance that a feeder is moved after a check-in
  enclosure_id: Text = "otters",  // the one that's being looked at, which got `servings`
  servings_next_door: List<Serving> = [],
}

fn World.new(ration: Ration, trouble: Trouble, seed: u32, place: Place) -> World {
  local = tzdata.load(place.zone_name) else panic("no such zone")
  now = local.start_of_day(Date.parse(place.first_day) else panic("not a date"))
  expect (local.offset_at(now + 24h - 1m) != local.offset_at(now + 50h)) == place.clocks_change

  var world = World { state: State {}, ration, trouble, rng: random.new(seed), local, now }
  world.state.enclosures.put("otters", Enclosure { name: "Otters", ration, seed })
  world.install_feeders(List.filled(1 + seed % 3, 5_000_000))
  world
}

// Replaces the feeders with one for each of these amounts of food.
fn World.install_feeders(edit self, hoppers: [Grams]) {
  for machine in replace(edit @machines, []) { @state.feeders.remove(machine.id) }
  for number, hopper_grams in hoppers {
    id = "feeder-{number}"
    @state.feeders.put(id, Feeder { ..loaded_feeder(hopper_grams, @now), key_hash: id })
    @machines.push(Machine { id, hopper_grams })
  }
}

fn World.trust_scales(edit self, tolerance_grams: Grams) {
  for id in @machines.map(machine => machine.id) {
    _ = @state.feeders.update(id, feeder => { feeder.tolerance_grams = tolerance_grams })
  }
}

fn World.happens(edit self, percent: Int) -> Bool { @rng.below(100) < percent }

fn World.today(self) -> Date { @local.to_local(@now).date }

fn World.eaten_today(self) -> Int {
  today = @today()
  @servings.filter(it => it.date == today).sum(it => it.grams)
}

// In the hour after the clocks change, the time that they show may have been skipped or shown
// before.
fn World.is_feeding_time(self) -> Bool {
  @ration.opens <= @local.to_local(@now).time <= @ration.closes
    or @local.offset_at(@now) != @local.offset_at(@now - 1h)
}

// Expects that it would do no harm to serve all of an order that has just been sent.
fn World.check_order(self, meal: Str, grams: Int, is_for_keeper: Bool) {
  in_gap = @servings.filter(it => (@now - it.at).seconds() < 60 * @ration.min_gap_minutes)
  just_eaten = in_gap.sum(it => it.grams)
  expect @ration.daily_grams / (20 * @ration.meals_per_day) < grams
  expect just_eaten + grams <= @ration.max_meal_grams
  expect @eaten_today() + grams <= @ration.daily_grams
  expect @bucket is none and not @servings.any(it => it.meal == meal)
  expect in_gap.is_empty()
    or (is_for_keeper and 2 * @ration.meals_per_day * just_eaten < @ration.daily_grams)
}

fn World.serve(edit self, meal: Str, grams: Int, at: Moment) {
  if grams > 0 {
    @servings.push(Serving { at, date: @local.to_local(at).date, grams, meal })
  }
}

fn World.run_machine(edit self, edit machine: Machine) {
  if @now < machine.offline_until or @happens(@trouble.lost_message) { return }
  sent = CheckIn {
    hopper_grams: machine.hopper_grams + if @noise > 0 { @rng.below(@noise + 1) } else { 0 },
    jammed: @now < machine.jammed_until,
    dispensed: machine.unsent,
  }

  var tx = saved_state.fake_tx(machine.id, @now, access.feeder_role)
  answer = check_in.check_in(edit @state, edit tx, sent, @local)
  expect answer.unknown_meals.is_empty()
  if @happens(@trouble.lost_message) { return }

  // Its reports have all arrived, so a meal that's still unconfirmed is one that it never heard of.
  machine.unsent = answer.unconfirmed_meals.map(meal => Report { meal, grams: 0 })
  order = answer.order else return
  expect not sent.jammed and @is_feeding_time()
  expect order.grams <= machine.hopper_grams
  @check_order(order.meal, order.grams, is_for_keeper: false)
  var grams = order.grams - @light_by
  if @happens(@trouble.jam) {
    grams = grams * @rng.below(3) / 3
    machine.jammed_until = @now + 1m * @rng.below(600)
  }

  var reported = grams
  if @miscount > 0 and grams == order.grams and @happens(@miscount) {
    if @happens(50) { grams = 0 } else { reported = 0 }
  }

  @serve(order.meal, grams, @now)
  machine.hopper_grams -= grams
  machine.unsent.push(Report { meal: order.meal, grams: reported })
  if @happens(@trouble.outage) { machine.offline_until = @now + 1m * @rng.below(600) }
}

fn next_door(enclosure_id: Str) -> Text {
  if enclosure_id == "otters" { "meerkats" } else { "otters" }
}

fn World.look_at(edit self, enclosure_id: Str) {
  if enclosure_id == @enclosure_id { return }
  @enclosure_id = enclosure_id
  swap(edit @servings, edit @servings_next_door)
}

fn World.run_machines(edit self) {
  var machines = replace(edit @machines, [])
  for edit machine in machines {
    @look_at(machine.enclosure_id)
    @run_machine(edit machine)
    if @moves > 0 and @happens(@moves) {
      machine.enclosure_id = next_door(machine.enclosure_id)
      to = Move { enclosure: machine.enclosure_id, location: "mound" }
      feeder_routes.save_move(edit @state, machine.id, to, @now)
    }
  }

  @look_at("otters")
  @machines = machines
}

fn World.look(self) -> Survey {
  survey(@state, @enclosure_id, @now, @local) else panic("no such enclosure")
}

// The keeper does as the round says at that very moment, and never remembers to confirm it.
fn World.run_keeper(edit self) {
  var tx = @staff_tx("kim")
  due = round.stop_at(@look())?.feed_by_hand?.next_meal else return
  if due.not_before > @now { return }
  meal = meal_routes.save_hand_order(edit @state, edit tx, "otters", @local)
  expect meal.ordered_grams == due.grams
  @check_order(meal.id, meal.ordered_grams, is_for_keeper: true)
  @serve(meal.id, meal.ordered_grams, @now)
}

// The store never repeats an id, but two fake changes in the same millisecond would.
fn World.staff_tx(edit self, name: Str) -> saved_state.Tx {
  @now += 1ms
  saved_state.fake_tx(name, @now, access.keeper_role)
}

// The food may have been given up to two hours ago, and so on the day before.
fn World.feed_by_hand(edit self) {
  grams = @rng.between(1, @ration.max_meal_grams.ceil_div(2))
  at = if @happens(50) { some(@now - 1m * @rng.below(120)) } else { none }
  @record_hand_feed(grams, at)
}

fn World.record_hand_feed(edit self, grams: PositiveGrams, at: Moment?) {
  var tx = @staff_tx("lee")
  feed = HandFeed { grams, at }
  meal = meal_routes.save_hand_feed(edit @state, edit tx, "otters", feed, @local)
  @serve(meal.id, grams, at else @now)
}

// The keeper asks without looking at the round, and so is often refused.
fn World.take_order(edit self) {
  var tx = @staff_tx("kim")
  meal = meal_routes.save_hand_order(
    edit @state,
    edit tx,
    "otters",
    @local,
  ) catch error.Error { status: 409, .. } {
    return
  }

  @check_order(meal.id, meal.ordered_grams, is_for_keeper: true)
  grams = meal.ordered_grams * @rng.below(4) / 3
  @bucket = Bucket { meal: meal.id, grams, arrives: @now + 1m * @rng.between(1, 14) }
}

fn World.empty_bucket(edit self) {
  bucket = @bucket else return
  if @now < bucket.arrives { return }
  @bucket = none
  @serve(bucket.meal, bucket.grams, @now)
  if @happens(50) { @confirm(bucket.meal, "kim", says_when: @happens(50)) }
}

// Says how much of a meal has been served so far, and perhaps when.
fn World.confirm(edit self, meal: Str, keeper: Str, says_when: Bool) {
  served = @servings.filter(it => it.meal == meal)
  at = if says_when { served.last()?.at } else { none }
  sent = Confirmation { grams: served.sum(it => it.grams), at }
  tx = @staff_tx(keeper)
  _ = meal_routes.save_confirmation(edit @state, tx, "otters", meal, sent, @local)
}

type Errand = feed_by_hand | take_order | confirm | refill | service | change_ration

fn World.run_errand(edit self) {
  which = @rng.below(@machines.size)
  match Errand.all[@rng.below(Errand.all.size)] {
    :feed_by_hand => @feed_by_hand()
    :take_order => @take_order()
    :confirm => {
      // Lee can't tell that a meal is still on its way, so the service has to refuse.
      situation = @look().situation
      meal = @rng.choice(situation.nearby_meals + situation.today.meals) else return
      is_old = meals.date_of(meal.id) != @today()
      says_when = meal.is_keepers_order() and (is_old or @happens(50))
      @confirm(meal.id, "lee", says_when) catch error.Error { status: 409, .. } {
        expect @now < meal.ends
      }
    }
    :refill => @machines[which].hopper_grams = @rng.between(0, @ration.daily_grams)
    :service => feeder_routes.save_servicing(edit @state, @machines[which].id)
    :change_ration => {
      ration = @rng.choice(@other_rations) else return
      @ration = ration
      _ = @state.enclosures.update("otters", otters => { otters.ration = ration })
    }
  }
}

// Calls `check` at every tenth tick, and at the day's last, where it stops.
fn World.play_day(edit self, has_keeper: Bool, check: fn(World)) {
  date = @local.to_local(@now + 1m).date
  midnight = @local.start_of_day(date)
  next_midnight = @local.start_of_day(date.plus_days(1) else panic("not a date"))
  ticks = (next_midnight - midnight).ms().ceil_div(@tick.ms())
  for tick in 0..ticks {
    @now = midnight + @tick * tick
    @run_machines()
    @empty_bucket()
    if @busy > 0 and tick % 5 == 0 and @happens(@busy) { @run_errand() }
    if has_keeper and tick % 30 == 0 { @run_keeper() }
    if tick % 10 == 9 or tick == ticks - 1 { check(self) }
  }
}

type MealGrams = Int where 1 <= it <= 20_000
type Minutes = Int where 0 <= it < 1440

data Shape {
  meals: MealCount,
  meal: MealGrams,
  headroom: u8,
  gap: GapMinutes,
  slack: Minutes,
  opens: Minutes,
}

// Every kind of ration that the service accepts, including those with no time or grams to spare.
fn Shape.ration(self) -> Ration {
  gap = min(@gap, 1440 / @meals - 5)
  length = min(5 * @meals + gap * (@meals - 1) + @slack, 1439)
  opens = min(@opens, 1439 - length)
  ration = Ration {
    daily_grams: @meals * @meal - @headroom % @meals,
    max_meal_grams: @meal + @headroom,
    meals_per_day: @meals,
    min_gap_minutes: gap,
    opens: TimeOfDay.from_ms_since_midnight(60_000 * opens),
    closes: TimeOfDay.from_ms_since_midnight(60_000 * (opens + length)),
  }

  expect ration.flaw() is none
  ration
}

fn World.short_grams(self) -> Int { round.stop_at(@look())?.feed_by_hand?.short_grams else 0 }

// At the end of a day, expects that the round has any food that wasn't eaten, apart from crumbs.
fn World.check_nothing_is_missing(self) {
  stop = round.stop_at(@look())
  listed = (stop?.unconfirmed_meals else []) + (stop?.disputed_meals else [])
  in_doubt = listed.filter(meal => @local.to_local(meal.at).date == @today())
  on_order = @look().situation.today.meals.filter(meal => meal.status(@now) is :on_order)
  unexplained = @ration.daily_grams
    - @eaten_today()
    - @short_grams()
    - in_doubt.sum(meal => meal.counted_grams)
    - on_order.sum(meal => meal.ordered_grams)
  expect 20 * @ration.meals_per_day * unexplained <= @ration.daily_grams
}

// Expects the enclosure on the round if the animals have had more than crumbs over their ration.
fn World.check_excess_is_listed(self) {
  excess = @eaten_today() - @ration.daily_grams
  if 20 * @ration.meals_per_day * excess > @ration.daily_grams {
    expect (round.stop_at(@look())?.over_grams else 0) >= excess
  }
}

// A day that loses an hour may have no room for a tight ration.
type SteadyPlace = Place where not it.clocks_change

test "on good days, the feeders give exactly the ration, and no keeper is called" (
  shape: Shape,
  seed: u32,
  place: SteadyPlace,
) {
  set_time_limit(5m)
  var world = World(shape.ration(), Trouble {}, seed, place)
  for days in 1..=2 {
    world.play_day(false, it => { expect it.short_grams() == 0 })
    expect world.eaten_today() == world.ration.daily_grams
    expect world.servings.size == days * min(shape.meals, world.ration.daily_grams)
  }
}

test "meals that are light by no more than crumbs in all add no meal, and call no keeper" (
  shape: Shape,
  seed: u32,
  place: SteadyPlace,
) {
  set_time_limit(5m)
  var world = World(shape.ration(), Trouble {}, seed, place)
  crumbs = world.ration.daily_grams / (20 * shape.meals)
  world.light_by = crumbs / shape.meals
  world.play_day(false, it => { expect it.short_grams() == 0 })
  expect world.eaten_today() >= world.ration.daily_grams - crumbs
  expect world.servings.size == min(shape.meals, world.ration.daily_grams)
}

test "whatever goes wrong, no limit is broken, and missing food is on the round" (
  shape: Shape,
  trouble: Trouble,
  has_keeper: Bool,
  seed: u32,
  place: Place,
) {
  set_time_limit(5m)
  var world = World(shape.ration(), trouble, seed, place)
  for _ in 0..2 {
    world.play_day(has_keeper, _ => {})
    world.check_nothing_is_missing()
  }
}

test "scales that are out by no more than their tolerance call no keeper, and cost no food" (
  shape: Shape,
  tolerance: u16,
  seed: u32,
  place: SteadyPlace,
) {
  set_time_limit(5m)
  var world = World(shape.ration(), Trouble {}, seed, place)
  world.trust_scales(tolerance)
  world.noise = tolerance
  world.play_day(false, it => { expect round.stop_at(it.look()) is none })
  expect world.eaten_today() == world.ration.daily_grams
  expect world.look().situation.today.meals.all(meal => meal.weighing is not none)
}

// Every order is for more than crumbs, so these scales see any meal that's miscounted.
test "with trusted scales, feeders that miscount break no limit, and missing food is on the round" (
  shape: Shape,
  trouble: Trouble,
  miscount: Percent,
  has_keeper: Bool,
  seed: u32,
  place: Place,
) {
  set_time_limit(5m)
  var world = World(shape.ration(), trouble, seed, place)
  world.trust_scales(world.rng.below(world.ration.crumb_grams() + 1))
  world.miscount = miscount
  for _ in 0..2 {
    world.play_day(has_keeper, it => {
      expect it.look().situation.today.counted_grams() >= it.eaten_today()
    })

    world.check_nothing_is_missing()
  }
}

test "however feeders are moved, no limit is broken in either enclosure, and no meal is lost" (
  shape: Shape,
  trouble: Trouble,
  miscount: Percent?,
  seed: u32,
  place: Place,
) {
  set_time_limit(5m)
  var world = World(shape.ration(), trouble, seed, place)
  world.state.enclosures.put("meerkats", Enclosure { name: "Meerkats", ration: world.ration, seed })
  world.moves = world.rng.between(1, 60)
  if miscount is some(percent) {
    world.trust_scales(0)
    world.miscount = percent
  }

  for _ in 0..2 {
    world.play_day(false, _ => {})
    for enclosure_id in ["otters", "meerkats"] {
      world.look_at(enclosure_id)
      expect world.look().situation.today.counted_grams() >= world.eaten_today()
      world.check_nothing_is_missing()
    }
  }

  // Once every feeder has been asked and has answered, each record has just what was eaten there.
  date = world.today()
  world.trouble = Trouble {}
  for edit machine in world.machines {
    machine.offline_until = Moment.epoch()
    machine.jammed_until = world.now + 1h
  }

  for _ in 0..2 {
    world.now += 2m
    world.run_machines()
  }

  for enclosure_id in ["otters", "meerkats"] {
    world.look_at(enclosure_id)
    for meal in world.state.day(enclosure_id, date).meals {
      eaten = world.servings.filter(it => it.meal == meal.id).sum(it => it.grams)
      expect meal.is_reported()
      recorded = if miscount is none { meal.feeder_grams } else { meal.weighing?.grams }
      expect (recorded else -1) == eaten
    }
  }
}

type Shapes = List<Shape> where it.size <= 3

test "nor does anything that staff do break a limit, or keep food out of the record" (
  shape: Shape,
  other_shapes: Shapes,
  tolerance: u8?,
  trouble: Trouble,
  has_keeper: Bool,
  seed: u32,
  place: Place,
) {
  set_time_limit(5m)
  var world = World(shape.ration(), trouble, seed, place)
  if tolerance is some(grams) { world.trust_scales(grams) }
  world.busy = world.rng.between(5, 60)
  world.other_rations = other_shapes.map(it => it.ration()) + [shape.ration()]
  for edit machine in world.machines { machine.hopper_grams = world.ration.daily_grams / 2 }
  for _ in 0..2 {
    world.play_day(has_keeper, it => {
      expect it.look().situation.today.counted_grams() >= it.eaten_today()
      it.check_excess_is_listed()
    })

    world.check_nothing_is_missing()
  }

  // Once every meal is confirmed, the record is just what was eaten. An order may be open until
  // midnight, and Kim has to wait for that.
  (date, eaten, today) = (world.today(), world.eaten_today(), world.look().situation.today)
  for meal in today.meals {
    if meal.status(world.now) is :on_order { world.now = meal.ends }
    world.confirm(meal.id, "kim", says_when: meal.is_keepers_order())
  }

  expect world.state.day("otters", date).counted_grams() == eaten
}

test "with a keeper who follows the round, jams cost the animals nothing" (
  jam: Percent,
  seed: u32,
  place: Place,
) {
  set_time_limit(5m)
  var world = World(usual_ration(), Trouble { jam }, seed, place)
  world.play_day(true, _ => {})
  expect 988 <= world.eaten_today() <= 1000
}

type UnderHalf = Int where 1 <= it < 50

test "whatever small meal comes first, a keeper who follows the round gives the rest of the day's one" (
  meal: MealGrams,
  gap: GapMinutes,
  percent: UnderHalf,
  is_treat: Bool,
  seed: u32,
  place: Place,
) {
  set_time_limit(5m)
  ration = Ration {
    ..usual_ration(),
    daily_grams: 100 * meal,
    max_meal_grams: 100 * meal,
    meals_per_day: 1,
    min_gap_minutes: gap,
    opens: clock("12:00"),
  }

  var world = World(ration, Trouble {}, seed, place)
  world.install_feeders([if is_treat { 0 } else { percent * meal }])

  // The keeper comes once the feeding hours are over.
  hours = world.look().situation.hours
  while world.now < hours.closes {
    world.now += 1m
    world.run_machines()
  }

  if is_treat { world.record_hand_feed(percent * meal, none) }
  world.run_keeper()
  expect world.eaten_today() == ration.daily_grams
}

// Whether a keeper who asks at this time gets an order. It isn't kept.
fn World.would_order(self, at: Moment) -> Bool {
  var trial = copy @state, tx = saved_state.fake_tx("lee", at, access.keeper_role)
  _ = meal_routes.save_hand_order(edit trial, edit tx, "otters", @local) catch _ { return false }
  true
}

type Share = Int where 0 <= it <= 100
type ShortGap = Int where 1 <= it <= 715

test "however late a meal is given and confirmed, the next comes just a gap after the food" (
  gap: ShortGap,
  ordered: Share,
  given: Share,
  confirmed: Minutes,
  place: Place,
) {
  ration = Ration {
    ..bears_ration(),
    min_gap_minutes: gap,
    opens: clock("00:00"),
    closes: clock("23:59"),
  }

  // The order is on the day when any change of the clocks is, or the day before.
  var world = World(ration, Trouble {}, 1, place)
  world.now = world.local.start_of_day(calendar.days_from(world.today(), each(0, 1)))
  midnight = world.look().situation.hours.day_ends
  world.now += ((midnight - 16m - world.now) * ordered / 100).round_down(1s)
  var tx = world.staff_tx("kim")
  meal = meal_routes.save_hand_order(edit world.state, edit tx, "otters", world.local)
  served = world.now + ((midnight + 6h - world.now) * given / 100).round_down(1ms)
  world.serve(meal.id, meal.ordered_grams, served)
  world.now = served + 1m * confirmed
  world.confirm(meal.id, "kim", says_when: true)

  rested = served + 1m * gap
  if world.now < rested { expect not world.would_order(rested - 1ms) }
  world.now = max(world.now, rested)
  hours = world.look().situation.hours
  expect world.would_order(world.now) == (hours.opens <= world.now <= hours.day_ends - 15m)
}

// Plays a day when nothing goes wrong and no keeper comes, and returns the round's first shortfall.
// That never grows, so the round had all of the missing food from the start, apart from crumbs.
fn World.check_forecasts(edit self) -> Int {
  var forecasts = List<Int>()
  @play_day(false, it => forecasts.push(it.short_grams()))
  expect forecasts.reversed().is_sorted()

  missing = @ration.daily_grams - @eaten_today()
  is_crumbs = 20 * @ration.meals_per_day * missing <= @ration.daily_grams
  expect forecasts.last() == if is_crumbs { 0 } else { missing }
  forecasts[0]
}

// What's left of the ration after its usual number of meals, each as large as any hopper can give,
// and more than crumbs.
fn plain_shortfall(ration: Ration, hoppers: [Grams]) -> Int {
  var held = copy hoppers, owed: Int = ration.daily_grams
  for _ in 0..ration.meals_per_day {
    held.sort()
    grams = min(min(held[held.size - 1], ration.max_meal_grams), owed)
    if 20 * ration.meals_per_day * grams <= ration.daily_grams { break }
    held[held.size - 1] -= grams
    owed -= grams
  }

  owed
}

type Hoppers = List<u8> where 1 <= it.size <= 8

test "when hoppers run low, the feeders give all that the round counted on" (
  shape: Shape,
  hoppers: Hoppers,
  seed: u32,
  place: Place,
) {
  set_time_limit(5m)
  var world = World(shape.ration(), Trouble {}, seed, place)
  for day in 0..2 {
    // Each holds from nothing to about twice its share of the ration.
    daily_grams = world.ration.daily_grams
    held = hoppers.map(it => Grams(daily_grams * it / (128 * hoppers.size)))
    world.install_feeders(held)
    forecast = world.check_forecasts()

    // Nor is a keeper called for food that the usual meals can give, on a day with no hour lost.
    if day == 0 { expect forecast <= plain_shortfall(world.ration, held) }
  }
}

type CheckInSeconds = Int where 40 <= it <= 60

test "whenever feeders check in and however late they start, they give all that the round counted on" (
  shape: Shape,
  seconds: CheckInSeconds,
  hoppers: Hoppers,
  seed: u32,
  place: Place,
) {
  set_time_limit(5m)
  var world = World(shape.ration(), Trouble {}, seed, place)
  world.tick = 1s * seconds
  world.install_feeders(hoppers.map(it => Grams(world.ration.daily_grams * it / 128)))
  hours = world.look().situation.hours
  cleared = hours.opens + (hours.closes - hours.opens) * world.rng.below(100) / 100
  for edit machine in world.machines { machine.jammed_until = cleared }
  _ = world.check_forecasts()
}

test "the round is right about hoppers that each hold less than a meal, or an odd amount" {
  (hoppers, closes, short_grams, eaten) = each<(List<Grams>, Str, Int, Int)>(
    (List.filled(7, 143), "18:00", 0, 1000),  // Three more meals save a visit.
    (List.filled(20, 50), "11:20", 800, 200),
    ([400, 400, 200], "11:20", 0, 1000),
    ([300, 300, 300, 100], "11:20", 0, 1000),  // Four meals of 250 grams can't be had.
    ([500, 100, 0], "18:00", 400, 600),
    ([900, 12, 12], "18:00", 100, 900),  // Crumbs stay in their hoppers.
    ([900, 13, 12], "18:00", 87, 913),
  )

  var world = World(Ration { ..usual_ration(), closes: clock(closes) }, Trouble {}, 1, :utc)
  world.install_feeders(hoppers)
  expect world.check_forecasts() == short_grams and world.eaten_today() == eaten
}
