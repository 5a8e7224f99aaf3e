// Chooses the time, place and size of the next meal. No plan is stored. It's worked out afresh from
// the day's record, which is how missed food moves to later meals and to other feeders.
import random
import ./limits { Situation }
import ./meals { Day }
import ./rations { Grams, PositiveGrams, Ration }

// How long a feeder has to finish a meal. An order that it can't finish in time is dropped.
pub const order_life = 2m

// A meal that's due may have to wait this long for its feeder to check in.
const longest_wait = 1m

// A feeder that isn't working has no usable food, whatever its hopper holds.
pub data Station { feeder_id: Text, usable_grams: Grams }

// `meal_count` is how many more meals the feeders are to give today, including this one.
pub data Plan { at: Moment, feeder_id: Text, grams: PositiveGrams, meal_count: Size }

fn meals_served(day: Day) -> Int {
  day.meals.count(meal => meal.ordered_grams > 0 and meal.counted_grams() > 0)
}

// Whether this many meals fit in the feeding hours, with their gaps, if the first begins at `from`
// and the others each wait a minute.
spec fn has_time_for(situation: Situation, count: Int, from: Moment) -> Bool {
  (count - 1) * (situation.ration.min_gap() + 3m).ms() <= (situation.hours.closes - from - 2m).ms()
}

// How many meals could still be dispensed within the feeding hours, if the first began at `from`
// and each of the others had to wait for its feeder.
fn room_for_meals(situation: Situation, from: Moment) -> Size {
  claim (result > 0)
    == (situation.hours.closes - from >= order_life and not situation.today.is_full())
  claim if result > 0 { has_time_for(situation, result, from) }

  after_first = situation.hours.closes - from - order_life
  if after_first < 0s { return 0 }
  spacing = order_life + situation.ration.min_gap() + longest_wait
  min(1 + after_first / spacing, meals.max_meals - situation.today.meals.size)
}

// The hoppers hold at least their full meals and their leftovers.
proof fn hoppers_split(stations: [Station], ration: Ration) {
  spec max_meal = ration.max_meal_grams
  claim stations.sum(station => station.usable_grams)
    >= max_meal * stations.sum(station => station.usable_grams / max_meal)
      + stations.sum(station => ration.unless_crumbs(station.usable_grams % max_meal))

  if stations.size > 0 { hoppers_split(stations[..stations.size - 1], ration) }
}

proof fn last_items_bounds(amounts: [Int], count: Size, most: PositiveGrams) {
  require every amount in amounts { 0 <= amount <= most }
  claim 0 <= amounts.last_items(count).sum() <= amounts.sum()
  claim amounts.last_items(count).sum() <= count * most

  sum_bounds(amounts.last_items(count), amount => amount, 0, most)
}

// The most that `count` meals can come to. Each meal comes from a single hopper, and the crumbs
// that are left in one aren't served.
fn most_from(stations: [Station], count: Size, ration: Ration) -> Int {
  spec capacity = count * ration.max_meal_grams
  claim 0 <= result <= capacity
  claim result <= stations.sum(station => station.usable_grams)
  claim every station in stations {
    result >= min(station.usable_grams - ration.crumb_grams(), capacity)
  }

  max_meal = ration.max_meal_grams
  full_meals = min(count, stations.sum(station => station.usable_grams / max_meal))
  leftovers =
    stations.map(station => ration.unless_crumbs(station.usable_grams % max_meal)).sorted()
  largest = leftovers.last_items(count - full_meals)

  proof hoppers_split(stations, ration)
  proof last_items_bounds(leftovers, count - full_meals, max_meal)
  spec grams = full_meals * max_meal + largest.sum()
  prove every station in stations {
    grams >= min(station.usable_grams - ration.crumb_grams(), capacity)
  } by {
    spec leftover = ration.unless_crumbs(station.usable_grams % max_meal)
    prove leftovers.has(leftover)
    prove if count > full_meals { largest.sum() >= leftover }
  }

  full_meals * max_meal + largest.sum()
}

// How many meals to leave time for. A shortfall first makes the remaining meals larger, and then
// adds more of them. Low hoppers add more too, but only if no keeper is then needed, since each
// small meal starts a gap that a keeper might have to wait out.
fn meals_to_plan(situation: Situation, stations: [Station]) -> Size {
  claim if situation.owed_grams() > 0 { result >= 1 }

  (ration, max_meal) = (situation.ration, situation.ration.max_meal_grams)
  needed = max(situation.owed_grams() - ration.crumb_grams(), 0)
  usual = max(ration.meals_per_day - meals_served(situation.today), needed.ceil_div(max_meal))
  if stations.sum(station => station.usable_grams) < needed { return usual }

  room = room_for_meals(situation, max(situation.ready_at(), situation.now))
  for count in usual..room + 1 {
    if most_from(stations, count, ration) >= needed { return count }
  }

  usual
}

// Whether the meals after this one can still give all that the round is counting on.
fn Plan.loses_no_food(self, situation: Situation, stations: [Station]) -> Bool {
  afterwards = stations.map(station => {
    taken = if station.feeder_id == @feeder_id { @grams } else { 0 }
    Station { ..station, usable_grams: station.usable_grams - taken }
  })

  @grams + most_from(afterwards, @meal_count - 1, situation.ration)
    >= min(situation.owed_grams(), most_from(stations, @meal_count, situation.ration))
}

// Picks a random time that leaves room for the other meals. Each of them takes about an equal share
// of the spare time, and one share is kept for making up a jam in the last.
fn pick_time(situation: Situation, meals_left: Int, edit rng: random.Rng) -> Moment {
  require meals_left >= 1

  ready = situation.ready_at()
  spare = max(situation.hours.closes - ready - situation.ration.time_for(meals_left), 0s)
  delay = spare / (meals_left + 1) * rng.between(50, 150) / 100
  max(ready + delay.round_down(1s), situation.now)
}

// Returns a feeder that holds more than crumbs, and as much of `grams` as it holds. Prefers one
// that holds the whole meal, and then one that didn't have the last meal. Lots are drawn for broken
// feeders too, so that one's failing doesn't reorder the others.
fn pick_portion(
  stations: [Station],
  situation: Situation,
  grams: PositiveGrams,
  edit rng: random.Rng,
) -> (Text, PositiveGrams)? {
  claim if result is some((feeder_id, portion)) {
    (portion == grams or situation.ration.crumb_grams() < portion < grams)
      and any station in stations {
        station.feeder_id == feeder_id and portion <= station.usable_grams
      }
  }

  last_source = situation.today.meals.last_where(meal => meal.source is :feeder(_))?.source
  var lots = List<(Station, u64)>()
  for station in stations {
    invariant every lot in lots { stations.has(lot.0) }

    lots.push((station, rng.next()))
  }

  (best, _) = try lots.min_by(((station, lot)) => {
    (-min(station.usable_grams, grams), last_source == some(:feeder(station.feeder_id)), lot)
  })

  if best.usable_grams <= situation.ration.crumb_grams() { return none }
  (best.feeder_id, min(grams, best.usable_grams))
}

// The next meal that the feeders can give today. `seed` has to stay the same all day, so that a
// meal's time and place are the same at every check-in.
pub fn next_meal(situation: Situation, stations: [Station], seed: Int) -> Plan? {
  claim if result is some(plan) {
    plan.grams <= situation.owed_grams()
      and plan.grams <= situation.ration.max_meal_grams
      and situation.ration.is_worth_a_gap(plan.grams)
      and plan.at >= situation.now
      and plan.at >= situation.ready_at()
      and plan.at + order_life <= situation.hours.closes
      and not situation.today.is_full()
  }

  // It's for a feeder that holds the food.
  claim if result is some(plan) {
    any station in stations {
      station.feeder_id == plan.feeder_id and plan.grams <= station.usable_grams
    }
  }

  // The meals that it counts on fit, with their gaps, in what's left of the feeding hours.
  claim if result is some(plan) {
    plan.meal_count >= 1 and has_time_for(situation, plan.meal_count, plan.at)
  }

  (ration, owed) = (situation.ration, situation.owed_grams())
  if owed == 0 or situation.today.is_full() { return none }

  meals_left = meals_to_plan(situation, stations)
  var rng = random.stream(seed, meals_served(situation.today))
  at = pick_time(situation, meals_left, edit rng)
  meal_count = min(meals_left, room_for_meals(situation, at))
  if meal_count == 0 { return none }

  largest = min(owed, ration.max_meal_grams)
  even_share = min(max(owed.ceil_div(meal_count), ration.crumb_grams() + 1), largest)
  (feeder_id, grams) = try pick_portion(stations, situation, even_share, edit rng)
  plan = Plan { at, feeder_id, grams, meal_count }
  if plan.loses_no_food(situation, stations) { return plan }

  // An even share would leave scraps in more hoppers than there are meals left.
  (fullest_id, most_grams) = try pick_portion(stations, situation, largest, edit rng)
  Plan { ..plan, feeder_id: fullest_id, grams: most_grams }
}

// The grams that this feeder should dispense right now, if any.
pub fn order_for(
  feeder_id: Str,
  situation: Situation,
  stations: [Station],
  seed: Int,
) -> PositiveGrams? {
  claim if result is some(grams) {
    situation.is_safe(grams)
      and situation.ration.is_worth_a_gap(grams)
      and not situation.today.is_full()
      and situation.hours.opens <= situation.now
      and situation.now + order_life <= situation.hours.closes
      and any station in stations {
        station.feeder_id == feeder_id and grams <= station.usable_grams
      }
  }

  plan = try next_meal(situation, stations, seed)
  if plan.feeder_id == feeder_id and plan.at <= situation.now { plan.grams } else { none }
}

// The next meal, as it will be planned if its feeder checks in as late as it may.
fn slowest_meal(situation: Situation, stations: [Station], seed: Int) -> Plan? {
  claim if result is some(plan) {
    has_time_for(situation, plan.meal_count, max(situation.now, situation.ready_at()) + 1m)
  }

  due = try next_meal(situation, stations, seed)
  next_meal(Situation { ..situation, now: due.at + longest_wait }, stations, seed)
}

// Whether all that's owed would be given, or all but crumbs, if feeders gave `fed` grams and a
// keeper gave `asked`.
spec fn makes_up(situation: Situation, fed: Int, asked: Int) -> Bool {
  missing = situation.owed_grams() - fed
  asked >= missing or missing <= situation.ration.crumb_grams()
}

// How many more meals fit in the feeding hours if each waits a whole minute for its feeder to check
// in, and then has its 2 minutes.
spec fn sure_meals(situation: Situation) -> Int {
  gap = situation.ration.min_gap()
  time_left = situation.hours.closes - max(situation.now, situation.ready_at())
  max((time_left + gap).ms(), 0) / (gap + 3m).ms()
}

// The part of what's owed today that the planned meals won't deliver, for lack of food or time,
// unless that's crumbs. It doesn't count on any further meal that may turn out to fit.
pub fn shortfall(situation: Situation, stations: [Station], seed: Int) -> Int {
  claim if next_meal(situation, stations, seed) is none { result == situation.owed_grams() }
  claim 0 <= result <= situation.owed_grams()

  // A keeper is never called for crumbs.
  claim if result > 0 {
    20 * situation.ration.meals_per_day * result > situation.ration.daily_grams
  }

  // It never counts on more than the working hoppers hold, or than the planned meals can carry.
  claim makes_up(situation, stations.sum(station => station.usable_grams), result)
  claim if slowest_meal(situation, stations, seed) is some(plan) {
    makes_up(situation, plan.meal_count * situation.ration.max_meal_grams, result)
  }

  // Nor on a meal that only fits if feeders check in at the right second.
  claim makes_up(situation, sure_meals(situation) * situation.ration.max_meal_grams, result)

  // Nor does it ask for food that those meals could bring from a single hopper, but for its crumbs.
  claim if slowest_meal(situation, stations, seed) is some(plan) {
    every station in stations {
      held = station.usable_grams - situation.ration.crumb_grams()
      most = min(held, plan.meal_count * situation.ration.max_meal_grams)
      result <= max(situation.owed_grams() - most, 0)
    }
  }

  plan = slowest_meal(situation, stations, seed) else return situation.owed_grams()
  planned_grams = most_from(stations, plan.meal_count, situation.ration)
  situation.ration.unless_crumbs(situation.owed_grams() - planned_grams)
}
