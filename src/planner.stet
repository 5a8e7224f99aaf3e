// Chooses the time, place and size of the next meal. No plan is stored. It's worked out afresh from
// the day's record, which is how missed food moves to later meals and to other feeders.
import random
import ./limits { Situation }
import ./meals { Day }
import ./rations { Grams, PositiveGrams }

// How long a feeder has to finish a meal. An order that it can't finish in time is dropped.
pub const order_life = 2m

// A feeder that isn't working has no usable food, whatever its hopper holds.
pub data Station { feeder_id: Text, usable_grams: Grams }

pub data Plan { at: Moment, feeder_id: Text, grams: PositiveGrams }

fn meals_served(day: Day) -> Int {
  day.meals.count(meal => meal.ordered_grams > 0 and meal.counted_grams() > 0)
}

// How many meals could still be dispensed within the feeding hours, if the first began at `from`.
fn room_for_meals(situation: Situation, from: Moment) -> Size {
  claim (result > 0) == (from + order_life <= situation.hours.closes)

  if from + order_life > situation.hours.closes { return 0 }
  1 + (situation.hours.closes - (from + order_life)) / (situation.ration.min_gap() + order_life)
}

// Picks a random time that leaves room for the other meals. Each of them takes about an equal share
// of the spare time, and one share is kept for making up a jam in the last.
fn pick_time(situation: Situation, meals_left: Int, edit rng: random.Rng) -> Moment {
  require meals_left >= 1

  ready = situation.ready_at()
  spare = max(situation.hours.closes - ready - situation.ration.time_for(meals_left), 0s)
  delay = spare / (meals_left + 1) * rng.between(50, 150) / 100
  max(ready + delay.round_down(1s), situation.now)
}

// Prefers a feeder that holds the whole meal, and then one that didn't have the last meal. Lots are
// drawn for broken feeders too, so that one's failing doesn't reorder the others.
fn pick_station(stations: [Station], day: Day, grams: Int, edit rng: random.Rng) -> Station? {
  last_source = day.meals.last_where(meal => meal.source is :feeder(_))?.source
  var lots = List<(Station, u64)>()
  for station in stations { lots.push((station, rng.next())) }
  (best, _) = try lots.min_by(((station, lot)) => {
    (-min(station.usable_grams, grams), last_source == some(:feeder(station.feeder_id)), lot)
  })

  best
}

// The next meal that the feeders can give today. `seed` has to stay the same all day, so that a
// meal's time and place are the same at every check-in.
pub fn next_meal(situation: Situation, stations: [Station], seed: Int) -> Plan? {
  claim if result is some(plan) {
    plan.grams <= situation.owed_grams()
      and plan.grams <= situation.ration.max_meal_grams
      and plan.at >= situation.now
      and plan.at >= situation.ready_at()
      and plan.at + order_life <= situation.hours.closes
      and not situation.today.is_full()
  }

  (ration, owed) = (situation.ration, situation.owed_grams())
  if owed == 0 or situation.today.is_full() { return none }

  // A shortfall first makes the remaining meals larger, and then adds more of them.
  served = meals_served(situation.today)
  meals_left = max(ration.meals_per_day - served, owed.ceil_div(ration.max_meal_grams))
  var rng = random.stream(seed, served)
  at = pick_time(situation, meals_left, edit rng)
  room = room_for_meals(situation, at)
  if room == 0 { return none }

  portion = min(owed.ceil_div(min(meals_left, room)), ration.max_meal_grams)
  station = try pick_station(stations, situation.today, portion, edit rng)
  if station.usable_grams == 0 { return none }
  Plan { at, feeder_id: station.feeder_id, grams: min(portion, station.usable_grams) }
}

// The grams that this feeder should dispense right now, if any.
pub fn order_for(
  feeder_id: Str,
  situation: Situation,
  stations: [Station],
  seed: Int,
) -> PositiveGrams? {
  claim if result is some(grams) {
    situation.is_safe(grams)
      and not situation.today.is_full()
      and situation.hours.opens <= situation.now
      and situation.now + order_life <= situation.hours.closes
  }

  plan = try next_meal(situation, stations, seed)
  if plan.feeder_id == feeder_id and plan.at <= situation.now { plan.grams } else { none }
}

// The most that `count` meals can come to. Each meal comes from a single hopper.
fn most_from(stations: [Station], count: Size, max_meal: PositiveGrams) -> Int {
  full_meals = min(count, stations.sum(station => station.usable_grams / max_meal))
  leftovers = stations.map(station => station.usable_grams % max_meal).sorted()
  full_meals * max_meal + leftovers.last_items(count - full_meals).sum()
}

// The part of what's owed today that the working feeders can't deliver, for lack of food or time.
pub fn shortfall(situation: Situation, stations: [Station], seed: Int) -> Int {
  claim if next_meal(situation, stations, seed) is none { result == situation.owed_grams() }

  plan = next_meal(situation, stations, seed) else return situation.owed_grams()
  room = room_for_meals(situation, plan.at)
  max(situation.owed_grams() - most_from(stations, room, situation.ration.max_meal_grams), 0)
}
