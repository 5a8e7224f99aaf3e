// What a nutritionist prescribes for an enclosure.
import json { Json }
import time { TimeOfDay }

// Up to ten tonnes.
pub type Grams = Int where 0 <= it <= 10_000_000
pub type PositiveGrams = Int where 1 <= it <= 10_000_000
pub type MealCount = Int where 1 <= it <= 48
pub type GapMinutes = Int where 0 <= it <= 720

// The feeding hours, from `opens` to `closes`, are in the zoo's local time. A ration of 0 grams is
// a fast.
pub data Ration is Json {
  daily_grams: Grams,
  max_meal_grams: PositiveGrams,
  meals_per_day: MealCount,
  min_gap_minutes: GapMinutes,
  opens: TimeOfDay,
  closes: TimeOfDay,
}

// The time that a plan allows for each meal: for its feeder to check in, and then to dispense it.
pub const meal_allowance = 5m

pub fn Ration.min_gap(self) -> Duration { 1m * @min_gap_minutes }

// Scales are never exact, and a twentieth of a usual meal isn't worth a meal or a visit of its own.
pub fn Ration.crumb_grams(self) -> Grams {
  claim 20 * @meals_per_day * result <= @daily_grams < 20 * @meals_per_day * (result + 1)

  @daily_grams / (20 * @meals_per_day)
}

pub fn Ration.unless_crumbs(self, grams: Int) -> Int {
  if grams > @crumb_grams() { grams } else { 0 }
}

// Any food starts a gap, so an order for crumbs could cost the animals a real meal. Only a ration
// with a flaw can have a meal size limit that's crumbs.
pub spec fn Ration.is_worth_a_gap(self, grams: Int) -> Bool {
  grams > @crumb_grams() or grams == @max_meal_grams
}

// The most food that a keeper may top up, which is just under half a usual meal. That leaves room
// for more than crumbs, unless the ration has a flaw.
pub fn Ration.most_to_top_up(self) -> Grams {
  under_half = @daily_grams.ceil_div(2 * @meals_per_day) - 1
  max(min(under_half, @max_meal_grams - @crumb_grams() - 1), 0)
}

// The time from the start of the first of `count` meals to the end of the last, at the closest that
// they can be planned.
pub fn Ration.time_for(self, count: Int) -> Duration {
  meal_allowance * count + @min_gap() * (count - 1)
}

pub type Flaw = meals_too_small | hours_too_short | gaps_too_long

// Says why the ration couldn't be served in full, even on a day when nothing goes wrong.
pub fn Ration.flaw(self) -> Flaw? {
  hours = Duration.from_ms(@closes.ms_since_midnight() - @opens.ms_since_midnight())
  if @max_meal_grams * @meals_per_day < @daily_grams { return :meals_too_small }
  if hours < @time_for(@meals_per_day) { return :hours_too_short }

  // Otherwise each day's last meal would push the next day's later, until they no longer fit.
  if @time_for(@meals_per_day) + @min_gap() > 24h { return :gaps_too_long }
  none
}
