// How much an enclosure may be given, and when. Every order, whether it's for a feeder or a keeper,
// has to meet `Situation.is_safe`.
import ./calendar { Hours }
import ./meals { Day, Meal }
import ./rations { Grams, Ration }

// What the service knows about an enclosure at one moment.
pub data Situation {
  now: Moment,
  ration: Ration,
  hours: Hours,
  today: Day,
  nearby_meals: List<Meal> = [],  // from the days around today, since a gap can span midnight
}

pub fn Situation.unconfirmed_meals(self) -> List<Meal> {
  (@nearby_meals + @today.meals).filter(meal => meal.status(@now) is :unconfirmed)
}

// What's left of today's ration, apart from crumbs.
pub fn Situation.owed_grams(self) -> Grams {
  claim result == 0 or result == @ration.daily_grams - @today.counted_grams()
  claim if result == 0 {
    20 * @ration.meals_per_day * (@ration.daily_grams - @today.counted_grams())
      <= @ration.daily_grams
  }

  @ration.unless_crumbs(@ration.daily_grams - @today.counted_grams())
}

pub spec fn has_rested(meals: [Meal], gap: Duration, at: Moment) -> Bool {
  every meal in meals {
    if meal.counted_grams() > 0 { meal.ends + gap <= at }
  }
}

fn after_gaps(meals: [Meal], gap: Duration, from: Moment) -> Moment {
  claim every at: Moment {
    (result <= at) == (from <= at and has_rested(meals, gap, at))
  }

  var ready = from
  for meal in meals {
    if meal.counted_grams() > 0 { ready = max(ready, meal.ends + gap) }
  }

  ready
}

// The earliest time for the next meal. An order that's still open ends in the future, so it holds
// up the next one even if the gap is 0.
pub fn Situation.ready_at(self) -> Moment {
  gap = @ration.min_gap()
  after_gaps(@today.meals, gap, after_gaps(@nearby_meals, gap, @hours.opens))
}

// Whether an order for this much, sent now, would keep to all of the nutritionist's limits.
pub spec fn Situation.is_safe(self, grams: Int) -> Bool {
  @today.counted_grams() + grams <= @ration.daily_grams
    and grams <= @ration.max_meal_grams
    and has_rested(@today.meals, 1m * @ration.min_gap_minutes, @now)
    and has_rested(@nearby_meals, 1m * @ration.min_gap_minutes, @now)
}

// The grams of the meals whose gaps are still running.
pub spec fn grams_in_gaps(meals: [Meal], gap: Duration, at: Moment) -> Int {
  meals.sum(meal => if at < meal.ends + gap { meal.counted_grams() } else { 0 })
}

// Whether the meals whose gaps are still running are all over, and come to under half a usual meal.
pub spec fn Situation.may_top_up(self, at: Moment) -> Bool {
  meals = @nearby_meals + @today.meals
  has_rested(meals, 0s, at)
    and 2 * @ration.meals_per_day * grams_in_gaps(meals, @ration.min_gap(), at)
      < @ration.daily_grams
}

// Whether the animals could really have had this much: up to the whole order if nobody has
// reported on it, and otherwise up to what either witness says.
spec fn could_have_served(meal: Meal, grams: Int) -> Bool {
  (meal.feeder_grams is none and meal.keeper_grams is none and grams <= meal.ordered_grams)
    or (meal.feeder_grams is some(dispensed) and grams <= dispensed)
    or (meal.keeper_grams is some(given) and grams <= given)
}

// Whatever became of the earlier meals, a safe order doesn't overfeed the animals.
pub proof fn never_overfeeds(situation: Situation, eaten: [Int], grams: Int) {
  require situation.is_safe(grams), eaten.size == situation.today.meals.size
  require every i in 0..eaten.size { could_have_served(situation.today.meals[i], eaten[i]) }
  claim eaten.sum() + grams <= situation.ration.daily_grams
}

// The most that may be ordered now.
pub fn Situation.allowed_grams(self) -> Grams {
  claim if result > 0 {
    @is_safe(result) and @hours.opens <= @now and not @today.is_full()
  }

  claim if @is_safe(1) and @hours.opens <= @now and not @today.is_full() {
    result == min(@owed_grams(), @ration.max_meal_grams)
  }

  if @now < @ready_at() or @today.is_full() { return 0 }
  min(@owed_grams(), @ration.max_meal_grams)
}
