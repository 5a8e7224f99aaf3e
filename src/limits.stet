// How much an enclosure may be given, and when. Every order has to meet `Situation.is_safe`, unless
// it's a keeper's and meets `Situation.is_safe_top_up`.
import ./calendar { Hours }
import ./meals { Day, Meal }
import ./rations { Grams, Ration }

// What the service knows about an enclosure at one moment.
pub data Situation {
  now: Moment,
  ration: Ration,
  hours: Hours,
  today: Day,
  nearby_meals: List<Meal> = [],  // from the days around today, since a gap can span midnight
}

pub fn Situation.unconfirmed_meals(self) -> List<Meal> {
  @nearby_meals.filter(meal => meal.status(@now) is :unconfirmed)
    + @today.meals.filter(meal => meal.status(@now) is :unconfirmed)
}

pub fn Situation.disputed_meals(self) -> List<Meal> {
  @nearby_meals.filter(meal => meal.is_disputed()) + @today.meals.filter(meal => meal.is_disputed())
}

// What's left of today's ration, apart from crumbs.
pub fn Situation.owed_grams(self) -> Grams {
  claim result == 0 or result == @ration.daily_grams - @today.counted_grams()
  claim if result == 0 {
    20 * @ration.meals_per_day * (@ration.daily_grams - @today.counted_grams())
      <= @ration.daily_grams
  }

  @ration.unless_crumbs(@ration.daily_grams - @today.counted_grams())
}

// How far today's meals are over the ration, unless that's crumbs.
pub fn Situation.excess_grams(self) -> Int {
  @ration.unless_crumbs(@today.counted_grams() - @ration.daily_grams)
}

pub spec fn has_rested(meals: [Meal], gap: Duration, at: Moment) -> Bool {
  every meal in meals {
    if meal.counted_grams() > 0 { meal.ends + gap <= at }
  }
}

fn after_gaps(meals: [Meal], gap: Duration, from: Moment) -> Moment {
  claim every at: Moment {
    (result <= at) == (from <= at and has_rested(meals, gap, at))
  }

  var ready = from
  for meal in meals {
    if meal.counted_grams() > 0 { ready = max(ready, meal.ends + gap) }
  }

  ready
}

// The earliest time for a meal that waits out every gap. An order that's still open ends in the
// future, so it holds up the next one even if the gap is 0.
pub fn Situation.ready_at(self) -> Moment {
  claim every at: Moment {
    (result <= at)
      == (@hours.opens <= at
        and has_rested(@today.meals, 1m * @ration.min_gap_minutes, at)
        and has_rested(@nearby_meals, 1m * @ration.min_gap_minutes, at))
  }

  gap = @ration.min_gap()
  after_gaps(@today.meals, gap, after_gaps(@nearby_meals, gap, @hours.opens))
}

// Whether an order for this much, sent now, would keep to all of the nutritionist's limits.
pub spec fn Situation.is_safe(self, grams: Int) -> Bool {
  @today.counted_grams() + grams <= @ration.daily_grams
    and grams <= @ration.max_meal_grams
    and has_rested(@today.meals, 1m * @ration.min_gap_minutes, @now)
    and has_rested(@nearby_meals, 1m * @ration.min_gap_minutes, @now)
}

// The grams of the meals whose gaps are still running.
pub spec fn grams_in_gaps(meals: [Meal], gap: Duration, at: Moment) -> Int {
  claim result >= 0
  claim (result == 0) == has_rested(meals, gap, at)

  meals.sum(meal => if at < meal.ends + gap { meal.counted_grams() } else { 0 })
}

pub spec fn Situation.grams_in_gaps(self, at: Moment) -> Int {
  grams_in_gaps(@nearby_meals + @today.meals, @ration.min_gap(), at)
}

// Whether the meals whose gaps are still running are all over, and come to under half a usual meal.
pub spec fn Situation.may_top_up(self, at: Moment) -> Bool {
  has_rested(@nearby_meals + @today.meals, 0s, at)
    and 2 * @ration.meals_per_day * @grams_in_gaps(at) < @ration.daily_grams
}

// Whether an order for this much, sent now, would be a top-up that keeps to the ration, and to the
// meal size limit when it's added to the meals whose gaps it falls in.
pub spec fn Situation.is_safe_top_up(self, grams: Int) -> Bool {
  @may_top_up(@now)
    and @today.counted_grams() + grams <= @ration.daily_grams
    and @grams_in_gaps(@now) + grams <= @ration.max_meal_grams
}

// Gaps end in the order that their meals did, so those still running are the last few.
proof fn last_gaps_run(by_end: [Meal], gap: Duration, first: Size, at: Moment) {
  require first <= by_end.size
  require every i in 0..by_end.size {
    every j in i..by_end.size { by_end[i].ends <= by_end[j].ends }
  }

  spec last_grams = by_end[first..].sum(meal => meal.counted_grams())
  claim if first < by_end.size and at < by_end[first].ends + gap {
    grams_in_gaps(by_end, gap, at) >= last_grams
  }

  claim if first == 0 or by_end[first - 1].ends + gap <= at {
    grams_in_gaps(by_end, gap, at) <= last_grams
  }
}

// The earliest time, from `from` on, when the meals whose gaps are still running come to at most
// `most` grams.
fn after_large_gaps(meals: [Meal], gap: Duration, most: Grams, from: Moment) -> Moment {
  claim every at: Moment {
    (result <= at) == (from <= at and grams_in_gaps(meals, gap, at) <= most)
  }

  by_end = meals.sorted_by(meal => meal.ends)
  prove every at: Moment {
    grams_in_gaps(meals, gap, at) == grams_in_gaps(by_end, gap, at)
  }

  var grams = 0
  for i, meal in reverse by_end {
    invariant grams == by_end[i..].sum(it => it.counted_grams()) and grams <= most

    grams += meal.counted_grams()
    if grams > most {
      prove every at: Moment {
        (meal.ends + gap <= at) == (grams_in_gaps(by_end, gap, at) <= most)
      } by {
        last_gaps_run(by_end, gap, i, at)
        last_gaps_run(by_end, gap, i + 1, at)
      }

      return max(from, meal.ends + gap)
    }
  }

  prove every at: Moment { grams_in_gaps(by_end, gap, at) <= grams }

  from
}

// The earliest time from now on for a keeper's order, which may be a top-up, and how much the meal
// size limit then leaves for it.
pub fn Situation.opening_for_keeper(self) -> (Moment, Int) {
  claim every at: Moment {
    (result.0 <= at)
      == (max(@now, @hours.opens) <= at
        and has_rested(@nearby_meals + @today.meals, 0s, at)
        and @grams_in_gaps(at) <= @ration.most_to_top_up())
  }

  claim result.1 == @ration.max_meal_grams - @grams_in_gaps(result.0)

  (meals, gap) = (@nearby_meals + @today.meals, @ration.min_gap())
  all_over = after_gaps(meals, 0s, max(@now, @hours.opens))
  ready = after_large_gaps(meals, gap, @ration.most_to_top_up(), all_over)
  running = meals.filter(meal => ready < meal.ends + gap)
  (ready, @ration.max_meal_grams - running.sum(meal => meal.counted_grams()))
}

// Whether the animals could really have had this much: up to the whole order if nobody has
// reported on it, and otherwise up to what any witness says. A keeper overrules the scale, and also
// a feeder that's at odds with it, but not as to food that both of those vouch for. With no report
// from the feeder, a keeper only overrules a weight that came first.
spec fn could_have_served(meal: Meal, grams: Int) -> Bool {
  was_seen = meal.weighing is some(weighed) and grams <= weighed.grams - weighed.tolerance_grams
  is_overruled = meal.keeper_grams is not none and meal.is_at_odds() and not was_seen
  (meal.feeder_grams is none and meal.keeper_grams is none and grams <= meal.ordered_grams)
    or (meal.feeder_grams is some(dispensed) and grams <= dispensed and not is_overruled)
    or (meal.keeper_grams is some(given) and grams <= given)
    or (meal.keeper_grams is none and was_seen)
    or (meal.feeder_grams is none
      and meal.weighing?.no_confirmation_since == some(true)
      and was_seen)
}

// Whatever became of the earlier meals, a safe order doesn't overfeed the animals.
pub proof fn never_overfeeds(situation: Situation, eaten: [Int], grams: Int) {
  require situation.is_safe(grams) or situation.is_safe_top_up(grams)
  require eaten.size == situation.today.meals.size
  require every i in 0..eaten.size { could_have_served(situation.today.meals[i], eaten[i]) }
  claim eaten.sum() + grams <= situation.ration.daily_grams
}
