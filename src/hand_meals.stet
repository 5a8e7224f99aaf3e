// Meals that keepers give in person. A keeper takes an order before feeding, just as a feeder does,
// so that neither another keeper nor a feeder that comes back to life gives the same food.
import json { Json }
import ./limits { Situation }
import ./meals { Meal, Weighing }
import ./rations { Grams, PositiveGrams }

// How long a keeper has to give a meal.
pub const order_life = 15m

pub data HandMeal is Json { not_before: Moment, grams: PositiveGrams }

// Whether there's no reason to turn away a keeper who asks at this time.
spec fn is_welcome(situation: Situation, at: Moment) -> Bool {
  situation.owed_grams() > 0
    and situation.may_top_up(at)
    and not situation.today.is_full()
    and max(situation.now, situation.hours.opens) <= at
    and at + order_life <= situation.hours.day_ends
}

// The next meal that a keeper can give today, which may be a top-up, or after the feeding hours.
// It's as large as the limits allow, to save them a trip.
pub fn next_meal(situation: Situation) -> HandMeal? {
  // It's the earliest that there can be, so a small meal doesn't keep the animals from the rest.
  claim every at: Moment {
    if situation.ration.flaw() is none and is_welcome(situation, at) {
      result is some(meal) and meal.not_before <= at
    }
  }

  // A keeper who comes then is welcome, and gets what's owed, up to the room that's left in a meal.
  claim if situation.ration.flaw() is none and result is some(meal) {
    room = situation.ration.max_meal_grams - situation.grams_in_gaps(meal.not_before)
    is_welcome(situation, meal.not_before) and meal.grams == min(situation.owed_grams(), room)
  }

  (not_before, room) = situation.opening_for_keeper()
  grams = min(situation.owed_grams(), room)
  if grams == 0 or situation.today.is_full() { return none }
  if not_before + order_life > situation.hours.day_ends { return none }
  HandMeal { not_before, grams }
}

pub type Refusal = nothing_owed | too_soon | no_more_today

// The grams that a keeper may give right now.
pub fn order(situation: Situation) -> PositiveGrams {
  claim if succeeds {
    (situation.is_safe(result) or situation.is_safe_top_up(result))
      and situation.ration.is_worth_a_gap(result)
      and not situation.today.is_full()
      and situation.now + order_life <= situation.hours.day_ends
  }

  // A keeper isn't turned away without a reason.
  claim if situation.owed_grams() > 0
      and situation.is_safe(1)
      and not situation.today.is_full()
      and situation.hours.opens <= situation.now
      and situation.now + order_life <= situation.hours.day_ends {
    succeeds
  }

  // Nor after a small meal. One who'd be welcome later today is told that it's too soon.
  claim if situation.ration.flaw() is none and is_welcome(situation, situation.now) { succeeds }
  claim every at: Moment {
    if situation.ration.flaw() is none and is_welcome(situation, at) {
      succeeds or fails Refusal.too_soon
    }
  }

  if situation.owed_grams() == 0 { fail Refusal.nothing_owed }
  meal = next_meal(situation) else fail Refusal.no_more_today
  if situation.now < meal.not_before { fail Refusal.too_soon }
  meal.grams
}

// `at` is when the food was given.
pub data Confirmation is Json { grams: Grams, at: Moment? = none }

// While an order is open, only whoever holds it can know that no more food is coming.
pub fn may_confirm(meal: Meal, keeper: Str, now: Moment) -> Bool {
  claim result == (meal.is_reported() or meal.ends <= now or meal.source == :keeper(keeper))

  meal.status(now) is not :on_order or meal.source == :keeper(keeper)
}

// Whether this is a keeper's order that nobody has yet said was given.
pub spec fn awaits_food(meal: Meal) -> Bool {
  meal.source is :keeper(_) and meal.ordered_grams > 0 and (meal.keeper_grams else 0) == 0
}

// How long after its day an order may be said to have been given. With the longest gap, that's
// still over within the next day, and no order looks further back than the day before.
const longest_delay = 6h

// Whether this meal, whose day ends at `midnight`, may be said to have been given at `given`.
pub spec fn is_good_time(meal: Meal, given: Moment, now: Moment, midnight: Moment) -> Bool {
  meal.source is :keeper(_)
    and meal.ordered_grams > 0
    and meal.began <= given <= now
    and given <= midnight + 6h
}

pub type TimeRefusal = bad_time | time_needed

// Refuses a confirmation whose time can't be right, or that has none when it can't be guessed.
pub fn check_time(
  meal: Meal,
  sent: Confirmation,
  now: Moment,
  midnight: Moment,
  is_later_day: Bool,
) {
  if sent.at is some(given) {
    is_in_range = meal.began <= given <= min(now, midnight + longest_delay)
    if not (meal.is_keepers_order() and is_in_range) { fail TimeRefusal.bad_time }
  } else if is_later_day and is_unserved(meal) and sent.grams > 0 {
    fail TimeRefusal.time_needed
  }
}

fn is_unserved(meal: Meal) -> Bool {
  meal.is_keepers_order() and meal.keeper_grams is none | some(0)
}

// Records what a keeper says that a meal came to, in place of what any keeper said before.
pub fn confirm(edit meal: Meal, sent: Confirmation, now: Moment, is_same_day: Bool) {
  proved require if sent.at is some(given) { meal.began <= given }
  claim meal
    == Meal { ..old meal, keeper_grams: sent.grams, ends: meal.ends, weighing: meal.weighing }
  claim meal.weighing
    == (old meal).weighing.map(it => Weighing { ..it, no_confirmation_since: false })
  claim if sent.at is some(given) {
    meal.ends == given
  } else if awaits_food(old meal) and is_same_day and meal.began <= now {
    meal.ends == now
  } else {
    meal.ends == (old meal).ends
  }

  // Food can't have been served before it was ordered.
  claim if (old meal).began <= (old meal).ends { meal.began <= meal.ends }

  // A keeper may have been held up, so unless they give a time, the gap runs from their report. A
  // report before the order means that the clock was set back, and would cut the gap short.
  if sent.at is some(given) {
    meal.ends = given
  } else if is_unserved(meal) and is_same_day and meal.began <= now {
    meal.ends = now
  }

  meal.keeper_grams = sent.grams
  if edit meal.weighing is some(weighed) { weighed.no_confirmation_since = false }
}
