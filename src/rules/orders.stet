// The rules on a meal that's added to the record.
part of state

// NOTES.md, rules 1 (ration) and 3 (meal size).
fn orders_fit_limits(before: State, after: State, edit tx: Tx) {
  within_limits = after.days.all_changes(before.days, ((id, _), old_day, new_day) => {
    orders_fit(old_day else Day {}, new_day else Day {}, after.enclosures.get(id)?.ration)
  })

  kept = tx.keeps_rule("an order fits the ration and the meal size limit", within_limits)
  proved require kept
}

// A day's meals are only ever added at the end, so those past the earlier size are new.
fn orders_fit(earlier: Day, later: Day, ration: Ration?) -> Bool {
  every i in earlier.meals.size..later.meals.size {
    later.meals[i].ordered_grams == 0
      or (ration is some(limits)
        and later.meals[i].ordered_grams <= limits.max_meal_grams
        and later.counted_grams() <= limits.daily_grams)
  }
}

// NOTES.md, rules 2 (unconfirmed meals) and 8 (roles).
fn orders_start_open(before: State, after: State, edit tx: Tx) {
  start_rightly = after.days.all_changes(before.days, (_, old_day, new_day) => {
    each_new_meal(old_day, new_day, (_, meal) => starts_rightly(meal, tx.user_id, tx.now))
  })

  kept = tx.keeps_rule("a new meal is the caller's, and an order starts open", start_rightly)
  proved require kept
}

// An order that was saved as confirmed, or with too early an end, could escape the ration or the
// gap.
fn starts_rightly(meal: Meal, user_id: Str, now: Moment) -> Bool {
  is_callers = meal.source == :feeder(user_id) or meal.source == :keeper(user_id)
  is_open = meal.feeder_grams is none and meal.keeper_grams is none and meal.began == now
  is_callers
    and meal.weighing is none
    and (meal.ordered_grams == 0 or (is_open and now + planner.order_life <= meal.ends))
}

// NOTES.md, rule 4 (gap), and for a top-up, rule 3 (meal size).
fn orders_keep_gaps(before: State, after: State, edit tx: Tx) {
  keep_gaps = after.days.all_changes(before.days, ((id, date), old_day, new_day) => {
    each_new_meal(old_day, new_day, (i, meal) => {
      meal.ordered_grams == 0
        or after.keeps_gap(id, date, (new_day else Day {}).meals[..i], meal, tx.now)
    })
  })

  kept = tx.keeps_rule("an order keeps the minimum gap, or is a top-up", keep_gaps)
  proved require kept
}

// Whether an order that follows these meals in its day keeps the gap, even across midnight, or is a
// keeper's top-up.
fn State.keeps_gap(
  self,
  id: Str,
  date: Date,
  earlier_today: [Meal],
  order: Meal,
  now: Moment,
) -> Bool {
  ration = (@enclosures.get(id) else return false).ration
  gap = ration.min_gap_minutes
  yesterday = @day(id, calendar.days_from(date, -1)).meals
  tomorrow = @day(id, calendar.days_from(date, 1)).meals
  meals = yesterday + tomorrow + earlier_today
  if are_over_by(meals, gap, now) { return true }

  grams = grams_not_over_by(meals, gap, now)
  order.source is :keeper(_)
    and are_over_by(meals, 0, now)
    and 2 * ration.meals_per_day * grams < ration.daily_grams
    and grams + order.ordered_grams <= ration.max_meal_grams
}

fn are_over_by(meals: [Meal], gap_minutes: GapMinutes, now: Moment) -> Bool {
  meals.all(meal => meal.counted_grams() == 0 or meal.ends + 1m * gap_minutes <= now)
}

fn grams_not_over_by(meals: [Meal], gap_minutes: GapMinutes, now: Moment) -> Int {
  meals.sum(meal => if meal.ends + 1m * gap_minutes <= now { 0 } else { meal.counted_grams() })
}

// NOTES.md, rule 9 (places).
fn orders_are_local(before: State, after: State, edit tx: Tx) {
  are_local = after.days.all_changes(before.days, ((id, _), old_day, new_day) => {
    each_new_meal(old_day, new_day, (_, meal) => after.is_served_in(meal, id))
  })

  kept = tx.keeps_rule("a feeder's order is for the enclosure where it stands", are_local)
  proved require kept
}

fn State.is_served_in(self, meal: Meal, enclosure_id: Str) -> Bool {
  :feeder(id) = meal.source else return true
  @feeders.get(id) is some(feeder) and feeder.enclosure_id == enclosure_id
}

// Whether every meal that's been added to the day passes `test`, which is also given its position.
fn each_new_meal(earlier: Day?, later: Day?, test: fn(Int, Meal) -> Bool) -> Bool {
  (was, now) = ((earlier else Day {}).meals, (later else Day {}).meals)
  every i in was.size..now.size { test(i, now[i]) }
}
