// How meals and feeders are shown to staff.
import json { Json }
import time { Date }
import ./feeders { Assessed, Condition, Reading }
import ./meals { Day, Meal, Status }

pub data MealView is Json {
  id: Text,
  status: Status,
  feeder: Text?,
  keeper: Text?,
  at: Moment,
  ends: Moment,
  ordered_grams: Int,
  feeder_grams: Int?,
  weighed_grams: Int?,
  keeper_grams: Int?,
  counted_grams: Int,
}

pub fn meal_view(meal: Meal, now: Moment) -> MealView {
  MealView {
    id: meal.id,
    status: meal.status(now),
    feeder: if meal.source is :feeder(id) { id } else { none },
    keeper: if meal.source is :keeper(name) { name } else { none },
    at: meal.began,
    ends: meal.ends,
    ordered_grams: meal.ordered_grams,
    feeder_grams: meal.feeder_grams,
    weighed_grams: meal.weighing?.grams,
    keeper_grams: meal.keeper_grams,
    counted_grams: meal.counted_grams(),
  }
}

// The first five amounts add up to `counted_grams`.
pub data DayView is Json {
  date: Date,
  dispensed_grams: Int = 0,
  by_hand_grams: Int = 0,
  on_order_grams: Int = 0,
  unconfirmed_grams: Int = 0,
  disputed_grams: Int = 0,
  counted_grams: Int,
  meals: List<MealView>,
}

pub fn day_view(date: Date, day: Day, now: Moment) -> DayView {
  var view = DayView { date, counted_grams: day.counted_grams(), meals: [] }
  for meal in day.meals {
    view.meals.push(meal_view(meal, now))
    grams = meal.counted_grams()
    match (meal.status(now), meal.source) {
      (:confirmed, :feeder(_)) => view.dispensed_grams += grams
      (:confirmed, :keeper(_)) => view.by_hand_grams += grams
      (:on_order, _) => view.on_order_grams += grams
      (:unconfirmed, _) => view.unconfirmed_grams += grams
      (:disputed, _) => view.disputed_grams += grams
    }
  }

  view
}

pub data FeederView is Json {
  id: Text,
  location: Text,
  capacity_grams: Int,
  condition: Condition,
  tolerance_grams: Int?,
  last_check_in: Reading?,
}

pub fn feeder_view(assessed: Assessed) -> FeederView {
  FeederView {
    id: assessed.id,
    location: assessed.feeder.location,
    capacity_grams: assessed.feeder.capacity_grams,
    condition: assessed.condition,
    tolerance_grams: assessed.feeder.tolerance_grams,
    last_check_in: assessed.feeder.reading,
  }
}
