import ./samples { at, ordered_meal }

test "an order counts in full until it's confirmed" {
  meal = ordered_meal("north", "09:00", 250)
  expect meal.status(at("09:01")) == :on_order and meal.status(at("09:02")) == :unconfirmed
  expect meal.counted_grams() == 250
  expect Meal { ..meal, feeder_grams: 40 }.counted_grams() == 40
  expect Meal { ..meal, keeper_grams: 0 }.counted_grams() == 0
}

test "if a feeder and a keeper disagree, the larger amount counts" {
  meal = ordered_meal("north", "09:00", 250)
  expect Meal { ..meal, feeder_grams: 260, keeper_grams: 0 }.counted_grams() == 260
  expect Meal { ..meal, feeder_grams: 0, keeper_grams: 90 }.counted_grams() == 90
}

type DayOffset = Int where 0 <= it <= 2_900_000

test "a meal's id leads back to its day, whatever follows the date" (days: DayOffset, rest: Text) {
  date = Date { year: 1970, month: 1, day: 1 }.plus_days(days) else panic("not a date")
  expect date_of(meal_id(date, rest)) == date
}
