import ./samples { at, ordered_meal, weighed_meal }

test "an order counts in full until it's confirmed" {
  meal = ordered_meal("north", "09:00", 250)
  expect meal.status(at("09:01")) == :on_order and meal.status(at("09:02")) == :unconfirmed
  expect meal.counted_grams() == 250
  expect Meal { ..meal, feeder_grams: 40 }.counted_grams() == 40
  expect Meal { ..meal, keeper_grams: 0 }.counted_grams() == 0
}

test "if a feeder and a keeper disagree, the larger amount counts" {
  meal = ordered_meal("north", "09:00", 250)
  expect Meal { ..meal, feeder_grams: 260, keeper_grams: 0 }.counted_grams() == 260
  expect Meal { ..meal, feeder_grams: 0, keeper_grams: 90 }.counted_grams() == 90
}

test "a weighed meal's status and count go by its three witnesses" {
  (by_feeder, by_scale, by_keeper, status, counted) = each<(Grams?, Grams, Grams?, Status, Int)>(
    (250, 230, none, :confirmed, 250),
    (250, 270, none, :confirmed, 250),
    (250, 229, none, :disputed, 250),
    (250, 271, none, :disputed, 271),
    (0, 20, none, :confirmed, 0),
    (0, 21, none, :disputed, 21),
    (250, 230, 0, :confirmed, 250),  // A keeper only goes below a report that's at odds.
    (250, 229, 0, :confirmed, 209),
    (250, 3, 0, :confirmed, 0),
    (250, 600, 0, :confirmed, 250),
    (250, 600, 300, :confirmed, 300),
    (0, 250, 0, :confirmed, 0),
    (none, 0, none, :unconfirmed, 250),
    (none, 270, none, :unconfirmed, 250),
    (none, 271, none, :unconfirmed, 271),
    (none, 400, 100, :confirmed, 100),
  )

  meal = Meal { ..weighed_meal(by_feeder, by_scale), keeper_grams: by_keeper }
  expect meal.status(at("09:02")) == status and meal.counted_grams() == counted
}

type DayOffset = Int where 0 <= it <= 2_900_000

test "a meal's id leads back to its day, whatever follows the date" (days: DayOffset, rest: Text) {
  date = Date { year: 1970, month: 1, day: 1 }.plus_days(days) else panic("not a date")
  expect date_of(meal_id(date, rest)) == date
}
