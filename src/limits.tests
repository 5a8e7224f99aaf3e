import ./hand_meals
import ./planner { Station }
import ./samples { at, ordered_meal, usual_situation }

// What a full feeder is ordered if this is its last chance of the day, when the plan holds nothing
// back for later.
fn feeders_order(take situation: Situation) -> Int? {
  situation.hours.closes = situation.now + planner.order_life
  planner.order_for("pond", situation, [Station { feeder_id: "pond", usable_grams: 5000 }], 1)
}

test "what's on order, unconfirmed or given by hand comes off the ration" {
  by_hand = Meal { ..ordered_meal("", "08:00", 0), source: :keeper("kim"), keeper_grams: 450 }
  meals = [by_hand, ordered_meal("pond", "10:00", 300)]
  expect usual_situation("10:01", meals).owed_grams() == 250
  expect feeders_order(usual_situation("17:00", meals)) == 250
  expect hand_meals.order(usual_situation("17:00", meals)) == 250
}

test "nothing is owed after an overfeed, or for crumbs" {
  (given, owed) = each((987, 13), (988, 0), (5000, 0))
  meal = Meal { ..ordered_meal("pond", "09:00", 400), feeder_grams: given }
  expect usual_situation("12:00", [meal]).owed_grams() == owed
}

test "the gap runs from the end of the latest meal, in whatever order meals were recorded" {
  meals = [ordered_meal("pond", "11:00", 100), ordered_meal("pond", "09:00", 100)]
  expect feeders_order(usual_situation("12:01:59", meals)) is none
  expect feeders_order(usual_situation("12:02", meals)) == 400
}

test "a meal that's known to have given nothing starts no gap" {
  jam = Meal { ..ordered_meal("pond", "09:00", 250), feeder_grams: 0 }
  expect feeders_order(usual_situation("09:01", [jam])) == 400
  expect hand_meals.order(usual_situation("09:01", [jam])) == 400
}

test "a late meal yesterday delays the first one today" {
  var situation = usual_situation("08:30", [])
  situation.ration.min_gap_minutes = 600
  situation.nearby_meals = [Meal { ..ordered_meal("pond", "23:00", 100), ends: at("23:00") - 24h }]
  expect situation.ready_at() == at("09:00") and feeders_order(situation) is none
  expect feeders_order(Situation { ..situation, now: at("08:59:59") }) is none
  expect feeders_order(Situation { ..situation, now: at("09:00") }) == 400
}
