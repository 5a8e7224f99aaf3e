import ./samples { at, kims_order, lions_ration, ordered_meal, usual_situation }

test "a keeper may feed from the start of the feeding hours until the day is nearly over" {
  expect order(usual_situation("07:59", [])) fails :too_soon
  expect order(usual_situation("08:00", [])) == 400
  expect order(usual_situation("23:45", [])) == 400
  expect order(usual_situation("23:46", [])) fails :no_more_today
}

test "a keeper's meal keeps to the gap and the ration" {
  expect order(usual_situation("10:14", [kims_order()])) fails :too_soon
  expect order(usual_situation("12:00", [kims_order(), ordered_meal("pond", "10:30", 400)])) == 200
  full = Meal { ..kims_order(), keeper_grams: 1000 }
  expect order(usual_situation("12:00", [full])) fails :nothing_owed
}

fn treat(given: Moment, grams: Grams) -> Meal {
  Meal { ..kims_order(), ordered_grams: 0, began: given, ends: given, keeper_grams: grams }
}

test "small meals are added together, in whatever order they were recorded" {
  (grams, not_before, room) = each((64, "09:40", 276), (65, "10:00", 340))
  situation = usual_situation("09:40", [treat(at("09:30"), 60), treat(at("09:00"), grams)])
  expect next_meal(situation) == HandMeal { not_before: at(not_before), grams: room }
}

test "meals that end together leave the sum together" {
  situation = usual_situation("09:40", [treat(at("09:30"), 100), treat(at("09:30"), 100)])
  expect next_meal(situation) == HandMeal { not_before: at("10:30"), grams: 400 }
}

test "yesterday's meal counts towards a top-up, which still waits for the feeding hours" {
  (grams, not_before, room) = each((124, "08:00", 276), (125, "09:00", 400))
  var situation = usual_situation("07:00", [])
  situation.ration.min_gap_minutes = 600
  situation.nearby_meals = [treat(at("23:00") - 24h, grams)]
  expect next_meal(situation) == HandMeal { not_before: at(not_before), grams: room }
}

test "a top-up is given even if its own gap leaves no time for the rest" {
  var situation = Situation { ..usual_situation("11:50", []), ration: lions_ration() }
  situation.nearby_meals = [treat(at("23:55") - 24h, 2400)]
  expect order(situation) == 2600 and order(Situation { ..situation, now: at("11:55") }) == 5000

  situation.today.meals.push(treat(at("11:50"), 2600))
  expect order(situation) fails :no_more_today
}

test "an order grows at the moment when a small meal's gap ends" {
  situation = usual_situation("10:00", [treat(at("09:00") + 1ms, 1)])
  expect order(situation) == 399 and order(Situation { ..situation, now: at("10:00") + 1ms }) == 400
}

test "half a usual meal isn't rounded down" {
  var situation = usual_situation("09:40", [treat(at("09:30"), 125)])
  situation.ration.daily_grams = 1001
  expect order(situation) == 275
}

test "a small order that nobody has confirmed is topped up once it has run out" {
  small = ordered_meal("pond", "09:00", 100)
  expect order(usual_situation("09:01:59", [small])) fails :too_soon
  expect order(usual_situation("09:02", [small])) == 300
}

test "only its holder confirms an open order" {
  expect may_confirm(kims_order(), "kim", at("09:14"))
  expect not may_confirm(kims_order(), "lee", at("09:14"))
  expect may_confirm(kims_order(), "lee", at("09:15"))
  expect not may_confirm(ordered_meal("pond", "09:00", 250), "kim", at("09:01"))
}

test "the gap runs from a keeper's report, but not from a correction or the next day's report" {
  var meal = kims_order(), forgotten = kims_order()
  confirm(edit meal, Confirmation { grams: 4000 }, at("09:40"), true)
  confirm(edit meal, Confirmation { grams: 400 }, at("11:00"), true)
  expect meal.ends == at("09:40") and meal.counted_grams() == 400

  confirm(edit forgotten, Confirmation { grams: 400 }, at("08:00") + 24h, false)
  expect forgotten.ends == at("09:15")
}

test "a time lies between the order and now, and at most 6 hours past the order's day" {
  midnight = at("00:00") + 24h
  (given, now, is_good) = each(
    (at("09:00") - 1ms, at("12:00"), false),
    (at("09:00"), at("12:00"), true),
    (at("12:00"), at("12:00"), true),
    (at("12:00") + 1ms, at("12:00"), false),
    (midnight + 6h, midnight + 72h, true),
    (midnight + 6h + 1ms, midnight + 72h, false),
  )

  sent = Confirmation { grams: each(0, 400), at: given }
  if is_good {
    check_time(kims_order(), sent, now, midnight, now >= midnight)
  } else {
    expect check_time(kims_order(), sent, now, midnight, now >= midnight) fails :bad_time
  }
}

test "on a later day, a time is needed just to put food on a keeper's order that has none" {
  (meal, grams, is_needed) = each<(Meal, Grams, Bool)>(
    (kims_order(), 1, true),
    (Meal { ..kims_order(), keeper_grams: 0 }, 1, true),
    (kims_order(), 0, false),
    (Meal { ..kims_order(), keeper_grams: 1 }, 400, false),
    (treat(at("09:00"), 0), 400, false),
    (ordered_meal("pond", "09:00", 400), 400, false),
  )

  (sent, midnight) = (Confirmation { grams }, at("00:00") + 24h)
  if is_needed {
    expect check_time(meal, sent, midnight, midnight, true) fails :time_needed
  } else {
    check_time(meal, sent, midnight, midnight, true)
  }
}
