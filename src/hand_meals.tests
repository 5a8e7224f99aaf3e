import ./samples { at, ordered_meal, usual_situation }

fn kims_meal() -> Meal {
  Meal { ..ordered_meal("", "09:00", 400), source: :keeper("kim"), ends: at("09:15") }
}

test "a keeper may feed from the start of the feeding hours until the day is nearly over" {
  expect order(usual_situation("07:59", [])) fails :too_soon
  expect order(usual_situation("08:00", [])) == 400
  expect order(usual_situation("23:45", [])) == 400
  expect order(usual_situation("23:46", [])) fails :no_more_today
}

test "a keeper's meal keeps to the gap and the ration" {
  expect order(usual_situation("10:14", [kims_meal()])) fails :too_soon
  expect order(usual_situation("12:00", [kims_meal(), ordered_meal("pond", "10:30", 400)])) == 200
  full = Meal { ..kims_meal(), keeper_grams: 1000 }
  expect order(usual_situation("12:00", [full])) fails :nothing_owed
}

test "only its holder confirms an open order" {
  expect may_confirm(kims_meal(), "kim", at("09:14"))
  expect not may_confirm(kims_meal(), "lee", at("09:14"))
  expect may_confirm(kims_meal(), "lee", at("09:15"))
  expect not may_confirm(ordered_meal("pond", "09:00", 250), "kim", at("09:01"))
}

test "the gap runs from a keeper's report, but not from a correction or the next day's report" {
  var meal = kims_meal(), forgotten = kims_meal()
  confirm(edit meal, 4000, at("09:40"), true)
  confirm(edit meal, 400, at("11:00"), true)
  expect meal.ends == at("09:40") and meal.counted_grams() == 400

  confirm(edit forgotten, 400, at("08:00") + 24h, false)
  expect forgotten.ends == at("09:15")
}
