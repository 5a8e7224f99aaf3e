import ./samples { clock, usual_ration }

test "the meals have to be large enough to hold the ration" {
  expect Ration { ..usual_ration(), max_meal_grams: 250 }.flaw() is none
  expect Ration { ..usual_ration(), max_meal_grams: 249 }.flaw() == :meals_too_small
}

test "the feeding hours have to hold the meals and their gaps" {
  expect Ration { ..usual_ration(), closes: clock("11:20") }.flaw() is none
  expect Ration { ..usual_ration(), closes: clock("11:19") }.flaw() == :hours_too_short
  expect Ration { ..usual_ration(), closes: clock("02:00") }.flaw() == :hours_too_short
}

test "there has to be a gap overnight too" {
  all_day = Ration { ..usual_ration(), opens: clock("00:00"), closes: clock("23:59") }
  expect Ration { ..all_day, min_gap_minutes: 355 }.flaw() is none
  expect Ration { ..all_day, min_gap_minutes: 356 }.flaw() == :gaps_too_long
}
