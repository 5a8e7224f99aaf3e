import ./meals { Meal }
import ./samples { at, ordered_meal, usual_situation }

fn stations(pond: Grams, log: Grams, rocks: Grams) -> List<Station> {
  [
    Station { feeder_id: "pond", usable_grams: pond },
    Station { feeder_id: "log", usable_grams: log },
    Station { feeder_id: "rocks", usable_grams: rocks },
  ]
}

fn plan_at(now: Str, meals: [Meal], seed: Int = 1) -> Plan {
  next_meal(usual_situation(now, meals), stations(900, 900, 900), seed) else panic("no plan")
}

fn dispensed(began: Str, grams: Grams) -> Meal {
  Meal { ..ordered_meal("pond", began, 250), feeder_grams: grams }
}

test "the time and place vary with the seed, and not with when they're asked for" {
  var times = Set<Moment>(), places = Set<Text>()
  for seed in 0..30 {
    plan = plan_at("06:00", [], seed)
    expect plan.grams == 250 and at("08:40") <= plan.at <= at("10:00")
    expect plan == plan_at("08:30", [], seed)
    times.add(plan.at)
    places.add(plan.feeder_id)
  }

  expect times.size > 20 and places.size == 3
}

test "two meals in a row come from different feeders, if another holds enough" (seed: Int) {
  situation = usual_situation("12:00", [dispensed("09:00", 250)])
  expect next_meal(situation, stations(900, 100, 250), seed)?.feeder_id == "rocks"
  expect next_meal(situation, stations(900, 100, 0), seed)?.feeder_id == "pond"
}

test "a meal is no larger than the hopper's contents, and needs a working feeder" {
  situation = usual_situation("12:00", [])
  expect next_meal(situation, stations(30, 70, 0), 1)?.grams == 70
  expect next_meal(situation, stations(0, 0, 0), 1) is none
  expect next_meal(situation, [], 1) is none
}

test "a shortfall is spread over the remaining meals" {
  expect plan_at("09:05", [dispensed("09:00", 100)]).grams == 300
}

test "a shortfall that won't fit in the remaining meals adds another" {
  meals = [dispensed("08:00", 250), dispensed("09:30", 100), dispensed("11:00", 50)]
  expect plan_at("11:05", meals).grams == 300
}

test "when time is short, meals grow to the limit and no further" {
  expect plan_at("15:52", []).grams == 334
  expect plan_at("15:52:01", []).grams == 400
  expect plan_at("17:58", []).grams == 400
  expect next_meal(usual_situation("17:58:01", []), stations(900, 900, 900), 1) is none
}

test "only the chosen feeder gets the order, and not before it's due" {
  plan = plan_at("08:00", [])
  var situation = usual_situation("08:00", [])
  feeder_id = each("pond", "log", "rocks")
  situation.now = plan.at - 1s
  expect order_for(feeder_id, situation, stations(900, 900, 900), 1) is none
  situation.now = plan.at
  order = order_for(feeder_id, situation, stations(900, 900, 900), 1)
  expect (order == some(250)) == (feeder_id == plan.feeder_id)
}

test "the shortfall is what the hoppers and the remaining hours can't cover" {
  (now, hoppers, expected) = each(
    ("09:00", (900, 900, 900), 0),
    ("09:00", (0, 0, 0), 1000),
    ("09:00", (500, 100, 0), 400),
    ("15:51", (900, 900, 900), 0),
    ("15:51:01", (900, 900, 900), 200),  // a third meal would need a quick check-in
    ("16:30", (900, 900, 900), 200),     // two meals still fit
    ("16:30", (450, 300, 350), 250),
    ("18:00", (900, 900, 900), 1000),
  )

  expect shortfall(usual_situation(now, []), stations(hoppers.0, hoppers.1, hoppers.2), 1)
    == expected
}

test "the shortfall allows for a day that has room for only one more meal on record" {
  jams = List.filled(199, dispensed("08:00", 0))
  expect shortfall(usual_situation("09:00", jams), stations(900, 900, 900), 1) == 600
}
