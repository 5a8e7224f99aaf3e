import ./feeders { Condition }
import ./rations { Grams }
import ./samples { at, loaded_feeder }

fn assessed(id: Str, hopper_grams: Grams, condition: Condition = :working) -> Assessed {
  Assessed { id, feeder: loaded_feeder(hopper_grams, at("09:00")), condition }
}

fn to_refill(feeders: [Assessed], daily_grams: Int) -> List<(Text, Int)> {
  refills(feeders, daily_grams).map(refill => (refill.feeder, refill.add_grams))
}

test "a hopper needs its share of a day's ration, which grows when another feeder breaks" {
  expect to_refill([assessed("pond", 500), assessed("log", 499)], 1000) == [("log", 4501)]
  expect to_refill([assessed("pond", 500), assessed("log", 0, :silent)], 1000) == [("pond", 4500)]
  expect to_refill([assessed("pond", 0, :empty)], 1000) == [("pond", 5000)]
}

test "a hopper that's nearly full, or isn't needed, is left alone" {
  expect to_refill([assessed("pond", 4500), assessed("log", 6000)], 90_000).is_empty()
  expect to_refill([assessed("pond", 0, :empty)], 0).is_empty()
}
