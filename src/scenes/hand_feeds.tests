// Food that a keeper gives without an order.
import server/scenarios { start, wait }
import ../main { with_server }
import ../samples { at }
import ./steps { add_enclosure, feed_by_hand, has_order, keeper, otters_with_feeder }

with scenarios

test "food given by hand is recorded once for each idempotency key, even past the ration" {
  with_server(() => {
    otters = add_enclosure("Otters")
    for key in ["a", "a", "b"] {
      kim = keeper().with_header("idempotency-key", key)
      expect feed_by_hand(otters, 700, by: kim).status() == 201
    }

    day = keeper().get("{otters}/days/2027-03-01")
    expect day.int_at("by_hand_grams") == 1400 and day.int_at("counted_grams") == 1400
    expect day.text_at("meals.0.keeper") == "kim"
  })
}

test "food counts on the local day that it was given" {
  with_server(() => {
    start(["ZONE=Australia/Sydney"])
    otters = add_enclosure("Otters")
    midnight = at("13:00") - 24h
    expect feed_by_hand(otters, 10, midnight - 1s).status() == 201
    expect feed_by_hand(otters, 20, midnight).status() == 201
    expect keeper().get("{otters}/days/2027-02-28").int_at("counted_grams") == 10
    expect keeper().get("{otters}/days/2027-03-01").int_at("counted_grams") == 20
  })
}

test "a hand feed needs a real amount and a recent time" {
  with_server(() => {
    otters = add_enclosure("Otters")
    for grams in [0, -5] { expect feed_by_hand(otters, grams).status() == 400 }
    for given in [at("12:00"), at("08:00") - 24h * 365] {
      expect feed_by_hand(otters, 5, given).status() == 400
    }

    expect feed_by_hand("/enclosures/none", 5).status() == 404
  })
}

test "a day with 200 meals takes no more, and what it's owed is on the round" {
  with_server(() => {
    (otters, pond) = otters_with_feeder()
    for _ in 0..200 { expect feed_by_hand(otters, 1).status() == 201 }

    expect feed_by_hand(otters, 1).text_at("error") == "day_full"
    wait(6h)
    expect not has_order(pond.poll())
    expect keeper().get("/round").int_at("stops.0.feed_by_hand.short_grams") == 800
  })
}
