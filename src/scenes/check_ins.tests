// Installing feeders, and what their check-ins report and are told.
import server/scenarios { move_clock, start, wait }
import ../main { with_server }
import ../rations { Ration }
import ../samples { usual_ration }
import ./steps {
  TestFeeder, add_enclosure, add_feeder, confirm, feed_by_hand, has_order, keeper,
  otters_with_feeder, poll_for_order, remove_feeder, take_order,
}

with scenarios

type ScaleReading = Int where -10_000_000 <= it <= 10_000_000

test "an enclosure has at most 20 feeders" {
  with_server(() => {
    otters = add_enclosure("Otters")
    for i in 0..20 { _ = add_feeder(otters, "tree-{i}") }
    refused = keeper().post("{otters}/feeders", `{"location":"pond","capacity_grams":1}`)
    expect refused.text_at("error") == "too_many_feeders"
  })
}

test "a feeder's key works only for checking in, and only until the feeder is removed" {
  with_server(() => {
    (_, pond) = otters_with_feeder()
    expect pond.client.get("/enclosures").status() == 401
    expect TestFeeder { ..pond, client: keeper() }.poll(1).status() == 401
    expect remove_feeder(pond).status() == 204
    expect pond.poll(1).status() == 401
  })
}

test "keepers see what a feeder last said, and when it goes silent" {
  with_server(() => {
    (otters, pond) = otters_with_feeder()
    _ = pond.poll(1200, jammed: true)
    listed = keeper().get("{otters}/feeders")
    expect listed.text_at("feeders.0.condition") == "jammed"
    expect listed.int_at("feeders.0.last_check_in.hopper_grams") == 1200

    wait(6m)
    expect keeper().get("{otters}/feeders").text_at("feeders.0.condition") == "silent"
  })
}

test "a scale that drifts below 0 loses no report, and its hopper is listed for a refill" {
  with_server(() => {
    (otters, pond) = otters_with_feeder()
    (_, meal) = poll_for_order([pond])
    expect pond.report(meal, 250, hopper_grams: -2).status() == 200
    expect keeper().get(otters).text_at("today.meals.0.status") == "confirmed"
    expect keeper().get("{otters}/feeders").text_at("feeders.0.condition") == "empty"

    listed = keeper().get("/round")
    expect listed.int_at("stops.0.refills.0.hopper_grams") == 0
    expect listed.int_at("stops.0.refills.0.add_grams") == 5000
    expect pond.report(meal, -2, hopper_grams: 0).status() == 400
    for weight in [-10_000_001, 10_000_001] {
      expect pond.report(meal, 250, hopper_grams: weight).status() == 400
    }
  })
}

test "whatever a scale reads, its feeder is heard, and no less than 0 is shown" (
  weight: ScaleReading,
) {
  set_time_limit(120s)
  with_server(() => {
    (otters, pond) = otters_with_feeder()
    move_clock(2h)
    (_, meal) = poll_for_order([pond])
    expect pond.report(meal, 240, hopper_grams: weight).status() == 200
    expect keeper().get(otters).int_at("today.dispensed_grams") == 240

    listed = keeper().get("{otters}/feeders")
    (held, condition) = if weight > 0 { (weight, "working") } else { (0, "empty") }
    expect listed.int_at("feeders.0.last_check_in.hopper_grams") == held
    expect listed.text_at("feeders.0.condition") == condition
  })
}

test "orders count on the local day, and only against their own enclosure" {
  with_server(() => {
    start(["ZONE=Pacific/Auckland"])
    (apes, bears, otters) = (add_enclosure("Apes"), add_enclosure("Bears"), add_enclosure("Otters"))
    move_clock(13h)  // It's still Monday in UTC, and 11:00 on Tuesday at the zoo.
    expect take_order(bears).status() == 201
    expect has_order(add_feeder(otters, "pond").poll())
    for (enclosure, grams) in [(apes, 0), (bears, 400), (otters, 250)] {
      expect keeper().get("{enclosure}/days/2027-03-01").int_at("counted_grams") == 0
      expect keeper().get("{enclosure}/days/2027-03-02").int_at("counted_grams") == grams
    }
  })
}

test "a jammed feeder's meal moves to another" {
  with_server(() => {
    otters = add_enclosure("Otters")
    feeders = [add_feeder(otters, "pond"), add_feeder(otters, "log")]
    (first, meal) = poll_for_order(feeders)
    expect not has_order(first.report(meal, 0, jammed: true))

    (second, _) = poll_for_order(feeders.filter(feeder => feeder.id != first.id))
    day = keeper().get("{otters}/days/2027-03-01")
    expect day.text_at("meals.1.feeder") == second.id and day.int_at("on_order_grams") == 250
    expect day.int_at("counted_grams") == 250
  })
}

test "the dust in an empty hopper isn't served as a meal, whose gap would keep the keeper out" {
  with_server(() => {
    ration = Ration {
      ..usual_ration(),
      max_meal_grams: 1000,
      meals_per_day: 1,
      min_gap_minutes: 720,
    }

    lions = add_enclosure("Lions", ration)
    rocks = add_feeder(lions, "rocks")
    move_clock(8h)
    reply = rocks.poll(3)
    expect take_order(lions).int_at("ordered_grams") == 1000
    expect not has_order(reply)
  })
}

test "an order isn't sent again, even to a retry with the same idempotency key" {
  with_server(() => {
    otters = add_enclosure("Otters")
    var pond = add_feeder(otters, "pond")
    pond.client = pond.client.with_header("idempotency-key", "same")
    (_, meal) = poll_for_order([pond])
    expect not has_order(pond.poll())

    wait(3m)
    reply = pond.poll()
    expect not has_order(reply) and reply.text_at("unconfirmed_meals.0") == meal
    expect keeper().get("{otters}/days/2027-03-01").int_at("unconfirmed_grams") == 250
  })
}

test "a report counts once, on its meal's day, and only from the meal's own feeder" {
  with_server(() => {
    otters = add_enclosure("Otters")
    (pond, log) = (add_feeder(otters, "pond"), add_feeder(otters, "log"))
    (_, meal) = poll_for_order([pond])
    wait(72h)
    expect log.report(meal, 999).text_at("unknown_meals.0") == meal
    expect pond.report("nonsense", 999).text_at("unknown_meals.0") == "nonsense"
    for grams in [240, 240, 100] {
      expect pond.report(meal, grams).int_at("unknown_meals.size") == 0
    }

    day = keeper().get("{otters}/days/2027-03-01")
    expect day.int_at("dispensed_grams") == 240 and day.int_at("counted_grams") == 240
  })
}

test "a keeper settles an unconfirmed meal, and a late report can still raise it" {
  with_server(() => {
    (otters, pond) = otters_with_feeder()
    (_, meal) = poll_for_order([pond])
    expect confirm(otters, meal, 0).status() == 409
    wait(3m)
    expect confirm(otters, meal, 0).int_at("counted_grams") == 0

    expect not has_order(pond.report(meal, 250))
    expect keeper().get("{otters}/days/2027-03-01").int_at("counted_grams") == 250
  })
}

// This runs many times, each with a different fault: a crash, a power loss, a full disk, a failed
// sync or a lost reply.
test "whatever fails, an order that was sent is on record, and no second one follows it" {
  set_time_limit(120s)
  with_server(() => {
    (otters, pond) = otters_with_feeder()
    move_clock(2h)
    first = simulate(() => pond.poll())
    retry = pond.poll()
    orders = [first, retry].filter(reply => reply.end is :status(200) and has_order(reply))
    expect orders.size <= 1

    day = keeper().get("{otters}/days/2027-03-01")
    expect day.int_at("meals.size") == 1 and day.int_at("counted_grams") == 250
    for order in orders {
      expect order.text_at("order.meal") == day.text_at("meals.0.id")
    }
  })
}

test "whatever fails, a report and a hand feed that are sent again count once" {
  set_time_limit(120s)
  with_server(() => {
    (otters, pond) = otters_with_feeder()
    move_clock(2h)
    (_, meal) = poll_for_order([pond])
    kim = keeper().with_header("idempotency-key", "fish")
    _ = simulate(() => [pond.report(meal, 240), feed_by_hand(otters, 30, by: kim)])
    expect pond.report(meal, 240).status() == 200
    expect feed_by_hand(otters, 30, by: kim).status() == 201
    expect keeper().get("{otters}/days/2027-03-01").int_at("counted_grams") == 270
  })
}
