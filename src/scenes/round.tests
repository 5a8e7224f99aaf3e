// What the keepers' round lists, and in what order.
import server/scenarios { move_clock, wait }
import ../main { with_server }
import ../rations { Ration }
import ../samples { at, lions_ration, usual_ration }
import ./steps {
  add_enclosure, add_feeder, confirm, enclosure_form, feed_by_hand, has_order, keeper, nutritionist,
  otters_with_feeder, poll_for_order, set_clock, take_order,
}

with scenarios

test "the round lists hand feeding first, then chores, and leaves out what's fine" {
  with_server(() => {
    (apes, bears, otters) = (add_enclosure("Apes"), add_enclosure("Bears"), add_enclosure("Otters"))
    (_, meal) = poll_for_order([add_feeder(apes, "rope")])
    wait(3m)
    _ = add_feeder(bears, "cave").poll()
    _ = add_feeder(otters, "pond").poll(600, jammed: true)

    listed = keeper().get("/round")
    expect listed.int_at("stops.size") == 2 and listed.text_at("stops.0.name") == "Otters"
    expect listed.int_at("stops.0.feed_by_hand.short_grams") == 1000
    expect listed.int_at("stops.0.feed_by_hand.next_meal.grams") == 400
    expect listed.int_at("stops.0.refills.0.add_grams") == 4400
    expect listed.text_at("stops.0.repairs.0.condition") == "jammed"
    expect listed.text_at("stops.1.unconfirmed_meals.0.id") == meal
    expect not listed.json_at("stops.1").contains("feed_by_hand")
  })
}

test "an enclosure leaves the round once it's been fed by hand, and is back the next day" {
  with_server(() => {
    otters = add_enclosure("Otters")
    _ = feed_by_hand(otters, 900)
    expect keeper().get("/round").int_at("stops.0.feed_by_hand.next_meal.grams") == 100
    _ = feed_by_hand(otters, 100)
    expect keeper().get("/round").int_at("stops.size") == 0

    wait(16h)
    listed = keeper().get("/round")
    expect listed.int_at("stops.0.feed_by_hand.short_grams") == 1000
    expect listed.text_at("stops.0.feed_by_hand.next_meal.not_before") == "2027-03-02T08:00:00.000Z"
  })
}

test "the round starts with those who can be fed soonest, and ends with those who can't be" {
  with_server(() => {
    (apes, bears) = (add_enclosure("Apes"), add_enclosure("Bears"))
    _ = add_enclosure("Otters")
    move_clock(14h)
    _ = feed_by_hand(bears, 125, at("22:30"))
    _ = feed_by_hand(apes, 125)
    listed = keeper().get("/round")
    expect [0, 1, 2].map(i => listed.text_at("stops.{i}.name")) == ["Otters", "Bears", "Apes"]
    expect listed.json_at("stops.2.feed_by_hand") == `{"short_grams":875}`
  })
}

test "yesterday's unconfirmed meal is on the round until a keeper settles it" {
  with_server(() => {
    otters = add_enclosure("Otters")
    meal = take_order(otters).text_at("id")
    move_clock(24h)
    expect keeper().get("/round").text_at("stops.0.unconfirmed_meals.0.id") == meal

    // Its gap is long over, and its food isn't today's.
    expect confirm(otters, meal, 400, at("09:10"), by: keeper("lee")).status() == 200
    listed = keeper().get("/round")
    expect listed.int_at("stops.0.unconfirmed_meals.size") == 0
    expect listed.int_at("stops.0.feed_by_hand.short_grams") == 1000
    expect take_order(otters).status() == 201
  })
}

test "the round doesn't count on food that a feeder has just been told to dispense" {
  with_server(() => {
    (_, pond) = otters_with_feeder()
    move_clock(2h)
    order = pond.poll(600)
    expect order.int_at("order.grams") == 250
    expect keeper().get("/round").int_at("stops.0.feed_by_hand.short_grams") == 400

    // It isn't taken off a second time once the hopper has been weighed again.
    wait(1m)
    _ = pond.poll(350)
    expect keeper().get("/round").int_at("stops.0.feed_by_hand.short_grams") == 400
  })
}

test "no refill is listed when each hopper has its share, though none holds a whole meal" {
  with_server(() => {
    set_clock(at("07:00"))
    lions = add_enclosure("Lions", lions_ration())
    for location in ["rocks", "cave"] {
      _ = add_feeder(lions, location, capacity_grams: 20_000).poll(3000)
    }

    listed = keeper().get("/round")
    expect listed.int_at("stops.0.feed_by_hand.short_grams") == 2000
    expect listed.int_at("stops.0.refills.size") == 0
  })
}

test "hoppers just over the meal size limit can leave a shortfall, though they hold the ration" {
  (hoppers, is_short) = each(([410, 410, 60, 60, 60], true), ([420, 400, 60, 60, 60], false))
  with_server(() => {
    set_clock(at("07:00"))
    otters = add_enclosure("Otters")
    for i, grams in hoppers { _ = add_feeder(otters, "tree-{i}").poll(grams) }
    listed = keeper().get("/round")
    if is_short {
      expect listed.int_at("stops.0.feed_by_hand.short_grams") == 80
    } else {
      expect not listed.contains("feed_by_hand")
    }
  })
}

test "a meal that's 2 grams light doesn't call a keeper" {
  with_server(() => {
    ration = Ration {
      ..usual_ration(),
      max_meal_grams: 500,
      meals_per_day: 2,
      min_gap_minutes: 360,
    }

    (pond, meal) = poll_for_order([add_feeder(add_enclosure("Wolves", ration), "pond")])
    _ = pond.report(meal, 498)
    expect keeper().get("/round").int_at("stops.size") == 0
  })
}

test "the round doesn't count on a last meal that needs a feeder to check in on the second" {
  with_server(() => {
    ration = Ration { ..usual_ration(), min_gap_minutes: 120, meals_per_day: 3 }
    (otters, pond) = otters_with_feeder(ration: ration)
    move_clock(4h + 53m + 30s)  // Three meals would fit before 18:00, with 30 seconds to spare.
    var forecasts = List<Bool>()
    for _ in 0..255 {
      reply = pond.poll()
      if has_order(reply) {
        _ = pond.report(reply.text_at("order.meal"), reply.int_at("order.grams"))
      }

      forecasts.push(keeper().get("/round").contains("feed_by_hand"))
      wait(59s)
    }

    expect keeper().get(otters).int_at("owed_grams") > 0
    expect forecasts.all(is_listed => is_listed)
  })
}

test "a mistyped hand feed is on the round until it's corrected to within crumbs of the ration" {
  with_server(() => {
    otters = add_enclosure("Otters")
    fed = feed_by_hand(otters, 15_000)
    listed = keeper().get("/round")
    expect listed.int_at("stops.size") == 1 and listed.int_at("stops.0.over_grams") == 14_000
    expect not listed.contains("feed_by_hand")

    _ = confirm(otters, fed.text_at("id"), 1013)
    expect keeper().get("/round").int_at("stops.0.over_grams") == 13
    _ = confirm(otters, fed.text_at("id"), 1012)
    expect keeper().get("/round").int_at("stops.size") == 0
  })
}

test "a cut ration's excess is listed with the stops that need no feeding, and only for that day" {
  with_server(() => {
    (apes, bears) = (add_enclosure("Apes"), add_enclosure("Bears"))
    _ = add_enclosure("Otters")
    _ = (feed_by_hand(apes, 1000), add_feeder(apes, "rope"), take_order(bears))
    fast = Ration { ..usual_ration(), daily_grams: 0 }
    _ = nutritionist().put(bears, enclosure_form("Bears", fast))
    listed = keeper().get("/round")
    expect listed.int_at("stops.size") == 3
    expect [0, 1, 2].map(i => listed.text_at("stops.{i}.name")) == ["Otters", "Apes", "Bears"]
    expect listed.int_at("stops.2.over_grams") == 400
    expect [0, 1].all(i => not listed.json_at("stops.{i}").contains("over_grams"))

    move_clock(24h)
    expect not keeper().get("/round").contains("over_grams")
  })
}
