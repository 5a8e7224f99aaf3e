// Meals whose weight disagrees with their feeder or a keeper, and how they're settled.
import tasks
import server/scenarios { kill, move_clock, start, wait }
import ../main { with_server }
import ../samples { at }
import ./first_order { FirstOrder, first_order }
import ./steps {
  add_feeder, confirm, has_order, keeper, refusal, remove_feeder, service, set_clock, take_order,
  trust_scale,
}

with scenarios

// The feeder goes offline with its order, a keeper confirms the meal, and then the feeder is back
// with this weight and no report.
fn weighed_after_keeper(confirmed: Int, weight: Int) -> FirstOrder {
  order = first_order()
  wait(10m)
  _ = confirm(order.otters, order.meal, confirmed)
  wait(1m)
  _ = order.pond.poll(weight)
  order
}

test "a keeper settles a disputed meal, but not below what both the feeder and its scale say" {
  (weight, before, after) =
    each((3400, 600, 250), (3900, 250, 80), (3750, 250, 250), (0, 4000, 250))
  with_server(() => {
    order = first_order()
    order.report_in_a_minute(250, weight)
    expect order.shown().2 == before
    if weight == 0 {
      expect keeper().get("/round").int_at("stops.0.over_grams") == 3000
    }

    _ = confirm(order.otters, order.meal, 0)
    expect order.shown() == ("confirmed", 4000 - weight, after)
    expect confirm(order.otters, order.meal, 300).int_at("counted_grams") == 300
  })
}

test "a keeper's confirmation settles a meal that's only reported and weighed afterwards" {
  with_server(() => {
    order = first_order()
    wait(3m)
    _ = confirm(order.otters, order.meal, 0)
    order.report_in_a_minute(250, 3900)
    expect order.shown() == ("confirmed", 100, 80)
  })
}

test "when a report, a confirmation and a new tolerance come at once, their order doesn't matter" {
  with_server(() => {
    order = first_order()
    move_clock(3m)
    statuses = simulate(only: [], () => tasks.map_index(3, i => match i {
      0 => order.pond.report(order.meal, 250, hopper_grams: 3900).status()
      1 => confirm(order.otters, order.meal, 0).status()
      else => trust_scale(order.pond, 500).status()
    }))

    expect statuses == [200, 200, 204] and order.shown() == ("confirmed", 100, 80)
    expect keeper().get("{order.otters}/feeders").int_at("feeders.0.tolerance_grams") == 500
  })
}

test "food that's stuck in the hopper is on the round, and a keeper frees it to give by hand" {
  with_server(() => {
    order = first_order()
    order.report_in_a_minute(250, 3997)
    day = keeper().get("{order.otters}/days/2027-03-01")
    expect day.int_at("disputed_grams") == 250 and day.int_at("dispensed_grams") == 0
    listed = keeper().get("/round")
    expect listed.json_at("stops.0.disputed_meals") == day.json_at("meals")
    expect listed.text_at("stops.0.repairs.0.condition") == "unreliable"
    expect listed.int_at("stops.0.feed_by_hand.short_grams") == 750

    _ = confirm(order.otters, order.meal, 0)
    expect order.shown() == ("confirmed", 3, 0)
    settled = keeper().get("/round")
    expect settled.int_at("stops.0.disputed_meals.size") == 0
    expect settled.int_at("stops.0.feed_by_hand.short_grams") == 1000
    expect take_order(order.otters).int_at("ordered_grams") == 400

    expect order.condition() == "unreliable"
    _ = service(order.pond)
    expect order.condition() == "working"
  })
}

test "food that a failed counter missed isn't given again, and another feeder gives the rest" {
  with_server(() => {
    order = first_order()
    log = add_feeder(order.otters, "log")
    _ = (trust_scale(log, 20), log.poll())
    order.report_in_a_minute(0, 3750)
    expect order.shown() == ("disputed", 250, 250)
    expect keeper().get(order.otters).int_at("owed_grams") == 750

    rested = order.finish_by + 60m
    var held = 4000
    while Clock.now() < at("18:00") {
      if Clock.now() < rested - 1s {
        expect refusal(take_order(order.otters)) == (409, "too_soon")
      }

      expect not has_order(order.pond.poll(3750))
      reply = log.poll(held)
      if has_order(reply) {
        expect Clock.now() >= rested
        held -= reply.int_at("order.grams")
        _ = log.report(reply.text_at("order.meal"), reply.int_at("order.grams"), hopper_grams: held)
      }

      move_clock(1m)
    }

    expect held == 4000 - 750 and order.condition() == "unreliable"
    order.report_in_a_minute(250, 3750)
    expect order.shown() == ("confirmed", 250, 250) and order.condition() == "working"
  })
}

test "servicing or removing a feeder settles no meal" {
  with_server(() => {
    order = first_order()
    order.report_in_a_minute(250, 4000)
    _ = service(order.pond)
    expect order.condition() == "working"
    expect keeper().get("/round").text_at("stops.0.disputed_meals.0.id") == order.meal
    _ = remove_feeder(order.pond)
    expect keeper().get("/round").text_at("stops.0.disputed_meals.0.id") == order.meal
  })
}

test "yesterday's disputed meal makes a stop by itself, until it's settled or a day older" {
  is_settled = each(true, false)
  with_server(() => {
    order = first_order()
    order.report_in_a_minute(250, 4000)
    set_clock(at("07:00") + 24h)
    _ = order.pond.poll()
    expect order.condition() == "working"
    listed = keeper().get("/round")
    expect listed.text_at("stops.0.disputed_meals.0.id") == order.meal
    expect listed.int_at("stops.0.unconfirmed_meals.size") == 0

    if is_settled {
      expect confirm(order.otters, order.meal, 0).status() == 200
      expect keeper().get(order.otters).int_at("owed_grams") == 1000
    } else {
      move_clock(24h)
      _ = order.pond.poll()
      expect order.shown() == ("disputed", 0, 250)
    }

    expect keeper().get("/round").int_at("stops.size") == 0
  })
}

test "food that's weighed after a keeper saw none is disputed, and isn't ordered again" {
  is_restarted = each(false, true)
  with_server(() => {
    order = weighed_after_keeper(confirmed: 0, weight: 3750)
    if is_restarted {
      kill()
      start([])
    }

    day = keeper().get("{order.otters}/days/2027-03-01")
    expect day.int_at("meals.size") == 1
    expect day.int_at("meals.0.keeper_grams") == 0 and day.int_at("disputed_grams") == 250
    expect order.shown() == ("disputed", 250, 250) and order.condition() == "working"
    expect keeper().get("/round").json_at("stops.0.disputed_meals") == day.json_at("meals")
    expect order.pond.serve_until(at("18:00"), 3750) == 750
  })
}

test "a keeper's next word or the feeder's report settles a weight that came after a keeper's" {
  (is_by_keeper, counted) = each((true, 0), (false, 250))
  with_server(() => {
    order = weighed_after_keeper(confirmed: 0, weight: 3750)
    if is_by_keeper {
      _ = confirm(order.otters, order.meal, 0)
    } else {
      order.report_in_a_minute(250, 3750)
    }

    expect order.shown() == ("confirmed", 250, counted)
    expect keeper().get(order.otters).int_at("owed_grams") == 1000 - counted
  })
}

test "a late report undoes an overrun that a scale saw after a keeper's word" {
  with_server(() => {
    order = weighed_after_keeper(confirmed: 0, weight: 3400)
    expect order.shown() == ("disputed", 600, 600) and order.condition() == "unreliable"
    order.report_in_a_minute(250, 3400)
    expect order.shown() == ("confirmed", 600, 250) and order.condition() == "unreliable"

    set_clock(at("07:00") + 24h)
    _ = order.pond.poll(3400)
    expect order.condition() == "working"
  })
}

test "a weight only overrules a keeper's earlier amount if it's over by more than the tolerance" {
  (confirmed, weight, status, counted, condition) = each(
    (0, 3980, "confirmed", 0, "working"),
    (0, 3979, "disputed", 21, "working"),
    (250, 4000, "confirmed", 250, "working"),
    (250, 3625, "disputed", 375, "working"),
    (250, 3624, "disputed", 376, "unreliable"),
  )

  with_server(() => {
    order = weighed_after_keeper(confirmed, weight)
    expect order.shown() == (status, 4000 - weight, counted) and order.condition() == condition
  })
}
