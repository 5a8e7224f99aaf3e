// Missed meals and overruns, which take a feeder out of use, and what puts it back.
import tasks
import server/scenarios { kill, move_clock, start, wait }
import ../main { with_server }
import ../samples { at, lions_ration }
import ./first_order { FirstOrder, first_order, take_first_order }
import ./steps {
  add_enclosure, add_feeder, confirm, has_order, keeper, move_feeder, otters_with_feeder,
  poll_for_order, remove_feeder, service, set_clock,
}

with scenarios

// Expects the feeder to be unreliable, and on the round with what the otters are then short of.
fn FirstOrder.check_out_of_use(self, short_grams: Int) {
  expect @condition() == "unreliable"
  listed = keeper().get("/round")
  expect listed.text_at("stops.0.repairs.0.id") == @pond.id
  expect listed.int_at("stops.0.feed_by_hand.short_grams") == short_grams
  expect not listed.contains("over_grams")
}

test "a feeder that never reports gets no third meal until it's serviced" {
  with_server(() => {
    (otters, pond) = otters_with_feeder()
    for _ in 0..2 { _ = poll_for_order([pond]) }
    wait(3h)
    expect not has_order(pond.poll())
    expect keeper().get("{otters}/feeders").text_at("feeders.0.condition") == "unreliable"

    expect service(pond).status() == 204
    _ = poll_for_order([pond])
    expect keeper().get("{otters}/days/2027-03-01").int_at("unconfirmed_grams") == 500
  })
}

test "missed meals don't add up across days" {
  set_time_limit(120s)
  with_server(() => {
    set_clock(at("07:00"))
    lions = add_enclosure("Lions", lions_ration())
    rocks = add_feeder(lions, "rocks", capacity_grams: 50_000)
    for days, unconfirmed in [1, 2, 2] {
      var orders = List<Int>()
      while Clock.now() < at("18:30") + 24h * days {
        move_clock(1m)
        reply = rocks.poll(50_000)
        if has_order(reply) { orders.push(reply.int_at("order.grams")) }
      }

      expect orders == [5000]
      expect keeper().get("{lions}/feeders").text_at("feeders.0.condition") == "working"
      listed = keeper().get("/round")
      expect listed.int_at("stops.0.repairs.size") == 0 and not listed.contains("feed_by_hand")
      expect listed.int_at("stops.0.unconfirmed_meals.size") == unconfirmed
    }
  })
}

test "a feeder whose one report uses up the whole ration is on the round" {
  with_server(() => {
    (pond, meal) = poll_for_order([add_feeder(add_enclosure("Otters"), "pond")])
    _ = pond.report(meal, 25_000)
    expect keeper().get("/round").text_at("stops.0.repairs.0.condition") == "unreliable"
  })
}

test "an overrun that a keeper saw takes its feeder out of use, until the amount is corrected" {
  with_server(() => {
    order = first_order(is_trusted: false)
    order.report_in_a_minute(250, 3750)
    for (grams, condition) in [(375, "working"), (376, "unreliable"), (600, "unreliable")] {
      _ = confirm(order.otters, order.meal, grams)
      expect order.condition() == condition
    }

    order.check_out_of_use(short_grams: 400)
    expect order.pond.serve_until(at("07:00") + 24h, 3750) == 0
    expect order.condition() == "unreliable"
    _ = confirm(order.otters, order.meal, 250)
    expect order.condition() == "working"
  })
}

test "an overrun that only a trusted scale saw takes its feeder out of use" {
  fall = each(375, 600)
  with_server(() => {
    order = first_order()
    set_clock(order.finish_by)
    _ = order.pond.poll(4000 - fall)
    expect order.shown() == ("unconfirmed", fall, fall)
    if fall == 600 {
      order.check_out_of_use(short_grams: 400)
    } else {
      expect order.condition() == "working"
    }
  })
}

test "a servicing forgives just the meals before it, though the clock is set back" {
  was_fast = each(true, false)
  with_server(() => {
    (otters, pond) = otters_with_feeder()
    if was_fast { set_clock(at("07:00") + 24h) }
    _ = service(pond)
    order = take_first_order(otters, pond, 4000)
    order.report_in_a_minute(600, 3400)
    order.check_out_of_use(short_grams: 400)

    move_clock(-10m)
    _ = (service(pond), pond.poll(3400))
    expect order.condition() == "working"
  })
}

test "an overrun keeps its feeder out of that enclosure's use for days, until it's serviced" {
  with_server(() => {
    order = first_order(is_trusted: false)
    order.report_in_a_minute(1500, 2500)
    kill()
    start([])
    for days in [1, 3] {
      expect order.pond.serve_until(at("07:00") + 24h * days, 2500) == 0
      order.check_out_of_use(short_grams: 1000)
    }

    expect move_feeder(order.pond, add_enclosure("Meerkats")).text_at("condition") == "working"
    expect move_feeder(order.pond, order.otters).text_at("condition") == "unreliable"
    _ = service(order.pond)
    expect order.condition() == "working"
    expect order.pond.serve_until(at("18:00") + 72h, 2500) == 1000
  })
}

test "an overrun that's reported days late takes its feeder out of use, unless it's been serviced" {
  is_serviced = each(false, true)
  with_server(() => {
    order = first_order(is_trusted: false)
    move_clock(24h)
    if is_serviced { _ = service(order.pond) }
    set_clock(at("06:59") + 48h)
    order.report_in_a_minute(3000, 1000)
    expect keeper().get("{order.otters}/days/2027-03-01").int_at("counted_grams") == 3000
    expect keeper().get(order.otters).int_at("owed_grams") == 1000
    if is_serviced {
      expect order.condition() == "working"
    } else {
      order.check_out_of_use(short_grams: 1000)
    }
  })
}

test "an overrun counts only against its own feeder, which can still be removed" {
  with_server(() => {
    order = first_order(is_trusted: false)
    order.report_in_a_minute(600, 3400)
    log = add_feeder(order.otters, "log")
    move_clock(24h)
    expect has_order(log.poll())
    _ = service(log)
    expect not has_order(order.pond.poll()) and order.condition() == "unreliable"

    expect remove_feeder(order.pond).status() == 204
    expect confirm(order.otters, order.meal, 700).int_at("counted_grams") == 700
  })
}

test "a feeder with two old overruns is out of use until both are corrected" {
  with_server(() => {
    order = first_order(is_trusted: false)
    (_, second) = poll_for_order([order.pond])
    move_clock(72h)
    for meal in [order.meal, second] { _ = confirm(order.otters, meal, 600) }
    _ = order.pond.poll()
    for (meal, condition) in [(second, "unreliable"), (order.meal, "working")] {
      _ = confirm(order.otters, meal, 250)
      expect order.condition() == condition
    }
  })
}

test "when a servicing and two witnesses of an overrun come at once, the meal is forgiven" {
  with_server(() => {
    order = first_order()
    move_clock(3m)
    statuses = simulate(only: [], () => tasks.map_index(3, i => match i {
      0 => order.pond.report(order.meal, 600, hopper_grams: 3400).status()
      1 => confirm(order.otters, order.meal, 600).status()
      else => service(order.pond).status()
    }))

    expect statuses == [200, 200, 204] and order.condition() == "working"
  })
}

test "whatever fails, an overrun that's on record keeps its feeder out of use the next day" {
  set_time_limit(120s)
  with_server(() => {
    order = first_order()
    order.report_in_a_minute(250, 3750)
    confirmed = simulate(() => confirm(order.otters, order.meal, 600))
    move_clock(24h)
    is_on_record = order.shown().2 == 600
    expect is_on_record or confirmed.end is not :status(200)
    expect has_order(order.pond.poll(3750)) == not is_on_record
  })
}
