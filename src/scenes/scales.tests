// Trusting a feeder's scale, and when its meals are weighed.
import server/scenarios { kill, move_clock, start, wait }
import ../main { with_server }
import ../samples { at }
import ./first_order { first_order }
import ./steps {
  has_order, ignore_scale, keeper, otters_with_feeder, service, set_clock, trust_scale,
}

with scenarios

test "a keeper sets a scale's tolerance, which is shown with its feeder until it's turned off" {
  with_server(() => {
    (otters, pond) = otters_with_feeder()
    expect not keeper().get("{otters}/feeders").contains("tolerance_grams")
    for grams in [0, 10_000_000, 20] {
      expect trust_scale(pond, grams).status() == 204
      expect keeper().get("{otters}/feeders").int_at("feeders.0.tolerance_grams") == grams
      expect keeper().get("/round").int_at("stops.0.repairs.0.tolerance_grams") == grams
    }

    for _ in 0..2 { expect ignore_scale(pond).status() == 204 }

    expect not keeper().get("{otters}/feeders").contains("tolerance_grams")
  })
}

test "a tolerance has to be in range, from staff, and for a feeder that exists" {
  with_server(() => {
    (_, pond) = otters_with_feeder()
    (scale, form) = ("/feeders/{pond.id}/scale", `{"tolerance_grams":20}`)
    for grams in [-1, 10_000_001] { expect trust_scale(pond, grams).status() == 400 }
    expect keeper().put(scale, `{}`).status() == 400
    expect pond.client.put(scale, form).status() == 401
    expect pond.client.delete(scale).status() == 401
    expect keeper().put("/feeders/none/scale", form).status() == 404
    expect keeper().delete("/feeders/none/scale").status() == 404
  })
}

test "a report is weighed just once, against the fall since the order, unless there was a refill" {
  (weight, status, weighed, counted) = each<(Int, Text, Int?, Int)>(
    (3770, "confirmed", 230, 250),
    (3730, "confirmed", 270, 250),
    (3771, "disputed", 229, 250),
    (3729, "disputed", 271, 271),
    (4020, "disputed", 0, 250),
    (4021, "confirmed", none, 250),
    (-5, "disputed", 4000, 4000),
  )

  with_server(() => {
    order = first_order()
    order.report_in_a_minute(250, weight)
    expect order.shown() == (status, weighed, counted)
    if status == "confirmed" { expect keeper().get("/round").int_at("stops.size") == 0 }

    wait(1m)
    _ = order.pond.poll(3000)
    order.report_in_a_minute(250, 3000)
    expect order.shown() == (status, weighed, counted)
  })
}

test "a meal with no report is weighed when its time is up, and stays unconfirmed" {
  (early, due, counted) = each((3900, 3600, 400), (4000, 4000, 250))
  with_server(() => {
    order = first_order()
    wait(1m)
    _ = order.pond.poll(early)
    expect order.shown() == ("on_order", none, 250)

    set_clock(order.finish_by)
    expect order.pond.poll(due).text_at("unconfirmed_meals.0") == order.meal
    expect order.shown() == ("unconfirmed", 4000 - due, counted)
    expect keeper().get(order.otters).int_at("today.unconfirmed_grams") == counted

    order.report_in_a_minute(250, 3000)
    expect order.shown() == ("disputed", 4000 - due, counted)
    expect order.pond.poll(3000).int_at("unconfirmed_meals.size") == 0
  })
}

test "a meal is weighed before its feeder's next order, however long the feeder was silent" {
  (silence, fall, gets_order) = each((5h, 1000, false), (72h, 1000, false), (72h, 375, true))
  with_server(() => {
    order = first_order()
    move_clock(silence)
    expect has_order(order.pond.poll(4000 - fall)) == gets_order
    expect order.shown() == ("unconfirmed", fall, fall)
  })
}

test "a meal isn't weighed if its feeder was serviced in between" {
  with_server(() => {
    order = first_order()
    wait(30s)
    _ = service(order.pond)
    wait(30s)
    _ = order.pond.report(order.meal, 0, hopper_grams: 3750)
    expect order.shown() == ("confirmed", none, 0)
  })
}

test "a meal keeps the tolerance that it was ordered with, even through a restart" {
  (was, now) = each<(Bool, Int?)>((true, none), (true, 5000), (false, 20))
  with_server(() => {
    order = first_order(is_trusted: was)
    _ = ignore_scale(order.pond)
    if now is some(grams) { _ = trust_scale(order.pond, grams) }
    kill()
    start([])
    order.report_in_a_minute(250, 4000)
    expect order.shown() == if was { ("disputed", 0, 250) } else { ("confirmed", none, 250) }
  })
}

test "food that leaves a hopper between meals isn't counted" {
  with_server(() => {
    order = first_order()
    order.report_in_a_minute(250, 3750)
    wait(1m)
    _ = order.pond.poll(2250)
    expect keeper().get(order.otters).int_at("today.counted_grams") == 250
    expect order.condition() == "working" and keeper().get("/round").int_at("stops.size") == 0
    expect order.pond.serve_until(at("18:00"), 2250) == 750
  })
}

test "whatever fails, a meal is weighed against the check-in that got its order" {
  set_time_limit(120s)
  with_server(() => {
    (otters, pond) = otters_with_feeder(is_trusted: true)
    move_clock(2h)
    _ = (simulate(() => pond.poll()), pond.poll())
    meal = keeper().get(otters).text_at("today.meals.0.id")
    _ = simulate(() => pond.report(meal, 0, hopper_grams: 3700))
    expect pond.report(meal, 0, hopper_grams: 3700).status() == 200
    expect keeper().get(otters).int_at("today.disputed_grams") == 300
  })
}
