// These tests run the real server on a simulated network, disk and clock.
import json
import tasks
import server/access_test { Customer }
import server/request_search
import server/scenarios { kill, move_clock, start, wait }
import ./rations { Ration }
import ./samples { at, usual_ration }
import ./views { DayView, MealView }
import ./scenes/first_order { FirstOrder, first_order, take_first_order }
import ./scenes/steps {
  TestFeeder, add_enclosure, add_feeder, confirm, enclosure_form, feed_by_hand, has_order,
  ignore_scale, keeper, move_feeder, nutritionist, otters_with_feeder, poll_for_order,
  remove_feeder, service, set_clock, take_order, trust_scale, zoo_settings,
}

with scenarios

pub fn with_server(scene: fn()) { scenarios.run(main, settings: zoo_settings, scene) }

test "a feeder that never reports gets no third meal until it's serviced" {
  with_server(() => {
    (otters, pond) = otters_with_feeder()
    for _ in 0..2 { _ = poll_for_order([pond]) }
    wait(3h)
    expect not has_order(pond.poll())
    expect keeper().get("{otters}/feeders").text_at("feeders.0.condition") == "unreliable"

    expect service(pond).status() == 204
    _ = poll_for_order([pond])
    expect keeper().get("{otters}/days/2027-03-01").int_at("unconfirmed_grams") == 500
  })
}

test "a feeder whose one report uses up the whole ration is on the round" {
  with_server(() => {
    (pond, meal) = poll_for_order([add_feeder(add_enclosure("Otters"), "pond")])
    _ = pond.report(meal, 25_000)
    expect keeper().get("/round").text_at("stops.0.repairs.0.condition") == "unreliable"
  })
}

// Expects the feeder to be unreliable, and on the round with what the otters are then short of.
fn FirstOrder.check_out_of_use(self, short_grams: Int) {
  expect @condition() == "unreliable"
  listed = keeper().get("/round")
  expect listed.text_at("stops.0.repairs.0.id") == @pond.id
  expect listed.int_at("stops.0.feed_by_hand.short_grams") == short_grams
  expect not listed.contains("over_grams")
}

test "an overrun that a keeper saw takes its feeder out of use, until the amount is corrected" {
  with_server(() => {
    order = first_order(is_trusted: false)
    order.report_in_a_minute(250, 3750)
    for (grams, condition) in [(375, "working"), (376, "unreliable"), (600, "unreliable")] {
      _ = confirm(order.otters, order.meal, grams)
      expect order.condition() == condition
    }

    order.check_out_of_use(short_grams: 400)
    expect order.pond.serve_until(at("07:00") + 24h, 3750) == 0
    expect order.condition() == "unreliable"
    _ = confirm(order.otters, order.meal, 250)
    expect order.condition() == "working"
  })
}

test "an overrun that only a trusted scale saw takes its feeder out of use" {
  fall = each(375, 600)
  with_server(() => {
    order = first_order()
    set_clock(order.finish_by)
    _ = order.pond.poll(4000 - fall)
    expect order.shown() == ("unconfirmed", fall, fall)
    if fall == 600 {
      order.check_out_of_use(short_grams: 400)
    } else {
      expect order.condition() == "working"
    }
  })
}

test "a servicing forgives just the meals before it, though the clock is set back" {
  was_fast = each(true, false)
  with_server(() => {
    (otters, pond) = otters_with_feeder()
    if was_fast { set_clock(at("07:00") + 24h) }
    _ = service(pond)
    order = take_first_order(otters, pond, 4000)
    order.report_in_a_minute(600, 3400)
    order.check_out_of_use(short_grams: 400)

    move_clock(-10m)
    _ = (service(pond), pond.poll(3400))
    expect order.condition() == "working"
  })
}

test "an overrun keeps its feeder out of that enclosure's use for days, until it's serviced" {
  with_server(() => {
    order = first_order(is_trusted: false)
    order.report_in_a_minute(1500, 2500)
    kill()
    start([])
    for days in [1, 3] {
      expect order.pond.serve_until(at("07:00") + 24h * days, 2500) == 0
      order.check_out_of_use(short_grams: 1000)
    }

    expect move_feeder(order.pond, add_enclosure("Meerkats")).text_at("condition") == "working"
    expect move_feeder(order.pond, order.otters).text_at("condition") == "unreliable"
    _ = service(order.pond)
    expect order.condition() == "working"
    expect order.pond.serve_until(at("18:00") + 72h, 2500) == 1000
  })
}

test "an overrun that's reported days late takes its feeder out of use, unless it's been serviced" {
  is_serviced = each(false, true)
  with_server(() => {
    order = first_order(is_trusted: false)
    move_clock(24h)
    if is_serviced { _ = service(order.pond) }
    set_clock(at("06:59") + 48h)
    order.report_in_a_minute(3000, 1000)
    expect keeper().get("{order.otters}/days/2027-03-01").int_at("counted_grams") == 3000
    expect keeper().get(order.otters).int_at("owed_grams") == 1000
    if is_serviced {
      expect order.condition() == "working"
    } else {
      order.check_out_of_use(short_grams: 1000)
    }
  })
}

test "an overrun counts only against its own feeder, which can still be removed" {
  with_server(() => {
    order = first_order(is_trusted: false)
    order.report_in_a_minute(600, 3400)
    log = add_feeder(order.otters, "log")
    move_clock(24h)
    expect has_order(log.poll())
    _ = service(log)
    expect not has_order(order.pond.poll()) and order.condition() == "unreliable"

    expect remove_feeder(order.pond).status() == 204
    expect confirm(order.otters, order.meal, 700).int_at("counted_grams") == 700
  })
}

test "a feeder with two old overruns is out of use until both are corrected" {
  with_server(() => {
    order = first_order(is_trusted: false)
    (_, second) = poll_for_order([order.pond])
    move_clock(72h)
    for meal in [order.meal, second] { _ = confirm(order.otters, meal, 600) }
    _ = order.pond.poll()
    for (meal, condition) in [(second, "unreliable"), (order.meal, "working")] {
      _ = confirm(order.otters, meal, 250)
      expect order.condition() == condition
    }
  })
}

// Amounts on either side of an overrun, for an order of 250 grams.
table Portion | grams: Int {
  nothing     | 0
  usual       | 250
  most        | 375
  too_much    | 376
}

table ClockShift | by: Duration {
  steady         | 0s
  back           | -10m
  ahead          | 45m
  day_back       | -24h
  day_ahead      | 24h
  week_ahead     | 168h
}

// A meal is named by how many orders back it was.
type Event =
  | serve(Portion)
  | drop_unreported(Portion)
  | report_late(u8, Portion)
  | confirm(u8, Portion)
  | service(ClockShift)  // The clock is out by this much meanwhile.
  | shift_clock(ClockShift)
  | move

data PastOrder { enclosure: Text, meal: Text }

// What has happened to one feeder, in the order that it happened, whatever the clock showed.
data History {
  here: Text,
  next_door: Text,
  pond: TestFeeder,
  held: Int = 1_000_000,
  orders: List<PastOrder> = [],
  forgiven: Int = 0,  // how many of those came before the last servicing
}

fn History.new(is_trusted: Bool) -> History {
  often = Ration {
    ..usual_ration(),
    daily_grams: 12_000,
    max_meal_grams: 250,
    meals_per_day: 48,
    min_gap_minutes: 5,
  }

  (here, pond) = otters_with_feeder(is_trusted, often)
  History { here, next_door: add_enclosure("Meerkats", often), pond }
}

fn PastOrder.shown(self) -> MealView {
  day = json.decode<DayView>(keeper().get("{@enclosure}/days/{@meal.cut('_').0}").body)
  day.meals.first_where(meal => meal.id == @meal) else panic("a meal stays on record")
}

// Works out NOTES.md's rule the slow way, from every meal since the last servicing.
fn History.is_unreliable(self) -> Bool {
  meals = @orders[@forgiven..].filter(it => it.enclosure == @here).map(it => it.shown())
  date = keeper().get(@here).text_at("today.date")
  todays = meals.filter(it => it.id.starts_with(date))
  meals.any(it => 2 * max(it.feeder_grams else 0, it.counted_grams) > 3 * it.ordered_grams)
    or todays.count(it => it.status is :unconfirmed or 2 * it.counted_grams < it.ordered_grams) >= 2
    or todays.any(it => {
      it.feeder_grams is some(said) and it.weighed_grams is some(fell) and (said - fell).abs() > 20
    })
}

// Returns the meal, if this answer to a check-in has an order.
fn History.hear(edit self, reply: scenarios.Reply) -> Text? {
  if not has_order(reply) { return none }
  expect not @is_unreliable()
  @orders.push(PastOrder { enclosure: @here, meal: reply.text_at("order.meal") })
  reply.text_at("order.meal")
}

// Checks in after a while, and drops this much if it gets an order.
fn History.serve(edit self, after: Duration, grams: Int, is_reported: Bool = true) {
  move_clock(after)
  meal = @hear(@pond.poll(@held)) else return
  @held -= grams
  if is_reported { @report(meal, grams) }
}

fn History.report(edit self, meal: Str, grams: Int) {
  _ = @hear(@pond.report(meal, grams, hopper_grams: @held))
}

fn History.order(self, back: Int) -> PastOrder? {
  if @orders.is_empty() { none } else { @orders[@orders.size - 1 - back % @orders.size] }
}

fn History.play(edit self, event: Event) {
  match event {
    :serve(portion) => @serve(30m, portion.grams)
    :drop_unreported(portion) => @serve(30m, portion.grams, is_reported: false)
    :report_late(back, portion) => @report(@order(back)?.meal else return, portion.grams)
    :confirm(back, portion) => {
      order = @order(back) else return
      _ = confirm(order.enclosure, order.meal, portion.grams)
    }
    :service(shift) => {
      move_clock(shift.by)
      _ = service(@pond)
      move_clock(-shift.by)
      @forgiven = @orders.size
    }
    :shift_clock(shift) => move_clock(shift.by)
    :move => {
      swap(edit @here, edit @next_door)
      _ = move_feeder(@pond, @here)
    }
  }
}

// A short history seldom has both a fault and the events that might lose it.
type Events = List<Event> where 20 <= it.size <= 40

test "whatever happens to a feeder and the clock, it's out of use just when its meals say so" (
  events: Events,
  is_trusted: Bool,
) {
  set_time_limit(5m)
  with_server(() => {
    var history = History(is_trusted)
    for event in events {
      history.play(event)
      history.serve(2m, 250)
      expected = if history.is_unreliable() { "unreliable" } else { "working" }
      expect keeper().get("{history.here}/feeders").text_at("feeders.0.condition") == expected
    }
  })
}

test "when a servicing and two witnesses of an overrun come at once, the meal is forgiven" {
  with_server(() => {
    order = first_order()
    move_clock(3m)
    statuses = simulate(only: [], () => tasks.map_index(3, i => match i {
      0 => order.pond.report(order.meal, 600, hopper_grams: 3400).status()
      1 => confirm(order.otters, order.meal, 600).status()
      else => service(order.pond).status()
    }))

    expect statuses == [200, 200, 204] and order.condition() == "working"
  })
}

test "whatever fails, an overrun that's on record keeps its feeder out of use the next day" {
  set_time_limit(120s)
  with_server(() => {
    order = first_order()
    order.report_in_a_minute(250, 3750)
    confirmed = simulate(() => confirm(order.otters, order.meal, 600))
    move_clock(24h)
    is_on_record = order.shown().2 == 600
    expect is_on_record or confirmed.end is not :status(200)
    expect has_order(order.pond.poll(3750)) == not is_on_record
  })
}

// Uses every route once, so that the next two tests know how to.
fn set_up_enclosure(name: Str) -> Customer {
  enclosure = add_enclosure(name)
  (pond, spare) = (add_feeder(enclosure, "{name}-pond"), add_feeder(enclosure, "{name}-spare"))
  _ = nutritionist().put(enclosure, enclosure_form(name))
  _ = service(pond)
  _ = (trust_scale(pond, 20), ignore_scale(spare))
  _ = move_feeder(spare, enclosure)
  meal = take_order(enclosure).text_at("id")
  _ = confirm(enclosure, meal, 0)

  // Half a meal, since access_test takes the feeder for a guest if a keeper's order is left to
  // take.
  _ = feed_by_hand(enclosure, 125)
  _ = keeper().get("{enclosure}/days/2027-03-01")
  _ = pond.report(meal, 5)
  Customer {
    people: [nutritionist(), keeper(), pond.client],
    refused: [
      (keeper(), "POST /enclosures"),
      (keeper(), "PUT /enclosures/:id"),
      (pond.client, "/* except /check-in /healthz"),
      (spare.client, "/* except /check-in /healthz"),
    ],
  }
}

// All of the staff work in one zoo, so this tests roles and strangers.
test "each route refuses those who may not use it" {
  set_time_limit(5m)
  access_test.run(with_server, set_up_enclosure, [:shared("/*")])
}

test "no sequence of requests breaks a rule" (seed: request_search.Seed) {
  request_search.run(with_server, seed, set_up_enclosure)
}
