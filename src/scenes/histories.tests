// Draws histories of one feeder, and checks its condition against a slow model after each event.
import json
import server/scenarios { move_clock }
import ../main { with_server }
import ../rations { Ration }
import ../samples { usual_ration }
import ../views { DayView, MealView }
import ./steps {
  TestFeeder, add_enclosure, confirm, has_order, keeper, move_feeder, otters_with_feeder, service,
}

with scenarios

// Amounts on either side of an overrun, for an order of 250 grams.
table Portion | grams: Int {
  nothing     | 0
  usual       | 250
  most        | 375
  too_much    | 376
}

table ClockShift | by: Duration {
  steady         | 0s
  back           | -10m
  ahead          | 45m
  day_back       | -24h
  day_ahead      | 24h
  week_ahead     | 168h
}

// A meal is named by how many orders back it was.
type Event =
  | serve(Portion)
  | drop_unreported(Portion)
  | report_late(u8, Portion)
  | confirm(u8, Portion)
  | service(ClockShift)  // The clock is out by this much meanwhile.
  | shift_clock(ClockShift)
  | move

// A short history seldom has both a fault and the events that might lose it.
type Events = List<Event> where 20 <= it.size <= 40

data PastOrder { enclosure: Text, meal: Text }

fn PastOrder.shown(self) -> MealView {
  day = json.decode<DayView>(keeper().get("{@enclosure}/days/{@meal.cut('_').0}").body)
  day.meals.first_where(meal => meal.id == @meal) else panic("a meal stays on record")
}

// What has happened to one feeder, in the order that it happened, whatever the clock showed.
data History {
  here: Text,
  next_door: Text,
  pond: TestFeeder,
  held: Int = 1_000_000,
  orders: List<PastOrder> = [],
  forgiven: Int = 0,  // how many of those came before the last servicing
}

fn History.new(is_trusted: Bool) -> History {
  often = Ration {
    ..usual_ration(),
    daily_grams: 12_000,
    max_meal_grams: 250,
    meals_per_day: 48,
    min_gap_minutes: 5,
  }

  (here, pond) = otters_with_feeder(is_trusted, often)
  History { here, next_door: add_enclosure("Meerkats", often), pond }
}

// Works out NOTES.md's rule the slow way, from every meal since the last servicing.
fn History.is_unreliable(self) -> Bool {
  meals = @orders[@forgiven..].filter(it => it.enclosure == @here).map(it => it.shown())
  date = keeper().get(@here).text_at("today.date")
  todays = meals.filter(it => it.id.starts_with(date))
  meals.any(it => 2 * max(it.feeder_grams else 0, it.counted_grams) > 3 * it.ordered_grams)
    or todays.count(it => it.status is :unconfirmed or 2 * it.counted_grams < it.ordered_grams) >= 2
    or todays.any(it => {
      it.feeder_grams is some(said) and it.weighed_grams is some(fell) and (said - fell).abs() > 20
    })
}

// Returns the meal, if this answer to a check-in has an order.
fn History.hear(edit self, reply: scenarios.Reply) -> Text? {
  if not has_order(reply) { return none }
  expect not @is_unreliable()
  @orders.push(PastOrder { enclosure: @here, meal: reply.text_at("order.meal") })
  reply.text_at("order.meal")
}

// Checks in after a while, and drops this much if it gets an order.
fn History.serve(edit self, after: Duration, grams: Int, is_reported: Bool = true) {
  move_clock(after)
  meal = @hear(@pond.poll(@held)) else return
  @held -= grams
  if is_reported { @report(meal, grams) }
}

fn History.report(edit self, meal: Str, grams: Int) {
  _ = @hear(@pond.report(meal, grams, hopper_grams: @held))
}

fn History.order(self, back: Int) -> PastOrder? {
  if @orders.is_empty() { none } else { @orders[@orders.size - 1 - back % @orders.size] }
}

fn History.play(edit self, event: Event) {
  match event {
    :serve(portion) => @serve(30m, portion.grams)
    :drop_unreported(portion) => @serve(30m, portion.grams, is_reported: false)
    :report_late(back, portion) => @report(@order(back)?.meal else return, portion.grams)
    :confirm(back, portion) => {
      order = @order(back) else return
      _ = confirm(order.enclosure, order.meal, portion.grams)
    }
    :service(shift) => {
      move_clock(shift.by)
      _ = service(@pond)
      move_clock(-shift.by)
      @forgiven = @orders.size
    }
    :shift_clock(shift) => move_clock(shift.by)
    :move => {
      swap(edit @here, edit @next_door)
      _ = move_feeder(@pond, @here)
    }
  }
}

test "whatever happens to a feeder and the clock, it's out of use just when its meals say so" (
  events: Events,
  is_trusted: Bool,
) {
  set_time_limit(5m)
  with_server(() => {
    var history = History(is_trusted)
    for event in events {
      history.play(event)
      history.serve(2m, 250)
      expected = if history.is_unreliable() { "unreliable" } else { "working" }
      expect keeper().get("{history.here}/feeders").text_at("feeders.0.condition") == expected
    }
  })
}
