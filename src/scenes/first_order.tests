// The start that most scenes about one meal share.
import server/scenarios { wait }
import ../samples { at }
import ./steps { TestFeeder, keeper, otters_with_feeder, set_clock, time_at }

// An order for 250 grams that the otters' feeder has just got.
pub data FirstOrder { otters: Text, pond: TestFeeder, meal: Text, finish_by: Moment }

// The feeder has 4000 grams on its scale.
pub fn first_order(is_trusted: Bool = true) -> FirstOrder {
  (otters, pond) = otters_with_feeder(is_trusted)
  take_first_order(otters, pond, 4000)
}

pub fn take_first_order(otters: Str, pond: TestFeeder, hopper_grams: Int) -> FirstOrder {
  set_clock(at("10:00"))
  reply = pond.poll(hopper_grams)
  expect reply.int_at("order.grams") == 250
  FirstOrder {
    otters,
    pond,
    meal: reply.text_at("order.meal"),
    finish_by: time_at(reply, "order.finish_by"),
  }
}

pub fn FirstOrder.report_in_a_minute(self, grams: Int, weight: Int) {
  wait(1m)
  expect @pond.report(@meal, grams, hopper_grams: weight).status() == 200
}

// The meal's status, weighed grams and counted grams.
pub fn FirstOrder.shown(self) -> (Text, Int?, Int) {
  day = keeper().get("{@otters}/days/2027-03-01")
  is_weighed = day.json_at("meals.0").contains("weighed_grams")
  weighed = if is_weighed { some(day.int_at("meals.0.weighed_grams")) } else { none }
  (day.text_at("meals.0.status"), weighed, day.int_at("meals.0.counted_grams"))
}

pub fn FirstOrder.condition(self) -> Text {
  listed = keeper().get("{@otters}/feeders")
  index = if listed.text_at("feeders.0.id") == @pond.id { 0 } else { 1 }
  listed.text_at("feeders.{index}.condition")
}
