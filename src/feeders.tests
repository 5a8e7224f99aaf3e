import ./meals { Meal }
import ./samples { at, loaded_feeder, ordered_meal, weighed_meal }

// The condition of a feeder that has no overrun on the list.
fn Feeder.condition_unlisted(self, id: Str, today: Day, now: Moment) -> Condition {
  @condition(id, today, now, has_listed_overrun: false)
}

test "a feeder is silent after five minutes, or if it has never checked in" {
  feeder = loaded_feeder(500, at("09:00"))
  expect feeder.condition_unlisted("pond", Day {}, at("09:05")) == :working
  expect feeder.condition_unlisted("pond", Day {}, at("09:05:01")) == :silent
  expect feeder.condition_unlisted("pond", Day {}, at("08:00")) == :silent
  expect Feeder { ..feeder, reading: none }.condition_unlisted("pond", Day {}, at("09:00"))
    == :silent
}

test "a feeder with a jam or an empty hopper isn't working" {
  jam = Reading { at: at("09:00"), hopper_grams: 500, jammed: true }
  expect Feeder { ..loaded_feeder(500, jam.at), reading: jam }.condition_unlisted(
    "pond",
    Day {},
    jam.at,
  ) == :jammed
  expect loaded_feeder(0, jam.at).condition_unlisted("pond", Day {}, jam.at) == :empty
}

test "two meals that are unconfirmed or under half their size make a feeder unreliable" {
  (grams, expected) = each((124, Condition.unreliable), (125, Condition.working))
  short = Meal { ..ordered_meal("pond", "09:00", 250), feeder_grams: grams }
  today = Day { meals: [short, ordered_meal("pond", "11:00", 250)] }
  feeder = loaded_feeder(500, at("11:01"))
  expect feeder.condition_unlisted("pond", today, at("11:01")) == :working
  expect feeder.condition_unlisted("pond", today, at("11:02")) == expected
  expect feeder.condition_unlisted("log", today, at("11:02")) == :working
}

test "a listed overrun makes a feeder unreliable, whatever today's meals were" {
  feeder = loaded_feeder(500, at("09:00"))
  expect feeder.condition("pond", Day {}, at("09:00"), has_listed_overrun: true) == :unreliable
}

test "one meal of over one and a half times its order makes a feeder unreliable" {
  (grams, expected) = each((376, Condition.unreliable), (375, Condition.working))
  today = Day { meals: [Meal { ..ordered_meal("pond", "09:00", 250), feeder_grams: grams }] }
  expect loaded_feeder(500, at("09:01")).condition_unlisted("pond", today, at("09:01")) == expected
}

test "one meal at odds makes its own feeder unreliable, even once a keeper has settled it" {
  (by_scale, expected) = each((229, Condition.unreliable), (230, Condition.working))
  today = Day {
    meals: [Meal { ..weighed_meal(250, by_scale), keeper_grams: each(none, some(250)) }],
  }

  feeder = loaded_feeder(500, at("09:01"))
  expect feeder.condition_unlisted("pond", today, at("09:01")) == expected
  expect feeder.condition_unlisted("log", today, at("09:01")) == :working
}

test "a servicing that was saved with a time forgives only the meals that were saved before counts" {
  feeder = Feeder { ..loaded_feeder(500, at("09:00")), serviced_at: at("10:00") }
  (began, was_forgiven) = each(("09:59", true), ("10:00", false))
  counted = ordered_meal("pond", began, 250)
  uncounted = Meal { ..counted, servicings: none }
  expect feeder.is_forgiven(uncounted) == was_forgiven and not feeder.is_forgiven(counted)
  expect Feeder { ..feeder, servicings: 1 }.is_forgiven(uncounted)
}
