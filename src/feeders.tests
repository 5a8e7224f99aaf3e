import ./samples { at, loaded_feeder }

test "a feeder is silent after five minutes, or if it has never checked in" {
  feeder = loaded_feeder(500, at("09:00"))
  expect feeder.condition(at("09:05")) == :working
  expect feeder.condition(at("09:05:01")) == :silent
  expect feeder.condition(at("08:00")) == :silent
  expect Feeder { ..feeder, reading: none }.condition(at("09:00")) == :silent
}

test "a feeder with a jam or an empty hopper isn't working" {
  jam = Reading { at: at("09:00"), hopper_grams: 500, jammed: true }
  expect Feeder { ..loaded_feeder(500, jam.at), reading: jam }.condition(jam.at) == :jammed
  expect loaded_feeder(0, jam.at).condition(jam.at) == :empty
}
