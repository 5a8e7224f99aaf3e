// An automatic feeder, and whether it can be trusted with a meal.
import json { Json }
import ./rations { Grams, PositiveGrams }

// What a feeder said when it checked in.
pub data Reading is Json { at: Moment, hopper_grams: Grams, jammed: Bool }

pub data Feeder {
  enclosure_id: Text,
  location: Text,
  capacity_grams: PositiveGrams,
  key_hash: Text,
  reading: Reading? = none,
}

// Feeders check in every minute, so this is several missed in a row.
const longest_silence = 5m

pub type Condition = working | silent | jammed | empty

pub fn Feeder.condition(self, now: Moment) -> Condition {
  reading = @reading else return :silent

  // A reading from the future means that the clock was set back, so its age is unknown.
  if (now - reading.at).abs() > longest_silence { return :silent }
  if reading.jammed { return :jammed }
  if reading.hopper_grams == 0 { return :empty }
  :working
}

// The food that a plan can count on.
pub fn Feeder.usable_grams(self, now: Moment) -> Grams {
  if @reading is some(reading) and @condition(now) is :working { reading.hopper_grams } else { 0 }
}
