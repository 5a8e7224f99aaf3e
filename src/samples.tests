// Values that several test files use.
import time { TimeOfDay }
import ./rations { Ration }

pub fn clock(text: Str) -> TimeOfDay { TimeOfDay.parse(text) else panic("not a time of day") }

pub fn usual_ration() -> Ration {
  Ration {
    daily_grams: 1000,
    max_meal_grams: 400,
    meals_per_day: 4,
    min_gap_minutes: 60,
    opens: clock("08:00"),
    closes: clock("18:00"),
  }
}
