// Values that several test files use.
import time { TimeOfDay }
import zone
import ./calendar
import ./feeders { Feeder, Reading }
import ./limits { Situation }
import ./meals { Day, Meal, Weighing, meal_id }
import ./rations { Grams, Ration }

pub fn clock(text: Str) -> TimeOfDay { TimeOfDay.parse(text) else panic("not a time of day") }

pub fn usual_ration() -> Ration {
  Ration {
    daily_grams: 1000,
    max_meal_grams: 400,
    meals_per_day: 4,
    min_gap_minutes: 60,
    opens: clock("08:00"),
    closes: clock("18:00"),
  }
}

pub fn lions_ration() -> Ration {
  Ration {
    ..usual_ration(),
    daily_grams: 5000,
    max_meal_grams: 5000,
    meals_per_day: 1,
    min_gap_minutes: 720,
  }
}

pub fn bears_ration() -> Ration {
  Ration {
    ..usual_ration(),
    daily_grams: 6000,
    max_meal_grams: 3000,
    meals_per_day: 2,
    min_gap_minutes: 420,
    opens: clock("06:00"),
  }
}

// The day on which every scene starts, just after 09:00 UTC.
pub fn monday() -> time.Date { time.Date { year: 2027, month: 3, day: 1 } }

pub fn at(text: Str) -> Moment { monday().at(clock(text)) }

pub fn ordered_meal(feeder_id: Str, began: Str, grams: Grams) -> Meal {
  Meal {
    id: meal_id(monday(), began),
    source: :feeder(feeder_id),
    ordered_grams: grams,
    began: at(began),
    ends: at(began) + 2m,
    servicings: 0,
  }
}

pub fn kims_order(began: Str = "09:00") -> Meal {
  Meal { ..ordered_meal("", began, 400), source: :keeper("kim"), ends: at(began) + 15m }
}

// An order for 250 grams at 09:00, on a scale with a tolerance of 20.
pub fn weighed_meal(by_feeder: Grams?, by_scale: Grams) -> Meal {
  Meal {
    ..ordered_meal("pond", "09:00", 250),
    feeder_grams: by_feeder,
    weighing: Weighing { grams: by_scale, tolerance_grams: 20 },
  }
}

pub fn loaded_feeder(hopper_grams: Grams, checked_in: Moment) -> Feeder {
  Feeder {
    enclosure_id: "otters",
    location: "pond",
    capacity_grams: 5000,
    key_hash: "",
    reading: Reading { at: checked_in, hopper_grams, jammed: false },
  }
}

pub fn usual_situation(now: Str, meals: [Meal]) -> Situation {
  Situation {
    now: at(now),
    ration: usual_ration(),
    hours: calendar.hours_on(zone.Zone.new_utc(), monday(), usual_ration()),
    today: Day { meals: copy meals },
  }
}
