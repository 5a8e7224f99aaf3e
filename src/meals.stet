// The record of what an enclosure was fed on one day, and how much of it counts as eaten.
import time { Date }
import ./rations { Grams }

// A feeder's id, or a keeper's name.
pub type Source = feeder(Text) | keeper(Text)

pub data Meal {
  id: Text,
  source: Source,
  ordered_grams: Grams,  // 0 for food that a keeper gave without an order
  began: Moment,
  ends: Moment,  // the latest that the food may have been served
  feeder_grams: Grams? = none,
  keeper_grams: Grams? = none,
}

// An id begins with the meal's date, so that a report which comes days late can find its meal.
pub fn meal_id(date: Date, unique_part: Str) -> Text { "{date}_{unique_part}" }

pub fn date_of(id: Str) -> Date? { Date.parse(id.cut('_').0) }

pub fn Meal.is_keepers_order(self) -> Bool { @source is :keeper(_) and @ordered_grams > 0 }

pub fn Meal.is_reported(self) -> Bool { @feeder_grams is not none or @keeper_grams is not none }

// How much the animals may have had from this meal. It doesn't depend on the time, since waiting
// for a report tells us nothing about the food.
pub fn Meal.counted_grams(self) -> Grams {
  claim if @feeder_grams is none and @keeper_grams is none { result == @ordered_grams }
  claim if @feeder_grams is some(grams) { result >= grams }
  claim if @keeper_grams is some(grams) { result >= grams }
  claim if @is_reported() {
    @feeder_grams == some(result) or @keeper_grams == some(result)
  }

  match (@feeder_grams, @keeper_grams) {
    (none, none) => @ordered_grams
    (some(grams), none) | (none, some(grams)) => grams
    (some(by_feeder), some(by_keeper)) => max(by_feeder, by_keeper)
  }
}

// Reports may be repeated or arrive out of order, so the largest stands.
pub fn Meal.note_dispensed(edit self, grams: Grams) {
  if @feeder_grams is some(earlier) and earlier >= grams { return }
  @feeder_grams = grams
}

pub type Status = on_order | unconfirmed | confirmed

pub fn Meal.status(self, now: Moment) -> Status {
  if @is_reported() { :confirmed } else if now < @ends { :on_order } else { :unconfirmed }
}

// Whether the meal's report is overdue, or says that less than half of it was served.
pub fn Meal.is_missed(self, now: Moment) -> Bool {
  @status(now) is :unconfirmed or 2 * @counted_grams() < @ordered_grams
}

// Whether the feeder says that it dispensed over one and a half times its order.
pub fn Meal.is_overrun(self) -> Bool {
  @feeder_grams is some(grams) and 2 * grams > 3 * @ordered_grams
}

pub const max_meals = 200

pub data Day { meals: List<Meal> = [] } where meals.size <= max_meals

pub fn Day.is_full(self) -> Bool { @meals.size >= max_meals }

pub fn Day.counted_grams(self) -> Int { @meals.sum(meal => meal.counted_grams()) }
