// The record of what an enclosure was fed on one day, and how much of it counts as eaten.
import time { Date }
import server/store
import ./rations { Grams }

// A feeder's id, or a keeper's name.
pub type Source = feeder(Text) | keeper(Text)

// What a trusted scale saw leave the hopper, and how far out that may be.
pub data Weighing {
  grams: Grams,
  tolerance_grams: Grams,
  no_confirmation_since: Bool = false,  // No keeper has confirmed the meal since it was weighed.
}

pub Weighing is store.Row { no_confirmation_since as "is_new" }

fn Weighing.surely_fell(self) -> Int { @grams - @tolerance_grams }

pub data Meal {
  id: Text,
  source: Source,
  ordered_grams: Grams,  // 0 for food that a keeper gave without an order
  began: Moment,
  ends: Moment,  // the latest that the food may have been served
  feeder_grams: Grams? = none,
  keeper_grams: Grams? = none,
  weighing: Weighing? = none,
  servicings: Int? = none,  // how many its feeder had had when it was ordered
}

// An id begins with the meal's date, so that a report which comes days late can find its meal.
pub fn meal_id(date: Date, unique_part: Str) -> Text { "{date}_{unique_part}" }

pub fn date_of(id: Str) -> Date? { Date.parse(id.cut('_').0) }

pub fn Meal.is_keepers_order(self) -> Bool { @source is :keeper(_) and @ordered_grams > 0 }

pub fn Meal.is_reported(self) -> Bool { @feeder_grams is not none or @keeper_grams is not none }

// Whether the feeder's report and its scale differ by more than the tolerance.
pub fn Meal.is_at_odds(self) -> Bool {
  @feeder_grams is some(dispensed)
    and @weighing is some(weighed)
    and (dispensed - weighed.grams).abs() > weighed.tolerance_grams
}

// Whether the feeder has said nothing, and its scale has seen more than a keeper had confirmed.
pub fn Meal.outweighs_keeper(self) -> Bool {
  @feeder_grams is none
    and @keeper_grams is some(given)
    and @weighing is some(weighed)
    and weighed.no_confirmation_since
    and weighed.grams - given > weighed.tolerance_grams
}

pub fn Meal.is_disputed(self) -> Bool {
  (@is_at_odds() and @keeper_grams is none) or @outweighs_keeper()
}

// How much the animals may have had from this meal. It doesn't depend on the time, since waiting
// for a report tells us nothing about the food.
pub fn Meal.counted_grams(self) -> Grams {
  claim if not @is_reported() and @weighing is none { result == @ordered_grams }
  claim if @keeper_grams is some(grams) { result >= grams }
  claim if @is_reported() and not @is_at_odds() and not @outweighs_keeper() {
    result == max(@feeder_grams else 0, @keeper_grams else 0)
  }

  claim if @weighing is some(weighed) {
    (grams, tolerance) = (weighed.grams, weighed.tolerance_grams)
    match (@feeder_grams, @keeper_grams) {
      (none, none) => result
        == if grams > @ordered_grams + tolerance { grams } else { @ordered_grams }
      (none, some(given)) if weighed.no_confirmation_since and grams > given + tolerance =>
        result == grams
      (none, some(given)) => result == given
      (some(dispensed), given) if grams - tolerance <= dispensed <= grams + tolerance => {
        result == max(dispensed, given else 0)
      }
      (some(dispensed), none) => result == max(dispensed, grams)
      (some(dispensed), some(given)) => result == max(given, min(dispensed, grams - tolerance))
    }
  }

  // Only a keeper can free what the feeder said, or without that, what it was ordered to give.
  claim if @keeper_grams is none { result >= (@feeder_grams else @ordered_grams) }

  // The same goes for what the scale surely saw.
  claim if @keeper_grams is none and @weighing is some(weighed) {
    result >= weighed.grams - weighed.tolerance_grams
  }

  // Unless the feeder has reported, a keeper only frees that by confirming after the weighing.
  claim if @feeder_grams is none and @weighing is some(weighed) and weighed.no_confirmation_since {
    result >= weighed.grams - weighed.tolerance_grams
  }

  // Not even a keeper frees food that both the feeder and its scale vouch for.
  claim if @feeder_grams is some(dispensed) and @weighing is some(weighed) {
    result >= min(dispensed, weighed.grams - weighed.tolerance_grams)
  }

  // Each pair of arms is a row of README.md's table, with the scale's exception first.
  match (@feeder_grams, @keeper_grams, @weighing) {
    (none, none, some(weighed)) if weighed.surely_fell() > @ordered_grams => weighed.grams
    (none, none, _) => @ordered_grams

    (none, some(_), some(weighed)) if @outweighs_keeper() => weighed.grams
    (none, some(by_keeper), _) => by_keeper

    (some(by_feeder), none, some(weighed)) if @is_at_odds() => max(by_feeder, weighed.grams)
    (some(by_feeder), none, _) => by_feeder

    (some(by_feeder), some(by_keeper), some(weighed)) if @is_at_odds() => {
      max(by_keeper, min(by_feeder, weighed.surely_fell()))
    }
    (some(by_feeder), some(by_keeper), _) => max(by_feeder, by_keeper)
  }
}

// Reports may be repeated or arrive out of order, so the largest stands.
pub fn Meal.note_dispensed(edit self, grams: Grams) {
  if @feeder_grams is some(earlier) and earlier >= grams { return }
  @feeder_grams = grams
}

pub type Status = on_order | unconfirmed | disputed | confirmed

pub fn Meal.status(self, now: Moment) -> Status {
  claim if @feeder_grams is none and @keeper_grams is none { result is :on_order | :unconfirmed }

  if @is_disputed() { return :disputed }
  if @is_reported() { :confirmed } else if now < @ends { :on_order } else { :unconfirmed }
}

// Whether the meal's report is overdue, or says that less than half of it was served.
pub fn Meal.is_missed(self, now: Moment) -> Bool {
  @status(now) is :unconfirmed or 2 * @counted_grams() < @ordered_grams
}

// Whether a feeder's meal came to over one and a half times its order, by its report or its count.
pub fn Meal.is_overrun(self) -> Bool {
  most = 3 * @ordered_grams / 2
  @counted_grams() > most or (@feeder_grams is some(grams) and grams > most)
}

pub const max_meals = 200

pub data Day { meals: List<Meal> = [] } where meals.size <= max_meals

pub fn Day.is_full(self) -> Bool { @meals.size >= max_meals }

pub fn Day.counted_grams(self) -> Int { @meals.sum(meal => meal.counted_grams()) }
