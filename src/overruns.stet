// The list of overruns that no servicing has forgiven, which is `State.overruns`.
part of state

pub type FeederId = Text
pub type EnclosureId = Text
pub type IndexInDay = Int

// Where to find a listed meal. It's a tuple because only those can be looked up by their first
// parts, as a feeder's overruns are, in one enclosure or in all of them.
pub type OverrunKey = (FeederId, EnclosureId, Date, IndexInDay)

fn State.is_unforgiven_overrun(self, meal: Meal) -> Bool {
  // The rules share this function, so they'd miss any overrun that it did.
  claim if meal.source is :feeder(id)
      and @feeders.row(id) is some(feeder)
      and meal.servicings == some(feeder.servicings) {
    result == (2 * max(meal.feeder_grams else 0, meal.counted_grams()) > 3 * meal.ordered_grams)
  }

  meal.source is :feeder(id)
    and meal.is_overrun()
    and @feeders.get(id) is some(feeder)
    and not feeder.is_forgiven(meal)
}

// Saves a meal that there's news of, and puts it on the list or takes it off.
pub fn State.save_and_update_overruns(edit self, take found: FoundMeal) {
  meal = found.meal()
  if meal.source is :feeder(feeder_id) {
    key: OverrunKey = (feeder_id, found.enclosure_id, found.date, found.index)
    if @is_unforgiven_overrun(meal) { @overruns.put(key, ()) } else { @overruns.remove(key) }
  }

  @days.put((found.enclosure_id, found.date), found.day)
}

pub fn State.has_overrun(self, feeder_id: Str, enclosure_id: Str) -> Bool {
  claim every date: Date {
    every index: Int {
      if @overruns.row((feeder_id, enclosure_id, date, index)) is not none { result }
    }
  }

  @overruns.count_under((feeder_id, enclosure_id)) > 0
}

pub fn State.forget_overruns(edit self, feeder_id: Str) {
  _ = @overruns.remove_range(:under(feeder_id))
}

// Whether every unforgiven overrun is listed, but for any that was just as unlisted `before`.
pub spec fn State.loses_no_overrun(self, before: State) -> Bool {
  every key: (Text, Date) {
    every i, meal in @meals_at(key) {
      if meal.source is :feeder(id)
          and @is_unforgiven_overrun(meal)
          and @overruns.row((id, key.0, key.1, i)) is none {
        i < before.meals_at(key).size
          and before.meals_at(key)[i] == meal
          and before.overruns.row((id, key.0, key.1, i)) is none
      }
    }
  }
}
