// An automatic feeder, and whether it can be trusted with a meal.
import json { Json }
import ./meals { Day, Meal, Weighing }
import ./older_data
import ./rations { Grams, PositiveGrams }

// What a feeder said when it checked in.
pub data Reading is Json { at: Moment, hopper_grams: Grams, jammed: Bool }

// What the hopper held at the check-in that got a meal's order, and the tolerance then.
pub data StartingWeight {
  meal: Text,
  hopper_grams: Grams,
  tolerance_grams: Grams,
  moved_from: Text? = none,  // the meal's enclosure, if the feeder has been moved since the order
}

// Returns none if the hopper has been refilled.
pub fn StartingWeight.weigh(self, held_now: Grams) -> Weighing? {
  if held_now - @hopper_grams > @tolerance_grams { return none }
  Weighing {
    grams: max(@hopper_grams - held_now, 0),
    tolerance_grams: @tolerance_grams,
    no_confirmation_since: true,
  }
}

// When a feeder last left an enclosure.
pub data Departure { enclosure_id: Text, at: Moment }

pub data Feeder {
  enclosure_id: Text,
  location: Text,
  capacity_grams: PositiveGrams,
  key_hash: Text,
  reading: Reading? = none,
  servicings: Int = 0,  // counted and not timed, since the clock may be set back
  serviced_at: Moment? = none,  // only in data from before servicings were counted
  tolerance_grams: Grams? = none,  // how far out its scale may be, if a keeper trusts it
  starting_weight: StartingWeight? = none,  // of its last meal, while that's still to be weighed
  departures: List<Departure> = [],  // one for each other enclosure where it has stood
}

// Every enclosure whose record may have this feeder's meals.
pub fn Feeder.enclosure_ids(self) -> List<Text> {
  claim every id: Text {
    result.has(id) == (id == @enclosure_id or any left in @departures { left.enclosure_id == id })
  }

  [@enclosure_id] + @departures.map(it => it.enclosure_id)
}

// Notes what the hopper holds as it gets an order, if its scale is trusted.
pub fn Feeder.take_starting_weight(edit self, meal: Str, hopper_grams: Grams) {
  @starting_weight = @tolerance_grams.map(tolerance_grams => {
    StartingWeight { meal, hopper_grams, tolerance_grams }
  })
}

// The enclosure whose record has the meal that's still to be weighed.
pub fn Feeder.weighs_for(self) -> Text { @starting_weight?.moved_from else @enclosure_id }

// Its meals stay behind, so it remembers where to report and weigh them.
pub fn Feeder.move_to(edit self, enclosure_id: Str, location: Str, now: Moment) {
  @location = location
  if enclosure_id == @enclosure_id { return }

  left = replace(edit @enclosure_id, enclosure_id)
  if edit @starting_weight is some(start) { start.moved_from = start.moved_from else left }
  @departures.retain(it => it.enclosure_id != enclosure_id)
  @departures.push(Departure { enclosure_id: left, at: now })
}

// The keeper may have added food or taken some out, so a meal that's under way can't be weighed.
pub fn Feeder.mark_serviced(edit self) {
  @servicings += 1
  @starting_weight = none
}

// Whether the feeder has been serviced since it was ordered this meal.
pub fn Feeder.is_forgiven(self, meal: Meal) -> Bool {
  count = meal.servicings else return older_data.is_forgiven(self, meal)
  count < @servicings
}

// Feeders check in every minute, so this is several missed in a row.
const longest_silence = 5m

// A feeder that loses its orders would otherwise use up the ration while the animals get nothing.
const max_misses = 2

pub type Condition = working | silent | jammed | empty | unreliable

// Goes by the feeder's meals in this enclosure since a keeper last serviced it. One overrun is
// enough, on any day, since it has either overfed the animals, or used up their ration with a false
// report. So is one of today's meals at odds, since the feeder's count and its scale can't both be
// right.
fn Feeder.is_unreliable(self, id: Str, today: Day, now: Moment, has_listed_overrun: Bool) -> Bool {
  recent = today.meals.filter(meal => meal.source == :feeder(id) and not @is_forgiven(meal))
  has_listed_overrun
    or recent.any(meal => meal.is_at_odds())
    or recent.count(meal => meal.is_missed(now)) >= max_misses
    or older_data.has_overrun(recent)
}

// `has_listed_overrun` is what `State.has_overrun` says of this feeder and its enclosure.
pub fn Feeder.condition(
  self,
  id: Str,
  today: Day,
  now: Moment,
  has_listed_overrun: Bool,
) -> Condition {
  // A working feeder has overfed nobody since it was serviced, by its own word or by the record's.
  claim if result is :working {
    not has_listed_overrun and every meal in today.meals {
      if meal.source == :feeder(id) and not @is_forgiven(meal) {
        2 * max(meal.feeder_grams else 0, meal.counted_grams()) <= 3 * meal.ordered_grams
      }
    }
  }

  reading = @reading else return :silent

  // A reading from the future means that the clock was set back, so its age is unknown.
  if (now - reading.at).abs() > longest_silence { return :silent }
  if reading.jammed { return :jammed }
  if @is_unreliable(id, today, now, has_listed_overrun) { return :unreliable }
  if reading.hopper_grams == 0 { return :empty }
  :working
}

// A feeder, and how it's doing at one moment.
pub data Assessed {
  id: Text,
  feeder: Feeder,
  condition: Condition,
  // If it's working, its meals for the enclosures that it has left since its last check-in.
  meals_elsewhere: List<Meal> = [],
}

// What this feeder has been ordered to give since then, and hasn't reported.
fn Assessed.grams_on_their_way(self, since: Moment, meals: [Meal]) -> Int {
  ordered = meals.filter(meal => {
    meal.began >= since and meal.feeder_grams is none and meal.source == :feeder(@id)
  })

  ordered.sum(meal => meal.counted_grams())
}

// The food that a plan can count on. A hopper is weighed before it gets its order, so the weight
// still includes that meal until the next check-in, even if the feeder is moved meanwhile.
pub fn Assessed.usable_grams(self, today: Day) -> Grams {
  claim if @condition is not :working { result == 0 }
  claim result <= (@feeder.reading?.hopper_grams else 0)

  if @condition is not :working { return 0 }
  reading = @feeder.reading else return 0
  on_its_way =
    @grams_on_their_way(reading.at, today.meals) + @grams_on_their_way(reading.at, @meals_elsewhere)
  max(reading.hopper_grams - on_its_way, 0)
}
