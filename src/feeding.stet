// Turns the stored data into decisions, and saves the orders and reports that follow.
import time { Date }
import zone { Zone }
import ./calendar
import ./feeders { Assessed }
import ./hand_meals
import ./limits { Situation }
import ./meals { Meal, Source }
import ./planner { Station }
import ./rations { Grams, PositiveGrams }
import ./state { State }

// All that's needed to decide about one enclosure at one moment.
pub data Survey {
  enclosure_id: Text,
  name: Text,
  date: Date,
  situation: Situation,
  feeders: List<Assessed>,
  seed: Int,
}

pub fn Survey.stations(self) -> List<Station> {
  @feeders.map(it => Station { feeder_id: it.id, usable_grams: it.usable_grams(@situation.today) })
}

// Whether the survey has the ration, and the meals of its day and those either side, as they're
// stored.
pub spec fn Survey.is_current(self, state: State) -> Bool {
  state.enclosures.row(@enclosure_id)?.ration == some(@situation.ration)
    and @situation.today.meals == state.meals_at((@enclosure_id, @date))
    and @date.plus_days(-1) is some(yesterday)
    and @date.plus_days(1) is some(tomorrow)
    and @situation.nearby_meals
      == state.meals_at((@enclosure_id, yesterday)) + state.meals_at((@enclosure_id, tomorrow))
}

// Returns none if there's no such enclosure.
pub fn survey(state: State, enclosure_id: Str, now: Moment, local: Zone) -> Survey? {
  claim (result is none) == (state.enclosures.row(enclosure_id) is none)
  claim if result is some(found) {
    found.is_current(state)
      and found.enclosure_id == enclosure_id
      and found.date == calendar.date_at(local, now)
      and found.situation.now == now
      and found.situation.hours.closes <= found.situation.hours.day_ends
      and found.situation.hours.day_ends == calendar.next_midnight(local, found.date)
  }

  claim if result is some(found) {
    every assessed in found.feeders {
      if assessed.condition is :working { not state.has_overrun(assessed.id, enclosure_id) }
    }
  }

  enclosure = try state.enclosures.get(enclosure_id)
  date = calendar.date_at(local, now)

  // Tomorrow only has meals if the clock was set back.
  nearby_meals = state.day(enclosure_id, calendar.days_from(date, -1)).meals
    + state.day(enclosure_id, calendar.days_from(date, 1)).meals

  situation = Situation {
    now,
    ration: enclosure.ration,
    hours: calendar.hours_on(local, date, enclosure.ration),
    today: state.day(enclosure_id, date),
    nearby_meals,
  }

  feeders = state.feeders_in(enclosure_id).map(((id, feeder)) => {
    condition = feeder.condition(id, situation.today, now, state.has_overrun(id, enclosure_id))
    meals_elsewhere = if condition is :working and feeder.reading is some(reading) {
      state.meals_elsewhere(id, feeder, reading.at, date)
    } else {
      []
    }

    Assessed { id, feeder, condition, meals_elsewhere }
  })

  seed = enclosure.seed + date.day_number()
  Survey { enclosure_id, name: enclosure.name, date, situation, feeders, seed }
}

// Every order is saved here, and counts against the ration from then on.
fn save_order(
  edit state: State,
  found: Survey,
  source: Source,
  grams: PositiveGrams,
  life: Duration,
  unique_part: Str,
) -> Meal {
  proved require found.is_current(state)
  proved require found.situation.is_safe(grams)
    or (source is :keeper(_) and found.situation.is_safe_top_up(grams))
  proved require found.situation.ration.is_worth_a_gap(grams)
  claim state.has_added(old state, (found.enclosure_id, found.date), result)
  claim if found.situation.is_safe(grams) {
    state.rested_before_last_meal(found.enclosure_id, found.date, found.situation.now)
  }

  claim result.ordered_grams == grams and result.source == source and not result.is_reported()
  claim result.weighing is none
  claim result.began == found.situation.now and result.ends == result.began + life

  servicings = if source is :feeder(id) { state.feeders.get(id)?.servicings } else { none }
  meal = Meal {
    id: meals.meal_id(found.date, unique_part),
    source,
    ordered_grams: grams,
    began: found.situation.now,
    ends: found.situation.now + life,
    servicings,
  }

  var day = found.situation.today
  day.meals.push(meal)
  state.days.put((found.enclosure_id, found.date), day)
  meal
}

// Saves an order, if a meal is due from this feeder. This is the only time that the order is
// returned: if it's lost on the way, it stays unconfirmed.
pub fn order_from_feeder(
  edit state: State,
  found: Survey,
  feeder_id: Str,
  unique_part: Str,
) -> Meal? {
  proved require found.is_current(state)
  claim if result is some(meal) {
    state.has_added(old state, (found.enclosure_id, found.date), meal)
      and found.situation.is_safe(meal.ordered_grams)
      and state.rested_before_last_meal(found.enclosure_id, found.date, found.situation.now)
      and not meal.is_reported()
      and meal.weighing is none
      and meal.source == :feeder(feeder_id)
      and meal.began == found.situation.now
      and meal.ends == meal.began + planner.order_life
      and meal.ends <= found.situation.hours.closes
  } else {
    identical(state, old state)
  }

  claim if result is not none {
    any assessed in found.feeders { assessed.id == feeder_id and assessed.condition is :working }
  }

  grams = try planner.order_for(feeder_id, found.situation, found.stations(), found.seed)
  save_order(edit state, found, :feeder(feeder_id), grams, planner.order_life, unique_part)
}

pub fn order_from_keeper(edit state: State, found: Survey, keeper: Str, unique_part: Str) -> Meal {
  proved require found.is_current(state)

  grams = hand_meals.order(found.situation)
  save_order(edit state, found, :keeper(keeper), grams, hand_meals.order_life, unique_part)
}

// Returns false if this feeder was never given such a meal.
pub fn record_dispensed(
  edit state: State,
  enclosure_id: Str,
  feeder_id: Str,
  meal_id: Str,
  grams: Grams,
) -> Bool {
  var found = state.find_meal(enclosure_id, meal_id) else return false
  if found.meal().source != :feeder(feeder_id) { return false }
  found.meal().note_dispensed(grams)
  state.save_and_update_overruns(found)
  true
}
