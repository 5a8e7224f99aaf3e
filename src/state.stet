// The stored data, and how it's looked up. The rules that every change has to follow are in rules/.
import error
import time { Date }
import unicode
import server/saved_state { Tx }
import server/store
import ./access
import ./calendar
import ./feeders { Feeder }
import ./limits { has_rested }
import ./meals { Day, Meal, Weighing }
import ./names { Name, plain_name }
import ./planner
import ./rations { GapMinutes, Ration }

part overruns, rules/enclosures, rules/roles, rules/orders, rules/reports, rules/overruns

// `seed` is random, so that each enclosure's meals vary in their own way.
pub data Enclosure { name: Name, ration: Ration, seed: u32 }

// Enclosures are listed by `name`. `plain_name` isn't unique, since older data may have twins.
pub data EnclosureIndexes { name: store.Index<Text>, plain_name: store.Index<Text> }

pub EnclosureIndexes is store.Indexes<Text, Enclosure> {
  fn add_keys(edit self, _id: Text, enclosure: Enclosure) {
    @name.add_unique(unicode.name_key(enclosure.name))
    @plain_name.add(plain_name(enclosure.name))
  }
}

pub data FeederIndexes { enclosure: store.Index<Text>, key_hash: store.Index<Text> }

pub FeederIndexes is store.Indexes<Text, Feeder> {
  fn add_keys(edit self, _id: Text, feeder: Feeder) {
    @enclosure.add(feeder.enclosure_id)
    @key_hash.add_unique(feeder.key_hash)
  }
}

pub const max_enclosures = 1000
pub const max_feeders = 20  // in one enclosure

pub type State {
  pub enclosures: store.Table<Text, Enclosure, store.InMemory, EnclosureIndexes> = store.Table(),
  pub feeders: store.Table<Text, Feeder, store.InMemory, FeederIndexes> = store.Table(),
  // By enclosure and local date. It's on disk because it's kept for good.
  pub days: store.Table<(Text, Date), Day, store.OnDisk> = store.Table(),
  // The overruns that no servicing has forgiven, so that no past day has to be searched for them.
  pub overruns: store.Table<OverrunKey, ()> = store.Table(),
}

pub State is store.Tables

pub const database = saved_state.Database<State>.new()

// An enclosure that was entered twice would get two rations.
pub fn State.is_shared_name(self, name: Str) -> Bool {
  @enclosures.count_by(it => it.plain_name, plain_name(name)) > 1
}

pub fn State.day(self, enclosure_id: Str, date: Date) -> Day {
  @days.get((enclosure_id, date)) else Day {}
}

// A meal in a copy of its day. A change to it counts once it's passed to
// `save_and_update_overruns`.
pub data FoundMeal { enclosure_id: Text, date: Date, day: Day, index: Size }

pub fn FoundMeal.meal(self) -> edit Meal { @day.meals[@index] }

// Returns none if the enclosure has no meal with that id.
pub fn State.find_meal(self, enclosure_id: Str, meal_id: Str) -> FoundMeal? {
  date = try meals.date_of(meal_id)
  day = @day(enclosure_id, date)
  index = try day.meals.find_where(meal => meal.id == meal_id)
  FoundMeal { enclosure_id, date, day, index }
}

// The meals on record for an enclosure and a date.
pub spec fn State.meals_at(self, key: (Text, Date)) -> [Meal] {
  if @days.row(key) is some(day) { day.meals } else { [] }
}

// Whether the only change to the meals since `before` is that this one ends the day at `key`.
pub spec fn State.has_added(self, before: State, key: (Text, Date), meal: Meal) -> Bool {
  @meals_at(key) == before.meals_at(key) + [meal] and @days.differs_only_at(before.days, key)
}

// Whether the gap has passed since every meal of this day and those either side, but for its last.
pub spec fn State.rested_before_last_meal(self, id: Str, date: Date, now: Moment) -> Bool {
  enclosure = @enclosures.row(id) else return false
  yesterday = date.plus_days(-1) else return false
  tomorrow = date.plus_days(1) else return false
  (today, gap) = (@meals_at((id, date)), 1m * enclosure.ration.min_gap_minutes)
  today.size > 0
    and has_rested(today[..today.size - 1], gap, now)
    and has_rested(@meals_at((id, yesterday)), gap, now)
    and has_rested(@meals_at((id, tomorrow)), gap, now)
}

pub fn State.feeders_in(self, enclosure_id: Str) -> List<(Text, Feeder)> {
  @feeders.all_with_key(it => it.enclosure, enclosure_id).to_list()
}

// A feeder's meals of this day and those either side, for the enclosures that it has left since
// then.
pub fn State.meals_elsewhere(
  self,
  id: Str,
  feeder: Feeder,
  since: Moment,
  date: Date,
) -> List<Meal> {
  var found = List<Meal>()
  for departure in feeder.departures {
    if departure.at < since { continue }
    for days in -1..=1 {
      day = @day(departure.enclosure_id, calendar.days_from(date, days))
      found += day.meals.filter(meal => meal.source == :feeder(id))
    }
  }

  found
}

pub State is saved_state.Stored {
  // A feeder may be removed while its check-in is on the way.
  fn check_caller(self, user: saved_state.AppUser, _now: Moment) {
    if user.key_hash is not none and not @feeders.has(user.id) {
      fail error.new(401, code: "key_revoked")
    }
  }

  // Each of these is in rules/, and says there which rule of NOTES.md it keeps.
  fn rules(before: State, after: State, edit tx: Tx) {
    // A new table won't compile until it's listed here.
    State { enclosures: _, feeders: _, days: _, overruns: _ } = after

    // Each route has to prove the `proved require` lines of the functions below. Stet only passes
    // them on from here if this function has such a line of its own.
    proved require true

    // rules/roles.stet
    only_nutritionists_set_rations(before, after, edit tx)
    feeders_change_only_their_readings(before, after, edit tx)
    reports_suit_roles(before, after, edit tx)

    // rules/orders.stet
    orders_fit_limits(before, after, edit tx)
    orders_start_open(before, after, edit tx)
    orders_keep_gaps(before, after, edit tx)
    orders_are_local(before, after, edit tx)

    // rules/reports.stet
    meals_change_by_fair_reports(before, after, edit tx)
    weights_count(before, after, edit tx)

    // rules/overruns.stet
    orders_start_unforgiven(before, after, edit tx)
    overruns_are_listed(before, after, edit tx)
    overruns_stay_listed(before, after, edit tx)
    overruns_stop_orders(before, after, edit tx)

    // rules/enclosures.stet
    names_differ(before, after, edit tx)
    enclosures_have_room(before, after, edit tx)
    zoo_has_room(after, edit tx)
  }
}
