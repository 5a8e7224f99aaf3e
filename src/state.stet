// The stored data, and the rules that every change to it has to follow.
import error
import time { Date }
import unicode
import server/saved_state { Tx }
import server/store
import ./access
import ./calendar
import ./feeders { Feeder }
import ./limits { has_rested }
import ./meals { Day, Meal, Weighing }
import ./names { Name, plain_name }
import ./planner
import ./rations { GapMinutes, Ration }

part overruns, rules/enclosures, rules/roles, rules/orders

// `seed` is random, so that each enclosure's meals vary in their own way.
pub data Enclosure { name: Name, ration: Ration, seed: u32 }

// Enclosures are listed by `name`. `plain_name` isn't unique, since older data may have twins.
pub data EnclosureIndexes { name: store.Index<Text>, plain_name: store.Index<Text> }

pub EnclosureIndexes is store.Indexes<Text, Enclosure> {
  fn add_keys(edit self, _id: Text, enclosure: Enclosure) {
    @name.add_unique(unicode.name_key(enclosure.name))
    @plain_name.add(plain_name(enclosure.name))
  }
}

pub data FeederIndexes { enclosure: store.Index<Text>, key_hash: store.Index<Text> }

pub FeederIndexes is store.Indexes<Text, Feeder> {
  fn add_keys(edit self, _id: Text, feeder: Feeder) {
    @enclosure.add(feeder.enclosure_id)
    @key_hash.add_unique(feeder.key_hash)
  }
}

pub const max_enclosures = 1000
pub const max_feeders = 20  // in one enclosure

pub type State {
  pub enclosures: store.Table<Text, Enclosure, store.InMemory, EnclosureIndexes> = store.Table(),
  pub feeders: store.Table<Text, Feeder, store.InMemory, FeederIndexes> = store.Table(),
  // By enclosure and local date. It's on disk because it's kept for good.
  pub days: store.Table<(Text, Date), Day, store.OnDisk> = store.Table(),
  // The overruns that no servicing has forgiven, so that no past day has to be searched for them.
  pub overruns: store.Table<OverrunKey, ()> = store.Table(),
}

pub State is store.Tables

pub const database = saved_state.Database<State>.new()

// An enclosure that was entered twice would get two rations.
pub fn State.is_shared_name(self, name: Str) -> Bool {
  @enclosures.count_by(it => it.plain_name, plain_name(name)) > 1
}

pub fn State.day(self, enclosure_id: Str, date: Date) -> Day {
  @days.get((enclosure_id, date)) else Day {}
}

// A meal in a copy of its day. A change to it counts once it's passed to
// `save_and_update_overruns`.
pub data FoundMeal { enclosure_id: Text, date: Date, day: Day, index: Size }

pub fn FoundMeal.meal(self) -> edit Meal { @day.meals[@index] }

// Returns none if the enclosure has no meal with that id.
pub fn State.find_meal(self, enclosure_id: Str, meal_id: Str) -> FoundMeal? {
  date = try meals.date_of(meal_id)
  day = @day(enclosure_id, date)
  index = try day.meals.find_where(meal => meal.id == meal_id)
  FoundMeal { enclosure_id, date, day, index }
}

// The meals on record for an enclosure and a date.
pub spec fn State.meals_at(self, key: (Text, Date)) -> [Meal] {
  if @days.row(key) is some(day) { day.meals } else { [] }
}

// Whether the only change to the meals since `before` is that this one ends the day at `key`.
pub spec fn State.has_added(self, before: State, key: (Text, Date), meal: Meal) -> Bool {
  @meals_at(key) == before.meals_at(key) + [meal] and @days.differs_only_at(before.days, key)
}

// Whether the gap has passed since every meal of this day and those either side, but for its last.
pub spec fn State.rested_before_last_meal(self, id: Str, date: Date, now: Moment) -> Bool {
  enclosure = @enclosures.row(id) else return false
  yesterday = date.plus_days(-1) else return false
  tomorrow = date.plus_days(1) else return false
  (today, gap) = (@meals_at((id, date)), 1m * enclosure.ration.min_gap_minutes)
  today.size > 0
    and has_rested(today[..today.size - 1], gap, now)
    and has_rested(@meals_at((id, yesterday)), gap, now)
    and has_rested(@meals_at((id, tomorrow)), gap, now)
}

pub fn State.feeders_in(self, enclosure_id: Str) -> List<(Text, Feeder)> {
  @feeders.all_with_key(it => it.enclosure, enclosure_id).to_list()
}

// A feeder's meals of this day and those either side, for the enclosures that it has left since
// then.
pub fn State.meals_elsewhere(
  self,
  id: Str,
  feeder: Feeder,
  since: Moment,
  date: Date,
) -> List<Meal> {
  var found = List<Meal>()
  for departure in feeder.departures {
    if departure.at < since { continue }
    for days in -1..=1 {
      day = @day(departure.enclosure_id, calendar.days_from(date, days))
      found += day.meals.filter(meal => meal.source == :feeder(id))
    }
  }

  found
}

// Whether the next servicing of its feeder will forgive this meal, and no earlier one does.
fn State.awaits_servicing(self, meal: Meal) -> Bool {
  :feeder(id) = meal.source else return true
  meal.servicings == @feeders.get(id)?.servicings
}

// Whether each of the day's meals that has changed is listed, if it's an unforgiven overrun.
fn State.lists_overruns(self, enclosure_id: Str, date: Date, earlier: Day, later: Day) -> Bool {
  every i, meal in later.meals {
    (i < earlier.meals.size and earlier.meals[i] == meal)
      or not @is_unforgiven_overrun(meal)
      or (meal.source is :feeder(id) and @overruns.has((id, enclosure_id, date, i)))
  }
}

// Whether every earlier meal is still there, and each one's two versions pass `test`.
fn each_meal(earlier: Day?, later: Day?, test: fn(Meal, Meal) -> Bool) -> Bool {
  (was, now) = ((earlier else Day {}).meals, (later else Day {}).meals)
  was.size <= now.size and every i in 0..was.size { test(was[i], now[i]) }
}

fn keeps_order(earlier: Meal, later: Meal) -> Bool {
  (later.id, later.source, later.ordered_grams, later.began, later.servicings)
    == (earlier.id, earlier.source, earlier.ordered_grams, earlier.began, earlier.servicings)
}

// A lower amount would free food that the feeder has already said was dispensed.
fn keeps_feeders_word(earlier: Meal, later: Meal, user_id: Str) -> Bool {
  later.feeder_grams == earlier.feeder_grams
    or (earlier.source == :feeder(user_id)
      and (later.feeder_grams else -1) > (earlier.feeder_grams else -1))
}

// Whether a new weighing has had a keeper's confirmation, and is otherwise as it was.
fn answers_weighing(earlier: Meal, later: Meal) -> Bool {
  earlier.weighing is some(weighed)
    and weighed.is_new
    and later.weighing == some(Weighing { ..weighed, is_new: false })
    and later.keeper_grams is not none
}

// A meal is weighed once, by its own feeder: with its first report, or else when its time is up.
fn keeps_weighing(earlier: Meal, later: Meal, user_id: Str, now: Moment) -> Bool {
  later.weighing == earlier.weighing
    or answers_weighing(earlier, later)
    or (earlier.source == :feeder(user_id)
      and earlier.weighing is none
      and later.weighing?.is_new == some(true)
      and earlier.feeder_grams is none
      and (later.feeder_grams is not none or earlier.ends <= now))
}

// Unless its feeder has reported it, a meal that has just been weighed counts as what the scale
// surely saw, whatever a keeper said before.
fn counts_new_weight(earlier: Meal, later: Meal) -> Bool {
  weighed = later.weighing else return true
  earlier.weighing is not none
    or later.feeder_grams is not none
    or later.counted_grams() >= weighed.grams - weighed.tolerance_grams
}

// It takes a new report to free any of a meal's food, or to change its status, except that a
// weight can dispute a keeper's amount.
fn ignores_weight_alone(earlier: Meal, later: Meal, now: Moment) -> Bool {
  later.feeder_grams != earlier.feeder_grams
    or later.keeper_grams != earlier.keeper_grams
    or answers_weighing(earlier, later)
    or (later.counted_grams() >= earlier.counted_grams()
      and (later.status(now) == earlier.status(now) or later.outweighs_keeper()))
}

// A keeper's amount can be corrected but not taken back, and only its holder closes an open order.
fn keeps_keepers_word(earlier: Meal, later: Meal, user_id: Str, now: Moment) -> Bool {
  is_open = earlier.feeder_grams is none and earlier.keeper_grams is none and now < earlier.ends
  later.keeper_grams == earlier.keeper_grams
    or (later.keeper_grams is not none and (not is_open or earlier.source == :keeper(user_id)))
}

// The gap runs from `ends`. That only moves on a keeper's order that's confirmed, and then to a
// time between the order and now.
fn keeps_end(earlier: Meal, later: Meal, now: Moment) -> Bool {
  later.ends == earlier.ends
    or (earlier.source is :keeper(_)
      and earlier.ordered_grams > 0
      and later.keeper_grams is not none
      and earlier.began <= later.ends <= now)
}

pub State is saved_state.Stored {
  // A feeder may be removed while its check-in is on the way.
  fn check_caller(self, user: saved_state.AppUser, _now: Moment) {
    if user.key_hash is not none and not @feeders.has(user.id) {
      fail error.new(401, code: "key_revoked")
    }
  }

  fn rules(before: State, after: State, edit tx: Tx) {
    // A new table won't compile until it's listed here.
    State { enclosures, feeders, days, overruns } = after

    only_nutritionists_set_rations(before, after, edit tx)
    names_differ(before, after, edit tx)
    feeders_change_only_their_readings(before, after, edit tx)
    enclosures_have_room(before, after, edit tx)
    orders_are_local(before, after, edit tx)
    are_unforgiven = days.all_changes(before.days, (_, old_day, new_day) => {
      each_new_meal(old_day, new_day, (_, meal) => after.awaits_servicing(meal))
    })

    kept_unforgiven = tx.keeps_rule("only a later servicing forgives an order", are_unforgiven)
    proved require kept_unforgiven

    are_listed = days.all_changes(before.days, ((id, date), old_day, new_day) => {
      after.lists_overruns(id, date, old_day else Day {}, new_day else Day {})
    })

    kept_listed = tx.keeps_rule("news of an overrun puts it on the list", are_listed)
    proved require kept_listed

    stay_listed = overruns.all_changes(before.overruns, ((id, enclosure_id, date, i), _, row) => {
      row is not none
        or feeders.get(id)?.servicings != before.feeders.get(id)?.servicings
        or not (after.day(enclosure_id, date).meals.get(i) is some(meal)
          and meal.source == :feeder(id)
          and after.is_unforgiven_overrun(meal))
    })

    kept_overruns = tx.keeps_rule("an overrun is listed until it's forgiven or undone", stay_listed)
    proved require kept_overruns

    are_in_use = days.all_changes(before.days, ((enclosure_id, _), old_day, new_day) => {
      each_new_meal(old_day, new_day, (_, meal) => {
        not (meal.source is :feeder(id) and after.has_overrun(id, enclosure_id))
      })
    })

    kept_out = tx.keeps_rule("a feeder gets no order where it has a listed overrun", are_in_use)
    proved require kept_out

    orders_fit_limits(before, after, edit tx)
    orders_start_open(before, after, edit tx)
    orders_keep_gaps(before, after, edit tx)
    is_kept = days.all_changes(before.days, (_, old_day, new_day) => {
      each_meal(old_day, new_day, (earlier, later) => {
        keeps_order(earlier, later)
          and keeps_feeders_word(earlier, later, tx.user_id)
          and keeps_keepers_word(earlier, later, tx.user_id, tx.now)
          and keeps_end(earlier, later, tx.now)
      })
    })

    kept_meals = tx.keeps_rule("a meal stays on record, and changes only by a fair report", is_kept)
    proved require kept_meals

    are_weighed_fairly = days.all_changes(before.days, (_, old_day, new_day) => {
      each_meal(old_day, new_day, (earlier, later) => {
        keeps_weighing(earlier, later, tx.user_id, tx.now)
          and counts_new_weight(earlier, later)
          and ignores_weight_alone(earlier, later, tx.now)
      })
    })

    kept_weights =
      tx.keeps_rule("a meal is weighed once, and its weight counts", are_weighed_fairly)
    proved require kept_weights

    reports_suit_roles(before, after, edit tx)
    zoo_has_room(after, edit tx)
  }
}
