// The one route that feeders call. They report what they've dispensed, and may get an order.
import error
import json { Json }
import time { Date }
import zone { Zone }
import server/http { Request, Response, SignedIn }
import server/rules
import server/saved_state { Tx }
import server/verbs { Verbs }
import ./calendar
import ./feeders { Feeder, Reading, StartingWeight }
import ./feeding { Survey }
import ./meals { Meal }
import ./rations { Grams }
import ./state { database, State }

pub fn add_routes(edit router: http.Router<Text>) {
  router.with(http.Options { caller_kinds: ["feeder"] }, group => {
    group.write("POST /check-in", handle)
  })
}

// What a hopper's scale reads. It may drift below 0, which is taken as empty.
pub type Weight = Int where -10_000_000 <= it <= 10_000_000

pub data Report is Json { meal: Text, grams: Grams }

pub data CheckIn is Json {
  hopper_grams: Weight,
  jammed: Bool = false,
  dispensed: List<Report> = [],
}

pub data Order is Json { meal: Text, grams: Int, finish_by: Moment }

pub data Answer {
  order: Order?,
  unconfirmed_meals: List<Text>,  // this feeder's overdue reports
  unknown_meals: List<Text>,      // reports that were ignored, and needn't be sent again
}

pub Answer is Json { writes_null = true }

fn handle(caller: SignedIn<Text>, request: Request, sent: CheckIn) -> Response {
  local = calendar.zoo_zone()

  // Repeating a stored response would send its order a second time.
  author = rules.caller(caller).ignore_idempotency_key()
  database.write(request, author, (state, tx) => {
    http.json_of(200, check_in(edit state, edit tx, sent, local))
  })
}

// Whether each earlier meal is as it was but for its weighing, unless it's this feeder's and has
// been given the amount in one of these reports on it.
spec fn follows_reports(earlier: [Meal], later: [Meal], feeder_id: Str, reports: [Report]) -> Bool {
  earlier.size <= later.size and every i in 0..earlier.size {
    later[i] == Meal { ..earlier[i], weighing: later[i].weighing }
      or (earlier[i].source == :feeder(feeder_id)
        and later[i]
          == Meal { ..earlier[i], feeder_grams: later[i].feeder_grams, weighing: later[i].weighing }
        and (later[i].feeder_grams else -1) >= (earlier[i].feeder_grams else -1)
        and any report in reports {
          report.meal == earlier[i].id and later[i].feeder_grams == some(report.grams)
        })
  }
}

spec fn same_weighings(earlier: [Meal], later: [Meal]) -> Bool {
  later.size == earlier.size
    and every i in 0..earlier.size { later[i].weighing == earlier[i].weighing }
}

// Whether the first meal with the report's id, if it's this feeder's, has at least that amount.
spec fn has_heard(day: [Meal], feeder_id: Str, report: Report) -> Bool {
  every i in 0..day.size {
    if day[i].id == report.meal
        and day[i].source == :feeder(feeder_id)
        and every j in 0..i { day[j].id != report.meal } {
      (day[i].feeder_grams else -1) >= report.grams
    }
  }
}

// Returns false if none of these enclosures ordered such a meal from this feeder.
fn record_report(edit state: State, enclosure_ids: [Text], feeder_id: Str, report: Report) -> Bool {
  claim every key: (Text, Date) {
    same_weighings((old state).meals_at(key), state.meals_at(key))
      and follows_reports((old state).meals_at(key), state.meals_at(key), feeder_id, [report])
  }

  claim if meals.date_of(report.meal) is some(date) {
    every id in enclosure_ids { has_heard(state.meals_at((id, date)), feeder_id, report) }
  }

  claim state.loses_no_overrun(old state)

  var is_known = false
  for done, enclosure_id in enclosure_ids {
    invariant state.loses_no_overrun(old state)
    invariant every key: (Text, Date) {
      same_weighings((old state).meals_at(key), state.meals_at(key))
        and follows_reports((old state).meals_at(key), state.meals_at(key), feeder_id, [report])
    }

    invariant if meals.date_of(report.meal) is some(date) {
      every id in enclosure_ids[..done] { has_heard(state.meals_at((id, date)), feeder_id, report) }
    }

    if feeding.record_dispensed(edit state, enclosure_id, feeder_id, report.meal, report.grams) {
      is_known = true
    }
  }

  is_known
}

// Returns the meals that aren't this feeder's. One of those doesn't fail the check-in, or a feeder
// that retries would be stuck for good.
fn record_reports(
  edit state: State,
  enclosure_ids: [Text],
  feeder_id: Str,
  reports: [Report],
) -> List<Text> {
  // Reports add no meals, and weigh none.
  claim every key: (Text, Date) {
    same_weighings((old state).meals_at(key), state.meals_at(key))
      and follows_reports((old state).meals_at(key), state.meals_at(key), feeder_id, reports)
  }

  // No report on one of the feeder's own meals is dropped.
  claim every report in reports {
    if meals.date_of(report.meal) is some(date) {
      every id in enclosure_ids { has_heard(state.meals_at((id, date)), feeder_id, report) }
    }
  }

  claim state.loses_no_overrun(old state)

  var unknown_meals = List<Text>()
  for done, sent in reports {
    invariant every report in reports[..done] {
      if meals.date_of(report.meal) is some(date) {
        every id in enclosure_ids { has_heard(state.meals_at((id, date)), feeder_id, report) }
      }
    }

    if not record_report(edit state, enclosure_ids, feeder_id, sent) {
      unknown_meals.push(sent.meal)
    }
  }

  unknown_meals
}

// Whether the meal has the fall from its starting weight to this one, or no weighing after a
// refill.
spec fn shows_fall(meal: Meal, start: StartingWeight, hopper_grams: Int) -> Bool {
  fall = start.hopper_grams - max(hopper_grams, 0)
  if meal.weighing is some(weighed) {
    fall >= -start.tolerance_grams
      and weighed.grams == max(fall, 0)
      and weighed.tolerance_grams == start.tolerance_grams
      and weighed.no_confirmation_since
  } else {
    fall < -start.tolerance_grams
  }
}

spec fn awaits_scale(meal: Meal, feeder_id: Str) -> Bool {
  meal.source == :feeder(feeder_id) and meal.feeder_grams is none and meal.weighing is none
}

spec fn is_over(meal: Meal, now: Moment, reports: [Report]) -> Bool {
  meal.ends <= now or any report in reports { report.meal == meal.id }
}

// Weighs the meal that the feeder has a starting weight for, if this check-in shows that it's over.
fn weigh_last_meal(
  edit state: State,
  edit feeder: Feeder,
  feeder_id: Str,
  reading: Reading,
  reports: [Report],
) {
  // Nothing changes but that meal's weighing.
  claim every key: (Text, Date) {
    (earlier, later) = ((old state).meals_at(key), state.meals_at(key))
    later.size == earlier.size and every i in 0..earlier.size {
      later[i] == Meal { ..earlier[i], weighing: later[i].weighing }
        and (later[i].weighing == earlier[i].weighing
          or ((old feeder).starting_weight?.meal == some(earlier[i].id)
            and key.0 == (old feeder).weighs_for()
            and feeder.enclosure_ids().has(key.0)
            and meals.date_of(earlier[i].id) == some(key.1)
            and (every j in 0..i { earlier[j].id != earlier[i].id })
            and awaits_scale(earlier[i], feeder_id)
            and is_over(earlier[i], reading.at, reports)))
    }
  }

  // The weighing that it makes has had no confirmation since.
  claim every key: (Text, Date) {
    every i, meal in state.meals_at(key) {
      if meal.weighing is some(weighed) and not weighed.no_confirmation_since {
        (old state).meals_at(key).get(i)?.weighing == meal.weighing
      }
    }
  }

  claim if (old feeder).starting_weight is some(start) {
    meals.date_of(start.meal) is some(date)
      and (old state).meals_at(((old feeder).weighs_for(), date))
          .find_where(meal => meal.id == start.meal)
        is some(index)
      and state.meals_at(((old feeder).weighs_for(), date)).get(index) is some(meal)
      and if is_over(meal, reading.at, reports) {
        shows_fall(meal, start, reading.hopper_grams) and feeder.starting_weight is none
      } else {
        meal.weighing is none and feeder.starting_weight == some(start)
      }
  } else {
    feeder.starting_weight is none
  }

  claim state.loses_no_overrun(old state)

  start = feeder.starting_weight else return
  enclosure_id = feeder.weighs_for()
  if not feeder.enclosure_ids().has(enclosure_id) { panic("a feeder remembers where it has stood") }
  var found = state.find_meal(enclosure_id, start.meal) else panic("a meal stays on record")
  meal = found.meal()
  if meal.source != :feeder(feeder_id)
      or meal.feeder_grams is not none
      or meal.weighing is not none {
    panic("a starting weight is for the feeder's own meal, and is dropped by its first report")
  }

  if reading.at < meal.ends and not reports.any(report => report.meal == start.meal) { return }
  feeder.starting_weight = none
  found.meal().weighing = start.weigh(reading.hopper_grams)
  state.save_and_update_overruns(found)
}

// The feeder's recent meals for the enclosures that it has left since yesterday began.
fn meals_left_behind(
  state: State,
  feeder_id: Str,
  feeder: Feeder,
  today: Date,
  local: Zone,
) -> List<Meal> {
  yesterday_began = local.start_of_day(calendar.days_from(today, -1))
  state.meals_elsewhere(feeder_id, feeder, yesterday_began, today)
}

// The ids of the meals whose reports the feeder owes.
fn overdue_meals(found: Survey, left_behind: [Meal], feeder_id: Str) -> List<Text> {
  overdue = left_behind.filter(meal => meal.status(found.situation.now) is :unconfirmed)
    + found.situation.unconfirmed_meals().filter(meal => meal.source == :feeder(feeder_id))
  overdue.map(meal => meal.id)
}

// Saves an order if a meal is due from this feeder, along with the weight to weigh that meal from.
fn order_meal(
  edit state: State,
  found: Survey,
  feeder_id: Str,
  take feeder: Feeder,
  reading: Reading,
  unique_part: Str,
) -> Order? {
  proved require found.is_current(state)

  claim if result is none { identical(state, old state) }

  // The order is a safe one for a working feeder, and is the only change to the meals.
  spec key = (found.enclosure_id, found.date)
  claim if result is some(order) {
    state.meals_at(key).last() is some(meal)
      and state.has_added(old state, key, meal)
      and order == Order { meal: meal.id, grams: meal.ordered_grams, finish_by: meal.ends }
      and found.situation.is_safe(meal.ordered_grams)
      and state.rested_before_last_meal(found.enclosure_id, found.date, found.situation.now)
      and not meal.is_reported()
      and meal.weighing is none
      and meal.servicings == (old state).feeders.row(feeder_id)?.servicings
      and meal.source == :feeder(feeder_id)
      and meal.began == found.situation.now
      and meal.ends == meal.began + 2m
      and meal.ends <= found.situation.hours.closes
      and any assessed in found.feeders {
        assessed.id == feeder_id and assessed.condition is :working
      }
  }

  // The feeder is saved with that meal's starting weight, if it has a tolerance.
  claim state.feeders.differs_only_at((old state).feeders, feeder_id)
  claim if result is some(order) {
    start = (old feeder).tolerance_grams.map(tolerance_grams => {
      StartingWeight { meal: order.meal, hopper_grams: reading.hopper_grams, tolerance_grams }
    })

    state.feeders.row(feeder_id) == some(Feeder { ..old feeder, starting_weight: start })
  }

  meal = try feeding.order_from_feeder(edit state, found, feeder_id, unique_part)
  feeder.take_starting_weight(meal.id, reading.hopper_grams)
  state.feeders.put(feeder_id, feeder)
  Order { meal: meal.id, grams: meal.ordered_grams, finish_by: meal.ends }
}

pub fn check_in(edit state: State, edit tx: Tx, sent: CheckIn, local: Zone) -> Answer {
  // An order in the answer is never an earlier one. It's the meal that this check-in has just added
  // to today's record, where it counts in full.
  spec today = calendar.date_at(local, (old tx).now)
  claim if succeeds and result.order is some(order) {
    (old state).feeders.row((old tx).user_id) is some(caller)
      and state.days.row((caller.enclosure_id, today)) is some(day)
      and day.meals.size == (old state).meals_at((caller.enclosure_id, today)).size + 1
      and day.meals.last() is some(added)
      and added.id == order.meal
      and added.counted_grams() == order.grams
      and not added.is_reported()
      and added.weighing is none
      and added.servicings == some(caller.servicings)
      and added.source == :feeder((old tx).user_id)
      and added.began == (old tx).now
      and added.ends == order.finish_by
      and added.ends == added.began + 2m
      and state.enclosures.row(caller.enclosure_id) is some(enclosure)
      and added.ordered_grams <= enclosure.ration.max_meal_grams
      and day.counted_grams() <= enclosure.ration.daily_grams
  }

  // The order keeps the gap after the meals as they now stand, with this check-in's reports.
  claim if succeeds
      and result.order is not none
      and (old state).feeders.row((old tx).user_id) is some(caller) {
    state.rested_before_last_meal(caller.enclosure_id, today, (old tx).now)
  }

  // Food from today's ration isn't served tomorrow, on top of that day's.
  claim if succeeds and result.order is some(order) {
    order.finish_by <= local.start_of_day(calendar.days_from(today, 1))
  }

  // It adds no other meal.
  claim every key: (Text, Date) {
    state.meals_at(key).size == (old state).meals_at(key).size
      or (succeeds
        and result.order is not none
        and (old state).feeders.row((old tx).user_id) is some(caller)
        and key == (caller.enclosure_id, today))
  }

  // But for its weighing, only a report changes a meal, so one that's unconfirmed stays so until
  // it's reported.
  claim every key: (Text, Date) {
    follows_reports(
      (old state).meals_at(key),
      state.meals_at(key),
      (old tx).user_id,
      sent.dispensed,
    )
  }

  // Every report on one of the feeder's own meals counts, wherever it stood at the time.
  claim if succeeds and (old state).feeders.row((old tx).user_id) is some(caller) {
    every report in sent.dispensed {
      if meals.date_of(report.meal) is some(date) {
        every id in caller.enclosure_ids() {
          key = (id, date)
          has_heard(state.meals_at(key)[..(old state).meals_at(key).size], (old tx).user_id, report)
        }
      }
    }
  }

  // An order gives a feeder that has a tolerance a starting weight: this one, with that tolerance.
  claim if succeeds and result.order is some(order) {
    (old state).feeders.row((old tx).user_id) is some(caller)
      and state.feeders.row((old tx).user_id) is some(updated)
      and updated.starting_weight?.tolerance_grams == caller.tolerance_grams
      and if updated.starting_weight is some(start) {
        start.meal == order.meal
          and start.hopper_grams == max(sent.hopper_grams, 0)
          and updated.weighs_for() == caller.enclosure_id
      }
  }

  // Nothing else gives it one.
  claim if succeeds
      and result.order is none
      and (old state).feeders.row((old tx).user_id)?.starting_weight is none {
    state.feeders.row((old tx).user_id)?.starting_weight is none
  }

  // Its meal is weighed as soon as it's reported or its time is up. Until then the weight is kept.
  claim if succeeds
      and (old state).feeders.row((old tx).user_id) is some(caller)
      and caller.starting_weight is some(start) {
    meals.date_of(start.meal) is some(date)
      and (old state).meals_at((caller.weighs_for(), date))
          .find_where(meal => meal.id == start.meal)
        is some(index)
      and state.meals_at((caller.weighs_for(), date)).get(index) is some(meal)
      and state.feeders.row((old tx).user_id) is some(updated)
      and if is_over(meal, (old tx).now, sent.dispensed) {
        shows_fall(meal, start, sent.hopper_grams)
          and (result.order is not none or updated.starting_weight is none)
      } else {
        meal.weighing is none
          and (result.order is not none or updated.starting_weight == some(start))
      }
  }

  // No other meal is weighed, and none that's been weighed or reported before.
  claim every key: (Text, Date) {
    every i in 0..(old state).meals_at(key).size {
      (earlier, later) = ((old state).meals_at(key)[i], state.meals_at(key)[i])
      later.weighing == earlier.weighing
        or ((old state).feeders.row((old tx).user_id)?.starting_weight?.meal == some(earlier.id)
          and awaits_scale(earlier, (old tx).user_id)
          and later.weighing?.no_confirmation_since == some(true)
          and (later.feeder_grams is not none or earlier.ends <= (old tx).now))
    }
  }

  // Of all the feeders, only this one's reading and starting weight change.
  claim state.feeders.differs_only_at((old state).feeders, (old tx).user_id)
  claim if (old state).feeders.row((old tx).user_id) is some(caller) {
    state.feeders.row((old tx).user_id) is some(updated)
      and updated
        == Feeder { ..caller, reading: updated.reading, starting_weight: updated.starting_weight }
  } else {
    identical(state, old state)
  }

  // An overrun stops the feeder's orders, even if this is the check-in that shows it.
  claim state.loses_no_overrun(old state)
  claim if succeeds
      and result.order is not none
      and (old state).feeders.row((old tx).user_id) is some(caller) {
    not state.has_overrun((old tx).user_id, caller.enclosure_id)
  }

  (feeder_id, now) = (tx.user_id, tx.now)
  var feeder = error.found(state.feeders.get(feeder_id))
  reading = Reading { at: now, hopper_grams: max(sent.hopper_grams, 0), jammed: sent.jammed }
  feeder.reading = reading

  // Weighing has to come before the reports. A meal is only weighed while it has no report from its
  // feeder, and this check-in may bring the first.
  weigh_last_meal(edit state, edit feeder, feeder_id, reading, sent.dispensed)
  state.feeders.put(feeder_id, feeder)
  unknown_meals = record_reports(edit state, feeder.enclosure_ids(), feeder_id, sent.dispensed)

  // The next two steps join what those two calls claim, for the claims above on weighing. First,
  // each position in a day still holds the same meal, with the same end.
  prove every key: (Text, Date) {
    every i in 0..(old state).meals_at(key).size {
      (earlier, later) = ((old state).meals_at(key)[i], state.meals_at(key)[i])
      later.id == earlier.id and later.ends == earlier.ends and later.source == earlier.source
    }
  }

  // Second, if a meal was weighed before its time was up, then its report is now on record.
  prove every key: (Text, Date) {
    every i in 0..(old state).meals_at(key).size {
      (earlier, later) = ((old state).meals_at(key)[i], state.meals_at(key)[i])
      later.weighing == earlier.weighing or later.feeder_grams is not none or earlier.ends <= now
    }
  }

  // The answer goes by the record as it now stands, with that weight and those reports.
  spec heard = state
  found =
    feeding.survey(state, feeder.enclosure_id, now, local) else panic("a feeder has an enclosure")
  left_behind = meals_left_behind(state, feeder_id, feeder, found.date, local)

  // With two orders at once, neither its scale nor its hopper could be relied on.
  is_busy = left_behind.any(meal => meal.status(now) is :on_order)
  unique_part = tx.new_id()
  order = if is_busy {
    none
  } else {
    order_meal(edit state, found, feeder_id, feeder, reading, unique_part)
  }

  // An order only adds a meal, so all that's known of the earlier ones still holds for the claims.
  prove every key: (Text, Date) {
    heard.meals_at(key).size <= state.meals_at(key).size
      and every i in 0..heard.meals_at(key).size {
        state.meals_at(key)[i] == heard.meals_at(key)[i]
      }
  }

  Answer { order, unconfirmed_meals: overdue_meals(found, left_behind, feeder_id), unknown_meals }
}
