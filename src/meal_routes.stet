// The routes by which staff record meals, and look back at them.
import error
import json { Json }
import time { Date }
import zone { Zone }
import server/http { Created, Reply, Request, Response }
import server/saved_state { Tx }
import server/verbs { Verbs }
import ./access { Keeper }
import ./calendar
import ./feeding
import ./hand_meals { Confirmation, Refusal, TimeRefusal }
import ./meals { Meal }
import ./rations { PositiveGrams }
import ./state { database, State }
import ./views { DayView }

pub fn add_routes(edit router: http.Router<Text>) {
  router.write("POST /enclosures/:id/hand-feeds", record_hand_feed)
  router.write("POST /enclosures/:id/meals", start_hand_meal)
  router.write("PUT /enclosures/:id/meals/:meal_id", confirm_meal)
  router.read("GET /enclosures/:id/days/:date", show_day)
}

pub data HandFeed is Json { grams: PositiveGrams, at: Moment? }

// An older time is more likely a typo, which would keep the food out of today's count.
const oldest_hand_feed = 48h

// The food has already been given, so it's recorded even if it breaks the ration's limits.
pub fn save_hand_feed(
  edit state: State,
  edit tx: Tx,
  id: Str,
  feed: HandFeed,
  local: Zone,
) -> Meal {
  // It goes into this enclosure's record for the local day when it was given, where it counts in
  // full and starts a gap.
  spec now = (old tx).now
  spec fed_at = feed.at else now
  spec key = (id, calendar.date_at(local, fed_at))
  claim if succeeds {
    state.has_added(old state, key, result)
      and result.counted_grams() == feed.grams
      and result.ends == fed_at
  }

  // Nothing else keeps it out of the record.
  claim if (old state).enclosures.row(id) is not none
      and now - 48h <= fed_at <= now
      and (old state).meals_at(key).size < 200 {
    succeeds
  }

  if not state.enclosures.has(id) { fail error.not_found() }
  given_at = feed.at else tx.now
  if not (tx.now - oldest_hand_feed <= given_at <= tx.now) {
    fail error.bad_request("at has to be within the last 48 hours", code: "bad_time")
  }

  date = calendar.date_at(local, given_at)
  var day = state.day(id, date)
  if day.is_full() {
    fail error.conflict("that day has too many meals", code: "day_full")
  }

  meal = Meal {
    id: meals.meal_id(date, tx.new_id()),
    source: :keeper(tx.user_id),
    ordered_grams: 0,
    began: given_at,
    ends: given_at,
    keeper_grams: feed.grams,
  }

  day.meals.push(meal)
  state.days.put((id, date), day)
  meal
}

fn record_hand_feed(by: Keeper, request: Request, id: Str, feed: HandFeed) -> Response {
  local = calendar.zoo_zone()
  database.write(request, by.caller, (state, tx) => {
    meal = save_hand_feed(edit state, edit tx, id, feed, local)
    Created(views.meal_view(meal, tx.now)).respond()
  })
}

fn refusal_error(refusal: Refusal) -> error.Error {
  match refusal {
    :nothing_owed => error.conflict("today's ration is all accounted for", code: "nothing_owed")
    :too_soon => error.conflict("it's too soon for another meal", code: "too_soon")
    :no_more_today => error.conflict("no more meals fit in today", code: "no_more_today")
  }
}

pub fn save_hand_order(edit state: State, edit tx: Tx, id: Str, local: Zone) -> Meal {
  spec today = calendar.date_at(local, (old tx).now)

  // The order is a new meal in today's record for this enclosure, where it counts in full.
  claim if succeeds {
    state.has_added(old state, (id, today), result)
      and result.counted_grams() == result.ordered_grams
      and result.ordered_grams > 0
  }

  // Food from today's ration isn't served tomorrow, on top of that day's.
  claim if succeeds {
    result.ends <= local.start_of_day(calendar.days_from(today, 1))
  }

  found = error.found(feeding.survey(state, id, tx.now, local))
  unique_part = tx.new_id()
  feeding.order_from_keeper(edit state, found, tx.user_id, unique_part) catch refusal {
    fail refusal_error(refusal)
  }
}

fn start_hand_meal(by: Keeper, request: Request, id: Str) -> Response {
  local = calendar.zoo_zone()
  database.write(request, by.caller, (state, tx) => {
    meal = save_hand_order(edit state, edit tx, id, local)
    Created(views.meal_view(meal, tx.now)).respond()
  })
}

fn time_error(refusal: TimeRefusal) -> error.Error {
  match refusal {
    :bad_time => error.bad_request(
      "at is only for a keeper's order, from its start until now, and up to 6 hours after its day",
      code: "bad_time",
    )
    :time_needed => error.bad_request(
      "that order is from an earlier day, so at has to say when it was given",
      code: "time_needed",
    )
  }
}

// Whether `meal` has taken the place of one with its id, and the others are as they were.
spec fn replaces_one(earlier: [Meal], later: [Meal], meal: Meal) -> Bool {
  later.size == earlier.size and later.has(meal) and every i in 0..later.size {
    later[i] == earlier[i] or (later[i] == meal and earlier[i].id == meal.id)
  }
}

pub fn save_confirmation(
  edit state: State,
  tx: Tx,
  id: Str,
  meal_id: Str,
  sent: Confirmation,
  local: Zone,
) -> Meal {
  // The meal that was named gets the amount that was sent, and no other meal changes.
  claim if succeeds {
    result.id == meal_id
      and result.keeper_grams == some(sent.grams)
      and meals.date_of(meal_id) is some(date)
      and state.days.differs_only_at((old state).days, (id, date))
      and replaces_one((old state).meals_at((id, date)), state.meals_at((id, date)), result)
  }

  claim if fails { identical(state, old state) }

  // If the keeper says when the food was given, the gap runs from then.
  claim if succeeds and sent.at is some(given) { result.ends == given }

  // Otherwise it runs from now, if this is the first word on that day that a keeper's order was
  // given, and from the same time as before if it isn't.
  claim if succeeds and sent.at is none and meals.date_of(meal_id) is some(date) {
    earlier = (old state).meals_at((id, date)).first_where(meal => meal.id == meal_id)
    if earlier is some(meal) {
      is_first = hand_meals.awaits_food(meal) and date == calendar.date_at(local, tx.now)
      result.ends == if is_first and meal.began <= tx.now { tx.now } else { meal.ends }
    }
  }

  // Just these are accepted. So a meal that may have been given after midnight isn't taken to have
  // ended with its order.
  claim if meals.date_of(meal_id) is some(date) {
    earlier = (old state).meals_at((id, date)).first_where(meal => meal.id == meal_id)
    if earlier is some(meal) {
      is_timed_well = if sent.at is some(given) {
        hand_meals.is_good_time(meal, given, tx.now, calendar.next_midnight(local, date))
      } else {
        not (hand_meals.awaits_food(meal)
          and sent.grams > 0
          and date < calendar.date_at(local, tx.now))
      }

      succeeds == (is_timed_well and hand_meals.may_confirm(meal, tx.user_id, tx.now))
    }
  }

  var found = error.found(state.find_meal(id, meal_id))
  date = found.date
  (today, midnight) = (calendar.date_at(local, tx.now), calendar.next_midnight(local, date))
  hand_meals.check_time(found.meal(), sent, tx.now, midnight, date < today) catch refusal {
    fail time_error(refusal)
  }

  if not hand_meals.may_confirm(found.meal(), tx.user_id, tx.now) {
    fail error.conflict("that meal may still be on its way", code: "still_on_order")
  }

  hand_meals.confirm(edit found.meal(), sent, tx.now, date == today)
  confirmed = found.meal()
  state.save_and_update_overruns(found)
  confirmed
}

fn confirm_meal(
  by: Keeper,
  request: Request,
  id: Str,
  meal_id: Str,
  sent: Confirmation,
) -> Response {
  local = calendar.zoo_zone()
  database.write(request, by.caller, (state, tx) => {
    meal = save_confirmation(edit state, tx, id, meal_id, sent, local)
    http.json_of(200, views.meal_view(meal, tx.now))
  })
}

fn show_day(_: Keeper, request: Request, id: Str, date: Date) -> DayView {
  now = Clock.now()
  database.read(request, state => {
    if not state.enclosures.has(id) { fail error.not_found() }
    views.day_view(date, state.day(id, date), now)
  })
}
