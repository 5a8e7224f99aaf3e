// The routes by which staff record meals, and look back at them.
import error
import json { Json }
import time { Date }
import server/http { Created, Reply, Request, Response }
import server/verbs { Verbs }
import ./access { Keeper }
import ./calendar
import ./meals { Meal }
import ./rations { PositiveGrams }
import ./state { database }
import ./views { DayView }

pub fn add_routes(edit router: http.Router<Text>) {
  router.write("POST /enclosures/:id/hand-feeds", record_hand_feed)
  router.read("GET /enclosures/:id/days/:date", show_day)
}

data HandFeed is Json { grams: PositiveGrams, at: Moment? }

// An older time is more likely a typo, which would keep the food out of today's count.
const oldest_hand_feed = 48h

// The food has already been given, so it's recorded even if it breaks the ration's limits.
fn record_hand_feed(by: Keeper, request: Request, id: Str, feed: HandFeed) -> Response {
  local = calendar.zoo_zone()
  database.write(request, by.caller, (state, tx) => {
    if not state.enclosures.has(id) { fail error.not_found() }
    given_at = feed.at else tx.now
    if not (tx.now - oldest_hand_feed <= given_at <= tx.now) {
      fail error.bad_request("at has to be within the last 48 hours", code: "bad_time")
    }

    date = calendar.date_at(local, given_at)
    var day = state.day(id, date)
    if day.is_full() {
      fail error.conflict("that day has too many meals", code: "day_full")
    }

    meal = Meal {
      id: meals.meal_id(date, tx.new_id()),
      source: :keeper(tx.user_id),
      ordered_grams: 0,
      began: given_at,
      ends: given_at,
      keeper_grams: feed.grams,
    }

    day.meals.push(meal)
    state.days.put((id, date), day)
    Created(views.meal_view(meal, tx.now)).respond()
  })
}

fn show_day(_: Keeper, request: Request, id: Str, date: Date) -> DayView {
  now = Clock.now()
  database.read(request, state => {
    if not state.enclosures.has(id) { fail error.not_found() }
    views.day_view(date, state.day(id, date), now)
  })
}
