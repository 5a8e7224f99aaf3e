// The routes for enclosures and their rations.
import error
import json { Json }
import server/http { Created, Reply, Request, Response }
import server/verbs { Verbs }
import ./access { Keeper, Nutritionist }
import ./calendar
import ./feeding
import ./names { Name }
import ./planner
import ./rations { Ration }
import ./state { database, Enclosure, State }
import ./views { DayView }

pub fn add_routes(edit router: http.Router<Text>) {
  router.write("POST /enclosures", create)
  router.write("PUT /enclosures/:id", change)
  router.read("GET /enclosures", list)
  router.read("GET /enclosures/:id", show_today)
}

data EnclosureForm is Json { name: Name, ration: Ration }
data EnclosureView is Json { id: Text, name: Text, ration: Ration }
data EnclosureList is Json { enclosures: List<EnclosureView> }

fn check_ration(ration: Ration) {
  match ration.flaw() else return {
    :meals_too_small => fail error.bad_request(
      "meals_per_day meals of max_meal_grams don't add up to daily_grams",
      code: "meals_too_small",
    )
    :hours_too_short => fail error.bad_request(
      "the time from opens to closes has to hold every gap, and 5 minutes for each meal",
      code: "hours_too_short",
    )
    :gaps_too_long => fail error.bad_request(
      "24 hours have to hold a gap and 5 minutes for each meal",
      code: "gaps_too_long",
    )
  }
}

fn save(edit state: State, id: Str, enclosure: Enclosure) -> EnclosureView {
  check_ration(enclosure.ration)
  is_new_name = state.enclosures.get(id)?.name != some(enclosure.name)
  state.enclosures.put(id, enclosure)  // The store undoes this if the change fails.
  if is_new_name and state.is_shared_name(enclosure.name) {
    fail error.conflict("another enclosure has that name", code: "name_taken")
  }

  EnclosureView { id, name: enclosure.name, ration: enclosure.ration }
}

fn create(by: Nutritionist, request: Request, form: EnclosureForm) -> Response {
  database.write(request, by.caller, (state, tx) => {
    enclosure = Enclosure { name: form.name, ration: form.ration, seed: u32(Random.below(1 << 32)) }
    Created(save(edit state, tx.new_id(), enclosure)).respond()
  })
}

fn change(by: Nutritionist, request: Request, id: Str, form: EnclosureForm) -> Response {
  database.write(request, by.caller, (state, _) => {
    var enclosure = error.found(state.enclosures.get(id))
    enclosure.name = form.name
    enclosure.ration = form.ration
    http.json_of(200, save(edit state, id, enclosure))
  })
}

fn list(_: Keeper, request: Request) -> EnclosureList {
  database.read(request, state => {
    var enclosures = List<EnclosureView>()
    for (id, enclosure) in state.enclosures.all_by(it => it.name).to_list() {
      enclosures.push(EnclosureView { id, name: enclosure.name, ration: enclosure.ration })
    }

    EnclosureList { enclosures }
  })
}

data PlannedMeal is Json { at: Moment, feeder: Text, grams: Int }

data TodayView is Json {
  id: Text,
  name: Text,
  ration: Ration,
  today: DayView,
  owed_grams: Int,
  next_meal: PlannedMeal?,
}

fn show_today(_: Keeper, request: Request, id: Str) -> TodayView {
  (now, local) = (Clock.now(), calendar.zoo_zone())
  database.read(request, state => {
    found = error.found(feeding.survey(state, id, now, local))
    plan = planner.next_meal(found.situation, found.stations(), found.seed)
    TodayView {
      id,
      name: found.name,
      ration: found.situation.ration,
      today: views.day_view(found.date, found.situation.today, now),
      owed_grams: found.situation.owed_grams(),
      next_meal: plan.map(it => PlannedMeal { at: it.at, feeder: it.feeder_id, grams: it.grams }),
    }
  })
}
