// The routes for enclosures and their rations.
import error
import json { Json }
import server/http { Created, Reply, Request, Response }
import server/verbs { Verbs }
import ./access { Nutritionist }
import ./rations { Ration }
import ./state { database, Enclosure, Name }

pub fn add_routes(edit router: http.Router<Text>) { router.write("POST /enclosures", create) }

data EnclosureForm is Json { name: Name, ration: Ration }
data EnclosureView is Json { id: Text, name: Text, ration: Ration }

fn check_ration(ration: Ration) {
  match ration.flaw() else return {
    :meals_too_small => fail error.bad_request(
      "meals_per_day meals of max_meal_grams don't add up to daily_grams",
      code: "meals_too_small",
    )
    :hours_too_short => fail error.bad_request(
      "the time from opens to closes has to hold every gap, and 5 minutes for each meal",
      code: "hours_too_short",
    )
  }
}

fn create(by: Nutritionist, request: Request, form: EnclosureForm) -> Response {
  check_ration(form.ration)
  database.write(request, by.caller, (state, tx) => {
    id = tx.new_id()
    enclosure = Enclosure { name: form.name, ration: form.ration }
    if state.enclosures.has_conflict(id, enclosure) {
      fail error.conflict("another enclosure has that name", code: "name_taken")
    }

    state.enclosures.insert(id, enclosure)
    Created(EnclosureView { id, name: form.name, ration: form.ration }).respond()
  })
}
