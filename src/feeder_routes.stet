// The routes by which keepers manage feeders.
import codec
import error
import json { Json }
import server/auth
import server/http { Created, Reply, Request, Response }
import server/verbs { Verbs }
import ./access { Keeper }
import ./calendar
import ./feeders { Assessed, Feeder, StartingWeight }
import ./feeding
import ./names { Name }
import ./rations { Grams, PositiveGrams }
import ./state { database, max_feeders, State }
import ./views { FeederView }

pub fn add_routes(edit router: http.Router<Text>) {
  router.write("POST /enclosures/:id/feeders", install)
  router.read("GET /enclosures/:id/feeders", list)
  router.write("PUT /feeders/:id", move)
  router.write("POST /feeders/:id/serviced", mark_serviced)
  router.write("PUT /feeders/:id/scale", trust_scale)
  router.write("DELETE /feeders/:id/scale", ignore_scale)
  router.write("DELETE /feeders/:id", remove)
}

data NewFeeder is Json { location: Name, capacity_grams: PositiveGrams }

// Fails unless the enclosure exists, and can take another feeder.
fn check_room(state: State, enclosure_id: Str) {
  if not state.enclosures.has(enclosure_id) { fail error.not_found() }
  if state.feeders.count_by(it => it.enclosure, enclosure_id) >= max_feeders {
    fail error.conflict("an enclosure has at most 20 feeders", code: "too_many_feeders")
  }
}

fn install(by: Keeper, request: Request, id: Str, new: NewFeeder) -> Response {
  database.write(request, by.caller, (state, tx) => {
    check_room(state, id)
    (feeder_id, key) = (tx.new_id(), auth.new_token())
    feeder = Feeder {
      enclosure_id: id,
      location: new.location,
      capacity_grams: new.capacity_grams,
      key_hash: codec.hex(key.hash),
    }

    state.feeders.insert(feeder_id, feeder)
    shown = views.feeder_view(Assessed { id: feeder_id, feeder, condition: :silent })
    Created(shown).respond().with_token("key", key)
  })
}

data FeederList is Json { feeders: List<FeederView> }

fn list(_: Keeper, request: Request, id: Str) -> FeederList {
  (now, local) = (Clock.now(), calendar.zoo_zone())
  database.read(request, state => {
    found = error.found(feeding.survey(state, id, now, local))
    FeederList { feeders: found.feeders.map(it => views.feeder_view(it)) }
  })
}

pub data Move is Json { enclosure: Text, location: Name }

pub fn save_move(edit state: State, id: Str, to: Move, now: Moment) {
  claim if fails { identical(state, old state) }

  // It's accepted just when both exist, and the feeder is already there or there's room for it.
  claim succeeds
    == ((old state).feeders.row(id) is some(was)
      and (was.enclosure_id == to.enclosure
        or ((old state).enclosures.row(to.enclosure) is not none
          and (old state).feeders.rows_with(it => it.enclosure, to.enclosure).size() < 20)))

  // No meal, ration or other feeder changes.
  claim identical(state, State { ..old state, feeders: state.feeders })
  claim state.feeders.differs_only_at((old state).feeders, id)

  // The feeder is where the keeper said, and keeps all its details.
  claim if succeeds and (old state).feeders.row(id) is some(was) {
    state.feeders.row(id) is some(moved)
      and moved == Feeder {
        ..was,
        enclosure_id: to.enclosure,
        location: to.location,
        starting_weight: moved.starting_weight,
        departures: moved.departures,
      }
  }

  // None of its meals is put out of reach of its report or its scale.
  claim if (old state).feeders.row(id) is some(was) and state.feeders.row(id) is some(moved) {
    (every enclosure_id in was.enclosure_ids() { moved.enclosure_ids().has(enclosure_id) })
      and if was.starting_weight is some(start) {
        moved.starting_weight is some(kept)
          and kept == StartingWeight { ..start, moved_from: kept.moved_from }
          and moved.weighs_for() == was.weighs_for()
      } else {
        moved.starting_weight is none
      }
  }

  var feeder = error.found(state.feeders.get(id))
  if to.enclosure != feeder.enclosure_id { check_room(state, to.enclosure) }
  feeder.move_to(to.enclosure, to.location, now)
  state.feeders.put(id, feeder)
}

fn move(by: Keeper, request: Request, id: Str, to: Move) -> Response {
  local = calendar.zoo_zone()
  database.write(request, by.caller, (state, tx) => {
    save_move(edit state, id, to, tx.now)
    found =
      feeding.survey(state, to.enclosure, tx.now, local) else panic("a feeder has an enclosure")
    moved = found.feeders.first_where(it => it.id == id) else panic("it has just been put there")
    http.json_of(200, views.feeder_view(moved))
  })
}

// A keeper has looked the feeder over, so its meals so far are no longer held against it.
pub fn save_servicing(edit state: State, id: Str) {
  if not state.feeders.update(id, feeder => feeder.mark_serviced()) { fail error.not_found() }
  state.forget_overruns(id)
}

fn mark_serviced(by: Keeper, request: Request, id: Str) -> Response {
  database.write(request, by.caller, (state, _) => {
    save_servicing(edit state, id)
    http.empty(204)
  })
}

data ScaleForm is Json { tolerance_grams: Grams }

// This only applies to the meals that are ordered from now on.
fn set_tolerance(by: Keeper, request: Request, id: Str, tolerance_grams: Grams?) -> Response {
  database.write(request, by.caller, (state, _) => {
    if not state.feeders.update(id, feeder => { feeder.tolerance_grams = tolerance_grams }) {
      fail error.not_found()
    }

    http.empty(204)
  })
}

fn trust_scale(by: Keeper, request: Request, id: Str, form: ScaleForm) -> Response {
  set_tolerance(by, request, id, form.tolerance_grams)
}

fn ignore_scale(by: Keeper, request: Request, id: Str) -> Response {
  set_tolerance(by, request, id, none)
}

// The feeder's meals stay in the record, and still count.
fn remove(by: Keeper, request: Request, id: Str) -> Response {
  database.write(request, by.caller, (state, _) => {
    if not state.feeders.has(id) { fail error.not_found() }
    state.feeders.remove(id)
    state.forget_overruns(id)
    http.empty(204)
  })
}
