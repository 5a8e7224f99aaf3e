// These tests break each rule in `State.rules` on purpose. The routes never do, so nothing else
// would notice if a rule were weakened or removed.
import ./feeders { StartingWeight }
import ./meals { Weighing }
import ./rations { Grams }
import ./samples { at, kims_order, lions_ration, loaded_feeder, monday, ordered_meal, usual_ration }

fn add_enclosure(edit state: State, id: Str) {
  state.enclosures.put(id, Enclosure { name: "Enclosure {id}", ration: usual_ration(), seed: 1 })
}

fn sample_state() -> State {
  var state = State {}
  add_enclosure(edit state, "otters")
  state.feeders.put("pond", loaded_feeder(500, at("12:59")))
  meals = [ordered_meal("pond", "09:00", 400), ordered_meal("pond", "11:00", 300)]
  state.days.put(("otters", monday()), Day { meals })
  state
}

// Returns whether the rules let this caller make the edit.
fn allows(before: State, user_id: Str, role: Int, make_edit: fn(edit State)) -> Bool {
  var after = copy before, tx = saved_state.fake_tx(user_id, at("13:00"), role)
  make_edit(edit after)
  saved_state.run_rules(before, after, edit tx)
  tx.broken_rule is none
}

fn is_allowed(user_id: Str, role: Int, make_edit: fn(edit State)) -> Bool {
  allows(sample_state(), user_id, role, make_edit)
}

test "only a nutritionist sets a ration" {
  role = each(access.keeper_role, access.nutritionist_role)
  expect (role == access.nutritionist_role) == is_allowed("ann", role, state => {
    _ = state.enclosures.update("otters", otters => { otters.ration.daily_grams = 5 })
  })
}

test "no enclosure is given a name that matches another's, though a twin may keep its own" {
  (id, name, expected) = each<(Str, Name, Bool)>(
    ("new", "Enclosure\totters", false),
    (" otters", "Enclosure  OTTERS", false),
    (" otters", "Enclosure  otters", true),
    (" otters", "Beavers", true),
  )

  var before = sample_state()
  add_enclosure(edit before, " otters")
  expect expected == allows(before, "nina", access.nutritionist_role, state => {
    state.enclosures.put(id, Enclosure { name, ration: lions_ration(), seed: 1 })
  })
}

test "the zoo has at most 1,000 enclosures" {
  count = each(1000, 1001)
  expect (count == 1000) == is_allowed("nina", access.nutritionist_role, state => {
    for i in 1..count { add_enclosure(edit state, "{i}") }
  })
}

test "a nutritionist who adds one too many is told why" {
  var full = State {}, tx = saved_state.fake_tx("nina", at("13:00"), access.nutritionist_role)
  for i in 0..1001 { add_enclosure(edit full, "{i}") }
  saved_state.run_rules(State {}, full, edit tx)
  expect tx.broken_rule is some(broken) and "{broken.text()}" == "There are too many enclosures."
}

fn may_edit_day(user_id: Str, role: Int, make_edit: fn(edit Day)) -> Bool {
  is_allowed(user_id, role, state => { _ = state.days.update(("otters", monday()), make_edit) })
}

test "an order fits the ration" {
  grams = each(300, 301)
  expect (grams == 300) == may_edit_day("pond", access.feeder_role, day => {
    day.meals.push(ordered_meal("pond", "13:00", grams))
  })
}

test "an order fits the meal size limit, even after a jam" {
  grams = each(400, 401)
  expect (grams == 400) == may_edit_day("pond", access.feeder_role, day => {
    day.meals[0].feeder_grams = 0
    day.meals.push(ordered_meal("pond", "13:00", grams))
  })
}

test "a meal stays on record as it was ordered" {
  role = each(access.feeder_role, access.nutritionist_role)
  expect not may_edit_day("pond", role, day => { _ = day.meals.pop() })
  expect not may_edit_day("pond", role, day => { day.meals[0].ordered_grams = 0 })
  expect not is_allowed("pond", role, state => state.days.remove(("otters", monday())))
}

test "only its feeder or a keeper reports a meal" {
  expect may_edit_day("pond", access.feeder_role, day => { day.meals[0].feeder_grams = 0 })
  expect not may_edit_day("log", access.feeder_role, day => { day.meals[0].feeder_grams = 0 })
  expect not may_edit_day("pond", access.feeder_role, day => { day.meals[0].keeper_grams = 0 })
  expect may_edit_day("kim", access.keeper_role, day => { day.meals[0].keeper_grams = 0 })
  expect not may_edit_day("kim", access.keeper_role, day => { day.meals[0].feeder_grams = 0 })
}

test "a feeder's report can be raised, but not lowered or taken back" {
  var before = sample_state()
  _ = before.days.update(("otters", monday()), day => { day.meals[0].feeder_grams = 250 })
  grams = each(some(251), some(249), some(0), none)
  expect (grams == 251) == allows(before, "pond", access.feeder_role, state => {
    _ = state.days.update(("otters", monday()), day => { day.meals[0].feeder_grams = grams })
  })
}

test "a meal is weighed once, by its feeder, with its first report or when its time is up" {
  (over, open) = (ordered_meal("pond", "12:58", 250), ordered_meal("pond", "12:58:01", 250))
  weighed = Meal { ..over, weighing: Weighing { grams: 400, tolerance_grams: 20 } }
  (caller, role, earlier, reported, expected) = each<(Str, Int, Meal, Grams?, Bool)>(
    ("pond", access.feeder_role, over, none, true),
    ("log", access.feeder_role, over, none, false),
    ("pond", access.keeper_role, over, none, false),
    ("pond", access.feeder_role, open, none, false),
    ("pond", access.feeder_role, open, 250, true),
    ("pond", access.feeder_role, Meal { ..over, feeder_grams: 0 }, 250, false),
    ("pond", access.feeder_role, weighed, 250, false),
  )

  var before = sample_state()
  before.days.put(("otters", monday()), Day { meals: [earlier] })
  weighing = Weighing { grams: 0, tolerance_grams: 20, no_confirmation_since: true }
  expect expected == allows(before, caller, role, state => {
    state.days.put(("otters", monday()), Day {
      meals: [Meal { ..earlier, feeder_grams: reported, weighing }],
    })
  })
}

test "a weighing starts as new, and only a keeper's confirmation ends that" {
  new = Weighing { grams: 250, tolerance_grams: 20, no_confirmation_since: true }
  answered = Weighing { ..new, no_confirmation_since: false }
  (role, keeper_grams, was, now, expected) = each<(Int, Grams?, Weighing?, Weighing, Bool)>(
    (access.feeder_role, 0, none, new, true),
    (access.feeder_role, 250, none, answered, false),
    (access.feeder_role, 0, new, answered, false),
    (access.keeper_role, 0, new, answered, true),
    (access.keeper_role, none, new, answered, false),
    (access.keeper_role, 0, new, Weighing { ..answered, grams: 0 }, false),
    (access.keeper_role, 0, answered, new, false),
  )

  meal = Meal { ..ordered_meal("pond", "09:00", 250), keeper_grams }
  var before = sample_state()
  before.days.put(("otters", monday()), Day { meals: [Meal { ..meal, weighing: was }] })
  expect expected == allows(before, "pond", role, state => {
    state.days.put(("otters", monday()), Day { meals: [Meal { ..meal, weighing: now }] })
  })
}

// Returns whether this keeper may make the edit to a day's only meal, at 13:00.
fn may_edit_meal(keeper: Str, meal: Meal, make_edit: fn(edit Meal)) -> Bool {
  var before = sample_state()
  before.days.put(("otters", monday()), Day { meals: [meal] })
  allows(before, keeper, access.keeper_role, state => {
    _ = state.days.update(("otters", monday()), day => make_edit(edit day.meals[0]))
  })
}

test "only its holder closes an open order, and a keeper's report isn't taken back" {
  expect may_edit_meal("kim", kims_order("12:46"), meal => { meal.keeper_grams = 0 })
  expect not may_edit_meal("lee", kims_order("12:46"), meal => { meal.keeper_grams = 0 })
  expect may_edit_meal("lee", kims_order("12:45"), meal => { meal.keeper_grams = 0 })

  given = Meal { ..kims_order("09:00"), keeper_grams: 500 }
  expect not may_edit_meal("kim", given, meal => { meal.keeper_grams = none })
}

test "a meal's end only moves on a keeper's confirmed order, to a time between the order and now" {
  (earlier, grams, ends, expected) = each<(Meal, Grams?, Str, Bool)>(
    (kims_order("09:00"), 400, "13:00", true),
    (kims_order("12:50"), 400, "13:00", true),
    (Meal { ..kims_order("09:00"), keeper_grams: 0 }, 400, "13:00", true),
    (kims_order("09:00"), 400, "09:01", true),
    (kims_order("09:00"), 400, "09:00", true),
    (kims_order("09:00"), 400, "08:59:59", false),
    (kims_order("09:00"), 400, "13:01", false),
    (kims_order("12:50"), none, "13:00", false),
    (kims_order("13:01"), 400, "13:00", false),
    (Meal { ..kims_order("09:00"), keeper_grams: 1 }, 400, "13:00", true),
    (Meal { ..kims_order("09:00"), ordered_grams: 0 }, 400, "13:00", false),
    (ordered_meal("pond", "09:00", 400), 400, "13:00", false),
  )

  expect expected == may_edit_meal("kim", earlier, meal => {
    meal.keeper_grams = grams
    meal.ends = at(ends)
  })
}

fn may_add_meal(user_id: Str, role: Int, meal: Meal) -> Bool {
  may_edit_day(user_id, role, day => day.meals.push(meal))
}

test "an order starts now, in the caller's name, and counts in full" {
  order = ordered_meal("pond", "13:00", 100)
  expect may_add_meal("pond", access.feeder_role, order)
  expect not may_add_meal(
    "pond",
    access.feeder_role,
    each(
      Meal { ..order, source: :feeder("log") },
      Meal { ..order, feeder_grams: 0 },
      Meal { ..order, keeper_grams: 0 },
      Meal { ..order, weighing: Weighing { grams: 0, tolerance_grams: 20 } },
      Meal { ..order, began: at("12:59") },
      Meal { ..order, ends: at("13:01:59") },
    ),
  )
}

test "only staff record a hand feed, and only a feeder takes a feeder's order" {
  feed = Meal { ..kims_order("12:00"), ordered_grams: 0, keeper_grams: 5000 }
  expect may_add_meal("kim", access.keeper_role, feed)
  expect not may_add_meal("lee", access.keeper_role, feed)
  expect not may_add_meal("kim", access.feeder_role, feed)
  expect not may_add_meal("kim", access.feeder_role, Meal { ..feed, source: :feeder("kim") })
  expect not may_add_meal("kim", access.keeper_role, Meal { ..feed, feeder_grams: 1 })
  expect not may_add_meal("pond", access.keeper_role, ordered_meal("pond", "13:00", 100))
}

test "an order keeps the gap after any food on record for its day, or those either side" {
  (ends, grams, expected) = each<(Str, Grams?, Bool)>(
    ("12:00", none, true),
    ("12:00:01", none, false),
    ("12:00:01", 1, false),
    ("12:00:01", 0, true),
  )

  var before = sample_state()
  earlier = Meal { ..ordered_meal("log", "11:58", 100), ends: at(ends), feeder_grams: grams }
  before.days.put(("otters", calendar.days_from(monday(), each(-1, 0, 1))), Day {
    meals: [earlier],
  })

  expect expected == allows(before, "pond", access.feeder_role, state => {
    _ = state.days.update(("otters", monday()), day => {
      day.meals.push(ordered_meal("pond", "13:00", 100))
    })
  })
}

test "the only order inside a gap is a keeper's top-up" {
  (is_keeper, ends, eaten, grams, expected) = each<(Bool, Str, Grams, Grams, Bool)>(
    (true, "13:00", 124, 276, true),
    (false, "13:00", 124, 276, false),
    (true, "13:00:01", 124, 276, false),
    (true, "13:00", 124, 277, false),
    (true, "13:00", 125, 100, false),
  )

  // The food is split between today's record and that of any of the three days.
  var before = sample_state()
  before.days.put(("otters", monday()), Day { meals: [ordered_meal("log", "12:30", 100)] })
  key = ("otters", calendar.days_from(monday(), each(-1, 0, 1)))
  var other = before.day(key.0, key.1)
  other.meals.push(Meal { ..ordered_meal("log", "12:58", eaten - 100), ends: at(ends) })
  before.days.put(key, other)

  (caller, role, order) = if is_keeper {
    ("kim", access.keeper_role, Meal { ..kims_order("13:00"), ordered_grams: grams })
  } else {
    ("pond", access.feeder_role, ordered_meal("pond", "13:00", grams))
  }

  expect expected == allows(before, caller, role, state => {
    _ = state.days.update(("otters", monday()), day => day.meals.push(order))
  })
}

test "one change can't save two orders at once" {
  expect not may_edit_day("pond", access.feeder_role, day => {
    for _ in 0..2 { day.meals.push(ordered_meal("pond", "13:00", 100)) }
  })
}

fn may_edit_pond(user_id: Str, role: Int, make_edit: fn(edit Feeder)) -> Bool {
  is_allowed(user_id, role, state => { _ = state.feeders.update("pond", make_edit) })
}

test "a feeder changes only its own reading" {
  reading = loaded_feeder(400, at("13:00")).reading
  expect may_edit_pond("pond", access.feeder_role, pond => { pond.reading = reading })
  expect not may_edit_pond("log", access.feeder_role, pond => { pond.reading = reading })
  expect not may_edit_pond("pond", access.feeder_role, pond => { pond.servicings += 1 })
  expect not may_edit_pond("pond", access.feeder_role, pond => { pond.tolerance_grams = 20 })
  expect may_edit_pond("kim", access.keeper_role, pond => { pond.servicings += 1 })
  expect not is_allowed("pond", access.feeder_role, state => state.feeders.remove("pond"))
}

test "a feeder doesn't choose the tolerance for its meal" {
  var before = sample_state()
  _ = before.feeders.update("pond", pond => { pond.tolerance_grams = 20 })
  tolerance_grams = each<Grams>(20, 21)
  start = StartingWeight { meal: "", hopper_grams: 500, tolerance_grams }
  expect (tolerance_grams == 20) == allows(before, "pond", access.feeder_role, state => {
    _ = state.feeders.update("pond", pond => { pond.starting_weight = start })
  })
}

test "an enclosure has at most 20 feeders, whether the last is new or comes from another" {
  (count, is_new) = (each(19, 20), each(true, false))
  var before = sample_state()
  add_enclosure(edit before, "meerkats")
  meerkats_feeder = Feeder { ..loaded_feeder(500, at("12:59")), enclosure_id: "meerkats" }
  for i in 0..count {
    before.feeders.put("{i}", Feeder { ..meerkats_feeder, key_hash: "{i}" })
  }

  expect (count == 19) == allows(before, "kim", access.keeper_role, state => {
    state.feeders.put(if is_new { "mound" } else { "pond" }, Feeder {
      ..meerkats_feeder,
      key_hash: "last",
    })
  })
}

test "a feeder's order is for the enclosure where it stands, and it can't move itself" {
  var before = sample_state()
  add_enclosure(edit before, "meerkats")
  enclosure_id = each("otters", "meerkats")
  expect (enclosure_id == "otters") == allows(before, "pond", access.feeder_role, state => {
    var day = state.day(enclosure_id, monday())
    day.meals.push(ordered_meal("pond", "13:00", 100))
    state.days.put((enclosure_id, monday()), day)
  })

  expect not may_edit_pond("pond", access.feeder_role, pond => { pond.enclosure_id = "meerkats" })
}

test "an order has its feeder's count of servicings, and keeps it" {
  servicings = each<Int?>(0, -1, 1, none)
  order = Meal { ..ordered_meal("pond", "13:00", 100), servicings }
  expect (servicings == 0) == may_add_meal("pond", access.feeder_role, order)
  expect (servicings == 0)
    == may_edit_day("kim", access.keeper_role, day => { day.meals[0].servicings = servicings })
}

fn first_meal(state: State) -> FoundMeal {
  state.find_meal("otters", meals.meal_id(monday(), "09:00")) else panic("it's in the sample")
}

// A keeper has confirmed the only meal as 601 grams, and so it's an overrun.
fn state_with_overrun() -> State {
  var state = sample_state()
  day = Day { meals: [Meal { ..ordered_meal("pond", "09:00", 400), keeper_grams: 601 }] }
  state.days.put(("otters", monday()), day)
  state.save_and_update_overruns(first_meal(state))
  state
}

test "news of an overrun puts it on the list" {
  (grams, is_listed) = (each<Grams>(600, 601), each(true, false))
  expect (grams == 600 or is_listed) == is_allowed("kim", access.keeper_role, state => {
    _ = state.days.update(("otters", monday()), day => { day.meals[0].keeper_grams = grams })
    if is_listed { state.save_and_update_overruns(first_meal(state)) }
  })
}

type Remedy = nothing | servicing | correction | removal

test "an overrun stays on the list until it's corrected, or its feeder is serviced or removed" {
  remedy = each(Remedy.all)
  expect (remedy != :nothing) == allows(state_with_overrun(), "kim", access.keeper_role, state => {
    state.forget_overruns("pond")
    match remedy {
      :nothing => {}
      :servicing => _ = state.feeders.update("pond", pond => pond.mark_serviced())
      :correction => {
        _ = state.days.update(("otters", monday()), day => { day.meals[0].keeper_grams = 600 })
      }
      :removal => state.feeders.remove("pond")
    }
  })
}

test "a feeder gets no order for the enclosure where it has an overrun" {
  enclosure_id = each("otters", "meerkats")
  var before = state_with_overrun()
  add_enclosure(edit before, "meerkats")
  _ = before.feeders.update("pond", pond => pond.move_to(enclosure_id, "pond", at("12:00")))
  expect (enclosure_id == "meerkats") == allows(before, "pond", access.feeder_role, state => {
    var day = state.day(enclosure_id, monday())
    day.meals.push(ordered_meal("pond", "13:00", 100))
    state.days.put((enclosure_id, monday()), day)
  })
}
