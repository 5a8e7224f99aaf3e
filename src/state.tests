// These tests break each rule in `State.rules` on purpose. The routes never do, so nothing else
// would notice if a rule were weakened or removed.
import ./rations { Grams }
import ./samples { at, monday, ordered_meal, usual_ration }

fn add_enclosure(edit state: State, id: Str) {
  state.enclosures.put(id, Enclosure { name: "Enclosure {id}", ration: usual_ration(), seed: 1 })
}

fn sample_state() -> State {
  var state = State {}
  add_enclosure(edit state, "otters")
  meals = [ordered_meal("pond", "09:00", 400), ordered_meal("pond", "11:00", 300)]
  state.days.put(("otters", monday()), Day { meals })
  state
}

// Returns whether the rules let this caller make the edit.
fn allows(before: State, user_id: Str, role: Int, make_edit: fn(edit State)) -> Bool {
  var after = copy before, tx = saved_state.fake_tx(user_id, at("13:00"), role)
  make_edit(edit after)
  saved_state.run_rules(before, after, edit tx)
  tx.broken_rule is none
}

fn is_allowed(user_id: Str, role: Int, make_edit: fn(edit State)) -> Bool {
  allows(sample_state(), user_id, role, make_edit)
}

test "only a nutritionist sets a ration" {
  role = each(access.keeper_role, access.nutritionist_role)
  expect (role == access.nutritionist_role) == is_allowed("ann", role, state => {
    _ = state.enclosures.update("otters", otters => { otters.ration.daily_grams = 5 })
  })
}

test "the zoo has at most 1,000 enclosures" {
  count = each(1000, 1001)
  expect (count == 1000) == is_allowed("nina", access.nutritionist_role, state => {
    for i in 1..count { add_enclosure(edit state, "{i}") }
  })
}

fn may_edit_day(user_id: Str, role: Int, make_edit: fn(edit Day)) -> Bool {
  is_allowed(user_id, role, state => { _ = state.days.update(("otters", monday()), make_edit) })
}

test "an order fits the ration" {
  grams = each(300, 301)
  expect (grams == 300) == may_edit_day("pond", access.feeder_role, day => {
    day.meals.push(ordered_meal("pond", "13:00", grams))
  })
}

test "an order fits the meal size limit, even after a jam" {
  grams = each(400, 401)
  expect (grams == 400) == may_edit_day("pond", access.feeder_role, day => {
    day.meals[0].feeder_grams = 0
    day.meals.push(ordered_meal("pond", "13:00", grams))
  })
}

test "a meal stays on record as it was ordered" {
  role = each(access.feeder_role, access.nutritionist_role)
  expect not may_edit_day("pond", role, day => { _ = day.meals.pop() })
  expect not may_edit_day("pond", role, day => { day.meals[0].ordered_grams = 0 })
  expect not is_allowed("pond", role, state => state.days.remove(("otters", monday())))
}

test "only its feeder or a keeper reports a meal" {
  expect may_edit_day("pond", access.feeder_role, day => { day.meals[0].feeder_grams = 0 })
  expect not may_edit_day("log", access.feeder_role, day => { day.meals[0].feeder_grams = 0 })
  expect not may_edit_day("pond", access.feeder_role, day => { day.meals[0].keeper_grams = 0 })
  expect may_edit_day("kim", access.keeper_role, day => { day.meals[0].keeper_grams = 0 })
  expect not may_edit_day("kim", access.keeper_role, day => { day.meals[0].feeder_grams = 0 })
}

test "a feeder's report can be raised, but not lowered or taken back" {
  var before = sample_state()
  _ = before.days.update(("otters", monday()), day => { day.meals[0].feeder_grams = 250 })
  grams = each(some(251), some(249), some(0), none)
  expect (grams == 251) == allows(before, "pond", access.feeder_role, state => {
    _ = state.days.update(("otters", monday()), day => { day.meals[0].feeder_grams = grams })
  })
}

// Returns whether this keeper may make the edit to a day's only meal, at 13:00.
fn may_edit_meal(keeper: Str, meal: Meal, make_edit: fn(edit Meal)) -> Bool {
  var before = sample_state()
  before.days.put(("otters", monday()), Day { meals: [meal] })
  allows(before, keeper, access.keeper_role, state => {
    _ = state.days.update(("otters", monday()), day => make_edit(edit day.meals[0]))
  })
}

fn kims_order(began: Str) -> Meal {
  Meal { ..ordered_meal("", began, 400), source: :keeper("kim"), ends: at(began) + 15m }
}

test "only its holder closes an open order, and a keeper's report isn't taken back" {
  expect may_edit_meal("kim", kims_order("12:46"), meal => { meal.keeper_grams = 0 })
  expect not may_edit_meal("lee", kims_order("12:46"), meal => { meal.keeper_grams = 0 })
  expect may_edit_meal("lee", kims_order("12:45"), meal => { meal.keeper_grams = 0 })

  given = Meal { ..kims_order("09:00"), keeper_grams: 500 }
  expect not may_edit_meal("kim", given, meal => { meal.keeper_grams = none })
}

test "a meal's end only moves to the time when a keeper's order is first said to be given" {
  (earlier, grams, ends, expected) = each<(Meal, Grams?, Str, Bool)>(
    (kims_order("09:00"), 400, "13:00", true),
    (kims_order("12:50"), 400, "13:00", true),
    (Meal { ..kims_order("09:00"), keeper_grams: 0 }, 400, "13:00", true),
    (kims_order("09:00"), 400, "09:01", false),
    (kims_order("09:00"), 400, "13:01", false),
    (kims_order("12:50"), none, "13:00", false),
    (kims_order("13:01"), 400, "13:00", false),
    (Meal { ..kims_order("09:00"), keeper_grams: 1 }, 400, "13:00", false),
    (Meal { ..kims_order("09:00"), ordered_grams: 0 }, 400, "13:00", false),
    (ordered_meal("pond", "09:00", 400), 400, "13:00", false),
  )

  expect expected == may_edit_meal("kim", earlier, meal => {
    meal.keeper_grams = grams
    meal.ends = at(ends)
  })
}
