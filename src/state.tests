// These tests break each rule in `State.rules` on purpose. The routes never do, so nothing else
// would notice if a rule were weakened or removed.
import ./samples { usual_ration }

fn add_enclosure(edit state: State, id: Str) {
  state.enclosures.put(id, Enclosure { name: "Enclosure {id}", ration: usual_ration(), seed: 1 })
}

fn sample_state() -> State {
  var state = State {}
  add_enclosure(edit state, "otters")
  state
}

// Returns whether the rules let this caller make the edit to the sample state.
fn is_allowed(user_id: Str, role: Int, make_edit: fn(edit State)) -> Bool {
  before = sample_state()
  var after = copy before, tx = saved_state.fake_tx(user_id, Moment.epoch(), role)
  make_edit(edit after)
  saved_state.run_rules(before, after, edit tx)
  tx.broken_rule is none
}

test "only a nutritionist sets a ration" {
  role = each(access.keeper_role, access.nutritionist_role)
  expect (role == access.nutritionist_role) == is_allowed("ann", role, state => {
    _ = state.enclosures.update("otters", otters => { otters.ration.daily_grams = 5 })
  })
}

test "the zoo has at most 1,000 enclosures" {
  count = each(1000, 1001)
  expect (count == 1000) == is_allowed("nina", access.nutritionist_role, state => {
    for i in 1..count { add_enclosure(edit state, "{i}") }
  })
}
