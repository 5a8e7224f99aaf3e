// The rules on what each kind of caller may change.
part of state

// NOTES.md, rule 8 (roles).
fn only_nutritionists_set_rations(before: State, after: State, edit tx: Tx) {
  by_nutritionist = after.enclosures.all_changes(before.enclosures, (_, _, _) => {
    tx.role >= access.nutritionist_role
  })

  tx.guard_rule("only a nutritionist sets a ration", by_nutritionist)
}

// NOTES.md, rule 8 (roles).
fn feeders_change_only_their_readings(before: State, after: State, edit tx: Tx) {
  by_staff_or_itself = after.feeders.all_changes(before.feeders, (id, old_feeder, new_feeder) => {
    tx.role >= access.keeper_role or (id == tx.user_id and is_new_reading(old_feeder, new_feeder))
  })

  tx.guard_rule("a feeder changes only its own reading", by_staff_or_itself)
}

// A feeder that could mark itself as serviced would never be taken out of use, and nor would one
// that could choose the tolerance for its meal.
fn is_new_reading(earlier: Feeder?, later: Feeder?) -> Bool {
  earlier is some(was)
    and later is some(now)
    and now == Feeder { ..was, reading: now.reading, starting_weight: now.starting_weight }
    and (now.starting_weight is none
      or now.starting_weight == was.starting_weight
      or now.starting_weight?.tolerance_grams == was.tolerance_grams)
}

// NOTES.md, rule 8 (roles).
fn reports_suit_roles(before: State, after: State, edit tx: Tx) {
  by_right_role = after.days.all_changes(before.days, (_, old_day, new_day) => {
    each_meal(old_day, new_day, (earlier, later) => suits_role(earlier, later, tx.role))
      and each_new_meal(old_day, new_day, (_, meal) => may_add(meal, tx.role))
  })

  tx.guard_rule("feeders and staff don't report for each other", by_right_role)
}

fn suits_role(earlier: Meal, later: Meal, role: Int) -> Bool {
  if role >= access.keeper_role {
    later.feeder_grams == earlier.feeder_grams
      and (later.weighing == earlier.weighing or answers_weighing(earlier, later))
  } else {
    later == Meal { ..earlier, feeder_grams: later.feeder_grams, weighing: later.weighing }
      and not answers_weighing(earlier, later)
  }
}

fn may_add(meal: Meal, role: Int) -> Bool {
  match meal.source {
    :keeper(_) => role >= access.keeper_role and meal.feeder_grams is none
    :feeder(_) => role < access.keeper_role and meal.ordered_grams > 0
  }
}
