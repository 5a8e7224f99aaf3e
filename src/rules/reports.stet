// The rules on how a meal that's on record may change.
part of state

// NOTES.md, rules 2 (unconfirmed meals), 4 (gap) and 8 (roles).
fn meals_change_by_fair_reports(before: State, after: State, edit tx: Tx) {
  is_kept = after.days.all_changes(before.days, (_, old_day, new_day) => {
    each_meal(old_day, new_day, (earlier, later) => {
      keeps_order(earlier, later)
        and keeps_feeders_word(earlier, later, tx.user_id)
        and keeps_keepers_word(earlier, later, tx.user_id, tx.now)
        and keeps_end(earlier, later, tx.now)
    })
  })

  kept = tx.keeps_rule("a meal stays on record, and changes only by a fair report", is_kept)
  proved require kept
}

fn keeps_order(earlier: Meal, later: Meal) -> Bool {
  (later.id, later.source, later.ordered_grams, later.began, later.servicings)
    == (earlier.id, earlier.source, earlier.ordered_grams, earlier.began, earlier.servicings)
}

// A lower amount would free food that the feeder has already said was dispensed.
fn keeps_feeders_word(earlier: Meal, later: Meal, user_id: Str) -> Bool {
  later.feeder_grams == earlier.feeder_grams
    or (earlier.source == :feeder(user_id)
      and (later.feeder_grams else -1) > (earlier.feeder_grams else -1))
}

// A keeper's amount can be corrected but not taken back, and only its holder closes an open order.
fn keeps_keepers_word(earlier: Meal, later: Meal, user_id: Str, now: Moment) -> Bool {
  is_open = earlier.feeder_grams is none and earlier.keeper_grams is none and now < earlier.ends
  later.keeper_grams == earlier.keeper_grams
    or (later.keeper_grams is not none and (not is_open or earlier.source == :keeper(user_id)))
}

// The gap runs from `ends`. That only moves on a keeper's order that's confirmed, and then to a
// time between the order and now.
fn keeps_end(earlier: Meal, later: Meal, now: Moment) -> Bool {
  later.ends == earlier.ends
    or (earlier.source is :keeper(_)
      and earlier.ordered_grams > 0
      and later.keeper_grams is not none
      and earlier.began <= later.ends <= now)
}

// NOTES.md, rules 5 (scales) and 2 (unconfirmed meals).
fn weights_count(before: State, after: State, edit tx: Tx) {
  are_weighed_fairly = after.days.all_changes(before.days, (_, old_day, new_day) => {
    each_meal(old_day, new_day, (earlier, later) => {
      keeps_weighing(earlier, later, tx.user_id, tx.now)
        and counts_new_weight(earlier, later)
        and ignores_weight_alone(earlier, later, tx.now)
    })
  })

  kept = tx.keeps_rule("a meal is weighed once, and its weight counts", are_weighed_fairly)
  proved require kept
}

// Whether a keeper has now confirmed the meal since its weighing, which is otherwise as it was.
fn answers_weighing(earlier: Meal, later: Meal) -> Bool {
  earlier.weighing is some(weighed)
    and weighed.no_confirmation_since
    and later.weighing == some(Weighing { ..weighed, no_confirmation_since: false })
    and later.keeper_grams is not none
}

// A meal is weighed once, by its own feeder: with its first report, or else when its time is up.
fn keeps_weighing(earlier: Meal, later: Meal, user_id: Str, now: Moment) -> Bool {
  later.weighing == earlier.weighing
    or answers_weighing(earlier, later)
    or (earlier.source == :feeder(user_id)
      and earlier.weighing is none
      and later.weighing?.no_confirmation_since == some(true)
      and earlier.feeder_grams is none
      and (later.feeder_grams is not none or earlier.ends <= now))
}

// Unless its feeder has reported it, a meal that has just been weighed counts as what the scale
// surely saw, whatever a keeper said before.
fn counts_new_weight(earlier: Meal, later: Meal) -> Bool {
  weighed = later.weighing else return true
  earlier.weighing is not none
    or later.feeder_grams is not none
    or later.counted_grams() >= weighed.grams - weighed.tolerance_grams
}

// It takes a new report to free any of a meal's food, or to change its status, except that a
// weight can dispute a keeper's amount.
fn ignores_weight_alone(earlier: Meal, later: Meal, now: Moment) -> Bool {
  later.feeder_grams != earlier.feeder_grams
    or later.keeper_grams != earlier.keeper_grams
    or answers_weighing(earlier, later)
    or (later.counted_grams() >= earlier.counted_grams()
      and (later.status(now) == earlier.status(now) or later.outweighs_keeper()))
}

// Whether every earlier meal is still there, and each one's two versions pass `test`.
fn each_meal(earlier: Day?, later: Day?, test: fn(Meal, Meal) -> Bool) -> Bool {
  (was, now) = ((earlier else Day {}).meals, (later else Day {}).meals)
  was.size <= now.size and every i in 0..was.size { test(was[i], now[i]) }
}
