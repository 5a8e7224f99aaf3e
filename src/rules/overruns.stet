// The four rules that together keep NOTES.md's rule 6 (overruns).
part of state

// No earlier servicing excuses an overrun.
fn orders_start_unforgiven(before: State, after: State, edit tx: Tx) {
  are_unforgiven = after.days.all_changes(before.days, (_, old_day, new_day) => {
    each_new_meal(old_day, new_day, (_, meal) => after.awaits_servicing(meal))
  })

  kept = tx.keeps_rule("only a later servicing forgives an order", are_unforgiven)
  proved require kept
}

// Whether the next servicing of its feeder will forgive this meal, and no earlier one does.
fn State.awaits_servicing(self, meal: Meal) -> Bool {
  :feeder(id) = meal.source else return true
  meal.servicings == @feeders.get(id)?.servicings
}

// It goes on the list, whoever saw it.
fn overruns_are_listed(before: State, after: State, edit tx: Tx) {
  are_listed = after.days.all_changes(before.days, ((id, date), old_day, new_day) => {
    after.lists_overruns(id, date, old_day else Day {}, new_day else Day {})
  })

  kept = tx.keeps_rule("news of an overrun puts it on the list", are_listed)
  proved require kept
}

// Whether each of the day's meals that has changed is listed, if it's an unforgiven overrun.
fn State.lists_overruns(self, enclosure_id: Str, date: Date, earlier: Day, later: Day) -> Bool {
  every i, meal in later.meals {
    (i < earlier.meals.size and earlier.meals[i] == meal)
      or not @is_unforgiven_overrun(meal)
      or (meal.source is :feeder(id) and @overruns.has((id, enclosure_id, date, i)))
  }
}

// It stays there until it's forgiven or undone.
fn overruns_stay_listed(before: State, after: State, edit tx: Tx) {
  stay_listed = after.overruns.all_changes(
    before.overruns,
    ((id, enclosure_id, date, i), _, row) => {
      row is not none
        or after.feeders.get(id)?.servicings != before.feeders.get(id)?.servicings
        or not (after.day(enclosure_id, date).meals.get(i) is some(meal)
          and meal.source == :feeder(id)
          and after.is_unforgiven_overrun(meal))
    },
  )

  kept = tx.keeps_rule("an overrun is listed until it's forgiven or undone", stay_listed)
  proved require kept
}

// Meanwhile its feeder gets no order for that enclosure.
fn overruns_stop_orders(before: State, after: State, edit tx: Tx) {
  are_in_use = after.days.all_changes(before.days, ((enclosure_id, _), old_day, new_day) => {
    each_new_meal(old_day, new_day, (_, meal) => {
      not (meal.source is :feeder(id) and after.has_overrun(id, enclosure_id))
    })
  })

  kept = tx.keeps_rule("a feeder gets no order where it has a listed overrun", are_in_use)
  proved require kept
}
