// Allowances for what earlier builds saved. They change nothing for a meal that this one orders.
import ./feeders { Feeder }
import ./meals { Meal }

// Whether the feeder has been serviced since a meal that was ordered before servicings were
// counted.
pub fn is_forgiven(feeder: Feeder, meal: Meal) -> Bool {
  feeder.servicings > 0 or (feeder.serviced_at is some(serviced) and meal.began < serviced)
}

// `State.overruns` lacks any overrun that was saved before it existed, so today's are looked for
// among the meals too.
pub fn has_overrun(unforgiven_today: [Meal]) -> Bool {
  unforgiven_today.any(meal => meal.is_overrun())
}
