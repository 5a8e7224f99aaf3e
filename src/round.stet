// The keepers' round: the enclosures that need a visit, and what to do at each.
import json { Json }
import server/http { Request }
import server/verbs { Verbs }
import ./access { Keeper }
import ./calendar
import ./feeders { Assessed }
import ./feeding { Survey }
import ./hand_meals { HandMeal }
import ./planner
import ./state { database }
import ./views { FeederView, MealView }

pub fn add_routes(edit router: http.Router<Text>) { router.read("GET /round", show) }

// `next_meal` is none if no more meals fit in today.
pub data HandFeeding is Json { short_grams: Int, next_meal: HandMeal? }
pub data Refill is Json { feeder: Text, location: Text, hopper_grams: Int, add_grams: Int }

pub data Stop is Json {
  enclosure: Text,
  name: Text,
  feed_by_hand: HandFeeding?,
  over_grams: Int?,
  refills: List<Refill>,
  repairs: List<FeederView>,
  unconfirmed_meals: List<MealView>,
  disputed_meals: List<MealView>,
}

data Round is Json { at: Moment, stops: List<Stop> }

// A hopper is low if it holds less than its share of a day's ration, unless it's nearly full.
fn refills(feeders: [Assessed], daily_grams: Int) -> List<Refill> {
  working = feeders.count(it => it.condition is :working)
  share = daily_grams.ceil_div(max(working, 1))
  feeders.filter_map(it => {
    if it.condition is :silent { return none }  // Its last weight is out of date.
    (held, capacity) = ((try it.feeder.reading).hopper_grams, it.feeder.capacity_grams)
    if held >= share or 10 * held >= 9 * capacity { return none }
    Refill {
      feeder: it.id,
      location: it.feeder.location,
      hopper_grams: held,
      add_grams: capacity - held,
    }
  })
}

fn needs_repair(feeder: Assessed) -> Bool {
  match feeder.condition {
    :silent | :jammed | :unreliable => true
    :working | :empty => false
  }
}

// Returns none if the enclosure needs no visit.
pub fn stop_at(found: Survey) -> Stop? {
  // Food that's owed is either planned for a feeder, or all on the round.
  claim if found.situation.owed_grams() > 0
      and planner.next_meal(found.situation, found.stations(), found.seed) is none {
    result is some(stop)
      and stop.feed_by_hand is some(by_hand)
      and by_hand.short_grams == found.situation.owed_grams()
  }

  // So is a partial shortfall, and a keeper isn't asked to feed without one.
  claim (result?.feed_by_hand?.short_grams else 0)
    == planner.shortfall(found.situation, found.stations(), found.seed)

  // A meal whose report is overdue may not have been eaten, so it's on the round too.
  claim every meal in found.situation.nearby_meals + found.situation.today.meals {
    if meal.feeder_grams is none
        and meal.keeper_grams is none
        and meal.ends <= found.situation.now {
      result is some(stop) and any listed in stop.unconfirmed_meals { listed.id == meal.id }
    }
  }

  // So is one whose feeder and scale disagree, until a keeper has had their say.
  claim every meal in found.situation.nearby_meals + found.situation.today.meals {
    if meal.feeder_grams is some(dispensed)
        and meal.weighing is some(weighed)
        and (dispensed - weighed.grams).abs() > weighed.tolerance_grams
        and meal.keeper_grams is none {
      result is some(stop) and any listed in stop.disputed_meals { listed.id == meal.id }
    }
  }

  // So is one with no report from its feeder, whose scale has since seen more than a keeper did.
  claim every meal in found.situation.nearby_meals + found.situation.today.meals {
    if meal.feeder_grams is none
        and meal.keeper_grams is some(given)
        and meal.weighing is some(weighed)
        and weighed.no_confirmation_since
        and weighed.grams > given + weighed.tolerance_grams {
      result is some(stop) and any listed in stop.disputed_meals { listed.id == meal.id }
    }
  }

  // So is an enclosure that's over its ration by more than crumbs, for whatever reason.
  spec ration = found.situation.ration
  spec excess = found.situation.today.counted_grams() - ration.daily_grams
  claim if 20 * ration.meals_per_day * excess > ration.daily_grams {
    result is some(stop) and stop.over_grams == some(excess) and stop.feed_by_hand is none
  } else {
    result?.over_grams is none
  }

  claim if result is some(stop) { stop.enclosure == found.enclosure_id }

  situation = found.situation
  short_grams = planner.shortfall(situation, found.stations(), found.seed)
  by_hand = HandFeeding { short_grams, next_meal: hand_meals.next_meal(situation) }
  over_grams = situation.excess_grams()
  stop = Stop {
    enclosure: found.enclosure_id,
    name: found.name,
    feed_by_hand: if short_grams > 0 { by_hand } else { none },
    over_grams: if over_grams > 0 { over_grams } else { none },
    refills: refills(found.feeders, situation.ration.daily_grams),
    repairs: found.feeders.filter(it => needs_repair(it)).map(it => views.feeder_view(it)),
    unconfirmed_meals: situation.unconfirmed_meals().map(it => views.meal_view(it, situation.now)),
    disputed_meals: situation.disputed_meals().map(it => views.meal_view(it, situation.now)),
  }

  has_chores = stop.refills.size
      + stop.repairs.size
      + stop.unconfirmed_meals.size
      + stop.disputed_meals.size
    > 0
  if short_grams > 0 or over_grams > 0 or has_chores { stop } else { none }
}

// Those who can be fed soonest come first, and those who need no feeding last.
fn urgency(stop: Stop, now: Moment) -> (Int, Moment) {
  by_hand = stop.feed_by_hand else return (2, now)
  meal = by_hand.next_meal else return (1, now)
  (0, meal.not_before)
}

fn show(_: Keeper, request: Request) -> Round {
  (now, local) = (Clock.now(), calendar.zoo_zone())
  database.read(request, state => {
    var stops = List<Stop>()
    for id in state.enclosures.all_by(it => it.name).keys() {
      found = feeding.survey(state, id, now, local) else panic("the enclosure was just listed")
      if stop_at(found) is some(stop) { stops.push(stop) }
    }

    stops.sort_by(stop => urgency(stop, now))
    Round { at: now, stops }
  })
}
