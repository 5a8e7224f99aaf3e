// Meals that a keeper takes an order for: top-ups, and the times of confirmations.
import tasks
import server/scenarios { move_clock, wait }
import ../main { with_server }
import ../samples { at, bears_ration, lions_ration }
import ./steps {
  add_enclosure, add_feeder, confirm, feed_by_hand, first_hand_feeding, has_order, keeper,
  otters_with_feeder, poll_for_order, refusal, set_clock, take_order, time_at,
}

with scenarios

test "a keeper takes a meal, gives it and says how much was given" {
  with_server(() => {
    otters = add_enclosure("Otters")
    taken = take_order(otters)
    expect taken.int_at("ordered_grams") == 400 and taken.text_at("status") == "on_order"

    meal = taken.text_at("id")
    expect confirm(otters, meal, 0, by: keeper("lee")).text_at("error") == "still_on_order"
    expect confirm(otters, meal, 380).int_at("counted_grams") == 380
    expect take_order(otters).text_at("error") == "too_soon"
    expect confirm(otters, "2027-03-01_none", 1).status() == 404
  })
}

test "a keeper gets no order for crumbs" {
  with_server(() => {
    set_clock(at("07:00"))
    otters = add_enclosure("Otters")
    _ = feed_by_hand(otters, 988)
    set_clock(at("10:00"))
    expect refusal(take_order(otters)) == (409, "nothing_owed")
  })
}

test "a retry gets the first answer, even once that order has been closed and replaced" {
  with_server(() => {
    otters = add_enclosure("Otters")
    (kim, lee) = (keeper().with_header("idempotency-key", "fish"), keeper("lee"))
    meal = take_order(otters, by: kim).text_at("id")
    set_clock(at("09:20"))
    _ = (confirm(otters, meal, 0, by: lee), take_order(otters, by: lee))

    set_clock(at("09:21"))
    retry = take_order(otters, by: kim)
    expect (retry.status(), retry.text_at("id"), retry.text_at("status")) == (201, meal, "on_order")
    shown = keeper().get(otters)
    expect shown.int_at("today.meals.size") == 2 and shown.int_at("today.counted_grams") == 400
  })
}

test "when two keepers and two feeders ask at once, only one gets a meal" {
  with_server(() => {
    otters = add_enclosure("Otters")
    feeders = [add_feeder(otters, "pond"), add_feeder(otters, "log")]
    move_clock(2h)
    got_meal = simulate(only: [], () => tasks.map_index(4, i => match i {
      0 => take_order(otters, by: keeper("kim")).status() == 201
      1 => take_order(otters, by: keeper("lee")).status() == 201
      else => has_order(feeders[i - 2].poll())
    }))

    expect got_meal.count(it => it) == 1
    expect keeper().get("{otters}/days/2027-03-01").int_at("meals.size") == 1
  })
}

test "a keeper tops up a hopper's last 300 grams once that order is over, but a feeder doesn't" {
  is_refilled = each(false, true)
  with_server(() => {
    lions = add_enclosure("Lions", lions_ration())
    rocks = add_feeder(lions, "rocks")
    set_clock(at("16:00"))
    ordered = rocks.poll(300)
    expect ordered.int_at("order.grams") == 300

    set_clock(at("16:01"))
    _ = rocks.report(ordered.text_at("order.meal"), 300, hopper_grams: 0)
    expect take_order(lions).text_at("error") == "too_soon"
    finish_by = time_at(ordered, "order.finish_by")
    expect first_hand_feeding() == (4700, 4700, finish_by)

    set_clock(finish_by)
    if is_refilled {
      for minutes in 0..120 {
        set_clock(finish_by + 1m * minutes)
        expect not has_order(rocks.poll())
      }
    }

    expect take_order(lions).int_at("ordered_grams") == 4700
  })
}

test "a hand feed is topped up only if it's under half a meal" {
  with_server(() => {
    (lions, tigers) =
      (add_enclosure("Lions", lions_ration()), add_enclosure("Tigers", lions_ration()))
    set_clock(at("13:00"))
    _ = feed_by_hand(lions, 2499)
    _ = feed_by_hand(tigers, 2500)
    set_clock(at("14:00"))
    expect take_order(lions).int_at("ordered_grams") == 2501
    expect take_order(tigers).text_at("error") == "no_more_today"
  })
}

test "a top-up waits for a larger meal's gap, leaves room for a smaller one, and starts its own" {
  with_server(() => {
    otters = add_enclosure("Otters")
    _ = feed_by_hand(otters, 400, at("09:00"))
    set_clock(at("09:30"))
    _ = feed_by_hand(otters, 50)
    set_clock(at("09:40"))
    expect first_hand_feeding() == (550, 350, at("10:00"))

    set_clock(at("09:59"))
    expect take_order(otters).text_at("error") == "too_soon"
    set_clock(at("10:00"))
    top_up = take_order(otters)
    expect top_up.int_at("ordered_grams") == 350

    set_clock(at("10:01"))
    expect take_order(otters, by: keeper("lee")).text_at("error") == "too_soon"
    expect first_hand_feeding() == (200, 200, time_at(top_up, "at") + 75m)
  })
}

test "when two keepers ask for a top-up at once, only one gets it" {
  with_server(() => {
    lions = add_enclosure("Lions", lions_ration())
    _ = feed_by_hand(lions, 300)
    replies = simulate(
      only: [],
      () => tasks.map(["kim", "lee"], name => take_order(lions, by: keeper(name))),
    )
    expect replies.count(reply => reply.status() == 201) == 1
    expect keeper().get(lions).int_at("today.counted_grams") == 5000
  })
}

test "a morning meal that's confirmed in the evening, with its time, doesn't cost the second meal" {
  with_server(() => {
    bears = add_enclosure("Bears", bears_ration())
    meal = take_order(bears).text_at("id")
    set_clock(at("17:00"))
    for given in ["08:59", "17:01"] {
      expect refusal(confirm(bears, meal, 3000, at(given))) == (400, "bad_time")
    }

    expect keeper().get(bears).text_at("today.meals.0.status") == "unconfirmed"
    expect at("17:00") <= time_at(confirm(bears, meal, 3000), "ends") < at("17:00:01")
    expect refusal(take_order(bears)) == (409, "no_more_today")
    expect time_at(confirm(bears, meal, 3000, at("09:05")), "ends") == at("09:05")
    expect take_order(bears).int_at("ordered_grams") == 3000
  })
}

test "a meal that's given after midnight counts on its order's day, and its gap runs from then" {
  with_server(() => {
    bears = add_enclosure("Bears", bears_ration())
    set_clock(at("23:40"))
    meal = take_order(bears).text_at("id")
    set_clock(at("00:30") + 24h)
    expect refusal(confirm(bears, meal, 3000)) == (400, "time_needed")
    expect keeper().get("{bears}/days/2027-03-01").int_at("unconfirmed_grams") == 3000
    expect confirm(bears, meal, 3000, at("00:25") + 24h).status() == 200
    expect keeper().get("{bears}/days/2027-03-01").int_at("by_hand_grams") == 3000
    expect keeper().get("{bears}/days/2027-03-02").int_at("counted_grams") == 0

    set_clock(at("07:24") + 24h)
    expect refusal(take_order(bears)) == (409, "too_soon")
    set_clock(at("07:25") + 24h)
    expect take_order(bears).status() == 201

    set_clock(at("09:00") + 24h)
    corrected = confirm(bears, meal, 2900)
    expect corrected.int_at("counted_grams") == 2900
    expect time_at(corrected, "ends") == at("00:25") + 24h
    expect refusal(confirm(bears, meal, 2900, at("06:01") + 24h)) == (400, "bad_time")
    expect confirm(bears, meal, 2900, at("06:00") + 24h).status() == 200
  })
}

test "a confirmation of a feeder's meal or a hand feed can't have a time" {
  with_server(() => {
    (otters, pond) = otters_with_feeder()
    (_, ordered) = poll_for_order([pond])
    by_hand = feed_by_hand(otters, 150)
    given = time_at(by_hand, "at")
    expect refusal(confirm(otters, ordered, 10, given)) == (400, "bad_time")

    wait(3m)
    before = keeper().get("{otters}/days/2027-03-01").body
    for meal in [ordered, by_hand.text_at("id")] {
      expect refusal(confirm(otters, meal, 10, given)) == (400, "bad_time")
    }

    expect keeper().get("{otters}/days/2027-03-01").body == before
  })
}

test "a clock that's set back past midnight doesn't cut the gap short" {
  with_server(() => {
    otters = add_enclosure("Otters")
    wait(15h)
    _ = feed_by_hand(otters, 100)
    move_clock(-1h)
    expect take_order(otters).text_at("error") == "no_more_today"
  })
}

test "a meal that's confirmed while the clock is set back doesn't end before it began" {
  with_server(() => {
    otters = add_enclosure("Otters")
    meal = take_order(otters).text_at("id")
    move_clock(-2h)
    expect confirm(otters, meal, 400).status() == 200
    move_clock(2h)
    expect take_order(otters).status() == 409
  })
}
