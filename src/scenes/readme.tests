// The example in README.md.
import server/scenarios
import ../main { with_server }
import ../rations { Ration }
import ../samples { at, clock, usual_ration }
import ./steps { feed_by_hand, first_hand_feeding, keeper, otters_with_feeder, set_clock }

with scenarios

test "README.md's example gets its answers at any time of the working day" {
  now = each("07:00", "09:30", "12:00", "17:00", "21:00")
  with_server(() => {
    set_clock(at(now))
    ration = Ration {
      ..usual_ration(),
      max_meal_grams: 250,
      opens: clock("00:00"),
      closes: clock("23:59"),
    }

    (otters, pond) = otters_with_feeder(ration: ration)
    answer = pond.poll(600)
    expect answer.int_at("order.grams") == 250
    expect pond.report(answer.text_at("order.meal"), 250, hopper_grams: 350).body
      == `{"order":null,"unconfirmed_meals":[],"unknown_meals":[]}`

    fed = feed_by_hand(otters, 150)
    expect fed.text_at("status") == "confirmed" and fed.int_at("counted_grams") == 150
    shown = keeper().get(otters)
    expect shown.int_at("today.counted_grams") == 400 and shown.int_at("owed_grams") == 600

    (short_grams, next_grams, _) = first_hand_feeding()
    expect short_grams == 250 and next_grams == 250
    expect keeper().get("/round").int_at("stops.0.refills.0.add_grams") == 4650
  })
}
