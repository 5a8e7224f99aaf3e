// Runs the real server on a simulated network, disk and clock. The tests here try every route, and
// those in scenes/ have a file for each subject.
import server/access_test { Customer }
import server/request_search
import server/scenarios
import ./scenes/steps {
  add_enclosure, add_feeder, confirm, enclosure_form, feed_by_hand, ignore_scale, keeper,
  move_feeder, nutritionist, service, take_order, trust_scale, zoo_settings,
}

with scenarios

pub fn with_server(scene: fn()) { scenarios.run(main, settings: zoo_settings, scene) }

// Uses every route once, so that the next two tests know how to.
fn set_up_enclosure(name: Str) -> Customer {
  enclosure = add_enclosure(name)
  (pond, spare) = (add_feeder(enclosure, "{name}-pond"), add_feeder(enclosure, "{name}-spare"))
  _ = nutritionist().put(enclosure, enclosure_form(name))
  _ = service(pond)
  _ = (trust_scale(pond, 20), ignore_scale(spare))
  _ = move_feeder(spare, enclosure)
  meal = take_order(enclosure).text_at("id")
  _ = confirm(enclosure, meal, 0)

  // Half a meal, since access_test takes the feeder for a guest if a keeper's order is left to
  // take.
  _ = feed_by_hand(enclosure, 125)
  _ = keeper().get("{enclosure}/days/2027-03-01")
  _ = pond.report(meal, 5)
  Customer {
    people: [nutritionist(), keeper(), pond.client],
    refused: [
      (keeper(), "POST /enclosures"),
      (keeper(), "PUT /enclosures/:id"),
      (pond.client, "/* except /check-in /healthz"),
      (spare.client, "/* except /check-in /healthz"),
    ],
  }
}

// All of the staff work in one zoo, so this tests roles and strangers.
test "each route refuses those who may not use it" {
  set_time_limit(5m)
  access_test.run(with_server, set_up_enclosure, [:shared("/*")])
}

test "no sequence of requests breaks a rule" (seed: request_search.Seed) {
  request_search.run(with_server, seed, set_up_enclosure)
}
