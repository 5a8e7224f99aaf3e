// The clients and steps that the scenes share.
import json { Json }
import time
import server/scenarios { Reply, TestClient, as_user, move_clock, wait }
import ../rations { Ration }
import ../samples { usual_ration }

pub const zoo_settings: [Str; 3] = [
  "ZONE=Europe/London",
  "KEEPER_TOKENS=kim:token-of-the-keeper-kim,lee:token-of-the-keeper-lee",
  "NUTRITIONIST_TOKENS=nina:token-of-the-nutritionist",
]

// The clock moves by whole milliseconds, so the next request is just after this time.
pub fn set_clock(to: Moment) { move_clock(to - Clock.now() + 999us) }

pub fn time_at(reply: Reply, field: Str) -> Moment {
  time.parse(reply.text_at(field)) else panic("not a time")
}

pub fn with_token(name: Str, token: Str) -> TestClient {
  as_user(name).with_header("authorization", "Bearer {token}")
}

pub fn keeper(name: Str = "kim") -> TestClient { with_token(name, "token-of-the-keeper-{name}") }

pub fn nutritionist() -> TestClient { with_token("nina", "token-of-the-nutritionist") }

pub fn enclosure_form(name: Str, ration: Ration = usual_ration()) -> Text {
  json.object().put("name", name).put("ration", ration).finish()
}

// Returns the new enclosure's path.
pub fn add_enclosure(name: Str, ration: Ration = usual_ration()) -> Text {
  "/enclosures/{nutritionist().post("/enclosures", enclosure_form(name, ration)).text_at("id")}"
}

pub data TestFeeder { id: Text, client: TestClient }

pub fn add_feeder(enclosure: Str, location: Str, capacity_grams: Int = 5000) -> TestFeeder {
  form = json.object().put("location", location).put("capacity_grams", capacity_grams).finish()
  added = keeper().post("{enclosure}/feeders", form)
  TestFeeder { id: added.text_at("id"), client: with_token(location, added.text_at("key")) }
}

// Returns the otters' path, and their one feeder. If its scale is trusted, that's to within 20
// grams.
pub fn otters_with_feeder(
  is_trusted: Bool = false,
  ration: Ration = usual_ration(),
) -> (Text, TestFeeder) {
  otters = add_enclosure("Otters", ration)
  pond = add_feeder(otters, "pond")
  if is_trusted { _ = trust_scale(pond, 20) }
  (otters, pond)
}

// These aren't the route's own types, so that a test can send amounts that it would refuse.
data SentReport is Json { meal: Text, grams: Int }
data SentCheckIn is Json { hopper_grams: Int, jammed: Bool?, dispensed: List<SentReport>? = none }

fn TestFeeder.check_in(self, sent: SentCheckIn) -> Reply {
  @client.post("/check-in", json.encode(sent))
}

// Checks in with nothing to report.
pub fn TestFeeder.poll(self, hopper_grams: Int = 4000, jammed: Bool? = none) -> Reply {
  @check_in(SentCheckIn { hopper_grams, jammed })
}

pub fn TestFeeder.report(
  self,
  meal: Str,
  grams: Int,
  hopper_grams: Int = 4000,
  jammed: Bool = false,
) -> Reply {
  @check_in(SentCheckIn { hopper_grams, jammed, dispensed: [SentReport { meal, grams }] })
}

pub fn has_order(reply: Reply) -> Bool { reply.json_at("order") != "null" }

// Has the feeders check in every two minutes, until one of them gets an order. Returns that feeder
// and the meal's id.
pub fn poll_for_order(feeders: [TestFeeder]) -> (TestFeeder, Text) {
  for _ in 0..200 {
    for feeder in feeders {
      reply = feeder.poll()
      if has_order(reply) { return (feeder, reply.text_at("order.meal")) }
    }

    wait(2m)
  }

  panic("no meal was ordered")
}

fn amount_form(grams: Int, at: Moment?) -> Text {
  var form = json.object().put("grams", grams)
  if at is some(given) { form = form.put("at", given) }
  form.finish()
}

pub fn feed_by_hand(
  enclosure: Str,
  grams: Int,
  at: Moment? = none,
  by: TestClient = keeper(),
) -> Reply {
  by.post("{enclosure}/hand-feeds", amount_form(grams, at))
}

pub fn take_order(enclosure: Str, by: TestClient = keeper()) -> Reply {
  by.post("{enclosure}/meals", "")
}

pub fn confirm(
  enclosure: Str,
  meal: Str,
  grams: Int,
  at: Moment? = none,
  by: TestClient = keeper(),
) -> Reply {
  by.put("{enclosure}/meals/{meal}", amount_form(grams, at))
}

pub fn refusal(reply: Reply) -> (Int, Text) { (reply.status(), reply.text_at("error")) }

// Checks in every minute, and serves and reports each order in full. Returns the grams served.
pub fn TestFeeder.serve_until(self, until: Moment, hopper_grams: Int) -> Int {
  var served = 0
  while Clock.now() < until {
    move_clock(1m)
    reply = @poll(hopper_grams - served)
    if not has_order(reply) { continue }
    (meal, grams) = (reply.text_at("order.meal"), reply.int_at("order.grams"))
    served += grams
    heard = @report(meal, grams, hopper_grams: hopper_grams - served)
    expect heard.int_at("unknown_meals.size") == 0
  }

  served
}

pub fn trust_scale(feeder: TestFeeder, tolerance_grams: Int) -> Reply {
  form = json.object().put("tolerance_grams", tolerance_grams).finish()
  keeper().put("/feeders/{feeder.id}/scale", form)
}

pub fn ignore_scale(feeder: TestFeeder) -> Reply { keeper().delete("/feeders/{feeder.id}/scale") }

pub fn move_form(enclosure: Str, location: Str) -> Text {
  id = enclosure.trim_prefix("/enclosures/")
  json.object().put("enclosure", id).put("location", location).finish()
}

pub fn move_feeder(feeder: TestFeeder, enclosure: Str, location: Str = "mound") -> Reply {
  keeper().put("/feeders/{feeder.id}", move_form(enclosure, location))
}

pub fn service(feeder: TestFeeder) -> Reply { keeper().post("/feeders/{feeder.id}/serviced", "") }

pub fn remove_feeder(feeder: TestFeeder) -> Reply { keeper().delete("/feeders/{feeder.id}") }

// What the round's first stop is short of, and the grams and the time of its next meal by hand.
pub fn first_hand_feeding() -> (Int, Int, Moment) {
  listed = keeper().get("/round")
  (
    listed.int_at("stops.0.feed_by_hand.short_grams"),
    listed.int_at("stops.0.feed_by_hand.next_meal.grams"),
    time_at(listed, "stops.0.feed_by_hand.next_meal.not_before"),
  )
}
