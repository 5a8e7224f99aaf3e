// Runs the built server on real sockets and files, with the largest zoo that it allows.
import exec
import json { Json }
import settings
import tasks
import time
import web

const token = "token-of-the-nutritionist"
const enclosure_count = 1000
const feeders_each = 20
const most_grams = 10_000_000

// With 48 meals from midnight on, the first is overdue by noon.
fn ration() -> json.Writer {
  json.object()
    .put("daily_grams", most_grams)
    .put("max_meal_grams", most_grams)
    .put("meals_per_day", 48)
    .put("min_gap_minutes", 0)
    .put("opens", "00:00")
    .put("closes", "23:59")
}

data Report is Json { meal: Text, grams: Int }
data Added is Json { id: Text, key: Text = "" }
data Order is Json { meal: Text, grams: Int }
data Answer is Json { order: Order?, unknown_meals: List<Text> }
data Day is Json { on_order_grams: Int, disputed_grams: Int, counted_grams: Int }
data Stop is Json { repairs: List<Added> }
data Round is Json { stops: List<Stop> }
data Enclosure is Json { today: Day }

// A zone where it's about noon, so that the day doesn't end during the test.
fn noon_zone() -> Text {
  hours_behind = time.time_of_day(Clock.now()).hour - 12
  if hours_behind < 0 { "Etc/GMT{hours_behind}" } else { "Etc/GMT+{hours_behind}" }
}

// Starts the server, and waits until it says that it's ready.
fn start(zone: Str) -> exec.Child {
  program = settings.program("PROGRAM") else panic("PROGRAM isn't set")
  options = exec.Start {
    output: :pipe,
    overrides: exec.any_environment(),
    env: [
      exec.Variable { name: "ZONE", value: zone },
      exec.Variable { name: "KEEPER_TOKENS", value: "kim:token-of-the-keeper-kim" },
      exec.Variable { name: "NUTRITIONIST_TOKENS", value: "nina:{token}" },
    ],
  }

  :started(server) = exec.start(program, options) else panic("the server didn't start")
  if Exec.stream(server, :output)?.next() is none { panic("the server didn't start") }
  server
}

fn client(key: Str) -> web.Client {
  url = settings.url("URL") else panic("URL isn't set")
  web.Client { site: web.site(url), auth: web.bearer_from_secret(copy key, url) }
}

fn check_in(feeder: Added, reports: List<Report> = []) -> Answer {
  body = json.object().put("hopper_grams", most_grams).put("dispensed", reports).finish()
  client(feeder.key).post_json<Answer>("/check-in", body)
}

fn add_enclosure(number: Int) -> (Added, List<Added>) {
  staff = client(token)
  name = "{number}".pad_end(200, 'x')
  enclosure_form = json.object().put("name", name).object("ration", ration()).finish()
  enclosure = staff.post_json<Added>("/enclosures", enclosure_form)
  var feeders = List<Added>()
  for _ in 0..feeders_each {
    form = json.object().put("location", name).put("capacity_grams", most_grams).finish()
    feeders.push(staff.post_json<Added>("/enclosures/{enclosure.id}/feeders", form))
  }

  (enclosure, feeders)
}

fn main() {
  zone = noon_zone()
  var server = start(zone)
  zoo = tasks.map_index(enclosure_count, max_tasks: 32, number => add_enclosure(number))

  // No feeder has checked in yet, so all of them are on the round.
  listed = client(token).get_json<Round>("/round")
  if listed.stops.sum(stop => stop.repairs.size) != enclosure_count * feeders_each {
    panic("the round isn't complete")
  }

  // An order that was sent is really on the disk, and isn't sent again.
  (enclosure, feeders) = zoo[0]
  exact = web.Request { method: "PUT", body: :json(`{"tolerance_grams":0}`) }
  _ = client(token).request("/feeders/{feeders[0].id}/scale", exact)
  order = check_in(feeders[0]).order else panic("no meal was ordered")
  _ = exec.stop(server, :kill, 0s)
  server = start(zone)
  answers = tasks.map(feeders, feeder => check_in(feeder))
  if answers.any(answer => answer.order is not none) { panic("a second meal was ordered") }
  path: Url = "/enclosures/{enclosure.id}"
  today = client(token).get_json<Enclosure>(path).today
  if today.on_order_grams != order.grams { panic("the order is lost") }

  // A check-in that nearly fills the largest body, with one report over and over.
  report = Report { meal: order.meal, grams: 7 }
  _ = check_in(feeders[0], List.filled(65_000 / (json.encode(report).size + 1), report))
  if client(token).get_json<Enclosure>(path).today.counted_grams != 7 {
    panic("the count is wrong")
  }

  // The hopper weighs what it did before the restart, so the report is at odds with it.
  if client(token).get_json<Enclosure>(path).today.disputed_grams != 7 {
    panic("the starting weight is lost")
  }

  // The feeder takes the last place next door, and its reports still reach the first enclosure.
  (next_door, its_feeders) = zoo[1]
  _ = client(token).request("/feeders/{its_feeders[0].id}", web.Request { method: "DELETE" })
  form = json.object().put("enclosure", next_door.id).put("location", "x".repeat(200)).finish()
  move = web.Request { method: "PUT", body: :json(form) }
  _ = client(token).request("/feeders/{feeders[0].id}", move)
  _ = exec.stop(server, :kill, 0s)
  server = start(zone)
  moved = check_in(feeders[0], [Report { meal: order.meal, grams: 8 }])
  if client(token).get_json<Enclosure>(path).today.counted_grams != 8 {
    panic("the moved feeder's report is lost")
  }

  fed = client(token).get_json<Enclosure>("/enclosures/{next_door.id}").today
  if moved.order?.grams != some(fed.on_order_grams) { panic("the move is lost") }

  if exec.stop(server, :term, 10s) is not :exited(0) { panic("the server didn't stop cleanly") }
}
