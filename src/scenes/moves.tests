// Moving a feeder to another enclosure.
import tasks
import server/scenarios { kill, move_clock, start, wait }
import ../main { with_server }
import ../samples { at }
import ./first_order { FirstOrder, take_first_order }
import ./steps {
  TestFeeder, add_enclosure, add_feeder, confirm, first_hand_feeding, has_order, ignore_scale,
  keeper, move_feeder, move_form, nutritionist, otters_with_feeder, refusal, remove_feeder, service,
  set_clock, time_at,
}

with scenarios

// The otters have a feeder with a trusted scale, and the meerkats have none.
data Neighbors { otters: Text, meerkats: Text, pond: TestFeeder, held: Int }

fn Neighbors.new(held: Int = 4000) -> Neighbors {
  set_clock(at("07:00"))
  (otters, pond) = otters_with_feeder(is_trusted: true)
  _ = pond.poll(held)
  Neighbors { otters, meerkats: add_enclosure("Meerkats"), pond, held }
}

fn Neighbors.serve_until(edit self, until: Moment) { @held -= @pond.serve_until(until, @held) }

fn Neighbors.serve(edit self, meal: Str, grams: Int) {
  @held -= grams
  expect @pond.report(meal, grams, hopper_grams: @held).int_at("unknown_meals.size") == 0
}

// Returns the otters' first order, for 250 grams, which the feeder hasn't served yet.
fn Neighbors.take_first_order(self) -> FirstOrder { take_first_order(@otters, @pond, @held) }

// The locations of an enclosure's feeders.
fn locations(enclosure: Str) -> List<Text> {
  listed = keeper().get("{enclosure}/feeders")
  List.filled_by(listed.int_at("feeders.size"), i => listed.text_at("feeders.{i}.location"))
}

test "a moved feeder keeps its key and its details, and feeds only its new enclosure" {
  with_server(() => {
    var zoo = Neighbors()
    before = keeper().get("{zoo.otters}/feeders").json_at("feeders.0")
    moved = move_feeder(zoo.pond, zoo.meerkats)
    expect moved.status() == 200 and moved.body == before.replace(`"pond"`, `"mound"`)
    expect moved.text_at("id") == zoo.pond.id and moved.text_at("condition") == "working"
    expect moved.int_at("capacity_grams") == 5000 and moved.int_at("tolerance_grams") == 20
    expect not moved.body.contains(`"key"`)
    expect locations(zoo.otters).is_empty()
    expect keeper().get("{zoo.meerkats}/feeders").json_at("feeders") == "[{moved.body}]"

    listed = keeper().get("/round")
    expect listed.int_at("stops.size") == 1 and listed.text_at("stops.0.name") == "Otters"
    expect listed.int_at("stops.0.feed_by_hand.short_grams") == 1000

    kill()
    start([])
    zoo.serve_until(at("18:00"))
    expect keeper().get(zoo.meerkats).int_at("today.dispensed_grams") == 1000 and zoo.held == 3000
    expect keeper().get(zoo.otters).int_at("today.meals.size") == 0
  })
}

test "a moved feeder's meals stay with the enclosure that got them" {
  with_server(() => {
    var zoo = Neighbors()
    order = zoo.take_first_order()
    zoo.serve(order.meal, 250)
    zoo.serve_until(at("10:10"))
    _ = move_feeder(zoo.pond, zoo.meerkats)
    expect order.shown() == ("confirmed", 250, 250) and first_hand_feeding().0 == 750
    meerkats = keeper().get(zoo.meerkats)
    expect meerkats.int_at("today.meals.size") == 0 and meerkats.int_at("owed_grams") == 1000

    zoo.serve_until(at("18:00"))
    expect keeper().get(zoo.meerkats).int_at("today.dispensed_grams") == 1000 and zoo.held == 2750
  })
}

test "a low hopper's shortfall and refill move with it" {
  with_server(() => {
    zoo = Neighbors(held: 900)
    _ = move_feeder(zoo.pond, zoo.meerkats)
    listed = keeper().get("/round")
    expect [0, 1].map(i => listed.text_at("stops.{i}.name")) == ["Meerkats", "Otters"]
    expect listed.int_at("stops.0.feed_by_hand.short_grams") == 100
    expect listed.text_at("stops.0.refills.0.location") == "mound"
    expect listed.int_at("stops.0.refills.0.add_grams") == 4100
    expect listed.int_at("stops.1.refills.size") == 0
  })
}

test "a feeder's location can be corrected in an enclosure that's full" {
  with_server(() => {
    zoo = Neighbors()
    for _ in 0..19 { _ = add_feeder(zoo.otters, "tree") }
    expect nutritionist().put("/feeders/{zoo.pond.id}", move_form(zoo.otters, "log")).status()
      == 200
    expect locations(zoo.otters).sorted().join(" ") == "log" + " tree".repeat(19)
  })
}

test "a feeder isn't moved to an enclosure that has 20, until one is removed" {
  with_server(() => {
    zoo = Neighbors()
    trees = List.filled_by(20, _ => add_feeder(zoo.meerkats, "tree"))
    expect refusal(move_feeder(zoo.pond, zoo.meerkats)) == (409, "too_many_feeders")
    expect locations(zoo.otters) == ["pond"]

    _ = remove_feeder(trees[0])
    for _ in 0..2 { expect move_feeder(zoo.pond, zoo.meerkats).status() == 200 }
    expect locations(zoo.otters).is_empty() and locations(zoo.meerkats).size == 20
  })
}

test "a feeder is only unreliable in the enclosure whose meal was at odds" {
  with_server(() => {
    zoo = Neighbors()
    order = zoo.take_first_order()
    order.report_in_a_minute(250, 4000)
    expect order.condition() == "unreliable"
    expect confirm(zoo.otters, order.meal, 0).status() == 200

    expect move_feeder(zoo.pond, zoo.meerkats).text_at("condition") == "working"
    expect not keeper().get("/round").contains(zoo.pond.id)
    expect move_feeder(zoo.pond, zoo.otters, "pond").text_at("condition") == "unreliable"
    _ = service(zoo.pond)
    expect order.condition() == "working"
  })
}

test "a move needs staff, a feeder and an enclosure that exist, and a fit location" {
  with_server(() => {
    zoo = Neighbors()
    (path, form) = ("/feeders/{zoo.pond.id}", move_form(zoo.meerkats, "mound"))
    for (client, to, body, status) in [
      (keeper(), "/feeders/none", form, 404),
      (keeper(), path, move_form("none", "mound"), 404),
      (keeper(), path, move_form("x".repeat(60_000), "mound"), 404),
      (keeper(), path, move_form(zoo.meerkats, " "), 400),
      (keeper(), path, move_form(zoo.meerkats, "x".repeat(201)), 400),
      (keeper(), path, `{"location":"mound"}`, 400),
      (keeper(), path, form.replace(`,"location":"mound"`, ""), 400),
      (zoo.pond.client, path, form, 401),
    ] {
      expect client.put(to, body).status() == status
      expect locations(zoo.otters) == ["pond"] and locations(zoo.meerkats).is_empty()
    }
  })
}

test "a meal that's under way is reported and weighed for its enclosure, wherever its feeder goes" {
  route = each<List<Int>>([0], [1], [1, 2], [1, 0], [1, 0, 2, 1])
  (weight, expected) =
    each((3750, ("confirmed", some(250), 250)), (3400, ("disputed", some(600), 600)))
  with_server(() => {
    zoo = Neighbors()
    enclosures = [zoo.otters, zoo.meerkats, add_enclosure("Bears")]
    order = zoo.take_first_order()
    for i in route { _ = move_feeder(zoo.pond, enclosures[i]) }
    kill()
    start([])
    order.report_in_a_minute(250, weight)
    expect order.shown() == expected
  })
}

test "a moved feeder's late report still counts, and only its own does" {
  with_server(() => {
    var zoo = Neighbors()
    order = zoo.take_first_order()
    zoo.serve(order.meal, 0)
    log = add_feeder(zoo.otters, "log")
    for enclosure in [zoo.meerkats, add_enclosure("Bears")] {
      _ = (move_feeder(zoo.pond, enclosure), move_feeder(log, enclosure))
    }

    move_clock(240h)
    expect log.report(order.meal, 999).text_at("unknown_meals.0") == order.meal
    expect zoo.pond.report(order.meal, 15).int_at("unknown_meals.size") == 0
    expect order.shown() == ("confirmed", 0, 15)
  })
}

test "a moved feeder is asked for today's and yesterday's overdue reports, until it sends them" {
  (silence, is_asked) = each((3m, true), (37h, true), (39h, false))
  with_server(() => {
    zoo = Neighbors()
    order = zoo.take_first_order()
    _ = move_feeder(zoo.pond, zoo.meerkats)
    move_clock(silence)
    expect zoo.pond.poll().contains(order.meal) == is_asked
    expect order.shown() == ("unconfirmed", 0, 250)
    expect zoo.pond.report(order.meal, 0).int_at("unconfirmed_meals.size") == 0
    expect order.shown() == ("confirmed", 0, 0)
  })
}

test "a moved feeder gets no order until its open one is reported or runs out" {
  (is_trusted, is_reported) = (each(true, false), each(true, false))
  with_server(() => {
    zoo = Neighbors()
    if not is_trusted { _ = ignore_scale(zoo.pond) }
    set_clock(at("12:00"))
    first = zoo.pond.poll()
    _ = move_feeder(zoo.pond, zoo.meerkats)
    move_clock(1m)
    expect not has_order(zoo.pond.poll(3900))

    second = if is_reported {
      zoo.pond.report(first.text_at("order.meal"), 250, hopper_grams: 3750)
    } else {
      set_clock(time_at(first, "order.finish_by"))
      zoo.pond.poll(3750)
    }

    _ = zoo.pond.report(second.text_at("order.meal"), 250, hopper_grams: 3500)
    for enclosure in [zoo.otters, zoo.meerkats] {
      day = keeper().get(enclosure)
      expect day.int_at("today.counted_grams") == 250
      if is_trusted { expect day.int_at("today.meals.0.weighed_grams") == 250 }
    }
  })
}

test "the round doesn't count on food that a moved feeder has just been told to give next door" {
  with_server(() => {
    zoo = Neighbors(held: 900)
    _ = zoo.take_first_order()
    _ = move_feeder(zoo.pond, zoo.meerkats)
    expect first_hand_feeding().0 == 350

    // It isn't taken off twice if the feeder goes back, or once the hopper has been weighed again.
    _ = move_feeder(zoo.pond, zoo.otters)
    expect keeper().get("/round").int_at("stops.1.feed_by_hand.short_grams") == 100
    _ = move_feeder(zoo.pond, zoo.meerkats)
    wait(1m)
    _ = zoo.pond.poll(650)
    expect first_hand_feeding().0 == 350
  })
}

test "when two moves and a new feeder come at once for the last place, only one gets it" {
  with_server(() => {
    zoo = Neighbors()
    feeders = [zoo.pond, add_feeder(zoo.otters, "log")]
    for _ in 0..19 { _ = add_feeder(zoo.meerkats, "tree") }
    replies = simulate(only: [], () => tasks.map_index(3, i => match i {
      2 => keeper().post("{zoo.meerkats}/feeders", `{"location":"rock","capacity_grams":1}`)
      else => move_feeder(feeders[i], zoo.meerkats)
    }))

    expect replies.count(reply => reply.status() == 409) == 2 and locations(zoo.meerkats).size == 20
    expect locations(zoo.otters).size == 2 - replies.count(reply => reply.status() == 200)
  })
}

test "when two moves and a check-in come at once, the feeder has one place and one meal" {
  with_server(() => {
    zoo = Neighbors()
    enclosures = [zoo.otters, zoo.meerkats, add_enclosure("Bears")]
    set_clock(at("12:00"))
    replies = simulate(only: [], () => tasks.map_index(3, i => match i {
      0 => zoo.pond.poll()
      else => move_feeder(zoo.pond, enclosures[i])
    }))

    expect replies.all(reply => reply.status() == 200) and not has_order(zoo.pond.poll())
    expect enclosures.sum(enclosure => locations(enclosure).size) == 1
    _ = zoo.pond.report(replies[0].text_at("order.meal"), 250, hopper_grams: 3700)
    expect enclosures.sum(enclosure => keeper().get(enclosure).int_at("today.disputed_grams"))
      == 300
  })
}

test "whatever fails during a move, the feeder is in one enclosure, and its meal is still weighed" {
  set_time_limit(120s)
  with_server(() => {
    zoo = Neighbors()
    order = zoo.take_first_order()
    moved = simulate(() => move_feeder(zoo.pond, zoo.meerkats))
    places = (locations(zoo.otters).join(" "), locations(zoo.meerkats).join(" "))
    expect places == ("", "mound") or (places == ("pond", "") and moved.end is not :status(200))
    order.report_in_a_minute(250, 3750)
    expect order.shown() == ("confirmed", 250, 250)
  })
}
