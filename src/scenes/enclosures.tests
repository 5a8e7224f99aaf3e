// Enclosures, their names and their rations.
import random
import unicode
import server/scenarios { anonymous, kill, start, wait }
import ../main { with_server }
import ../rations { GapMinutes, Ration }
import ../samples { clock, usual_ration }
import ./steps {
  add_enclosure, add_feeder, enclosure_form, feed_by_hand, has_order, keeper, nutritionist, refusal,
}

with scenarios

const unseen: List<Text> = [
  "",
  "\u{ad}",
  "\u{200b}",
  "\u{200c}",
  "\u{200d}",
  "\u{2060}",
  "\u{feff}",
]

const blanks: List<Text> = [" ", "\t", "\n", "\u{85}", "\u{a0}", "\u{2003}", "\u{202f}", "\u{3000}"]

// One of the ways to type a name that all read the same.
fn retyped(name: Str, edit rng: random.Rng) -> Text {
  padded = " ".repeat(rng.below(2)) + name + " ".repeat(rng.below(2))
  letters = if rng.below(2) == 0 { unicode.nfc(padded) } else { unicode.nfd(padded) }
  var typed = copy unseen[rng.below(unseen.size)]
  for letter in letters.chars {
    if letter == ' ' {
      for _ in 0..=rng.below(3) {
        typed += blanks[rng.below(blanks.size)] + unseen[rng.below(unseen.size)]
      }
    } else {
      typed.push_char(if rng.below(2) == 0 { letter } else { unicode.upper_char(letter) })
      typed += unseen[rng.below(unseen.size)]
    }
  }

  typed
}

test "only a nutritionist adds an enclosure" {
  with_server(() => {
    expect anonymous().post("/enclosures", enclosure_form("Otters")).status() == 401
    expect keeper().post("/enclosures", enclosure_form("Otters")).status() == 403
    expect nutritionist().post("/enclosures", enclosure_form("Otters")).status() == 201
  })
}

test "an enclosure survives a crash, and can't be entered twice" {
  with_server(() => {
    _ = add_enclosure("Otters")
    kill()
    start([])
    again = nutritionist().post("/enclosures", enclosure_form("otters"))
    expect again.text_at("error") == "name_taken"
  })
}

test "a name is taken whatever white space or invisible characters it's typed with" {
  with_server(() => {
    (otters, sea_lions) = (add_enclosure("Otters"), add_enclosure("Sea lions"))
    for name in [
      "Sea  lions",
      "Sea\tlions",
      "Sea\u{a0}lions",
      "Sea \u{200b}lions",
      "\u{feff}Sea lions",
      "Sea li\u{ad}ons",
    ] {
      expect refusal(nutritionist().post("/enclosures", enclosure_form(name)))
        == (409, "name_taken")
      expect refusal(nutritionist().put(otters, enclosure_form(name))) == (409, "name_taken")
    }

    for name in ["Sealions", "Sea lions 2"] {
      expect nutritionist().post("/enclosures", enclosure_form(name)).status() == 201
    }

    expect nutritionist().put(sea_lions, enclosure_form("Sea  lions")).status() == 200
    expect keeper().get(sea_lions).text_at("name") == "Sea  lions"
  })
}

test "however names are typed, each is accepted once, and is shown as it was typed" (seed: u32) {
  set_time_limit(120s)
  with_server(() => {
    var rng = random.new(seed)
    otters = add_enclosure("Otters")
    for name in ["sea lions", "sealions", "sea-lions", "séa lions"] {
      (first, second) = (retyped(name, edit rng), enclosure_form(retyped(name, edit rng)))
      enclosure = add_enclosure(first)
      expect keeper().get(enclosure).text_at("name") == first
      expect nutritionist().post("/enclosures", second).status() == 409
      expect nutritionist().put(otters, second).status() == 409
      expect nutritionist().put(enclosure, second).status() == 200
    }
  })
}

test "a ration that can't be served is refused" {
  with_server(() => {
    form = enclosure_form("Otters", Ration { ..usual_ration(), meals_per_day: 2 })
    expect nutritionist().post("/enclosures", form).text_at("error") == "meals_too_small"
  })
}

test "a ration isn't changed to one whose meals and gaps don't fit its hours, or a day" {
  (opens, closes, min_gap_minutes, code) = each<(Str, Str, GapMinutes, Text)>(
    ("08:00", "11:19", 60, "hours_too_short"),
    ("00:00", "23:59", 356, "gaps_too_long"),
  )

  with_server(() => {
    otters = add_enclosure("Otters")
    ration = Ration {
      ..usual_ration(),
      opens: clock(opens),
      closes: clock(closes),
      min_gap_minutes,
    }

    expect refusal(nutritionist().put(otters, enclosure_form("Otters", ration))) == (400, code)
  })
}

test "a nutritionist changes a ration, and keepers see it in the list" {
  with_server(() => {
    otters = add_enclosure("Otters")
    _ = add_enclosure("Bears")
    form = enclosure_form("Otters", Ration { ..usual_ration(), daily_grams: 800 })
    expect keeper().put(otters, form).status() == 403
    expect nutritionist().put("/enclosures/none", form).status() == 404
    expect nutritionist().put(otters, enclosure_form("Bears")).status() == 409
    expect nutritionist().put(otters, form).status() == 200

    listed = keeper().get("/enclosures")
    expect listed.text_at("enclosures.0.name") == "Bears"
    expect listed.int_at("enclosures.1.ration.daily_grams") == 800
  })
}

test "the next meal shrinks with a hand feed, and is dropped when the ration is cut" {
  with_server(() => {
    otters = add_enclosure("Otters")
    _ = feed_by_hand(otters, 200)
    pond = add_feeder(otters, "pond")
    _ = pond.poll()
    shown = keeper().get(otters)
    expect shown.int_at("owed_grams") == 800 and shown.int_at("today.by_hand_grams") == 200
    expect shown.int_at("next_meal.grams") == 200 and shown.text_at("next_meal.feeder") == pond.id

    _ = nutritionist()
      .put(otters, enclosure_form("Otters", Ration { ..usual_ration(), daily_grams: 150 }))
    wait(5h)
    expect not has_order(pond.poll())
    expect keeper().get(otters).int_at("owed_grams") == 0
  })
}
