import ./samples { usual_ration }

test "each of two twins in older data can get a new ration, but not a new name that still matches" {
  var state = State {}
  names: List<Name> = ["Sea lions", "Sea  lions"]
  for name in names {
    state.enclosures.put(name, Enclosure { name, ration: usual_ration(), seed: 1 })
  }

  name = names[each(0, 1)]
  changed = Enclosure { name, ration: Ration { ..usual_ration(), daily_grams: 0 }, seed: 1 }
  expect not state.enclosures.has_conflict(name, changed)  // or the store wouldn't open
  expect save(edit state, name, changed).ration.daily_grams == 0
  expect save(edit state, name, Enclosure { ..changed, name: "Sea   lions" }) fails error.Error {
    status: 409,
    ..,
  }
}
