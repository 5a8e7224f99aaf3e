import ./samples { clock, usual_ration }

fn hours_in(name: Str, date: Str, ration: Ration) -> Text {
  local = tzdata.load(name) else panic("no such zone")
  hours = hours_on(local, Date.parse(date) else panic("not a date"), ration)
  [hours.opens, hours.closes, hours.day_ends].map(it => zone.format("%d %H:%M", it)).join(", ")
}

test "feeding hours follow the local clocks" {
  expect hours_in("Europe/London", "2027-03-27", usual_ration()) == "27 08:00, 27 18:00, 28 00:00"
  expect hours_in("Europe/London", "2027-03-28", usual_ration()) == "28 07:00, 28 17:00, 28 23:00"
}

test "feeding hours end with the day, even where the clocks skip its last hour" {
  late = Ration { ..usual_ration(), closes: clock("23:30") }
  expect hours_in("America/Nuuk", "2027-03-27", late) == "27 10:00, 28 01:00, 28 01:00"
}
