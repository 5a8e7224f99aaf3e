// The zoo's local days.
import settings
import time { Date }
import tzdata
import zone { Zone }
import ./rations { Ration }

// This has no default, since the wrong zone would start a new day's ration in mid-afternoon.
pub fn read_zone() -> Zone {
  found = settings.parsed("ZONE", name => tzdata.load(name), "a time zone such as Europe/Berlin")
  found else fail settings.invalid("ZONE", "it isn't set")
}

// The server's time zone, which main provides.
pub fn zoo_zone() -> Zone { settings.Given<Zone>.get() }

pub fn date_at(local: Zone, moment: Moment) -> Date { local.to_local(moment).date }

// One day's feeding hours, and the end of that day.
pub data Hours { opens: Moment, closes: Moment, day_ends: Moment }

// A time that the clocks show twice is taken the first time, and one that they skip is moved on by
// as much as they jump.
fn moment_of(local: Zone, date: Date, clock: time.TimeOfDay) -> Moment {
  match local.to_moment(zone.LocalTime { date, time: clock }) {
    :unique(moment) | :ambiguous(moment, _) | :skipped(_, moment) => moment
  }
}

pub fn days_from(date: Date, count: Int) -> Date {
  date.plus_days(count) else panic("the clock is set within the years 0 to 9999")
}

pub fn next_midnight(local: Zone, date: Date) -> Moment { local.start_of_day(days_from(date, 1)) }

pub fn hours_on(local: Zone, date: Date, ration: Ration) -> Hours {
  day_ends = next_midnight(local, date)
  Hours {
    opens: moment_of(local, date, ration.opens),
    closes: min(moment_of(local, date, ration.closes), day_ends),
    day_ends,
  }
}
