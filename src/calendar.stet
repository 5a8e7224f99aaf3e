// The zoo's local days.
import settings
import time { Date }
import tzdata
import zone { Zone }

// This has no default, since the wrong zone would start a new day's ration in mid-afternoon.
pub fn read_zone() -> Zone {
  found = settings.parsed("ZONE", name => tzdata.load(name), "a time zone such as Europe/Berlin")
  found else fail settings.invalid("ZONE", "it isn't set")
}

// The server's time zone, which main provides.
pub fn zoo_zone() -> Zone { settings.Given<Zone>.get() }

pub fn date_at(local: Zone, moment: Moment) -> Date { local.to_local(moment).date }
