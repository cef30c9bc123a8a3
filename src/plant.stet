// The plant's own settings.
import settings
import tzdata
import zone { Zone }
import ./calendar { Day }

pub type Plant { zone: Zone }

pub fn from_settings() -> Plant {
  zone_found = settings.parsed("TIME_ZONE", name => tzdata.load(name), "a name like Europe/Oslo")
  Plant { zone: zone_found else Zone.new_utc() }
}

pub fn today() -> Day {
  date = settings.Given<Plant>.get().zone.to_local(Clock.now()).date
  Day.of(date) else panic("the clock shows a likely year")
}
