// The plant's own settings.
import settings
import tzdata
import zone { Zone }
import ./calendar { Day }
import ./week { Kg }

// Its fields are private, so the only one that a route can be given is from the settings.
pub type Plant { zone: Zone, tolerance_kg: Kg }

pub fn from_settings() -> Plant {
  zone_found = settings.parsed("TIME_ZONE", name => tzdata.load(name), "a name like Europe/Oslo")
  stated = settings.parsed("TOLERANCE_KG", text => Kg.of(try text.to_int()), "0 to 1000000")
  Plant {
    zone: zone_found else Zone.new_utc(),
    tolerance_kg: stated else fail settings.invalid("TOLERANCE_KG", "it isn't set"),
  }
}

pub fn tolerance_kg() -> Kg {
  claim any settings.Given<Plant>.get returned given { result == given.tolerance_kg }

  settings.Given<Plant>.get().tolerance_kg
}

pub fn today() -> Day {
  date = settings.Given<Plant>.get().zone.to_local(Clock.now()).date
  Day.of(date) else panic("the clock shows a likely year")
}
