// The plant's own settings.
import settings
import tzdata
import zone { Zone }
import ./calendar { Day }
import ./week { Kg, PerMille, Tolerance }

// Its fields are private, so the only one that a route can be given is from the settings.
pub type Plant { zone: Zone, tolerance: Tolerance }

pub fn from_settings() -> Plant {
  zone_found = settings.parsed("TIME_ZONE", name => tzdata.load(name), "a name like Europe/Oslo")
  stated = settings.parsed("TOLERANCE_KG", text => Kg.of(try text.to_int()), "0 to 1000000")
  share = settings.parsed("TOLERANCE_PER_MILLE", text => PerMille.of(try text.to_int()), "0 to 100")
  Plant {
    zone: zone_found else Zone.new_utc(),
    tolerance: Tolerance {
      least_kg: stated else fail settings.invalid("TOLERANCE_KG", "it isn't set"),
      per_mille: share else 0,
    },
  }
}

pub fn tolerance() -> Tolerance {
  claim any settings.Given<Plant>.get returned given { result == given.tolerance }

  settings.Given<Plant>.get().tolerance
}

pub fn today() -> Day {
  date = settings.Given<Plant>.get().zone.to_local(Clock.now()).date
  Day.of(date) else panic("the clock shows a likely year")
}
