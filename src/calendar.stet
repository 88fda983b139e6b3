// What day it is on the farm.
import settings
import system
import time { Date }
import zone { Zone }

// Reads the zone that TZ names, or else the machine's.
pub fn zone_from_settings() -> Zone {
  zone.local(system.time_zone()) catch _ {
    fail settings.invalid("TZ", "isn't a time zone that this machine knows")
  }
}

pub fn date_at(moment: Moment) -> Date { settings.Given<Zone>.get().to_local(moment).date }
