// One log of a station, in whichever form it was written. log_file.stet reads one.
import time
import unicode
import ./equipment { Source, Statement }
import ./position { Position }
import ./window { Window }

pub data StationLog {
  station: Text,
  source: Source,
  offset: time.Offset,
  prepared: Window? = none,  // none unless it's an edition, which is a log in GeodesyML
  position: Position? = none,
  statements: List<Statement> = [],
}

// Station codes are written in either case, and TSKB and tskb are the same station.
pub fn station_code(text: Str) -> Text { unicode.trim(text).upper_ascii() }
