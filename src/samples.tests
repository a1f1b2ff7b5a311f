// Short ways for tests to write what a log says.
import ./equipment { EntryKey, Equipment, Installation, Kind, Record, Source, Statement }
import ./position { Latitude, Longitude, Position }
import ./station_log { StationLog }
import ./window { Window }

// Reads a date or a time, in UTC unless it has an offset.
pub fn on(text: Str) -> Window { Window.parse(text, 0) else panic("that's a date or a time") }

// Times to draw from, which touch, contain or just miss one another.
pub table CloseTime | text: Str {
  first_day         | "2010-01-01"
  midnight          | "2010-01-02T00:00:00"
  second_day        | "2010-01-02"
  noon              | "2010-01-02T12:00:00"
  third_day         | "2010-01-03"
  evening           | "2010-01-02T21:00:00"
  japans_day        | "2010-01-02+09:00"
}

pub fn stay(model: Str, installed: Str, removed: Str? = none) -> Installation {
  Installation {
    equipment: Equipment { model },
    installed: on(installed),
    removed: removed.map(text => on(text)),
  }
}

// The entry's id is its model.
pub fn record(kind: Kind, model: Str, installed: Str, removed: Str? = none) -> Record {
  Record {
    key: EntryKey { kind, id: model },
    source: Source { file: "a.xml", line: 1 },
    installation: stay(model, installed, removed),
  }
}

// A log in UTC that has these records as its entries, and no position.
pub fn log_of(station: Str, records: [Record], file: Str = "a.xml") -> StationLog {
  source = Source { file, line: 1 }
  statements = records.map(each => Statement {
    key: each.key,
    source,
    issued: none,
    installation: each.installation,
  })

  StationLog { station, source, offset: 0, statements }
}

pub fn edition_of(
  station: Str,
  prepared: Str,
  records: [Record],
  file: Str = "a.xml",
) -> StationLog {
  StationLog { ..log_of(station, records, file), prepared: on(prepared) }
}

// A tenth of a degree of latitude is 11 km.
pub fn placed(log: StationLog, latitude: Latitude, longitude: Longitude = 140.0) -> StationLog {
  StationLog { ..log, position: Position { latitude, longitude } }
}
