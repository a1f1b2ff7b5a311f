// What the logs say about a station's hardware.
import ./window { Window }

// Each kind has a history of its own in a log, and one detail that the others lack.
pub table Kind | section: Str | detail: Str {
  antenna      | "antennas"   | "radome"
  receiver     | "receivers"  | "firmware"
  mount        | "mounts"     | "height"
}

pub data Equipment { model: Text, serial: Text? = none, detail: Text? = none }

// One piece of equipment's stay at a station. It's still there if `removed` is none.
pub data Installation { equipment: Equipment, installed: Window, removed: Window? = none }

// The name by which a correction refers to an entry.
pub data EntryKey { kind: Kind, id: Text }

pub data Source { file: Text, line: Int }

// An entry as it was first written, or a correction, which restates or withdraws it.
pub data Statement {
  key: EntryKey,
  source: Source,
  issued: Window?,              // none unless it's a correction
  installation: Installation?,  // none if it's withdrawn
}

// An installation that still stands once the corrections are applied.
pub data Record {
  key: EntryKey,
  source: Source,
  installation: Installation,
  is_correction: Bool = false,
  is_disputed: Bool = false,  // another version of its entry stands too, or it corrects nothing
}
