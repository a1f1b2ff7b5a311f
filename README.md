# Station Equipment History
Reads ground motion stations' XML logs, and prints each station's equipment timeline and the entries
that contradict each other. Given a list of jumps in position, it says which coincide with a hardware
change, and which the neighboring stations saw too.

## Running it
Building needs Stet, Go 1.23 or later and a C compiler. The XML is parsed by Go's encoding/xml, in a
sandboxed process, so keep the folder main.foreign beside the program.

    stet build
    tmp/main examples/*.xml --jumps examples/jumps.csv

That prints [this report](test/expected/report.txt).

| Option | Meaning |
|-|-|
| `--jumps FILE` | The jumps to label. Without it, you get just the timelines and contradictions. |
| `--within 24h` | How far apart a jump can be from a change, or from a neighbor's jump, and still coincide. |
| `--radius-km 50` | How far apart neighbors can be. |
| `--json` | Print the findings as JSON, with the timelines and changes in UTC. |

It exits with 0 after a report, even one that lists contradictions, with 2 for a bad option or file,
and with 3 if the output couldn't be written. 1,300 stations with 78,000 jumps take about ten seconds
and 600 MB.

## What goes in
**A log** is UTF-8 XML, as in [examples/hill.xml](examples/hill.xml). A station may have several logs,
which are combined. Anything that isn't listed here is refused, with its file and line.

| Element | Attributes | Holds |
|-|-|-|
| `stationLog` | `station`, `utcOffset` (`+09:00` or `Z`) | At most one each of `position`, `antennas`, `receivers`, `mounts` and `corrections` |
| `position` | `latitude`, `longitude`, in degrees | Nothing |
| `antenna`, `receiver` or `mount`, each in its own list | `id`, unique for that kind at that station | `model` and `installed`. It may have `removed`, `serial` and `note`, and an antenna's `radome`, a receiver's `firmware` or a mount's `height` |
| `correction`, in `corrections` | `issued` | Entries, each restated **in full** under its `id`, or holding only `<withdrawn/>`. It may have a `note` |

The correction that was issued last replaces the entry and its earlier corrections. A new firmware or
height is a new entry.

**The jump list** is CSV with the columns `station` and `time`, and optionally `east_mm`, `north_mm`
and `up_mm`. Give the logs of all its stations, since those say where they are.

**A time** is a date (`2011-03-11`), which means any time in that day, or an instant
(`2011-03-11T14:46:18`). Either may end in `Z` or an offset. Otherwise it's at the log's `utcOffset`,
or in UTC in the jump list.

## What comes out
A period includes its start and not its end. In each, the antenna, the receiver and the mount are:

| Status | Meaning |
|-|-|
| `known` | One piece was there throughout. |
| `uncertain` | It changed at some time in this period, as on the day of a swap that has only a date. |
| `gap` | Nothing is recorded. |
| `conflict` | The records contradict each other. All are listed. |

The contradictions are entries that overlap, an entry that isn't removed after it's installed,
versions of an entry of which none is the latest, a correction with no original, and logs that give
different positions. Each jump gets the first label that fits:

| Label | Meaning |
|-|-|
| `shared` | A neighbor jumped too. Any maintenance is still listed, but isn't given as the cause. |
| `maintenance` | The equipment changed, and at least one neighbor was running and stayed still. No station at an unknown distance jumped, and at least one of the changes is free of contradictions. |
| `possible_maintenance` | The equipment changed, but one of those conditions fails. |
| `unexplained` | All the equipment is known, and none of it changed. |
| `incomplete_log` | No change is recorded, but the log is missing, or has a gap or a conflict then. |

## What's proved, and what's tested
These are proved for every input:
- A station's periods never overlap, and each begins where the one before it ends.
- At every moment, a period lists exactly the records that may hold then. So no gap is filled, and no
  record is dropped in favor of another. Equipment is only `known` if it's the one candidate and is
  surely there, and two of a kind that are both surely there are a `conflict`.
- A date covers every moment of its local day. Two events count as coinciding exactly when some reading
  of their dates brings them within the tolerance.
- Every jump gets a label, which is `shared` exactly when a neighbor's jump coincides with it. It's
  never `maintenance` if a coinciding jump is at any other station that isn't known to be far away.
  Working out which stations are near or far is only tested.
- A jump that isn't shared is `maintenance` or `possible_maintenance` exactly when a change in its
  station's records coincides with it. The choice between those two is otherwise only tested.
- Of the statements about one entry, none that's been replaced is used, and every other version is
  kept. Gathering those statements from the logs, and deciding which replaces which, are only tested.

Also only tested are reading the XML, the CSV and their times, the list of contradictions, the choice
between `unexplained` and `incomplete_log`, and both reports. Timelines and labels are compared with
slow models, and a script runs a network of 1,300 stations. The tests use made-up logs, and no real ones.
