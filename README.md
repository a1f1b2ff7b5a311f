# Station Equipment History
A ground motion station can seem to move several millimeters when all that happened is that its antenna was
replaced. This program helps an analyst tell such jumps from real ones. It reads the stations' XML logs, and
works out which antenna, receiver and mount each station had at every time. It then labels each jump in a list
that you supply, by whether the equipment changed then and whether the neighboring stations jumped too.

## Labeling a list of jumps
To build the program, you need Stet, Go 1.23 or later and a C compiler. It parses XML with Go's encoding/xml in
a sandboxed process, so keep the folder main.foreign beside it. Run these two commands from the project's top:

    stet build
    tmp/main examples/*.xml --jumps examples/jumps.csv

The second one names the logs of two made-up neighbors, [HILL](examples/hill.xml) and
[LAKE](examples/lake.xml), and a [list of five jumps](examples/jumps.csv). [The report](test/expected/report.txt)
starts with each station's timeline and the entries that contradict each other. It ends with the labeled jumps:

    Jumps: 5
      HILL 2003-06-13 (east 1.2 mm, north -0.8 mm, up 6.5 mm): maintenance
        antenna removed 2003-06-12+09:00: TRM23903.00, serial 0220 [a1, corrected]
        antenna installed 2003-06-12+09:00: TRM29659.00, serial 0417, radome GSI [a2]
        neighbors stayed still: LAKE
      HILL 2007-10-02 (east 0.4 mm, north 0.3 mm, up -5.1 mm): unexplained
        neighbors stayed still: LAKE
      HILL 2011-03-11 (east 512 mm, north 41 mm, up -98 mm): shared
        receiver removed 2011-03-11T09:30:00+09:00: TRIMBLE 5700, firmware 1.24 [r1]
        receiver installed 2011-03-11T11:00:00+09:00: TRIMBLE NETR9, firmware 4.17 [r2]
        neighbor jumped: LAKE 2011-03-11 (east 574 mm, north 55 mm, up -131 mm)
      LAKE 2011-03-11 (east 574 mm, north 55 mm, up -131 mm): shared
        neighbor jumped: HILL 2011-03-11 (east 512 mm, north 41 mm, up -98 mm)
      LAKE 2012-08-20 (east -2.1 mm, north 0.6 mm, up 7.9 mm): possible_maintenance
        antenna installed 2012-08-20T12:00:00+09:00, in a contradicted record: TRM59800.80 [a2]
        neighbors stayed still: HILL

HILL's first jump is `maintenance`, because its antenna was swapped the day before and LAKE stayed still. Its
second is `unexplained`, because nothing was changed. Both stations jumped on 2011-03-11, so those jumps are
`shared`, even though HILL got a new receiver that day. LAKE's last jump is only `possible_maintenance`, because
its log has two antennas installed at once.

For your own stations, give the log of every station in your list, in our own XML or in GeodesyML. The list is a
CSV file with at least the columns `station` and `time`. Read the [limits](#limits) before you rely on a label.

## What's proved, and what's only tested
Stet's compiler proves these rules for every input on which the program finishes. The proofs start from the logs
and jumps once they've been read, and stop before the findings are put in words.
- A station's periods never overlap, and they follow one another with no time missing. No gap in the records is
  filled, and no record is dropped in favor of one that conflicts with it.
- A change that's recorded only by date counts as possible all through that day.
- Corrections and newer editions of a log replace just what the reference below says they do, in whatever order
  the files come. Each change in a replaced edition is either matched in one that stands or listed as dropped.
- Each jump gets exactly the label that its rule gives it, and one that a neighbor shared is never called
  `maintenance`. Every jump is either labeled or counted as left out by `--min-mm`.

The rest is only tested. That includes reading the XML, the CSV and times of day, measuring the distances between
stations, and writing the text and the JSON. The tests use made-up logs, so **no real log has been tried,** and no
GeodesyML from a publisher. The last section gives [the proofs and tests in full](#the-proofs-and-tests-in-full).

# Reference
## Options and exit codes
| Option | Meaning |
|-|-|
| `--jumps FILE` | The jumps to label. Repeat it to combine several lists. Without it, you get just the timelines and contradictions. |
| `--within 24h` | How far apart a jump can be from a change, or from a neighbor's jump, and still coincide. The default is 24 hours. |
| `--radius-km 50` | How far apart neighbors can be. The default is 50 km. |
| `--min-mm 3` | Leave out the jumps that are smaller than this many millimeters (0 or more). Without it, none is left out. |
| `--json` | Print the findings as JSON, with the timelines and changes in UTC. |

The program exits with 0 after a report, even one that lists contradictions, with 2 for a bad option or file,
with 3 if the output couldn't be written, and with 141 if its pipe was closed. A network of 1,300 stations with
78,000 jumps takes about six seconds and 220 MB. An archive of 13,000 editions (60 MB of GeodesyML) takes
about ten seconds and 170 MB, and about a second more for each further 10 MB of files.

## What goes in
**A log** is UTF-8 XML, in our own form or in GeodesyML. A station may have several logs, in either form,
which are combined. An entry that's the same in two of them counts once, and one that differs is a contradiction.

**Our own XML** is as in [examples/hill.xml](examples/hill.xml). Anything that isn't listed here is
refused, with its file and line.

| Element | Attributes | Holds |
|-|-|-|
| `stationLog` | `station`, `utcOffset` (`+09:00` or `Z`) | At most one each of `position`, `antennas`, `receivers`, `mounts` and `corrections` |
| `position` | `latitude`, `longitude`, in degrees | Nothing |
| `antenna`, `receiver` or `mount`, each in its own list | `id`, unique for that kind at that station | `model` and `installed`. It may have `removed`, `serial` and `note`, and an antenna's `radome`, a receiver's `firmware` or a mount's `height` |
| `correction`, in `corrections` | `issued` | Entries, each restated **in full** under its `id`, or holding only `<withdrawn/>`. It may have a `note` |

The correction that was issued last replaces the entry and its earlier corrections. A new firmware or
height is a new entry.

There's one exception. If the original has a removal, a correction that restates the entry without one only
replaces it if it was issued after that removal, however the dates are read. If none of the latest
corrections replaces the original, the log can't say which is right. So it stands beside them, and they're
shown as versions that disagree. A new correction settles it: one that gives a removal, withdraws the
entry, or is issued after the removal.

**GeodesyML** is as in [examples/published/hill.xml](examples/published/hill.xml). Its root is `GeodesyML`,
and holds exactly one `siteLog`. Prefixes are ignored, and so is anything that isn't listed here.

| Under `siteLog` | What's read |
|-|-|
| `formInformation/FormInformation` | `datePrepared` |
| `siteIdentification/SiteIdentification` | The station, `fourCharacterID`. A mount with the id `monument`: model `monumentDescription`, height `heightOfTheMonument`, `dateInstalled`. Without that model or date, there's no mount. |
| `siteLocation/SiteLocation/approximatePositionITRF/geodeticPosition/Point` | `pos`, if present: latitude, longitude and an optional, unused height |
| Each `gnssAntenna/GnssAntenna` and `gnssReceiver/GnssReceiver` | The attribute `gml:id`, model `igsModelCode`, serial `manufacturerSerialNumber`, radome `antennaRadomeType` or firmware `firmwareVersion`, `dateInstalled`, `dateRemoved` |

An empty element takes its `codeListValue` attribute, or else counts as missing. An entry is skipped if its
`gnssAntenna` or `gnssReceiver` has a `dateDeleted`. These are refused, with the file and line: no station
or `datePrepared`; an antenna or receiver with no id, model or installation; a bad time or position; a
repeat of something that's read once; and nesting over 100 deep. So are these, which could hide a change,
unless they're in a deleted entry:
- A `datePrepared`, `dateInstalled` or `dateRemoved` in the table that has an `indeterminatePosition`, whether
  or not it holds a date. But an empty `dateRemoved` that's marked `now` means still installed, and a
  monument's empty date gives no mount, however it's marked.
- A `gnssAntenna` or `gnssReceiver` that has an `href` and holds no entry, since links aren't followed. An
  empty one with no link gives nothing.

Its offset is UTC. Publishers write an unknown time as midnight, so in GeodesyML alone, a time written as
exactly midnight means that whole day, at its own offset.

**Editions.** Each GeodesyML log is an edition. One replaces another of its station exactly when, however
the dates are read, it was prepared after the other was, and after every installation and removal that the
other records. So two that were prepared on one date both stand, and so does one that records a change that's
mistyped as far in the future. An edition is replaced whole, with its position. Those left standing combine
with each other and with our own logs, which never replace an edition or are replaced by one. Their entries
are originals, so corrections apply to them by id, with the exception above.

**A position** whose latitude and longitude are both exactly zero is a placeholder. In either form of log, it
counts as no position given, so it contradicts no other. A single zero is still a position.

**The jump list** is CSV with the columns `station` and `time`, and optionally `east_mm`, `north_mm`
and `up_mm`. None of those five may be repeated, even in another case or with spaces around it. Other
columns are ignored, and may share a name. Give the logs of all its stations, since those say where
they are.

A list is refused, at the line where the row starts, if any cell holds both a line break and a comma. That's
what two ditto marks (`"`) make of the rows between them. A quoted cell may hold either one alone, and so
may a column's name, since spreadsheets have two-line headings.

**A time** is a date (`2011-03-11`), which means any time in that day, or an instant
(`2011-03-11T14:46:18`, or `2011-03-11T14:46`). Either may end in `Z` or an offset. Otherwise it's at the
log's `utcOffset`, or in UTC in the jump list. An offset is written as `+09:00`, `+0900` or `+09`.

A range isn't a time. So a date that's followed by just a dash and two digits (`2010-05-05-07`) is refused, and
so is any offset below -12:00 or above +14:00 (`2010-05-05T14:30-15:30`), even as a `utcOffset`.

## What comes out
A period includes its start and not its end. In each, the antenna, the receiver and the mount are:

| Status | Meaning |
|-|-|
| `known` | One piece was there throughout. |
| `uncertain` | It changed at some time in this period, as on the day of a swap that has only a date. |
| `gap` | Nothing is recorded. |
| `conflict` | The records contradict each other. All are listed. |

The contradictions are entries that overlap, an entry that several others leave no time for (it came
and went on a date that they fill between them), an entry that isn't removed after it's installed,
versions of an entry of which none is the latest, a correction with no original, and logs that give
different positions. Each jump gets the first label that fits:

| Label | Meaning |
|-|-|
| `shared` | A neighbor jumped too. Any maintenance is still listed, but isn't given as the cause. |
| `maintenance` | The equipment changed, and at least one neighbor was running and stayed still. No station at an unknown distance jumped, and at least one of the changes is free of contradictions. |
| `possible_maintenance` | The equipment changed, but one of those conditions fails. |
| `unexplained` | All the equipment is known, and none of it changed. |
| `incomplete_log` | No change is recorded, but the log is missing, or has a gap or a conflict then. |

A neighbor counts as *running* exactly when one undisputed antenna and one undisputed receiver were surely there
for the jump's whole day, or at its instant. It *stayed still* if your lists have no coinciding jump for it.

A label takes every jump into account, and comes with all the nearby changes and neighbors' jumps. But
jumps at an unknown distance are cut short. They're taken by earliest start, with ties as given. The text
names the first ten different stations, and ends with ` and N more` if there are other stations. In the
JSON, `unplaced_jumps` holds the first ten jumps, and `unplaced_jump_count` counts them all.

**Small jumps.** With `--min-mm MM`, a jump is left out if it gives at least one of `east_mm`, `north_mm` and
`up_mm`, and each that it gives is less than MM, ignoring its sign. It gets no label and no entry of its own,
but its row must still be valid. The heading becomes `Jumps: 2 (3 left out)`, and the JSON gets
`left_out_jump_count` after `jumps`. Without `--jumps`, the option changes nothing.

With `--min-mm`, each list that has one or two of the three size columns and also an ignored column gets a warning.
That's one line on standard error, with the file and each size column that it lacks. It changes neither the
report nor the exit code.

**A jump that's left out is still evidence for the others,** so those that stay are reported just as without
the option. One that a neighbor shared is `shared`, however small the neighbor's jump, which is listed under
it. Trimming the list by hand is different: it makes that neighbor seem to have stayed still.

**Replaced editions,** if there are any, come after the contradictions, by station, earliest preparation and
then file name. Under each are its *dropped* changes, in the order of the file. An installation or removal
is dropped if no standing edition of the station has one of the same kind of equipment and action that may
be at the same moment. Ids, models, our own logs and `--within` play no part in that. Dropped changes aren't
contradictions, and alter no label. In the JSON, a station with a replaced edition gets
`replaced_editions`.

    Replaced editions: 1
      HILL old.xml, prepared 2003-07-01Z
        dropped: antenna removed 2003-06-21Z: TRM23903.00 [a1]

## Limits
These can make a report mislead you, mostly with no warning.

**Dates**
- A `datePrepared` or an `issued` that's mistyped into the future replaces the right editions or corrections. The
  changes that an edition loses that way are listed as dropped, but nothing is listed for a correction.
- A standing edition is taken at its word for all later time, however old it is. One from 2000 can make a jump in
  2010 `unexplained`, or count as a neighbor that was running then.
- In GeodesyML, a change that really was at midnight is taken as possible all through its day. A correction in our
  own XML can give the instant.
- Japanese midnight that a publisher has converted to `15:00Z` is an instant, and not a whole day.
- `09:00-11:00` reads as a time with an offset, as does any range of hours that ends by 12:00.

**Corrections and editions**
- A correction goes by kind and id alone, even if a new edition gives that id to another piece. It then replaces
  that piece, with no warning beyond any gap or overlap that results. If no standing log has the id any more, the
  correction is listed as having no original. So check your corrections when an edition changes its ids.
- A correction to `monument` hides a later rebuilding, since that id never changes. So check those corrections
  whenever an edition has a new monument.
- Corrections replace one another by their dates alone. A removal that only a correction gives is erased by a
  later correction that omits it.
- A replaced edition's changes are matched by kind, action and time. So a model, serial number or position that a
  new edition alters isn't listed.

**Positions and neighbors**
- A wrong position other than 0, 0 is taken at its word, and so is a distant station's log with the same code.
  Either can make a neighbor seem far away, and a jump that it shared seem to be `maintenance`.
- Distances are on a sphere. On the real Earth, 50 km can be up to 300 m off.
- For a jump that has only a date, a neighbor that swapped its antenna or receiver that day doesn't count as running.
- Positions that disagree are cited at the line where each log starts, which is that of its root element. A log
  that's named twice is cited twice.

**Lists of jumps**
- The lists are taken to be complete. A running neighbor whose jump is missing from them seems to have stayed still.
- A misnamed size column, such as `up (mm)`, is ignored, so `--min-mm` leaves out a jump that's large only there.
- A ditto mark that ends the header and one that starts the next row make that row part of the header. Its jump is
  lost, and any further row of the usual length is refused.

Some harmless XML is also refused, which stops the run:
- A log can't be declared as `US-ASCII` or `utf8`. Declare it as `UTF-8`.
- In our own XML, an `xsi:` attribute is refused if its prefix isn't declared.
- A DOCTYPE is refused if it holds a processing instruction with an unpaired apostrophe.

## The proofs and tests in full
Apart from dates, the proofs start from the logs and jumps once they're read. They stop at the findings,
before those are put in words or JSON. They hold for every input on which the program finishes, and
don't say that it always does. They take each log's dates and position at its word, even if mistyped.

Below, an *original* is an entry that isn't in a correction. A *record* is a version of an entry that still
stands once the editions and corrections are applied.

**Dates**
- A date with no time is read as every moment of its local day. Two events count as coinciding exactly
  when some reading of their dates brings them within the tolerance that `--within` sets.
- A date that's followed by just a dash and two digits is never read as a time, and a text that's read as an
  offset by itself, as `utcOffset` is, never gives one below -12:00 or above +14:00. That limit within a time,
  and that every offset inside it is accepted, are only tested.

**Editions**
- One edition replaces another exactly as described above, so never if it may have been prepared before
  something that the other records. Our own logs neither replace nor are replaced. Each replaced edition is
  replaced by one that stands.
- In whatever order the logs come, a station's records and positions come from just its standing logs, by
  the same rules for both forms. That an edition is read as the same entries as our own XML is only tested.
- Every replaced edition is listed, and no other, with exactly those of its changes that no standing edition
  matches. So each of its installations and removals is either matched or listed as dropped.

**Corrections**
- A correction replaces another of its entry exactly when it was issued later, however their dates are
  read. The latest corrections replace the original, apart from the exception for removals above.
- If an original has a removal, and no correction was surely issued after it, the entry still has a removal,
  unless a correction withdraws it. That may be a correction's removal, at another date. A record of the entry
  with no removal is then disputed. A removal that only a correction gives has no such protection.
- In whatever order the logs come, a station's records are just what its standing logs say that hasn't
  been replaced or withdrawn. A record is disputed exactly when a different version stands too, or it has no
  original. An undisputed entry counts once, however often it's repeated.

**Timelines**
- A station's periods never overlap, and each begins where the one before it ends, at the time of a
  change or at the start or end of its day.
- At every moment, a period lists exactly the records that may hold then. So no gap is filled, and no
  record is dropped in favor of another.
- Equipment is a `gap` exactly when it has no record, `known` when it has just one, which is undisputed
  and surely there, and a `conflict` when one is disputed or left no time, or two overlap however their
  dates are read. Otherwise it's `uncertain`, as for a plain swap on one date.

**Contradictions**
- Every contradiction of the six kinds above is listed, and none is made up. One case is only tested: two
  entries that would each fit between the others, but can't both. So it's also only tested that, when no
  contradiction is listed, all the entries can be true together.
- Each record is either in some period, or listed as not removed after it's installed. Each `conflict` on a
  timeline has its cause among the listed contradictions.

**Neighbors**
- Two stations are neighbors exactly when all the positions in their standing logs are within the radius
  of each other, and far apart when all are beyond it. One with no log or no position is neither.

**Jumps**
- A jump stays exactly when it reaches `--min-mm` in some direction, or gives no size. Without the option,
  or at 0, all of them stay. Those that stay and the count of those left out add up to the jumps in the
  lists. Printing the counts is only tested.
- Each report, unless its output fails, labels every jump that stays and passes it on to be written, once for
  each time it's listed, in the order given. What's then written for a jump is only tested.
- Each of those gets exactly the label that the table above gives it. So it's never `maintenance` if a
  coinciding jump, even one that's left out, is at any other station that isn't known to be far away.
- An `unexplained` jump has all its equipment `known` for its whole day or instant, and for the
  tolerance on either side.
- Whatever its label, its evidence has every nearby change, every coinciding jump at a neighbor or an
  unknown distance, and every neighbor that was running and stayed still, and no others. Cutting that to
  ten and a count comes after the label, and is only tested.
- A neighbor counts as *running*, and as having *stayed still*, exactly as described above.

**Only tested** are:
- Reading both forms of XML, the CSV, offsets and times of day, including GeodesyML's midnight, and passing
  on the files and options.
- That ditto marks can't swallow a row below the header, that indeterminate dates and links are refused, and which lists get a
  warning. A position of 0, 0 is proved to give none once its numbers are read, but that the whole report is
  then the same is tested, on drawn logs.
- Distances, which agree to a meter with another formula for a sphere.
- The order of the stations, records, contradictions, replaced editions, dropped changes and evidence.
- That no contradiction or replaced edition is listed twice, and that evidence isn't repeated. A neighbor's
  jump that you list twice does appear twice.
- Which positions are quoted when logs disagree.
- What both reports say. On drawn logs, editions, corrections, positions, jumps and thresholds, the JSON is
  compared with a [slow model](src/drawn/model.tests), and the text with the JSON. The findings on drawn editions are
  also compared with those on the same entries in our own XML.

A script also runs a network of 1,300 stations, and looks for each of its jumps in both reports, and for
those that stay with `--min-mm`. Another runs an archive of 13,000 editions, and a third checks that a report
is printed as it's worked out.

A module's tests are beside it in src. Those that run the whole program are in [src/scenes](src/scenes), with a
file for each group of rules, and in [src/drawn](src/drawn), which has the drawn networks and the slow models.
