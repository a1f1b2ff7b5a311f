# Notes

## Rules that must always hold
1. A station's periods never overlap, and no time between them goes missing.
2. A gap in the records is shown as a gap. It's never filled with the equipment before or after it.
3. Records that conflict are all shown. The program never picks one. A replaced edition has no records.
4. A change recorded only by date may have happened at any time in that day.
5. A jump shared with a neighboring station is never dismissed as maintenance.
6. A later correction replaces what it corrects, whatever order the files come in. But an original's removal
   never vanishes because of a correction that gives none and may have been issued before it.
7. Shortening the evidence changes no label, and the report says how much was left out.
8. Every jump in the lists is in the report, once for each time it's listed, in the order given. The only
   exceptions are the small jumps that `--min-mm` leaves out, and every one of those is counted. A jump is
   small only if it gives a size, and reaches the threshold in no direction.
9. No row of a jump list is ever taken as part of another jump's cell. A column's name may hold a line break,
   so ditto marks can still make the first row part of the header, as README.md says.
10. Every installation and removal in a replaced edition is either matched in a standing edition or listed
    as dropped.
11. An edition is never replaced by one that may have been prepared before something it records.
12. A station gets the same timeline and labels from its standing editions as from the same entries in our
    own XML, whatever order the files come in.
13. A position of 0, 0 gives the same report as no position.

## Other rules
### Options and files
- If `--within`, `--radius-km` or `--min-mm` is repeated, the last one counts, and only its value is checked.
- One unreadable or malformed file stops the run, with no report. It might have held a correction.
- Station codes ignore ASCII case. Entry ids don't. Spaces around a code, a time or a column's name are
  ignored, even full-width ones. Around a jump's size, only ASCII spaces and tabs are.
- In a log, comments, processing instructions, a DOCTYPE, elements' prefixes, and `xmlns`, `xml:` and `xsi:`
  attributes are ignored, apart from the refusals among the limits in README.md.
- The rule on a line break and a comma covers the header's cells too, and a lone CR is a line break.
- Warnings of size columns come before the report, once for each time a list is named, and not if the run is
  refused. A column with no name counts as ignored.

### Times
- A time without seconds is the instant at which its minute starts.
- A leap second is read as the next minute's start. Outside UTC, it needs its own offset.
- Timelines are shown at the offset of the station's logs, or in UTC if those differ. A boundary outside the
  years 0 to 9999 in UTC is shown as the nearest time within them.

### Timelines and contradictions
- A timeline starts at the first installation. After the last removal, it goes on as a gap.
- Putting the same equipment back under a new id starts a period, and counts as maintenance.
- Corrections that may have been issued at the same time, such as on one day, both stand.
- A disputed entry, or a correction with no original, is a `conflict` for as long as it may be installed.
- An entry that isn't removed after it's installed is in no period. Its dates alone can make a jump
  `possible_maintenance`, but not `maintenance`.
- Two entries overlap only if no reading of their dates avoids it. A reading has to put each entry's removal
  after its installation.
- An entry is left no time only by undisputed entries, of which none overlaps it alone. Its changes and theirs
  then count as contradicted. Two that each fit only by ending at the same moment are both listed as that.

### Neighbors
- Any jump at a neighbor counts as shared, whatever its size or direction, and even if both stations were
  serviced.
- A station is at an unknown distance if either has no log or no position, or if their logs give positions
  both inside and outside the radius.

### GeodesyML
- Attributes' prefixes are ignored, so an entry with both `id` and `gml:id` has a repeat. An empty element can
  also be a repeat. Entries that share an id aren't refused, and count as in our own logs.
- Midnight is judged as it's written. `T00:00:00.0000001`, a leap second and `T09:00+09:00` are instants, and
  `T24:00` is refused.
- Elements inside a value are ignored, but a time or a `pos` that holds only elements is refused.
- The monument's date is refused if it's bad or indeterminate, even with no model. So is a height in `pos`
  that isn't a number. A longitude is from -180 to 180.
- An empty attribute counts as missing, even an `href` or an `indeterminatePosition`. `now` is in lower case.
- A `dateDeleted` needn't be a valid time. Nothing in a deleted entry is checked, and its dates don't keep an
  edition from being replaced.
- A `gnssAntenna` or `gnssReceiver` gives an entry for each `GnssAntenna` or `GnssReceiver` in it, and so may
  give none. If it gives any, its `href` is ignored.
- A replaced edition that's named twice is listed once. A copy under another name is listed too.
