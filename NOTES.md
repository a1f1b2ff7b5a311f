# Notes

## Open questions about the spec
- **Should a removal that's written in a correction be protected too?** Say that a correction issued in
  2004 has a removal in 2012, and one issued in 2005 has none. Corrections replace one another by their
  dates alone, as the owner asked, so that removal goes with no warning, unless the original has it too.
  Rule 7 could be read to cover it. The alternative is a conflict, as for an original.

## Rules that must always hold
1. A station's periods never overlap, and no time between them goes missing.
2. A gap in the records is shown as a gap. It's never filled with the equipment before or after it.
3. Records that conflict are all shown. The program never picks one.
4. A change recorded only by date may have happened at any time in that day.
5. A jump shared with a neighboring station is never dismissed as maintenance.
6. A later correction replaces what it corrects, except as rule 7 says, whatever order the files come in.
7. An original's removal never vanishes because of a correction that gives none and may have been issued
   before it, whatever order the files come in.
8. Shortening the evidence changes no label, and the report says how much was left out.
9. Every jump in the lists is in the report, once for each time it's listed, in the order given.

## Other rules
- Logs are in the program's own XML (README.md), and not in GeodesyML.
- A date is a day at the offset that its log states. In the jump list it's a day in UTC, unless it
  gives its own offset.
- "Nearby" is 24 hours, and a neighbor is within 50 km, unless the options say otherwise.
- Any jump at a neighbor counts as shared, whatever its size or direction, and even if both stations
  were serviced.
- The jump list is taken to be complete. A neighbor that was running and has no jump in it stayed still.
- One unreadable or malformed file stops the run, with no report. It might have held a correction.
- In a log, comments, processing instructions, a DOCTYPE, elements' prefixes, and `xmlns`, `xml:` and
  `xsi:` attributes are ignored.
- Station codes ignore ASCII case. Entry ids don't. Spaces around a code, a time or a column's name
  are ignored, even full-width ones.
- A later log doesn't replace an earlier one. Only a correction does, so an entry that's the same in
  both counts once, and one that differs is a contradiction.
- Corrections that may have been issued at the same time, such as on one day, both stand.
- A disputed entry, or a correction with no original, is a `conflict` for as long as it may be installed.
- An entry that isn't removed after it's installed is in no period. It's listed as a contradiction,
  and its dates alone can make a jump `possible_maintenance`, but not `maintenance`.
- Two entries overlap only if no reading of their dates avoids it, so a swap on one date doesn't. A
  reading has to put each entry's removal after its installation.
- An entry is left no time only by undisputed entries, of which none overlaps it alone. Its changes
  and theirs then count as contradicted. Two that each fit only by ending at the same moment are both
  listed as that.
- A leap second is read as the next minute's start. Outside UTC, it needs its own offset.
- Putting the same equipment back under a new id starts a period, and counts as maintenance.
- A timeline starts at the first installation. After the last removal, it goes on as a gap.
- Timelines are shown at the offset of the station's logs, or in UTC if those differ. A boundary
  outside the years 0 to 9999 in UTC is shown as the nearest time within them.
- A neighbor was running if an undisputed antenna and receiver were surely there for all of the
  jump's day, or at its instant.
- A station is at an unknown distance if either has no log or no position, or if their logs give
  positions both inside and outside the radius. Distances are on a sphere.
- If `--within` or `--radius-km` is repeated, the last one counts.
