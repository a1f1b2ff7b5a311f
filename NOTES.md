# Notes

## Open questions about the spec
- **Which XML schema do the logs use?** SPEC.md names none and gives no sample, so the program
  defines a small one (README.md). It doesn't read GeodesyML. Another schema would need another
  reader for the log, and nothing else.
- **Whose day is a date?** A Japanese day begins nine hours before the UTC day, so a guess could
  move a change by that much. Each log has to state its offset. The jump list is in UTC, as daily
  position solutions are, unless a time gives its own offset.
- **How close is "nearby", and who is a neighbor?** 24 hours and 50 km, and both are options.
- **Must a shared jump point the same way?** Not here. Any jump at a neighbor counts, whatever its
  size or direction, and even if both stations were serviced. That errs toward a second look.
- **Is the jump list complete?** It's taken to be. A neighbor that was running and has no jump in
  the list counts as having stayed still.

## Rules that must always hold
1. A station's periods never overlap, and no time between them goes missing.
2. A gap in the records is shown as a gap. It's never filled with the equipment before or after it.
3. Records that conflict are all shown. The program never picks one.
4. A change recorded only by date may have happened at any time in that day.
5. A jump shared with a neighboring station is never dismissed as maintenance.
6. A later correction replaces what it corrects, whatever order the files come in.
