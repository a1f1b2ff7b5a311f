# Reviews

## 2027-01-08, at b104e65
**No bug found.** Everything below was run on the built program.

### What was tried
- **`--min-mm`:** the edge, signs, missing sizes and bad values. On 300 drawn lists, the JSON was the plain
  report less just the small jumps, with the right count.
- **Text:** 49 ways to write a time, in both forms of log. CSV with a BOM, other line ends and encodings, stray
  quotes and a second header. XML with comments, CDATA, a DOCTYPE, bad bytes, and one log inside another.
- **Files:** cut short, named twice, linked, piped, and a full disk. Of 3,000 runs on damaged copies of the
  examples, each gave a report or a refusal, and none panicked.
- **Contradictions:** 120,000 drawn histories at mixed offsets, against a separate solver. Just the 408 that
  can't all be true had a contradiction listed.
- **Size:** the national network took 4 s, and 8 s with `--within 30d`. 3,650 editions of one station took 1 s.
  With `--jumps`, 5,000 stations took 2 s and 20,000 took 24 s. A 51 MB log of tiny elements took 7 s and 1 GB.

### For the owner to decide
Each of these follows README.md or NOTES.md, but could hurt a user. The worst come first. Unless it says
otherwise, A swapped its antenna and jumped on 2010-05-05, and a neighbor stayed still.

1. **A wrong position makes a shared jump `maintenance`.** B is 11 km from A and jumped that day too. If B's
   edition gives `<pos>0 0</pos>` as a placeholder, A's jump is `maintenance`, with no warning. The same happens
   if a station at -33, 151 has the same `fourCharacterID` as B and a later edition, which replaces B's. The
   report lists that edition, but not that the position changed. Should either make the distance unknown?
2. **An edition whose `datePrepared` is mistyped into the future replaces every real one.** With one from 2005
   that says 2105, and a right one from 2020, the swap is listed as dropped, and the jump is `unexplained` with
   nothing under it about the swap. README.md only says that a mistyped edition stands.
3. **A correction can erase a removal unseen.** Say that A's antenna was removed that day, and not replaced. A
   correction of 2011 adds the removal, and one of 2012 adds a serial number but gives no removal. Then the jump is
   `unexplained`, with no contradiction. So it is if an edition of 2013 first records the removal, and a
   correction of 2011 gives none, though the edition's date shows that it's the newer.
4. **A misnamed size column lets `--min-mm` leave out a large jump.** Under the header
   `station,time,east_mm,north_mm,up (mm)`, the row `A,2012-05-05,1,1,40` is left out at 3, and is only counted.
5. **GeodesyML that isn't understood can hide a change.** An empty `<dateRemoved indeterminatePosition="unknown"/>`
   is read as still installed. A `gnssAntenna` that only has an `xlink:href` gives no entry. With either, the
   antenna before it can stay `known`, and the jump is `unexplained`.
6. **A jump that's left out still counts** (the open question in NOTES.md). At `--min-mm 3`, A's 6 mm jump is
   `shared` if the neighbor lists 0 mm, and only `possible_maintenance` if a station with no log lists 0.1 mm.
7. **A neighbor whose receiver was swapped at an instant that day isn't "running",** though its timeline has no
   gap. A new firmware is enough. If it's the only neighbor, the jump is `possible_maintenance`, and the text
   says "no neighbor is known to have been running".
8. **Distances are on a sphere.** Stations at 36, 140 and 36.45, 140 are 49.9 km apart on the Earth, but aren't
   neighbors at 50 km, so a jump at both can be `maintenance`.

A correction that follows its id to another piece does as README.md says, which the owner has settled.

### Too small to count
- A log that's named twice is quoted twice under "the logs give different positions".
- `--min-mm x --min-mm 3` is accepted, as NOTES.md says.
- Two things that NOTES.md calls ignored can be refused: an `xsi:` attribute in our own XML if its prefix isn't
  declared, and a DOCTYPE that holds a processing instruction with an apostrophe in it.
