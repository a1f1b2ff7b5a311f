# Reviews

## 2027-01-08, at b104e65
**No bug found.** Everything below was run on the built program.

### What was tried
- **`--min-mm`:** the edge, signs, missing sizes and bad values. On 300 drawn lists, the JSON was the plain
  report less just the small jumps, with the right count.
- **Text:** 49 ways to write a time, in both forms of log. CSV with a BOM, other line ends and encodings, stray
  quotes and a second header. XML with comments, CDATA, a DOCTYPE, bad bytes, and one log inside another.
- **Files:** cut short, named twice, linked, piped, and a full disk. Of 3,000 runs on damaged copies of the
  examples, each gave a report or a refusal, and none panicked.
- **Contradictions:** 120,000 drawn histories at mixed offsets, against a separate solver. Just the 408 that
  can't all be true had a contradiction listed.
- **Size:** the national network took 4 s, and 8 s with `--within 30d`. 3,650 editions of one station took 1 s.
  With `--jumps`, 5,000 stations took 2 s and 20,000 took 24 s. A 51 MB log of tiny elements took 7 s and 1 GB.

### For the owner to decide
Each of these follows README.md or NOTES.md, but could hurt a user. The worst come first. Unless it says
otherwise, A swapped its antenna and jumped on 2010-05-05, and a neighbor stayed still.

1. **A wrong position makes a shared jump `maintenance`.** B is 11 km from A and jumped that day too. If B's
   edition gives `<pos>0 0</pos>` as a placeholder, A's jump is `maintenance`, with no warning. The same happens
   if a station at -33, 151 has the same `fourCharacterID` as B and a later edition, which replaces B's. The
   report lists that edition, but not that the position changed. Should either make the distance unknown?
2. **An edition whose `datePrepared` is mistyped into the future replaces every real one.** With one from 2005
   that says 2105, and a right one from 2020, the swap is listed as dropped, and the jump is `unexplained` with
   nothing under it about the swap. README.md only says that a mistyped edition stands.
3. **A correction can erase a removal unseen.** Say that A's antenna was removed that day, and not replaced. A
   correction of 2011 adds the removal, and one of 2012 adds a serial number but gives no removal. Then the jump is
   `unexplained`, with no contradiction. So it is if an edition of 2013 first records the removal, and a
   correction of 2011 gives none, though the edition's date shows that it's the newer.
4. **A misnamed size column lets `--min-mm` leave out a large jump.** Under the header
   `station,time,east_mm,north_mm,up (mm)`, the row `A,2012-05-05,1,1,40` is left out at 3, and is only counted.
5. **GeodesyML that isn't understood can hide a change.** An empty `<dateRemoved indeterminatePosition="unknown"/>`
   is read as still installed. A `gnssAntenna` that only has an `xlink:href` gives no entry. With either, the
   antenna before it can stay `known`, and the jump is `unexplained`.
6. **A jump that's left out still counts** (the open question in NOTES.md). At `--min-mm 3`, A's 6 mm jump is
   `shared` if the neighbor lists 0 mm, and only `possible_maintenance` if a station with no log lists 0.1 mm.
7. **A neighbor whose receiver was swapped at an instant that day isn't "running",** though its timeline has no
   gap. A new firmware is enough. If it's the only neighbor, the jump is `possible_maintenance`, and the text
   says "no neighbor is known to have been running".
8. **Distances are on a sphere.** Stations at 36, 140 and 36.45, 140 are 49.9 km apart on the Earth, but aren't
   neighbors at 50 km, so a jump at both can be `maintenance`.

A correction that follows its id to another piece does as README.md says, which the owner has settled.

### Too small to count
- A log that's named twice is quoted twice under "the logs give different positions".
- `--min-mm x --min-mm 3` is accepted, as NOTES.md says.
- Two things that NOTES.md calls ignored can be refused: an `xsi:` attribute in our own XML if its prefix isn't
  declared, and a DOCTYPE that holds a processing instruction with an apostrophe in it.

## 2027-01-08, a second look, at 8f7e6ff
**No bug found.** This looked where the review above didn't, and everything was run on the built program.

### What was tried
- **Whole reports:** about 4,000 drawn networks of up to 40 stations and 200 jumps, against a separate model
  written for this review. They mixed editions, our own logs, corrections, odd offsets, fractions of a second,
  years from 1 to 9999, the date line, the pole and shuffled files. Every line of the text agreed, in order.
  Contradictions were only counted, and one draw with an entry that's left no time was skipped.
- **Times:** 20,000 with typos, against a separate parser. The only ones that it read differently, apart from
  the year 0, had offsets such as `+09` and `+0900`, which the program accepts and reads rightly (but see 12).
- **Options:** about 50 odd values and forms, mostly of `--within` and `--radius-km`. Each worked or was refused.
- **How it's run:** through a link, with no environment, with closed streams, into a nonblocking pipe, with 32
  descriptors, 40 at once, stopped by signals, on Shift JIS file names, and on a log replaced while it's read.
- **Size:** 1.3 million jumps at `--min-mm 3` took 7 s. Five days on which all of 1,300 stations jumped took 5 s,
  and 44 s at `--radius-km 2000`, for 1.6 GB of text. A 300 MB edition took 10 s, and 5,000 corrections 0.1 s.

### For the owner to decide
These add to the eight above, with the same A and its neighbors. None breaks a stated rule. The worst come first.

9. **A correction to a monument hides its rebuilding.** A correction of 2005 restates the mount `monument`. An
   edition of 2011 gives a new monument, installed on 2010-05-05. The old one is shown as `known` throughout, and
   the jump is `unexplained`, with no contradiction. Without the correction, it's `maintenance`. This is the limit
   on ids that the owner settled, but README.md says to check "when an edition changes its ids", and a monument's
   id is always `monument`. Should README.md name this case?
10. **An old edition vouches for all later time.** If A's only edition was prepared in 2000, its jump of 2010 is
    `unexplained`, though that log couldn't have recorded the swap. A neighbor whose only edition is from 2000
    counts as running in 2010, and is enough for `maintenance`. Neither report gives a standing edition's date.
11. **A correction whose `issued` is mistyped into the future can't be corrected.** One that says 2105 and gives no
    removal erases the original's removal of 2010-05-05, and replaces a right correction of 2020. The jump is
    `unexplained`, with no contradiction. It's like 2, but here nothing is listed as dropped.
12. **A range with a dash is read as an offset.** In a log at +09:00, `2010-05-05T14:30-15:30`, meant as an hour's
    work, is the instant 15:00 on May 6. `2010-05-05-07`, meant as May 5 to 7, is May 5 at -07:00, so a jump at
    `2010-05-07T12:00Z` is `unexplained`. Should offsets that no place has, or those without minutes, be refused?
13. **A neighbor's jump can go missing unseen, and leave `maintenance`.** With a ditto mark in an ignored column,
    the rows `A,2010-05-05,"` and `B,2010-05-05,"` are one valid CSV row. B's jump is in neither the report nor
    its count, and B "stayed still". So does a neighbor with no row in any list, as when its list is forgotten.
14. **Japanese midnight that's been converted to UTC is an instant.** With the swap written in GeodesyML as
    `2010-05-05T00:00+09:00`, a jump on 2010-05-06 is `maintenance`. Written as `2010-05-04T15:00Z`, the jump is
    `unexplained`. NOTES.md says so, but a publisher that converts its dates would lose every whole day.

### Too small to count
- One station is slow or large only far beyond a real log. 10,000 entries with as many jumps took 43 s. 365 editions
  with one `datePrepared` and new ids in each took 7 s and 3.3 GB, to list all their overlaps.
- Under `ulimit -f 100`, the first call to Go panics, and says that too many files are open. At 1000 it runs.
- In a log whose lines end in CR alone, every entry is said to be on line 1.
- A time in the year 10000 at the station's offset, such as the end of `9999-12-31+09:00`, is shown in UTC.
