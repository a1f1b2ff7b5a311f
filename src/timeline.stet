// Divides a station's history into periods of unchanged equipment.
//
// The day of a change that was recorded only by date is a period of its own, with all the equipment
// that may have been there during it.
import ./crowding
import ./equipment { Installation, Kind, Record, has_no_repeats }

// A period includes its start and not its end. The last one has no end.
pub data Period {
  start: Moment,
  end: Moment?,
  records: List<Record>,
  crowded_out: List<Record>,  // those of its records that the station's others leave no time for
}

// What the records say about one kind of equipment in one period.
pub type Status =
  | known      // one piece was there throughout
  | uncertain  // it changed at some time in the period
  | gap        // nothing is recorded
  | conflict   // the records contradict each other

pub spec fn Period.has(self, moment: Moment) -> Bool {
  @start <= moment and not (@end is some(end) and end <= moment)
}

pub fn Period.records_of(self, kind: Kind) -> List<Record> {
  claim every record: Record {
    result.has(record) == (@records.has(record) and record.key.kind == kind)
  }

  @records.filter(record => record.key.kind == kind)
}

pub fn Period.status(self, kind: Kind) -> Status {
  claim (result is :gap) == @records.all(record => record.key.kind != kind)

  // Equipment is called known exactly when it's surely there, undisputed, and has no rival.
  claim (result is :known)
    == (@records_of(kind) is [only]
      and only.installation.is_surely_there(@start)
      and not only.is_disputed
      and not @crowded_out.has(only))

  // It's a conflict exactly when a record is disputed or crowded out, or two overlap however their
  // dates are read.
  claim (result is :conflict)
    == (@records.any(record => record.key.kind == kind and record.is_disputed)
      or @records_of(kind).any(record => @crowded_out.has(record))
      or two_clash(@records_of(kind)))

  // A swap on one date is uncertain, whichever of the two is listed first, unless one is crowded
  // out.
  claim if @records_of(kind) is [a, b] and (is_swap(a, b) or is_swap(b, a)) {
    result is :uncertain or @crowded_out.has(a) or @crowded_out.has(b)
  }

  // Two of a kind that are both surely there are a conflict.
  claim if @records_of(kind).count(record => record.installation.is_surely_there(@start)) > 1 {
    result is :conflict
  }

  records = @records_of(kind)
  if records.is_empty() { return :gap }
  if records.any(record => record.is_disputed) or has_clash(records) { return :conflict }
  if records.any(record => @crowded_out.has(record)) { return :conflict }
  if records is [only] and only.installation.is_surely_there(@start) { :known } else { :uncertain }
}

spec fn is_swap(outgoing: Record, incoming: Record) -> Bool {
  outgoing.installation.installed.is_before(incoming.installation.installed)
    and outgoing.installation.removed == incoming.installation.installed
    and not (outgoing.is_disputed or incoming.is_disputed or incoming.installation.is_backwards())
}

spec fn two_clash(records: [Record]) -> Bool {
  any i in 0..records.size, j in 0..i {
    records[j].installation.clashes_with(records[i].installation)
  }
}

fn has_clash(records: [Record]) -> Bool {
  claim result == two_clash(records)

  for at, record in records {
    if records[..at].any(other => other.installation.clashes_with(record.installation)) {
      return true
    }
  }

  false
}

spec fn is_unchanged(installation: Installation, since: Moment, until: Moment) -> Bool {
  installation.may_be_there(since) == installation.may_be_there(until)
    and installation.is_surely_there(since) == installation.is_surely_there(until)
}

// The moment is the start or the end of the time or day of an installation or a removal.
pub spec fn is_boundary(moment: Moment, installation: Installation) -> Bool {
  moment == installation.installed.first
    or moment == installation.installed.end()
    or (installation.removed is some(removed)
      and (moment == removed.first or moment == removed.end()))
}

// Returns the moments at which the equipment becomes or stops being possibly, or surely, there.
fn turning_points(installation: Installation) -> List<Moment> {
  claim if not installation.is_backwards() { result.has(installation.installed.first) }
  claim every point in result { is_boundary(point, installation) }
  claim every since: Moment, until: Moment {
    if since <= until and not is_unchanged(installation, since, until) {
      any point in result { since < point <= until }
    }
  }

  var points = List<Moment>()
  if installation.is_backwards() { return points }

  is_ever_sure = installation.is_surely_there(installation.installed.end())
  points.push(installation.installed.first)
  if is_ever_sure { points.push(installation.installed.end()) }
  if installation.removed is some(removed) {
    if is_ever_sure { points.push(removed.first) }
    points.push(removed.end())
  }

  points
}

fn period_starts(records: [Record]) -> List<Moment> {
  claim every i in 0..result.size, j in 0..i { result[j] < result[i] }
  claim every record in records, point in turning_points(record.installation) { result.has(point) }
  claim every start in result {
    any record in records { is_boundary(start, record.installation) }
  }

  var starts = records.flat_map(record => turning_points(record.installation))
  starts.sort()
  starts.dedup()
  starts
}

pub fn periods(records: [Record]) -> List<Period> {
  // Periods never overlap.
  claim every i in 0..result.size, j in 0..i {
    every moment: Moment { not (result[i].has(moment) and result[j].has(moment)) }
  }

  // Each lasts some time, and begins where the one before it ends. The last goes on.
  claim every i in 1..result.size {
    result[i - 1].start < result[i].start and result[i - 1].end == result[i].start
  }

  claim if result.last() is some(last) { last.end is none }

  // Only a change starts a period.
  claim every period in result {
    any record in records { is_boundary(period.start, record.installation) }
  }

  // The first begins no later than any equipment may have been there.
  claim every record in records, moment: Moment {
    if record.installation.may_be_there(moment) { result.size > 0 and result[0].start <= moment }
  }

  // At every moment of a period, it lists just the records that may hold then. So no gap is filled,
  // and no record is dropped in favor of another.
  claim every period in result, record in records, moment: Moment {
    if period.has(moment) {
      period.records.has(record) == record.installation.may_be_there(moment)
        and record.installation.is_surely_there(period.start)
          == record.installation.is_surely_there(moment)
    }
  }

  claim every period in result, record in period.records { records.has(record) }
  claim if has_no_repeats(records) {
    every period in result { has_no_repeats(period.records) }
  }

  claim every period in result { period.marks_crowding(records) }

  // Each record is in some period, unless it's backwards.
  claim every record in records {
    record.installation.is_backwards() != any period in result { period.records.has(record) }
  }

  starts = period_starts(records)

  // Nothing changes between one start and the next.
  prove every at in 0..starts.size, record in records, moment: Moment {
    if starts[at] <= moment and (at + 1 == starts.size or moment < starts[at + 1]) {
      is_unchanged(record.installation, starts[at], moment)
    }
  }

  // A record that isn't backwards is in the period that it starts.
  prove every record in records {
    record.installation.is_backwards()
      or any start in starts { record.installation.may_be_there(start) }
  }

  crowded_out = records.filter(record => crowding.is_crowded_out(record, records))
  List.filled_by(
    starts.size,
    at => period_from(starts[at], starts.get(at + 1), records, crowded_out),
  )
}

fn period_from(start: Moment, end: Moment?, records: [Record], crowded_out: [Record]) -> Period {
  proved require every record: Record {
    crowded_out.has(record) == (records.has(record) and crowding.is_crowded_out(record, records))
  }

  claim result.marks_crowding(records)
  claim if has_no_repeats(records) { has_no_repeats(result.records) }
  claim every record in records {
    result.records.has(record) == record.installation.may_be_there(start)
  }

  Period {
    start,
    end,
    records: records.filter(record => record.installation.may_be_there(start)),
    crowded_out: crowded_out.filter(record => record.installation.may_be_there(start)),
  }
}

spec fn Period.marks_crowding(self, records: [Record]) -> Bool {
  every record: Record {
    @crowded_out.has(record) == (@records.has(record) and crowding.is_crowded_out(record, records))
  }
}
