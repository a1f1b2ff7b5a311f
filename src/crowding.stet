// Finds the stays that other entries leave no time for.
//
// One that's installed and removed on the same date could be anywhere in that day. So it may fit
// beside each of the others, and yet not beside them all.
part proofs/crowding

import ./equipment { Installation, Reading, Record }

// Returns whether `other` is an undisputed entry of the same kind that may be there with `record`.
// Rival versions can't both be right, so they don't fill a day between them.
pub fn competes(other: Record, record: Record) -> Bool {
  claim result
    == (other.key.kind == record.key.kind
      and other.key != record.key
      and not other.is_disputed
      and any moment: Moment {
        other.installation.may_be_there(moment) and record.installation.may_be_there(moment)
      })

  later_start = max(other.installation.installed.first, record.installation.installed.first)
  other.key.kind == record.key.kind
    and other.key.id != record.key.id
    and not other.is_disputed
    and other.installation.may_be_there(later_start)
    and record.installation.may_be_there(later_start)
}

// Unlike `is_surely_there`, this counts a lone moment, such as the start of a stay that may have
// ended at once.
fn needs(stay: Installation, moment: Moment) -> Bool {
  claim if not stay.is_backwards() {
    result == every reading: Reading {
      if stay.allows(reading) { reading.has(moment) }
    }
  }

  prove stay.is_backwards()
    or stay.allows(Reading { put_in: stay.installed.first, gone: stay.earliest_out() })
  prove stay.is_backwards()
    or stay.allows(Reading { put_in: stay.latest_in(), gone: stay.removed?.end() })
  stay.latest_in() <= moment and not (stay.earliest_out() is some(gone) and gone <= moment)
}

fn is_taken(moment: Moment, record: Record, records: [Record]) -> Bool {
  records.any(other => needs(other.installation, moment) and competes(other, record))
}

// Returns whether the record could be installed at `first` or later, but all those moments are
// taken.
fn is_taken_from(first: Moment, record: Record, records: [Record]) -> Bool {
  claim result
    == (first <= record.installation.latest_in() and every moment: Moment {
      if first <= moment <= record.installation.latest_in() { is_taken(moment, record, records) }
    })

  last = record.installation.latest_in()
  if last < first or not is_taken(first, record, records) { return false }

  // After that, a moment can only come free when something is removed.
  for other in records {
    gone = other.installation.earliest_out() else continue
    if first < gone <= last and not is_taken(gone, record, records) { return false }
  }

  proof stays_taken(record, records, first, last)
  true
}

// Read in this way, the record is there at some moment that a competitor needs.
spec fn collides(reading: Reading, record: Record, records: [Record]) -> Bool {
  any moment: Moment { reading.has(moment) and is_taken(moment, record, records) }
}

spec fn has_no_room(record: Record, records: [Record]) -> Bool {
  every reading: Reading {
    if record.installation.allows(reading) { collides(reading, record, records) }
  }
}

// Returns whether the others fill all the time that the record's two dates share, from `gone` on.
// If those are at different offsets, it may still fit by ending just then, but only one stay can.
fn must_end_at(gone: Moment, record: Record, records: [Record]) -> Bool {
  claim every reading: Reading {
    if result and record.installation.allows(reading) {
      reading.gone == gone or collides(reading, record, records)
    }
  }

  if record.installation.earliest_out() != gone { return false }

  is_taken_from(gone, record, records)
}

fn must_end_with_another(record: Record, records: [Record]) -> Bool {
  gone = record.installation.earliest_out() else return false
  must_end_at(gone, record, records)
    and records.any(other => competes(other, record) and must_end_at(gone, other, records))
}

// Returns whether several of `records` rule this one out together, though none does alone.
pub fn is_crowded_out(record: Record, records: [Record]) -> Bool {
  claim result
    == (not record.installation.is_backwards()
      and (has_no_room(record, records) or must_end_with_another(record, records))
      and every other in records {
        not (competes(other, record) and other.installation.clashes_with(record.installation))
      })

  // So it's never equipment that would otherwise be known.
  claim every moment: Moment { not (result and record.installation.is_surely_there(moment)) }

  // A stay needs only one moment, which can be the one before its earliest removal.
  proof room_follows(record, records)
  gone = record.installation.earliest_out() else return false
  (is_taken_from(gone - 1us, record, records) or must_end_with_another(record, records))
    and not records.any(
      other => competes(other, record) and other.installation.clashes_with(record.installation)
    )
}
