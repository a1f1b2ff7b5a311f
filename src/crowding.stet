// Finds the stays that other entries leave no time for.
//
// One that's installed and removed on the same date could be anywhere in that day. So it may fit
// beside each of the others, and yet not beside them all.
part proofs/crowding

import ./equipment { Installation, Reading, Record }

// Returns whether `other` is an undisputed entry of the same kind that may be there with `record`.
// Rival versions can't both be right, so they don't fill a day between them.
pub fn competes(other: Record, record: Record) -> Bool {
  claim result
    == (other.key.kind == record.key.kind
      and other.key != record.key
      and not other.is_disputed
      and any moment: Moment {
        other.installation.may_be_there(moment) and record.installation.may_be_there(moment)
      })

  later_start = max(other.installation.installed.first, record.installation.installed.first)
  other.key.kind == record.key.kind
    and other.key.id != record.key.id
    and not other.is_disputed
    and other.installation.may_be_there(later_start)
    and record.installation.may_be_there(later_start)
}

// Unlike `is_surely_there`, this counts a lone moment, such as the start of a stay that may have
// ended at once.
fn needs(stay: Installation, moment: Moment) -> Bool {
  claim if not stay.is_backwards() {
    result == every reading: Reading {
      if stay.allows(reading) { reading.has(moment) }
    }
  }

  prove stay.is_backwards()
    or stay.allows(Reading { put_in: stay.installed.first, gone: stay.earliest_out() })
  prove stay.is_backwards()
    or stay.allows(Reading { put_in: stay.latest_in(), gone: stay.removed?.end() })
  stay.latest_in() <= moment and not (stay.earliest_out() is some(gone) and gone <= moment)
}

fn is_taken(moment: Moment, record: Record, records: [Record]) -> Bool {
  records.any(other => needs(other.installation, moment) and competes(other, record))
}

// However its dates are read, the record is there at some moment that a competitor needs.
spec fn has_no_room(record: Record, records: [Record]) -> Bool {
  every reading: Reading {
    if record.installation.allows(reading) {
      any moment: Moment { reading.has(moment) and is_taken(moment, record, records) }
    }
  }
}

// Returns whether several of `records` rule this one out together, though none does alone.
pub fn is_crowded_out(record: Record, records: [Record]) -> Bool {
  claim result
    == (not record.installation.is_backwards()
      and has_no_room(record, records)
      and every other in records {
        not (competes(other, record) and other.installation.clashes_with(record.installation))
      })

  // So it's never equipment that would otherwise be known.
  claim every moment: Moment { not (result and record.installation.is_surely_there(moment)) }

  proof room_follows(record, records)
  are_brief_readings_taken(record, records)
    and not records.any(
      other => competes(other, record) and other.installation.clashes_with(record.installation)
    )
}

// Returns whether the stay could have lasted just one moment, and every such moment is taken.
fn are_brief_readings_taken(record: Record, records: [Record]) -> Bool {
  first = (record.installation.earliest_out() else return false) - 1us
  last = record.installation.latest_in()
  if last < first or not is_taken(first, record, records) { return false }

  // After that, a moment can only come free when something is removed.
  records.all(other => {
    gone = other.installation.earliest_out() else return true
    not (first < gone <= last) or is_taken(gone, record, records)
  })
}
