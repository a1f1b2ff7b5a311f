// Lemmas for the claims on crowding.
part of crowding

proof fn stays_taken(record: Record, records: [Record], first: Moment, last: Moment) {
  require first <= last, is_taken(first, record, records)
  require every other in records {
    if other.installation.earliest_out() is some(gone) and first < gone <= last {
      is_taken(gone, record, records)
    }
  }

  claim every moment: Moment {
    if first <= moment <= last { is_taken(moment, record, records) }
  }

  decreases (last - first).micros()

  if first < last {
    stays_taken(record, records, first, last - 1us)
    prove is_taken(last - 1us, record, records)
    prove is_taken(last, record, records)
  }
}

proof fn room_follows(record: Record, records: [Record]) {
  spec stay = record.installation
  claim if stay.earliest_out() is some(gone) and is_taken_from(gone - 1us, record, records) {
    not stay.is_backwards() and has_no_room(record, records)
  } else {
    stay.is_backwards() or not has_no_room(record, records) or any other in records {
      competes(other, record) and other.installation.clashes_with(stay)
    }
  }

  if stay.is_backwards() { return }
  last = stay.latest_in()
  if stay.earliest_out() is some(gone) and gone - 1us <= last {
    first = gone - 1us
    if is_taken_from(first, record, records) {
      prove every reading: Reading {
        if stay.allows(reading) {
          reading.has(max(first, reading.put_in))
            and is_taken(max(first, reading.put_in), record, records)
        }
      }
    } else if has_no_room(record, records) {
      prove every moment: Moment {
        if first <= moment <= last { is_taken(moment, record, records) }
      } by {
        if first <= moment <= last {
          prove stay.allows(Reading { put_in: moment, gone: moment + 1us })
        }
      }
    }
  } else {
    // Every reading includes this one, so whatever takes a moment of it clashes with the stay.
    prove stay.allows(Reading { put_in: last, gone: stay.earliest_out() })
  }
}
