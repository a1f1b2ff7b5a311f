// Finds what a station's logs say that can't all be true.
import ./corrections { Entry }
import ./crowding
import ./equipment { Record, Source, Statement }
import ./position { Position }

pub type Contradiction =
  | rival_versions(Entry)
  | no_original(Entry)
  | backwards(Record)
  | overlap(Record, Record)
  | crowded_out(Record, by: List<Record>)
  | rival_positions(List<(Position, Source)>)

// Every entry whose standing versions disagree is listed, and so is every one with no original.
pub spec fn misses_no_dispute(found: [Contradiction], statements: [Statement]) -> Bool {
  (every a in statements, b in statements {
    if corrections.are_rivals(a, b, statements) {
      any each in found { each is :rival_versions(entry) and entry.key == a.key }
    }
  })
    and every statement in statements {
      corrections.has_original(statement.key, statements)
        or any each in found { each is :no_original(entry) and entry.key == statement.key }
    }
}

// Each that's listed is real, and comes with all the versions that stand.
pub spec fn invents_no_dispute(found: [Contradiction], statements: [Statement]) -> Bool {
  every each in found {
    match each {
      :rival_versions(entry) => entry.follows(statements) and entry.versions.size > 1
      :no_original(entry) =>
        entry.follows(statements) and entry.versions.size > 0 and not entry.has_original
      else => true
    }
  }
}

pub fn among_entries(entries: [Entry]) -> List<Contradiction> {
  claim every each: Contradiction {
    result.has(each) == match each {
      :rival_versions(entry) => entries.has(entry) and entry.versions.size > 1
      :no_original(entry) => entries.has(entry) and not entry.has_original
      else => false
    }
  }

  var found = List<Contradiction>()
  for entry in entries {
    if entry.has_rival_versions() { found.push(:rival_versions(entry)) }
    if not entry.has_original { found.push(:no_original(entry)) }
  }

  found
}

// Every backwards record and every overlap is listed.
pub spec fn misses_no_fault(found: [Contradiction], records: [Record]) -> Bool {
  (every record in records {
    if record.installation.is_backwards() { found.has(:backwards(record)) }
  })
    and every a in records, b in records {
      if overlap(a, b) { found.has(:overlap(a, b)) or found.has(:overlap(b, a)) }
    }
}

pub spec fn invents_no_fault(found: [Contradiction], records: [Record]) -> Bool {
  every each in found {
    match each {
      :backwards(record) => records.has(record) and record.installation.is_backwards()
      :overlap(a, b) => records.has(a) and records.has(b) and overlap(a, b)
      else => true
    }
  }
}

pub fn among_records(records: [Record]) -> List<Contradiction> {
  claim misses_no_fault(result, records) and invents_no_fault(result, records)
  claim lists_crowding(result, records)
  claim every each in result { each is :backwards(_) | :overlap(_, _) | :crowded_out(_, _) }

  find_faults(records) + find_crowding(records)
}

fn find_faults(records: [Record]) -> List<Contradiction> {
  claim misses_no_fault(result, records) and invents_no_fault(result, records)
  claim every each in result { each is :backwards(_) | :overlap(_, _) }

  var found = List<Contradiction>()
  for at, record in records {
    // Each pair is tried once, when the later of the two is reached.
    invariant misses_no_fault(found, records[..at])

    if record.installation.is_backwards() { found.push(:backwards(record)) }
    for done, earlier in records[..at] {
      invariant every other in records[..done] {
        if overlap(other, record) { found.has(:overlap(other, record)) }
      }

      invariant invents_no_fault(found, records)

      if overlap(earlier, record) { found.push(:overlap(earlier, record)) }
    }
  }

  found
}

// Rival versions of one entry, and backwards records, are reported as that and not as overlaps.
fn overlap(a: Record, b: Record) -> Bool {
  // Two entries for one kind overlap if they may be there together, and no reading avoids that.
  claim result
    == (a.key.kind == b.key.kind
      and a.key != b.key
      and (any moment: Moment {
        a.installation.may_be_there(moment) and b.installation.may_be_there(moment)
      })
      and not a.installation.can_be_read_before(b.installation)
      and not b.installation.can_be_read_before(a.installation))

  a.key.kind == b.key.kind
    and a.key.id != b.key.id
    and not a.installation.is_backwards()
    and not b.installation.is_backwards()
    and a.installation.clashes_with(b.installation)
}

// Just the records that are crowded out are listed as that, each with all its competitors.
pub spec fn lists_crowding(found: [Contradiction], records: [Record]) -> Bool {
  (every record in records {
    if crowding.is_crowded_out(record, records) {
      any each in found { each is :crowded_out(named, _) and named == record }
    }
  })
    and every each in found {
      if each is :crowded_out(record, others) {
        records.has(record)
          and crowding.is_crowded_out(record, records)
          and others == records.filter(other => crowding.competes(other, record))
      }
    }
}

fn find_crowding(records: [Record]) -> List<Contradiction> {
  claim lists_crowding(result, records)
  claim every each in result { each is :crowded_out(_, _) }

  records
    .filter(record => crowding.is_crowded_out(record, records))
    .map(
      record => Contradiction.crowded_out(
        record,
        records.filter(other => crowding.competes(other, record)),
      )
    )
}

spec fn Contradiction.names(self, record: Record) -> Bool {
  match self {
    :backwards(named) => named == record
    :crowded_out(named, others) => named == record or others.has(record)
    :overlap(a, b) => a == record or b == record
    else => false
  }
}

// Returns whether any contradiction involves `record`, which is one of `records`.
pub fn involve(record: Record, records: [Record]) -> Bool {
  // Apart from a dispute, that's exactly when a right list of contradictions names it.
  claim every found: List<Contradiction> {
    if records.has(record)
        and misses_no_fault(found, records)
        and invents_no_fault(found, records)
        and lists_crowding(found, records) {
      result == (record.is_disputed or any each in found { each.names(record) })
    }
  }

  record.is_disputed
    or record.installation.is_backwards()
    or records.any(other => overlap(record, other))
    or records.any(
      other => (other == record or crowding.competes(record, other))
        and crowding.is_crowded_out(other, records)
    )
}
