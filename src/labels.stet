// Labels each jump by the maintenance near it, and by what the neighboring stations did.
import ./changes { Change }
import ./jump_list { Jump }
import ./network { Network }

pub type Tolerance = Duration where it >= 0s, "can't be negative"

pub type Label =
  | shared                // a neighbor jumped too, whatever the log says
  | maintenance           // the equipment changed, and the neighbors stayed still
  | possible_maintenance  // the equipment changed, but the record or the neighbors leave a doubt
  | unexplained           // the equipment is known, and didn't change
  | incomplete_log        // no change is recorded, but one may be missing

pub data Evidence {
  changes: List<Change>,
  is_equipment_known: Bool,
  neighbor_jumps: List<Jump>,
  unplaced_jumps: List<Jump>,   // at stations that may or may not be neighbors
  still_neighbors: List<Text>,  // those that were running, and didn't jump
}

pub data LabeledJump { jump: Jump, label: Label, evidence: Evidence }

fn label_for(evidence: Evidence) -> Label {
  if not evidence.neighbor_jumps.is_empty() { return :shared }
  if evidence.changes.is_empty() {
    return if evidence.is_equipment_known { :unexplained } else { :incomplete_log }
  }

  is_recorded_soundly = evidence.changes.any(change => not change.is_doubtful)
  is_local = evidence.unplaced_jumps.is_empty() and not evidence.still_neighbors.is_empty()
  if is_recorded_soundly and is_local { :maintenance } else { :possible_maintenance }
}

spec fn coincide(jump: Jump, other: Jump, tolerance: Duration) -> Bool {
  other.station != jump.station and other.window.is_near(jump.window, tolerance)
}

spec fn is_in_time_order(jumps: [Jump]) -> Bool {
  every i in 0..jumps.size, j in 0..i { jumps[j].window.first <= jumps[i].window.first }
}

// Returns the jumps at other stations that may have been at the same time as this one.
fn coinciding(jump: Jump, by_time: [Jump], tolerance: Tolerance) -> List<Jump> {
  proved require is_in_time_order(by_time)
  claim every other in by_time {
    if coincide(jump, other, tolerance) { result.has(other) }
  }

  claim every other in result { by_time.has(other) and coincide(jump, other, tolerance) }

  // No window is longer than a day, so one that begins before that can't reach this one.
  from = by_time.partition_point(other => jump.window.first - other.window.first - 24h > tolerance)
  var found = List<Jump>()
  for other in by_time[from..] {
    if other.window.first - jump.window.last > tolerance { break }
    if other.station != jump.station and other.window.is_near(jump.window, tolerance) {
      found.push(other)
    }
  }

  found
}

fn evidence_for(jump: Jump, others: [Jump], network: Network, tolerance: Tolerance) -> Evidence {
  claim result.neighbor_jumps.is_empty()
    == every other in others { network.proximity(jump.station, other.station) is not :near }
  claim result.unplaced_jumps.is_empty() == every other in others {
    network.proximity(jump.station, other.station) is not :unknown
  }

  // After a large earthquake most of the others are far away, so those are only measured once.
  in_reach = others.filter(other => network.proximity(jump.station, other.station) is not :far)
  neighbor_jumps = in_reach.filter(other => network.proximity(jump.station, other.station) is :near)
  station = network.station(jump.station)
  Evidence {
    changes: station.map(each => changes.near(each.records, jump.window, tolerance)) else [],
    is_equipment_known: station is some(each) and changes.is_fully_known(each, jump.window.first),
    unplaced_jumps: in_reach.filter(
      other => network.proximity(jump.station, other.station) is :unknown
    ),
    still_neighbors: network.neighbors_where(
      jump.station,
      neighbor => changes.was_running(neighbor, jump.window)
        and not neighbor_jumps.any(other => other.station == neighbor.code),
    ),
    neighbor_jumps,
  }
}

// `tolerance` is how far apart two events can be and still count as coinciding.
pub fn label_all(jumps: [Jump], network: Network, tolerance: Tolerance) -> List<LabeledJump> {
  // Every jump gets a label, in the order given.
  claim result.size == jumps.size and every i in 0..jumps.size { result[i].jump == jumps[i] }

  // A jump is labeled as shared exactly when a neighbor's coincides with it.
  claim every each in result {
    (each.label is :shared) == any other in jumps {
      coincide(each.jump, other, tolerance)
        and network.proximity(each.jump.station, other.station) is :near
    }
  }

  // It's never dismissed as maintenance if a station that even might be a neighbor jumped too.
  claim every each in result, other in jumps {
    if each.label is :maintenance and coincide(each.jump, other, tolerance) {
      network.proximity(each.jump.station, other.station) is :far
    }
  }

  // One that isn't shared is put down to maintenance, surely or possibly, exactly when its own
  // station's equipment changed near it.
  claim every each in result {
    if each.label is not :shared {
      (each.label is :maintenance | :possible_maintenance)
        == (network.station(each.jump.station) is some(station)
          and station.records.any(
            record => changes.changed_near(record, each.jump.window, tolerance)
          ))
    }
  }

  by_time = jumps.sorted_by(jump => jump.window.first)
  jumps.map(jump => {
    evidence = evidence_for(jump, coinciding(jump, by_time, tolerance), network, tolerance)
    LabeledJump { jump, label: label_for(evidence), evidence }
  })
}
