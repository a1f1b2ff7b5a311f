// Labels each jump by the maintenance near it, and by what the neighboring stations did.
part proofs/labels

import ./changes { NearbyChange }
import ./jump_list { Jump, Threshold }
import ./network { Network, Proximity }

pub type Tolerance = Duration where it >= 0s, "can't be negative"

pub type Label =
  | shared                // a neighbor jumped too, whatever the log says
  | maintenance           // the equipment changed, and the neighbors stayed still
  | possible_maintenance  // the equipment changed, but the record or the neighbors leave a doubt
  | unexplained           // the equipment is known, and didn't change
  | incomplete_log        // no change is recorded, but one may be missing

pub data Evidence {
  changes: List<NearbyChange>,
  is_equipment_known: Bool,
  neighbor_jumps: List<Jump>,
  unplaced_jumps: List<Jump>,   // at stations that may or may not be neighbors
  still_neighbors: List<Text>,  // those that were running, and didn't jump
}

pub data LabeledJump { jump: Jump, label: Label, evidence: Evidence }

fn label_for(evidence: Evidence) -> Label {
  if not evidence.neighbor_jumps.is_empty() { return :shared }
  if evidence.changes.is_empty() {
    return if evidence.is_equipment_known { :unexplained } else { :incomplete_log }
  }

  is_recorded_soundly = evidence.changes.any(change => not change.is_doubtful)
  is_local = evidence.unplaced_jumps.is_empty() and not evidence.still_neighbors.is_empty()
  if is_recorded_soundly and is_local { :maintenance } else { :possible_maintenance }
}

spec fn coincide(jump: Jump, other: Jump, tolerance: Duration) -> Bool {
  other.station != jump.station and other.window.is_near(jump.window, tolerance)
}

spec fn is_in_time_order(jumps: [Jump]) -> Bool {
  every i in 0..jumps.size, j in 0..i { jumps[j].window.first <= jumps[i].window.first }
}

// Returns the jumps at other stations that may have been at the same time as this one.
fn coinciding(jump: Jump, by_time: [Jump], tolerance: Tolerance) -> List<Jump> {
  proved require is_in_time_order(by_time)
  claim every other in by_time {
    if coincide(jump, other, tolerance) { result.has(other) }
  }

  claim every other in result { by_time.has(other) and coincide(jump, other, tolerance) }

  // No window is longer than a day, so one that begins before that can't reach this one.
  from = by_time.partition_point(other => jump.window.first - other.window.first - 24h > tolerance)
  var found = List<Jump>()
  for other in by_time[from..] {
    if other.window.first - jump.window.last > tolerance { break }
    if other.station != jump.station and other.window.is_near(jump.window, tolerance) {
      found.push(other)
    }
  }

  found
}

// The station `code` is a neighbor that was running, and has no jump at the same time as this one.
spec fn stayed_still(
  code: Text,
  jump: Jump,
  jumps: [Jump],
  network: Network,
  tolerance: Duration,
) -> Bool {
  code != jump.station
    and network.proximity(jump.station, code) is :near
    and network.station(code) is some(neighbor)
    and changes.was_running(neighbor, jump.window)
    and every other in jumps {
      not (other.station == code and coincide(jump, other, tolerance))
    }
}

// The evidence has every nearby change at the jump's station, and no other.
spec fn Evidence.lists_changes(self, jump: Jump, network: Network, tolerance: Duration) -> Bool {
  station = network.station(jump.station) else return @changes.size == 0
  every change: NearbyChange {
    @changes.has(change) == change.counts(station.records, jump.window, tolerance)
  }
}

// `found` has the jumps that coincide with this one at that proximity, and no others.
spec fn are_jumps_at(
  found: [Jump],
  proximity: Proximity,
  jump: Jump,
  jumps: [Jump],
  network: Network,
  tolerance: Duration,
) -> Bool {
  (every other in found {
    jumps.has(other)
      and coincide(jump, other, tolerance)
      and network.proximity(jump.station, other.station) == proximity
  })
    and every other in jumps {
      if coincide(jump, other, tolerance)
          and network.proximity(jump.station, other.station) == proximity {
        found.has(other)
      }
    }
}

// The evidence has just those other stations that jumped too, or stayed still.
spec fn Evidence.lists_others(
  self,
  jump: Jump,
  jumps: [Jump],
  network: Network,
  tolerance: Duration,
) -> Bool {
  are_jumps_at(@neighbor_jumps, :near, jump, jumps, network, tolerance)
    and are_jumps_at(@unplaced_jumps, :unknown, jump, jumps, network, tolerance)
    and every code: Text {
      @still_neighbors.has(code) == stayed_still(code, jump, jumps, network, tolerance)
    }
}

spec fn has_sound_change(jump: Jump, network: Network, tolerance: Duration) -> Bool {
  network.station(jump.station) is some(station)
    and changes.has_sound_change(station.records, jump.window, tolerance)
}

// A nearby change is uncontradicted, a neighbor was running and stayed still, and every other
// station that jumped is far away.
spec fn is_maintenance(jump: Jump, jumps: [Jump], network: Network, tolerance: Duration) -> Bool {
  has_sound_change(jump, network, tolerance)
    and (any code: Text { stayed_still(code, jump, jumps, network, tolerance) })
    and every other in jumps {
      if coincide(jump, other, tolerance) { network.proximity(jump.station, other.station) is :far }
    }
}

spec fn has_known_equipment(jump: Jump, network: Network) -> Bool {
  network.station(jump.station) is some(station)
    and changes.is_shown_as_known(station, jump.window.first)
}

fn evidence_for(jump: Jump, others: [Jump], network: Network, tolerance: Tolerance) -> Evidence {
  proved require every other in others { coincide(jump, other, tolerance) }
  claim result.neighbor_jumps.is_empty()
    == every other in others { network.proximity(jump.station, other.station) is not :near }
  claim result.unplaced_jumps.is_empty() == every other in others {
    network.proximity(jump.station, other.station) is not :unknown
  }

  claim result.lists_changes(jump, network, tolerance)
  claim result.lists_others(jump, others, network, tolerance)
  claim result.changes.any(change => not change.is_doubtful)
    == has_sound_change(jump, network, tolerance)
  claim result.is_equipment_known == has_known_equipment(jump, network)

  // After a large earthquake most of the others are far away, so those are only measured once.
  in_reach = others.filter(other => network.proximity(jump.station, other.station) is not :far)
  neighbor_jumps = in_reach.filter(other => network.proximity(jump.station, other.station) is :near)
  unplaced_jumps =
    in_reach.filter(other => network.proximity(jump.station, other.station) is :unknown)
  prove are_jumps_at(neighbor_jumps, :near, jump, others, network, tolerance)
  prove are_jumps_at(unplaced_jumps, :unknown, jump, others, network, tolerance)

  station = network.station(jump.station)
  Evidence {
    changes: station.map(each => changes.near(each.records, jump.window, tolerance)) else [],
    is_equipment_known: station is some(each) and changes.is_fully_known(each, jump.window.first),
    still_neighbors: network.neighbors_where(
      jump.station,
      neighbor => changes.was_running(neighbor, jump.window)
        and not neighbor_jumps.any(other => other.station == neighbor.code),
    ),
    neighbor_jumps,
    unplaced_jumps,
  }
}

// Labels one jump at a time. Each may list all the others as evidence, so that of a whole list can
// be too much to hold.
pub type Labeler {
  pub readonly jumps: List<Jump>,
  by_time: List<Jump>,
  network: Network,
  tolerance: Tolerance,  // how far apart two events can be and still count as coinciding
  min_mm: Threshold?,    // a smaller jump gets no label, but is evidence for the others
}
  claim is_in_time_order(@by_time)
  claim every jump in @jumps { @by_time.has(jump) }
  claim every jump in @by_time { @jumps.has(jump) }

pub fn Labeler.new(
  take jumps: List<Jump>,
  take network: Network,
  tolerance: Tolerance,
  min_mm: Threshold? = none,
) -> Labeler {
  claim identical(result.jumps, old jumps) and identical(result.network, old network)
  claim result.tolerance == tolerance and identical(result.min_mm, min_mm)

  Labeler { by_time: jumps.sorted_by(jump => jump.window.first), jumps, network, tolerance, min_mm }
}

spec fn must_stay(jump: Jump, min_mm: Threshold?) -> Bool {
  if min_mm is some(threshold) { jump.may_matter(threshold) } else { true }
}

// Returns the jumps that get a label and an entry in the report.
pub fn Labeler.kept(self) -> List<Jump> {
  // Those that must stay do, once for each time they're listed, in the order given, and no others.
  claim identical(result, @jumps.filter(jump => must_stay(jump, @min_mm)))

  // Nothing is lost unless a threshold above 0 was asked for.
  claim if @min_mm is none or @min_mm == 0.0 { identical(result, @jumps) }

  @jumps.filter(jump => not @leaves_out(jump))
}

fn Labeler.leaves_out(self, jump: Jump) -> Bool {
  @min_mm is some(min_mm) and jump.is_smaller_than(min_mm)
}

// Returns none if there's no threshold.
pub fn Labeler.left_out_count(self) -> Int? {
  claim (result is none) == (@min_mm is none)

  // Every jump either stays or is counted.
  claim @kept().size + (result else 0) == @jumps.size

  if @min_mm is none { return none }
  @jumps.count(jump => @leaves_out(jump))
}

pub fn Labeler.label(self, jump: Jump) -> LabeledJump {
  claim result.jump == jump

  // A jump is labeled as shared exactly when a neighbor's coincides with it.
  claim (result.label is :shared) == any other in @jumps {
    coincide(jump, other, @tolerance) and @network.proximity(jump.station, other.station) is :near
  }

  // It's never dismissed as maintenance if a station that even might be a neighbor jumped too.
  claim every other in @jumps {
    if result.label is :maintenance and coincide(jump, other, @tolerance) {
      @network.proximity(jump.station, other.station) is :far
    }
  }

  // One that isn't shared is put down to maintenance, surely or possibly, exactly when its own
  // station's equipment changed near it.
  claim if result.label is not :shared {
    (result.label is :maintenance | :possible_maintenance)
      == (@network.station(jump.station) is some(station)
        and station.records.any(record => changes.changed_near(record, jump.window, @tolerance)))
  }

  // It's surely maintenance exactly when nothing leaves a doubt.
  claim (result.label is :maintenance) == is_maintenance(jump, @jumps, @network, @tolerance)

  // Of the rest, it's unexplained exactly when all the equipment is known.
  claim if result.label is :unexplained | :incomplete_log {
    (result.label is :unexplained) == has_known_equipment(jump, @network)
  }

  // So no gap or conflict, in which a change could hide, is anywhere near an unexplained jump.
  claim if result.label is :unexplained {
    @network.station(jump.station) is some(station)
      and changes.is_known_around(station, jump.window, @tolerance)
  }

  // Whatever the label, the evidence is all there.
  claim result.evidence.lists_changes(jump, @network, @tolerance)
  claim result.evidence.lists_others(jump, @jumps, @network, @tolerance)

  others = coinciding(jump, @by_time, @tolerance)
  evidence = evidence_for(jump, others, @network, @tolerance)
  proof other_times_are_ignored(evidence, jump, others, @jumps, @network, @tolerance)
  proof maintenance_follows(evidence, jump, @jumps, @network, @tolerance)
  proof equipment_stays_known(jump, @network, @tolerance)
  LabeledJump { jump, label: label_for(evidence), evidence }
}

// It's the jump at this place among those that stay, with the label and the evidence that `label`
// gives it.
pub spec fn Labeler.has_at(self, at: Int, labeled: LabeledJump) -> Bool {
  kept = @kept()
  0 <= at < kept.size and labeled.jump == kept[at] and identical(labeled, @label(kept[at]))
}
