// Lemmas for the claims on labels.
part of labels

proof fn other_times_are_ignored(
  evidence: Evidence,
  jump: Jump,
  others: [Jump],
  jumps: [Jump],
  network: Network,
  tolerance: Duration,
) {
  require every other in jumps {
    if coincide(jump, other, tolerance) { others.has(other) }
  }

  require every other in others { jumps.has(other) }
  require evidence.lists_others(jump, others, network, tolerance)
  claim evidence.lists_others(jump, jumps, network, tolerance)

  prove are_jumps_at(evidence.neighbor_jumps, :near, jump, jumps, network, tolerance)
  prove are_jumps_at(evidence.unplaced_jumps, :unknown, jump, jumps, network, tolerance)
}

proof fn maintenance_follows(
  evidence: Evidence,
  jump: Jump,
  jumps: [Jump],
  network: Network,
  tolerance: Duration,
) {
  require evidence.lists_others(jump, jumps, network, tolerance)
  require evidence.changes.any(change => not change.is_doubtful)
    == has_sound_change(jump, network, tolerance)
  claim (label_for(evidence) is :maintenance) == is_maintenance(jump, jumps, network, tolerance)
}

proof fn equipment_stays_known(jump: Jump, network: Network, tolerance: Tolerance) {
  claim if network.station(jump.station) is some(station)
      and changes.is_shown_as_known(station, jump.window.first)
      and station.records.all(record => not changes.changed_near(record, jump.window, tolerance)) {
    changes.is_known_around(station, jump.window, tolerance)
  }

  if network.station(jump.station) is some(station) {
    changes.stays_known(station, jump.window, tolerance)
  }
}
