// The report for programs to read. Its times are in UTC.
import format { Flat }
import io
import json { Json }
import time
import ./editions { ReplacedEdition }
import ./equipment { Action, Change, Kind, Record }
import ./jump_list { Jump }
import ./labels { Label, LabeledJump, Labeler }
import ./station { Station }
import ./timeline { Period, Status }
import ./window { Window }
import ./wording

data StationView {
  station: Text,
  periods: List<PeriodView>,
  contradictions: List<ProblemView>,
  replaced_editions: List<EditionView>?,  // left out if there are none
}

StationView is Json

data PeriodView {
  start: time.Timestamp,
  end: time.Timestamp?,
  antenna: SlotView,
  receiver: SlotView,
  mount: SlotView,
}

data SlotView { status: Status, records: List<RecordView> }

data RecordView {
  id: Text,
  model: Text,
  serial: Text?,
  radome: Text?,
  firmware: Text?,
  height: Text?,
  corrected: Bool,
  source: Text,
}

data ProblemView { problem: Text, evidence: List<CitationView> }
data CitationView { source: Text, says: Text }

data EditionView { file: Text, prepared: WindowView, dropped: List<ChangeView> }
data WindowView { earliest: time.Timestamp, latest: time.Timestamp }

data LabeledView {
  jump: JumpView,
  label: Label,
  changes: List<ChangeView>,
  neighbor_jumps: List<JumpView>,
  unplaced_jumps: List<JumpView>,  // just the first few
  unplaced_jump_count: Int,
  still_neighbors: List<Text>,
}

LabeledView is Json

data JumpView { station: Text, time: Text, east_mm: F64?, north_mm: F64?, up_mm: F64? }

data ChangeView {
  kind: Kind,
  action: Action,
  window: Flat<WindowView>,
  contradicted: Bool?,  // left out for a dropped change, which is in no station's records
  record: RecordView,
}

pub fn write(stations: [Station], labeler: Labeler?, add: fn([u8]) fails io.Error) {
  // Every jump that stays is labeled and written, once for each time it's listed, in the order
  // given.
  claim before write_jump(labeled, _) {
    labeler is some(given) and given.has_at(write_jump.calls.size, labeled)
  }

  claim if succeeds {
    write_jump.calls.size == (labeler?.kept().size else 0) and write_jump never failed
  }

  add(`{"stations":[`)
  for at, station in stations {
    if at > 0 { add(",") }
    add(json.encode(station_view(station)))
  }

  if labeler is some(given) {
    add(`],"jumps":[`)
    for at, jump in given.kept() {
      if at > 0 { add(",") }
      write_jump(given.label(jump), add)
    }
  }

  add("]")
  if labeler?.left_out_count() is some(count) { add(",\"left_out_jump_count\":{count}") }
  add("}\n")
}

fn write_jump(labeled: LabeledJump, add: fn([u8]) fails io.Error) {
  add(json.encode(labeled_view(labeled)))
}

fn station_view(station: Station) -> StationView {
  replaced = station.replaced_editions.map(edition_view)
  StationView {
    station: station.code,
    periods: station.periods.map(period_view),
    contradictions: station.contradictions.map(contradiction => ProblemView {
      problem: wording.problem(contradiction),
      evidence: wording.citations(contradiction, 0)
        .map(each => CitationView { source: "{each.source}", says: each.says }),
    }),
    replaced_editions: if replaced.is_empty() { none } else { replaced },
  }
}

fn edition_view(edition: ReplacedEdition) -> EditionView {
  EditionView {
    file: edition.file,
    prepared: window_view(edition.prepared),
    dropped: edition.dropped.map(change => change_view(change, none)),
  }
}

fn period_view(period: Period) -> PeriodView {
  PeriodView {
    start: time.Timestamp.of(period.start),
    end: period.end.map(end => time.Timestamp.of(end)),
    antenna: slot_view(period, :antenna),
    receiver: slot_view(period, :receiver),
    mount: slot_view(period, :mount),
  }
}

fn slot_view(period: Period, kind: Kind) -> SlotView {
  SlotView { status: period.status(kind), records: period.records_of(kind).map(record_view) }
}

fn record_view(record: Record) -> RecordView {
  equipment = record.installation.equipment
  RecordView {
    id: record.key.id,
    model: equipment.model,
    serial: equipment.serial,
    radome: if record.key.kind is :antenna { equipment.detail } else { none },
    firmware: if record.key.kind is :receiver { equipment.detail } else { none },
    height: if record.key.kind is :mount { equipment.detail } else { none },
    corrected: record.is_correction,
    source: "{record.source}",
  }
}

fn labeled_view(labeled: LabeledJump) -> LabeledView {
  LabeledView {
    jump: jump_view(labeled.jump),
    label: labeled.label,
    changes: labeled.evidence.changes.map(each => change_view(each.change, each.is_doubtful)),
    neighbor_jumps: labeled.evidence.neighbor_jumps.map(jump_view),
    unplaced_jumps: labeled.evidence.unplaced_jumps.first_items(wording.max_unplaced)
      .map(jump_view),
    unplaced_jump_count: labeled.evidence.unplaced_jumps.size,
    still_neighbors: labeled.evidence.still_neighbors,
  }
}

fn jump_view(jump: Jump) -> JumpView {
  Jump { station, time, east_mm, north_mm, up_mm, .. } = jump
  JumpView { station, time, east_mm, north_mm, up_mm }
}

fn change_view(change: Change, contradicted: Bool?) -> ChangeView {
  ChangeView {
    kind: change.record.key.kind,
    action: change.action,
    window: Flat(window_view(change.window)),
    contradicted,
    record: record_view(change.record),
  }
}

fn window_view(window: Window) -> WindowView {
  WindowView { earliest: time.Timestamp.of(window.first), latest: time.Timestamp.of(window.last) }
}
