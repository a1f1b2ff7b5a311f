// A slow model of README.md and NOTES.md, which shares no logic with the program.
//
// A time is the list of whole hours that it could mean, counted from 1 June 2005 in UTC, and the
// model tries them all. Its findings are lines of text, in no order.
import ../equipment { Kind }
import ./world { Id, Listed, LogFile, Said, Site, Stay, Step, When, World, file_name, km_per_step }

const long_ago = -1000
const far_ahead = 1000

// The timelines are compared at these hours. Every drawn time or day starts at one of them.
pub const probed_hours: List<Int> = List.filled_by(37, at => at * 3 - 12)

fn hours(when: When, hours_east: Int = 0) -> List<Int> {
  midnight = (when.day - 1) * 24 - hours_east
  if when.quarter is some(quarter) { return [midnight + quarter * 6] }
  List.filled_by(24, hour => midnight + hour)
}

data Span { ins: List<Int>, outs: List<Int> }

fn Span.may_cover(self, hour: Int) -> Bool {
  @ins.any(each => each <= hour) and @outs.any(each => hour < each)
}

fn Span.covers(self, hour: Int) -> Bool {
  @ins.all(each => each <= hour) and @outs.all(each => hour < each)
}

fn Span.is_backwards(self) -> Bool { not @ins.any(hour => @may_cover(hour)) }

fn Span.may_precede(self, other: Span) -> Bool {
  ends = @outs.filter(hour => @may_cover(hour - 1))
  other.ins.any(start => other.may_cover(start) and ends.any(end => end <= start))
}

// Returns the pairs of hours between which it might have lasted.
fn Span.readings(self) -> List<(Int, Int)> {
  @ins.flat_map(start => @outs.filter(end => start < end).map(end => (start, end)))
}

fn Span.meets(self, other: Span) -> Bool {
  (@ins + other.ins).any(hour => @may_cover(hour) and other.may_cover(hour))
}

data Version { kind: Kind, id: Id, issued: List<Int>?, span: Span? }
data Piece { kind: Kind, id: Id, span: Span, is_disputed: Bool }

fn Version.outdates(self, other: Version) -> Bool {
  mine = @issued else return false
  theirs = other.issued else return false
  mine.all(a => theirs.all(b => b < a))
}

fn Version.overrules(self, original: Version) -> Bool {
  issued = @issued else return false
  if @span?.outs != [far_ahead] { return true }
  removal = original.span?.outs else return true
  removal == [far_ahead] or issued.all(a => removal.all(b => b < a))
}

fn Piece.overlaps(self, other: Piece) -> Bool {
  @kind == other.kind
    and @id != other.id
    and not (@span.is_backwards() or other.span.is_backwards())
    and not (@span.may_precede(other.span) or other.span.may_precede(@span))
}

data History {
  steps: List<Step>,
  pieces: List<Piece> = [],
  crowded_out: List<Piece> = [],
  problems: List<Text> = [],
}

fn history_of(site: Site, world: World) -> History {
  logs = world.logs.filter(log => log.site == site)
  versions = logs.flat_map(log => log.said.map(said => Version {
    kind: said.kind,
    id: said.id,
    issued: said.issued.map(when => hours(when, log.hours_east)),
    span: said.stay.map(stay => Span {
      ins: stay.installed.map(when => hours(when, log.hours_east)) else [long_ago - log.hours_east],
      outs: stay.removed.map(when => hours(when, log.hours_east)) else [far_ahead],
    }),
  }))

  var history = History { steps: Set.of(logs.filter_map(log => log.step)).keys() }
  if history.steps.size > 1 { history.problems.push("the logs give different positions") }
  for (kind, id), about_entry in versions.group_by(each => (each.kind, each.id)) {
    history.add_entry(kind, id, about_entry)
  }

  for piece in history.pieces {
    if history.has_no_time_for(piece) {
      history.crowded_out.push(piece)
      history.problems.push("{piece.kind} {piece.id} is left no time by the other entries")
    }
  }

  history
}

fn Piece.competes_with(self, other: Piece) -> Bool {
  @kind == other.kind and @id != other.id and not @is_disputed and @span.meets(other.span)
}

// No one competitor overlaps the piece, but one does once it's given any exact hours.
fn History.has_no_time_for(self, piece: Piece) -> Bool {
  competitors = @pieces.filter(other => other.competes_with(piece))
  not piece.span.is_backwards()
    and not competitors.any(other => other.overlaps(piece))
    and piece.span.readings().all(((start, end)) => {
      exact = Piece { ..piece, span: Span { ins: [start], outs: [end] } }
      competitors.any(other => other.overlaps(exact))
    })
}

fn History.add_entry(edit self, kind: Kind, id: Id, versions: [Version]) {
  left = versions.filter(version => not versions.any(other => other.outdates(version)))
  var spans = List<Span?>()
  for version in left {
    if version.issued is none and left.any(other => other.overrules(version)) { continue }
    spans.push_unique(version.span)
  }

  is_orphan = versions.all(each => each.issued is not none)
  if is_orphan {
    @problems.push("{kind} {id} is corrected, but no log has the original")
  }

  if spans.size > 1 {
    @problems.push("{kind} {id} has versions that disagree, and none is the latest")
  }

  for each in spans {
    span = each else continue
    piece = Piece { kind, id, span, is_disputed: is_orphan or spans.size > 1 }
    if span.is_backwards() {
      @problems.push("{kind} {id} isn't removed after it's installed")
    }

    for other in @pieces {
      if piece.overlaps(other) {
        @problems.push(overlap_of("{kind} {id}", "{kind} {other.id}"))
      }
    }

    @pieces.push(piece)
  }
}

// No rule says which of the two entries is named first.
pub fn overlap_of(entry: Str, other: Str) -> Text {
  if entry < other { "{entry} overlaps {other}" } else { "{other} overlaps {entry}" }
}

fn History.candidates(self, kind: Kind, hour: Int) -> List<Piece> {
  @pieces.filter(piece => piece.kind == kind and piece.span.may_cover(hour))
}

fn History.status(self, kind: Kind, hour: Int) -> Text {
  pieces = @candidates(kind, hour)
  if pieces.is_empty() { return "gap" }
  if pieces.any(a => a.is_disputed or pieces.any(b => a.overlaps(b))) { return "conflict" }
  if pieces.any(piece => @crowded_out.has(piece)) { return "conflict" }
  if pieces is [only] and only.span.covers(hour) { "known" } else { "uncertain" }
}

fn History.had(self, kind: Kind, during: [Int]) -> Bool {
  @pieces.any(
    piece => piece.kind == kind
      and not piece.is_disputed
      and during.all(hour => piece.span.covers(hour))
  )
}

fn History.doubts(self, piece: Piece) -> Bool {
  piece.is_disputed
    or piece.span.is_backwards()
    or @pieces.any(other => piece.overlaps(other))
    or @crowded_out.any(other => other == piece or piece.competes_with(other))
}

type Model { histories: List<History>, jumps: List<Listed>, within_hours: Int, radius_km: Int }

fn Model.coincide(self, these: [Int], those: [Int]) -> Bool {
  these.any(a => those.any(b => (a - b).abs() <= @within_hours))
}

// Returns none if the logs don't settle it.
fn Model.are_neighbors(self, site: Site, other: Site) -> Bool? {
  var answers = List<Bool>()
  for a in @histories[Int(site)].steps {
    for b in @histories[Int(other)].steps {
      answers.push_unique((a - b).abs() * km_per_step <= @radius_km)
    }
  }

  if answers is [answer] { answer } else { none }
}

fn Model.findings_on(self, jump: Listed) -> List<Text> {
  history = @histories[Int(jump.site)]
  during = hours(jump.when)
  others = @jumps.filter(other => other.site != jump.site and @coincide(hours(other.when), during))
  beside = others.filter(other => @are_neighbors(jump.site, other.site) == true)
  unplaced = others.filter(other => @are_neighbors(jump.site, other.site) is none)
  still = Site.all.filter(
    site => site != jump.site
      and @are_neighbors(jump.site, site) == true
      and @histories[Int(site)].had(:antenna, during)
      and @histories[Int(site)].had(:receiver, during)
      and others.all(other => other.site != site)
  )
  put_in = history.pieces.filter(piece => @coincide(piece.span.ins, during))
  taken_out = history.pieces.filter(piece => @coincide(piece.span.outs, during))
  changed = put_in + taken_out

  label = if not beside.is_empty() {
    "shared"
  } else if changed.any(piece => not history.doubts(piece))
      and not still.is_empty()
      and unplaced.is_empty() {
    "maintenance"
  } else if not changed.is_empty() {
    "possible_maintenance"
  } else if Kind.all.all(kind => during.all(hour => history.status(kind, hour) == "known")) {
    "unexplained"
  } else {
    "incomplete_log"
  }

  var found: List<Text> = [label]
  for piece in put_in {
    found.push("{piece.kind} {piece.id} installed, contradicted: {history.doubts(piece)}")
  }

  for piece in taken_out {
    found.push("{piece.kind} {piece.id} removed, contradicted: {history.doubts(piece)}")
  }

  for other in beside {
    found.push("neighbor_jumps {other.site.code} {other.when.written()}")
  }

  for other in unplaced.sorted_by(each => hours(each.when)[0]).first_items(10) {
    found.push("unplaced_jumps {other.site.code} {other.when.written()}")
  }

  found.push("{unplaced.size} unplaced")
  for site in still { found.push("{site.code} stayed still") }
  found
}

// In an edition, midnight stands for its day.
fn as_meant(when: When) -> When {
  if when.quarter == 0 { When { day: when.day, quarter: none } } else { when }
}

data Published { said: Said, action: Str, hours: List<Int> }

fn changes_in(edition: LogFile) -> List<Published> {
  // A stay with no installation went in on 1 January 2000, which is 1,978 days earlier.
  opening_day = List.filled_by(24, hour => hour - 1978 * 24 - edition.hours_east)
  var found = List<Published>()
  for said in edition.said {
    installed = said.stay?.installed.map(when => hours(as_meant(when), edition.hours_east))
    found.push(Published { said, action: "installed", hours: installed else opening_day })
    removed = said.stay?.removed else continue
    found.push(Published {
      said,
      action: "removed",
      hours: hours(as_meant(removed), edition.hours_east),
    })
  }

  found
}

// It's empty for one of our own logs.
fn prepared_in(log: LogFile) -> List<Int> {
  log.prepared.map(when => hours(as_meant(when), log.hours_east)) else []
}

fn is_replaced(log: LogFile, world: World) -> Bool {
  recorded = prepared_in(log) + changes_in(log).flat_map(each => each.hours)
  log.prepared is not none
    and world.logs.any(
      other => other.site == log.site
        and other.prepared is not none
        and prepared_in(other).all(late => recorded.all(early => early < late))
    )
}

// Returns the world in which the standing editions were converted by hand to our own XML.
pub fn converted(world: World) -> World {
  logs = world.logs.filter(log => not is_replaced(log, world)).map(log => {
    if log.prepared is none { return log }
    said = log.said.map(each => Said {
      ..each,
      stay: Stay {
        installed: each.stay?.installed.map(as_meant),
        removed: each.stay?.removed.map(as_meant),
      },
    })

    LogFile { ..log, prepared: none, said }
  })

  World { ..world, logs }
}

// These findings are in the report's order.
pub fn replaced_editions(world: World) -> List<Text> {
  var replaced = List<(Text, LogFile)>()
  for at, log in world.logs {
    if is_replaced(log, world) { replaced.push((file_name(at), log)) }
  }

  var found = List<Text>()
  for (file, log) in replaced.sorted_by(
    ((name, each)) => (each.site.code, prepared_in(each)[0], name[..])
  ) {
    found.push("{log.site.code} {file} {prepared_in(log)}")
    kept = world.logs
      .filter(
        other => other.site == log.site
          and other.prepared is not none
          and not is_replaced(other, world)
      )
      .flat_map(changes_in)
    for change in changes_in(log) {
      is_kept = kept.any(
        other => other.said.kind == change.said.kind
          and other.action == change.action
          and other.hours.any(hour => change.hours.has(hour))
      )
      if not is_kept {
        found.push("{change.said.kind} {change.said.id} {change.action} {change.hours}")
      }
    }
  }

  found
}

pub fn is_left_out(jump: Listed, min_half_mm: Int?) -> Bool {
  limit = min_half_mm else return false
  given = [jump.sizes.east, jump.sizes.north, jump.sizes.up].filter_map(size => size)
  given.size >= 1 and given.all(size => -limit < size < limit)
}

pub fn findings(
  world: World,
  within_hours: Int,
  radius_km: Int,
  min_half_mm: Int? = none,
) -> List<Text> {
  model = Model {
    histories: Site.all.map(site => history_of(site, converted(world))),
    jumps: world.jumps,
    within_hours,
    radius_km,
  }

  var found = List<Text>()
  for site in Site.all {
    history = model.histories[Int(site)]
    for problem in history.problems { found.push("{site.code}: {problem}") }

    // A timeline starts at the first installation.
    start = probed_hours.find_where(hour => history.pieces.any(piece => piece.span.may_cover(hour)))
      else continue
    for hour in probed_hours[start..] {
      for kind in Kind.all {
        ids = history.candidates(kind, hour).map(piece => "{piece.id}").sorted()
        found.push("{site.code} at {hour}: {kind} {history.status(kind, hour)} {ids}")
      }
    }
  }

  for at, jump in world.jumps.filter(each => not is_left_out(each, min_half_mm)) {
    for finding in model.findings_on(jump) { found.push("jump {at}: {finding}") }
  }

  found
}
