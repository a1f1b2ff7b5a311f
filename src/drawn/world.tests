// A small, drawn network, and the files that describe it. model.tests says what should come of it.
//
// It starts out sound and is then edited, since logs that were drawn outright would nearly always
// contradict themselves.
import server/scenarios { write_file }
import ../equipment { Kind }
import ../published { tag }

// Stations stand along one parallel. With a radius of 50 km, B is the neighbor of A and of C.
pub table Site | code: Str | start: Step {
  a            | "A"       | 0
  b            | "B"       | 1
  c            | "C"       | 2
}

pub type Step = Int where 0 <= it <= 4
pub const km_per_step = 27  // 0.3 degrees of longitude, at 36 north

pub type Day = Int where 1 <= it <= 4
pub type Quarter = Int where 0 <= it <= 3

// A day in June 2005, or one of four times in it.
pub data When { day: Day, quarter: Quarter? }

// Without `installed`, it went in years before.
pub data Stay { installed: When? = none, removed: When? = none }

pub type Id = first | second | third | monument

// Without `issued` it's an original, and without `stay` a withdrawal.
pub data Said { kind: Kind, id: Id, issued: When? = none, stay: Stay? }

// With `prepared` it's an edition, which writes its offset in every time.
pub data LogFile {
  site: Site,
  prepared: When? = none,
  step: Step? = none,
  hours_east: Int = 9,
  said: List<Said> = [],
}

pub type HalfMm = Int where -6 <= it <= 6

// A jump's sizes, in half millimeters.
pub data Sizes { east: HalfMm? = none, north: HalfMm? = none, up: HalfMm? = none }

pub data Listed { site: Site, when: When, list: Int, sizes: Sizes = Sizes {} }
pub data World { logs: List<LogFile>, jumps: List<Listed>, last_list: Int = 0 }

pub type Edit =
  | swap(Site, Kind, When)                // and the station jumps then
  | swap_and_try_spare(Site, Kind, When)  // which goes in and out on the date of the swap
  | jump(Site, When)
  | start_jump_list
  | add_entry(Site, Kind, Id, Stay)
  | correct(Site, Kind, Id, issued: When, Stay?, is_in_utc: Bool)
  | forget_kind(Site, Kind)
  | move(Site, Step?)
  | add_position(Site, Step)
  | repeat_log(Site)
  | lose_logs(Site)

pub type Edits = List<Edit> where it.size <= 12

// A piece is swapped, and the station's log is published in a new edition.
pub data Visit { site: Site, kind: Kind, when: When, prepared: When, step: Step?, is_in_utc: Bool }
pub type Visits = List<Visit> where it.size <= 8

pub fn World.after(edits: [Edit], visits: [Visit] = []) -> World {
  said = Kind.all.map(kind => Said { kind, id: :first, stay: Stay {} })
  var world = World {
    logs: Site.all.map(site => LogFile { site, step: site.start, said }),
    jumps: [],
  }

  for each in visits { world.visit(each) }
  for each in edits { world.apply(each) }
  for edit log in world.logs {
    if log.prepared is not none { log.said = publishable(log.said) }
  }

  world
}

fn World.visit(edit self, visit: Visit) {
  at = Int(visit.site)
  if @logs[at].prepared is not none { @logs.push(@logs[at]) }
  @apply(:swap(visit.site, visit.kind, visit.when))
  edit log = @logs[at]
  log.prepared = visit.prepared
  log.step = visit.step
  log.hours_east = if visit.is_in_utc { 0 } else { 9 }
}

// GeodesyML has just the latest mount, which comes first.
fn publishable(said: [Said]) -> List<Said> {
  others = said.filter(each => each.kind is not :mount)
  mount = said.last_where(each => each.kind is :mount) else return others
  [Said { ..mount, id: :monument }] + others
}

fn World.apply(edit self, change: Edit) {
  match change {
    :swap(site, kind, when) => {
      @jumps.push(Listed { site, when, list: @last_list })
      edit log = @logs.first_where(each => each.site == site) else return
      log.said.retain(each => each.kind != kind)
      log.said.push(Said { kind, id: :first, stay: Stay { removed: when } })
      log.said.push(Said { kind, id: :second, stay: Stay { installed: when } })
    }
    :swap_and_try_spare(site, kind, when) => {
      date = When { day: when.day, quarter: none }
      @apply(:swap(site, kind, when))
      @apply(:add_entry(site, kind, :third, Stay { installed: date, removed: date }))
    }
    :jump(site, when) => @jumps.push(Listed { site, when, list: @last_list })
    :start_jump_list => @last_list += 1
    :add_entry(site, kind, id, stay) =>
      @logs.push(LogFile { site, said: [Said { kind, id, stay }] })
    :correct(site, kind, id, issued, stay, is_in_utc) => @logs.push(LogFile {
      site,
      hours_east: if is_in_utc { 0 } else { 9 },
      said: [Said { kind, id, issued, stay }],
    })
    :forget_kind(site, kind) => for edit log in @logs {
      if log.site == site { log.said.retain(each => each.kind != kind) }
    }
    :move(site, step) => if edit @logs.first_where(each => each.site == site) is some(log) {
      log.step = step
    }
    :add_position(site, step) => @logs.push(LogFile { site, step })
    :repeat_log(site) => if @logs.first_where(each => each.site == site) is some(log) {
      @logs.push(log)
    }

    // The command needs at least one log.
    :lose_logs(site) => if @logs.any(log => log.site != site) {
      @logs.retain(log => log.site != site)
    }
  }
}

pub fn When.written(self) -> Text {
  "2005-06-0{@day}" + (@quarter.map(quarter => "T{(quarter * 6).zero_pad(2)}:00:00") else "")
}

// A correction's file can come before or after its original's, by name and on the command line.
pub fn file_name(at: Int) -> Text { "{(at * 7 + 5) % 23}.xml" }

// Writes the world's files, and returns the arguments that name them.
pub fn World.write_files(self) -> Text {
  var options = List<Text>()
  for list in 0..=@last_list {
    write_file("{list}.csv", @csv(list))
    options.push("--jumps {list}.csv")
  }

  var arguments = options.join(" ")
  for at, log in @logs {
    name = file_name(at)
    write_file(name, log.text())
    arguments = if at % 2 == 0 { "{arguments} {name}" } else { "{name} {arguments}" }
  }

  arguments
}

fn World.csv(self, list: Int) -> Text {
  listed = @jumps.filter(jump => jump.list == list)
  "station,time,east_mm,north_mm,up_mm\n" + listed.map(jump => jump.row()).join("")
}

fn Listed.row(self) -> Text {
  cells = [@sizes.east, @sizes.north, @sizes.up].map(size => size.map(mm_text) else "")
  "{@site.code},{@when.written()},{cells.join(",")}\n"
}

pub fn mm_text(size: HalfMm) -> Text { "{F64(size) / 2.0}" }

pub fn LogFile.text(self) -> Text { @prepared.map(when => @geodesy_ml(when)) else @xml() }

fn LogFile.xml(self) -> Text {
  var text = "<stationLog station='{@site.code}' utcOffset='+0{@hours_east}:00'>\n"
  if @step is some(step) {
    text.add("<position latitude='36' longitude='{140.0 + 0.3 * F64(step)}'/>\n")
  }

  for kind in Kind.all {
    originals = @said.filter(each => each.kind == kind and each.issued is none)
    text.add("<{kind}s>{originals.map(each => each.xml()).join("")}</{kind}s>\n")
  }

  corrections = @said.filter_map(
    each => "<correction issued='{(try each.issued).written()}'>{each.xml()}</correction>"
  )
  text + "<corrections>{corrections.join("")}</corrections></stationLog>"
}

fn Said.xml(self) -> Text {
  content = @stay?.xml() else "<withdrawn/>"
  "<{@kind} id='{@id}'>{content}</{@kind}>\n"
}

fn Stay.xml(self) -> Text {
  installed = @installed?.written() else "2000-01-01"
  removed = @removed?.written() else ""
  "<model>M</model><installed>{installed}</installed><removed>{removed}</removed>"
}

fn LogFile.geodesy_ml(self, prepared: When) -> Text {
  offset = "+0{@hours_east}:00"
  var monument = "", entries = List<Text>()
  for each in @said {
    stay = each.stay else panic("an edition withdraws nothing")
    installed = (stay.installed?.written() else "2000-01-01") + offset
    removed = stay.removed.map(when => when.written() + offset) else ""
    match each.kind {
      :antenna => entries.push(published.antenna("{each.id}", "M", installed, removed))
      :receiver => entries.push(published.receiver("{each.id}", "M", installed, removed))
      :mount => monument = tag("monumentDescription", "M") + tag("dateInstalled", installed)
    }
  }

  pos = @step.map(step => "36 {140.0 + 0.3 * F64(step)}") else ""
  published.edition(prepared.written() + offset, entries, monument, pos, @site.code)
}
