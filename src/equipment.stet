// What the logs say about a station's hardware.
import ./window { Window }

// Each kind has a history of its own in a log, and one detail that the others lack.
pub table Kind | section: Str | detail: Str {
  antenna      | "antennas"   | "radome"
  receiver     | "receivers"  | "firmware"
  mount        | "mounts"     | "height"
}

pub data Equipment { model: Text, serial: Text? = none, detail: Text? = none }

// One piece of equipment's stay at a station. It's still there if `removed` is none.
pub data Installation { equipment: Equipment, installed: Window, removed: Window? = none }

pub type Action = installed | removed

pub spec fn Installation.time_of(self, action: Action) -> Window? {
  match action {
    :installed => @installed
    :removed => @removed
  }
}

// Returns whether its installation, and its removal if it has one, surely came before `time`.
pub fn Installation.is_all_before(self, time: Window) -> Bool {
  @installed.is_before(time) and (@removed?.is_before(time) else true)
}

pub fn Installation.may_be_there(self, moment: Moment) -> Bool {
  // Equipment may be there whenever some reading of its dates says that it was.
  claim every put_in: Moment, taken_out: Moment {
    if @installed.has(put_in) and put_in <= moment and @removed_after(moment, taken_out) { result }
  }

  // It's never there before the time or day of its installation, or after that of its removal.
  claim if result { @installed.first <= moment }
  claim if result and @removed is some(removed) { moment <= removed.last }

  if @removed is some(removed) and removed.end() <= moment { return false }
  @installed.first <= moment
}

pub fn Installation.is_surely_there(self, moment: Moment) -> Bool {
  // It's surely there only if every reading of its dates says so.
  claim if result {
    every put_in: Moment {
      if @installed.has(put_in) { put_in <= moment }
    }
  }

  claim if result and @removed is some(removed) {
    every taken_out: Moment {
      if removed.has(taken_out) { moment < taken_out }
    }
  }

  // It's surely there from the end of its installation's time or day to the start of its removal's.
  claim if @installed.last < moment or @installed == Window.at(moment) {
    result or (@removed is some(removed) and removed.first <= moment)
  }

  if @removed is some(removed) and removed.first <= moment { return false }
  @installed.end() <= moment
}

spec fn Installation.removed_after(self, moment: Moment, taken_out: Moment) -> Bool {
  removed = @removed else return true
  removed.has(taken_out) and moment < taken_out
}

// One way to read a stay's dates: its first moment, and the first at which it was gone. That's the
// next midnight for a removal at the very end of its day.
pub data Reading { put_in: Moment, gone: Moment? }

pub spec fn Reading.has(self, moment: Moment) -> Bool {
  @put_in <= moment and not (@gone is some(gone) and gone <= moment)
}

pub spec fn Installation.allows(self, reading: Reading) -> Bool {
  @installed.has(reading.put_in) and match (@removed, reading.gone) {
    (some(removed), some(gone)) => reading.put_in < gone and removed.first <= gone <= removed.end()
    (none, none) => true
    else => false
  }
}

pub spec fn Installation.can_be_read_before(self, other: Installation) -> Bool {
  any mine: Reading, theirs: Reading {
    @allows(mine) and other.allows(theirs) and mine.gone is some(gone) and gone <= theirs.put_in
  }
}

// Returns whether it was removed no later than it was installed, so that it covers no time.
pub fn Installation.is_backwards(self) -> Bool {
  claim result == every moment: Moment { not @may_be_there(moment) }
  claim every reading: Reading { not (result and @allows(reading)) }
  claim result or @allows(Reading { put_in: @installed.first, gone: @removed?.end() })

  not @may_be_there(@installed.first)
}

// Returns whether the two overlap however their dates are read. A swap on one day doesn't.
pub fn Installation.clashes_with(self, other: Installation) -> Bool {
  claim if not @is_backwards() and not other.is_backwards() {
    result == not (@can_be_read_before(other) or other.can_be_read_before(self))
  }

  // Two that are both surely there at some moment clash, and two that clash share some moment.
  claim every moment: Moment {
    if @is_surely_there(moment) and other.is_surely_there(moment) { result }
  }

  spec later_start = max(@installed.first, other.installed.first)
  claim if result and not @is_backwards() and not other.is_backwards() {
    @may_be_there(later_start) and other.may_be_there(later_start)
  }

  not @may_precede(other) and not other.may_precede(self)
}

fn Installation.may_precede(self, other: Installation) -> Bool {
  claim if not @is_backwards() and not other.is_backwards() { result == @can_be_read_before(other) }

  earliest_out = @earliest_out() else return false

  // These are the readings that leave the most room between the two.
  prove @is_backwards() or @allows(Reading { put_in: @installed.first, gone: earliest_out })
  prove other.is_backwards()
    or other.allows(Reading { put_in: other.latest_in(), gone: other.removed?.end() })
  earliest_out <= other.latest_in()
}

// Nothing is removed until after it's installed, which can rule out part of either date's day.
pub fn Installation.earliest_out(self) -> Moment? {
  max((try @removed).first, @installed.first + 1us)
}

pub fn Installation.latest_in(self) -> Moment {
  removed = @removed else return @installed.last
  min(@installed.last, removed.end() - 1us)
}

// The name by which a correction refers to an entry.
pub data EntryKey { kind: Kind, id: Text }

pub data Source { file: Text, line: Int }

pub Source is Shown {
  fn text(self) -> Text { "{@file}:{@line}" }
}

// An entry as it was first written, or a correction, which restates or withdraws it.
pub data Statement {
  key: EntryKey,
  source: Source,
  issued: Window?,              // none unless it's a correction
  installation: Installation?,  // none if it's withdrawn
}

// An installation that still stands once the corrections are applied.
pub data Record {
  key: EntryKey,
  source: Source,
  installation: Installation,
  is_correction: Bool = false,
  is_disputed: Bool = false,  // another version of its entry stands too, or it corrects nothing
}

// An installation or a removal.
pub data Change { record: Record, action: Action, window: Window }

// It's the installation or the removal of one of these records.
pub spec fn Change.is_among(self, records: [Record]) -> Bool {
  records.has(@record) and @record.installation.time_of(@action) == @window
}

// Returns the changes whose times are wanted, in the records' order, with an installation first.
pub fn changes_where(records: [Record], is_wanted: fn(Window) -> Bool) -> List<Change> {
  claim every change: Change {
    result.has(change) == (change.is_among(records) and is_wanted(change.window))
  }

  // This follows from that, and names each record's changes for the callers' proofs.
  claim every record in records, action: Action {
    if record.installation.time_of(action) is some(window) and is_wanted(window) {
      result.has(Change { record, action, window })
    }
  }

  var changes = List<Change>()
  for record in records {
    installed = record.installation.installed
    if is_wanted(installed) {
      changes.push(Change { record, action: :installed, window: installed })
    }

    if record.installation.removed is some(removed) and is_wanted(removed) {
      changes.push(Change { record, action: :removed, window: removed })
    }
  }

  changes
}

// No entry has two records unless they're disputed, so a repeat can't conflict with itself.
pub spec fn has_no_repeats(records: [Record]) -> Bool {
  every i in 0..records.size, j in 0..i { not is_repeat(records[j], records[i]) }
}

pub spec fn is_repeat(a: Record, b: Record) -> Bool {
  a.key == b.key and not (a.is_disputed and b.is_disputed)
}
