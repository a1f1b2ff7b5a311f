import ./equipment { Kind, Source }
import ./samples { CloseTime, on, stay }

// A statement about entry 1 of its kind. With no model, it withdraws the entry.
fn says(line: Int, model: Str?, issued: Str? = none, kind: Kind = :antenna) -> Statement {
  Statement {
    key: EntryKey { kind, id: "1" },
    source: Source { file: "a.xml", line },
    issued: issued.map(text => on(text)),
    installation: model.map(name => stay(name, "2001-01-01")),
  }
}

// Lists the models that stand, with a ? after each one that's disputed.
fn outcome(statements: [Statement]) -> Text {
  records = apply(statements).flat_map(entry => entry.records())
  records
    .map(each => each.installation.equipment.model + if each.is_disputed { "?" } else { "" })
    .join(" ")
}

test "the correction that was issued last stands, wherever it's written" {
  expect outcome([says(1, "C", "2013-01-01"), says(2, "B", "2012-12-31"), says(3, "A")]) == "C"
}

test "a withdrawn entry is gone, until a later correction restates it" {
  withdrawn: List<Statement> = [says(1, "A"), says(2, none, "2012-01-01")]
  expect outcome(withdrawn) == ""
  expect outcome(withdrawn + [says(3, "B", "2013-01-01")]) == "B"
}

test "corrections that can't be put in order both stand, until a later one settles it" {
  same_day = each("2012-01-01", "2012-01-01T23:00:00")
  tied: List<Statement> = [says(1, "A"), says(2, "B", "2012-01-01"), says(3, "C", same_day)]
  expect outcome(tied) == "B? C?"
  expect outcome(tied + [says(4, "D", "2012-01-02")]) == "D"
}

test "a withdrawal disputes a correction from the same day" {
  expect outcome([says(1, "A"), says(2, "B", "2012-01-01"), says(3, none, "2012-01-01")]) == "B?"
}

test "an entry that's written twice is disputed only if the two differ" {
  expect outcome([says(1, "A"), says(2, "A")]) == "A"
  expect outcome([says(1, "A"), says(2, "B")]) == "A? B?"
}

test "a correction of an entry that's in no log is kept, and disputed" {
  expect outcome([says(1, "A", kind: :mount), says(2, "B", "2012-01-01")]) == "A B?"
}

fn removing(statement: Statement, removed: Str) -> Statement {
  model = statement.installation?.equipment.model else panic("it isn't a withdrawal")
  Statement { ..statement, installation: stay(model, "2001-01-01", removed) }
}

// The original A has a removal, and its correction B has none.
fn outcome_of_removal(removed: Str, issued: Str) -> Text {
  outcome([removing(says(1, "A"), removed), says(2, "B", issued)])
}

test outcome_of_removal {
  "2012-08-20", "2004-01-15"                   => "A? B?"
  "2012-08-20", "2012-08-20T23:59:59"          => "A? B?"
  "2012-08-20", "2012-08-21T00:00:00"          => "B"
  "2012-08-20", "2012-08-21+09:00"             => "A? B?"
  "2012-08-20T00:00:00", "2012-08-20"          => "A? B?"
  "2012-08-20T10:00:00", "2012-08-20T10:00:00" => "A? B?"
  "2012-08-20T10:00:00", "2012-08-20T10:00:01" => "B"
  "9999-12-31", "2027-01-01"                   => "A? B?"
}

test "each original is compared with every correction that stands" {
  removed = removing(says(1, "A"), "2012-08-20T10:00:00")
  expect outcome([removed, says(2, "B"), says(3, "C", "2004-01-15")]) == "A? C?"

  // The second correction only repeats the first, but is the one that surely came after.
  expect outcome([removed, says(2, "B", "2012-08-20"), says(3, "B", "2012-08-20T11:00:00")]) == "B"
}

test "a new correction settles a disputed removal" {
  disputed: List<Statement> = [removing(says(1, "A"), "2012-08-20"), says(2, "B", "2004-01-15")]
  expect outcome(disputed + [says(3, "C", "2013-01-01")]) == "C"
  expect outcome(disputed + [removing(says(3, "C", "2005-01-01"), "2012-08-20")]) == "C"
  expect outcome(disputed + [says(3, none, "2005-01-01")]) == ""
}

test "a correction's removal is replaced by a later correction, even one from before it" {
  foretold = removing(says(2, "B", "2004-01-15"), "2012-08-20")
  expect outcome([says(1, "A"), foretold, says(3, "C", "2005-01-01")]) == "C"
}

type Model = a | b

test "no entry is lost, and the order of the logs doesn't matter" (
  said: List<(Kind, Model?, CloseTime?, CloseTime?)>,
) {
  var statements = List<Statement>()
  for line, (kind, model, issued, removed) in said {
    installation = model.map(each => stay(each.name, "2001-01-01", removed?.text))
    statements.push(Statement { ..says(line, none, issued?.text, kind), installation })
  }

  entries = apply(statements)
  expect entries == apply(statements.reversed())
  for statement in statements {
    expect entries.count(entry => entry.key == statement.key and not entry.versions.is_empty()) == 1
  }
}
