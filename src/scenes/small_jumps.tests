// Which jumps --min-mm leaves out, and how they're counted.
import server/scenarios { run_command, write_file }
import ../main { jump_section, refused, with_a_and_b }
import ../window

fn sized_list(rows: [Text]) -> Text { "station,time,east_mm,north_mm,up_mm\n{rows.join("\n")}\n" }

test "--min-mm leaves out the small jumps, and counts them" with scenarios {
  rows: List<Text> = [
    "A,2002-05-01,0.4,-0.3,1.1",
    "A,2010-05-05,1.2,-0.8,6.5",
    "B,2005-02-10,-1,0.5,2",
    "A,2011-03-11,512,41,-98",
    "B,2011-03-11,574,55,-131",
    "B,2014-07-07,0,0,-1.6",
  ]
  with_a_and_b(sized_list(rows), () => {
    expect jump_section("a.xml b.xml", "--min-mm 3") == """
      Jumps: 3 (3 left out)
        A 2010-05-05 (east 1.2 mm, north -0.8 mm, up 6.5 mm): maintenance
          antenna removed 2010-05-05+09:00: OLD [a1]
          antenna installed 2010-05-05+09:00: NEW [a2]
          neighbors stayed still: B
        A 2011-03-11 (east 512 mm, north 41 mm, up -98 mm): shared
          neighbor jumped: B 2011-03-11 (east 574 mm, north 55 mm, up -131 mm)
        B 2011-03-11 (east 574 mm, north 55 mm, up -131 mm): shared
          neighbor jumped: A 2011-03-11 (east 512 mm, north 41 mm, up -98 mm)

      """
  })
}

test "a jump stays if it reaches --min-mm in any direction, or gives no size" with scenarios {
  rows: List<Text> = [
    "B,2010-01-01,2.9,2.9,-2.9",
    "B,2009-01-01,-3,0,0",
    "B,2008-01-01,0,3,0",
    "B,2007-01-01,,,-3",
    "B,2006-01-01,,,",
    "B,2005-01-01,,1,",
    "B,2004-01-01,0,0,0",
  ]
  with_a_and_b(sized_list(rows), () => {
    expect jump_section("b.xml", "--min-mm 3") == """
      Jumps: 4 (3 left out)
        B 2009-01-01 (east -3 mm, north 0 mm, up 0 mm): unexplained
          no neighbor is known to have been running
        B 2008-01-01 (east 0 mm, north 3 mm, up 0 mm): unexplained
          no neighbor is known to have been running
        B 2007-01-01 (up -3 mm): unexplained
          no neighbor is known to have been running
        B 2006-01-01: unexplained
          no neighbor is known to have been running

      """
  })
}

test "the JSON counts the jumps that are left out, as often as they're listed" with scenarios {
  with_a_and_b(sized_list([]), () => {
    write_file(
      "a.csv",
      """
        station,time,up_mm
        B,2008-01-01,2.5
        B,2005-01-01,2.4
        B,2005-01-01,2.4
        B,2008-01-01,2.5
        CAPE,2002-01-01,-1
        """,
    )
    write_file("b.csv", "station,time\nB,2004-01-01\n")
    unexplained = `"label":"unexplained","changes":[],"neighbor_jumps":[],"unplaced_jumps":[],"unplaced_jump_count":0,"still_neighbors":[]`
    expect run_command("b.xml --jumps a.csv --jumps b.csv --min-mm 2.5 --json").stdout
      == [
        run_command("b.xml --json").stdout.trim_suffix("}\n") + `,"jumps":[`,
        `{"jump":{"station":"B","time":"2008-01-01","up_mm":2.5},` + unexplained + "},",
        `{"jump":{"station":"B","time":"2008-01-01","up_mm":2.5},` + unexplained + "},",
        `{"jump":{"station":"B","time":"2004-01-01"},` + unexplained + "}",
        `],"left_out_jump_count":3}` + "\n",
      ].join("")
  })
}

test "the last --min-mm counts, and the reports say so if none is left out" with scenarios {
  with_a_and_b(sized_list(["B,2004-01-01,0,0,0"]), () => {
    expect jump_section("b.xml", "--min-mm 10 --min-mm 0") == """
      Jumps: 1 (0 left out)
        B 2004-01-01 (east 0 mm, north 0 mm, up 0 mm): unexplained
          no neighbor is known to have been running

      """
    output = run_command("b.xml --jumps jumps.csv --min-mm 0 --json").stdout
    expect output.ends_with(`}],"left_out_jump_count":0}` + "\n")
  })
}

test "every jump can be left out" with scenarios {
  with_a_and_b(sized_list(["A,2010-05-05,1.2,-0.8,6.5", "B,2005-02-10,-1,0.5,2"]), () => {
    expect jump_section("a.xml b.xml", "--min-mm 10") == "Jumps: 0 (2 left out)\n"
    output = run_command("a.xml b.xml --jumps jumps.csv --min-mm 10 --json").stdout
    expect output.ends_with(`"jumps":[],"left_out_jump_count":2}` + "\n")
  })
}

test "--min-mm changes nothing without a list of jumps" with scenarios {
  with_a_and_b(sized_list([]), () => {
    arguments = each("b.xml", "b.xml --json")
    expect run_command("{arguments} --min-mm 3") == run_command(arguments)
  })
}

test "--min-mm has to be a number, 0 or more" with scenarios {
  with_a_and_b(sized_list(["B,2004-01-01,0,0,5"]), () => {
    value = each(" -1", " -0.001", " NaN", " inf", " 1e999", " 3mm", "=", "")
    run = run_command("b.xml{each(" --jumps jumps.csv", "")} --min-mm{value}")
    expect run.exit_code == 2 and run.stdout == "" and run.stderr.contains("--min-mm")
  })
}

test "a small jump's row still has to be valid" with scenarios {
  with_a_and_b(sized_list(["B,2004-01-01,0,0,5", "B,2005-02-30,0,0,1"]), () => {
    expect run_command("b.xml --jumps jumps.csv --min-mm 3")
      == refused("jumps.csv:3: {window.not_a_time("2005-02-30")}")
  })
}

test "a jump that's left out still keeps another from being dismissed as maintenance"
    with scenarios {
  (code, label, evidence) = each(
    ("B", "shared", "neighbor jumped: B 2010-05-05 (up 2.9 mm)"),
    (
      "CAPE",
      "possible_maintenance",
      "jumped at an unknown distance: CAPE\n    neighbors stayed still: B",
    ),
  )
  with_a_and_b(sized_list(["A,2010-05-05,,,3.1", "{code},2010-05-05,,,2.9"]), () => {
    expect jump_section("a.xml b.xml", "--min-mm 3") == """
      Jumps: 1 (1 left out)
        A 2010-05-05 (up 3.1 mm): {label}
          antenna removed 2010-05-05+09:00: OLD [a1]
          antenna installed 2010-05-05+09:00: NEW [a2]
          {evidence}

      """
  })
}
