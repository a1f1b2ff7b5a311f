// What the text and the JSON hold, and in what order.
import json
import time
import server/scenarios { run_command, write_file }
import ../handwritten { entry, own_log }
import ../main { jump_section, labels_with, with_a_and_b, with_tool }
import ../samples { on }

test "--json gives the same findings, with times in UTC" with scenarios {
  with_tool(() => {
    report = json.parse(run_command("hill.xml lake.xml --jumps jumps.csv --json").stdout)
    swap_day = report.at("stations").item(0).at("periods").item(1)
    expect swap_day.at("start").text() == "2003-06-11T15:00:00Z"
    expect swap_day.at("end").text() == "2003-06-12T15:00:00Z"
    expect swap_day.at("antenna").at("status").text() == "uncertain"
    expect swap_day.at("antenna").at("records").item(1).at("radome").text() == "GSI"
    expect report.at("stations").item(1).at("contradictions").items().count() == 1

    labeled = report.at("jumps").items().list()
    expect labeled.map(each => each.at("label").text()).join(" ") == labels_with("")
    expect labeled[0].at("changes").item(0).at("latest").text() == "2003-06-12T14:59:59.999999Z"
    expect labeled[2].at("neighbor_jumps").item(0).at("up_mm").float() == -131.0
  })
}

test "the JSON has jumps only if a list is given, even an empty one" with scenarios {
  with_tool(() => {
    write_file("x.xml", `<stationLog station="A" utcOffset="Z"/>`)
    write_file("x.csv", "station,time\n")
    stations = `"stations":[{"station":"A","periods":[],"contradictions":[]}]`
    expect run_command("x.xml --json").stdout == "\{{stations}}\n"
    expect run_command("x.xml --json --jumps x.csv").stdout == "\{{stations},\"jumps\":[]}\n"
  })
}

test "both reports have all of 101 jumps, in the order given" with scenarios {
  dates = List.filled_by(101, week => "{time.date(on("2010-01-01").first - week * 168h)}")
  with_tool(() => {
    write_file("a.xml", own_log("A"))
    write_file("jumps.csv", "station,time\n" + dates.map(date => "A,{date}\n").join(""))
    evidence = "    no neighbor is known to have been running\n"
    expect jump_section("a.xml")
      == "Jumps: 101\n" + dates.map(date => "  A {date}: unexplained\n{evidence}").join("")

    report = json.parse(run_command("a.xml --jumps jumps.csv --json").stdout)
    expect report.at("jumps").items().map(each => each.at("jump").at("time").text()) == dates
  })
}

test "a log can't put a line of its own in the report" with scenarios {
  with_tool(() => {
    write_file("x.xml", `<stationLog station="A&#10;B" utcOffset="Z"/>`)
    expect run_command("x.xml").stdout
      == "Timeline of A\u{fffd}B\n  no equipment is recorded\n\nContradictions: 0\n"
  })
}

test "the JSON has every field of a conflict, a doubtful change and a shared jump" with scenarios {
  with_a_and_b("station,time,up_mm\nA,2010-05-05,6.5\nB,2010-05-05T03:00Z,-1.5\n", () => {
    antennas = [entry(:antenna, "a1", "OLD"), entry(:antenna, "a2", "NEW", "2010-05-05")]
    mount = entry(:mount, "m1", "PILLAR", "2010-05-06T10:00", more: "<height>5 m</height>")
    write_file("a.xml", own_log("A", "36.0", antennas, [], [mount]))
    write_file("b.xml", own_log("B", "36.1", [], [], []))
    expect run_command("a.xml b.xml --jumps jumps.csv --json").stdout
      == [
        `{"stations":[{"station":"A","periods":[`,
        `{"start":"2000-01-01T03:00:00Z","end":"2010-05-04T15:00:00Z",`,
        `"antenna":{"status":"known","records":[{"id":"a1","model":"OLD","corrected":false,"source":"a.xml:4"}]},`,
        `"receiver":{"status":"gap","records":[]},`,
        `"mount":{"status":"gap","records":[]}},`,
        `{"start":"2010-05-04T15:00:00Z","end":"2010-05-05T15:00:00Z",`,
        `"antenna":{"status":"conflict","records":[{"id":"a1","model":"OLD","corrected":false,"source":"a.xml:4"},`,
        `{"id":"a2","model":"NEW","corrected":false,"source":"a.xml:5"}]},`,
        `"receiver":{"status":"gap","records":[]},`,
        `"mount":{"status":"gap","records":[]}},`,
        `{"start":"2010-05-05T15:00:00Z","end":"2010-05-06T01:00:00Z",`,
        `"antenna":{"status":"conflict","records":[{"id":"a1","model":"OLD","corrected":false,"source":"a.xml:4"},`,
        `{"id":"a2","model":"NEW","corrected":false,"source":"a.xml:5"}]},`,
        `"receiver":{"status":"gap","records":[]},`,
        `"mount":{"status":"gap","records":[]}},`,
        `{"start":"2010-05-06T01:00:00Z",`,
        `"antenna":{"status":"conflict","records":[{"id":"a1","model":"OLD","corrected":false,"source":"a.xml:4"},`,
        `{"id":"a2","model":"NEW","corrected":false,"source":"a.xml:5"}]},`,
        `"receiver":{"status":"gap","records":[]},`,
        `"mount":{"status":"known","records":[{"id":"m1","model":"PILLAR","height":"5 m","corrected":false,"source":"a.xml:8"}]}}],`,
        `"contradictions":[{"problem":"antenna a1 and antenna a2 are installed at the same time","evidence":[`,
        `{"source":"a.xml:4","says":"OLD, installed 2000-01-01T03:00:00Z, not removed"},`,
        `{"source":"a.xml:5","says":"NEW, installed 2010-05-04T15:00:00Z/2010-05-05T15:00:00Z, not removed"}]}]},`,
        `{"station":"B","periods":[],"contradictions":[]}],`,
        `"jumps":[{"jump":{"station":"A","time":"2010-05-05","up_mm":6.5},"label":"shared","changes":[`,
        `{"kind":"antenna","action":"installed","earliest":"2010-05-04T15:00:00Z","latest":"2010-05-05T14:59:59.999999Z","contradicted":true,`,
        `"record":{"id":"a2","model":"NEW","corrected":false,"source":"a.xml:5"}},`,
        `{"kind":"mount","action":"installed","earliest":"2010-05-06T01:00:00Z","latest":"2010-05-06T01:00:00Z","contradicted":false,`,
        `"record":{"id":"m1","model":"PILLAR","height":"5 m","corrected":false,"source":"a.xml:8"}}],`,
        `"neighbor_jumps":[{"station":"B","time":"2010-05-05T03:00Z","up_mm":-1.5}],"unplaced_jumps":[],"unplaced_jump_count":0,"still_neighbors":[]},`,
        `{"jump":{"station":"B","time":"2010-05-05T03:00Z","up_mm":-1.5},"label":"shared","changes":[],`,
        `"neighbor_jumps":[{"station":"A","time":"2010-05-05","up_mm":6.5}],"unplaced_jumps":[],"unplaced_jump_count":0,"still_neighbors":[]}]}`,
        "\n",
      ].join("")
  })
}
