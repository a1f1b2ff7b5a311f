#!/usr/bin/env python3
# Runs the built program, $PROGRAM, on a national archive in GeodesyML: 1,300 stations with ten
# editions each. Every edition has new ids and one more swap, and one has a swap on the wrong day.
import json
import os
import random
import subprocess
from datetime import date, timedelta

STATIONS, EDITIONS = 1300, 10
MISDATED = 4  # this edition has its latest swap ten days early

# Published logs are mostly about other things.
CONTACTS = "<geo:siteContact><geo:city><geo:name>Tsukuba</geo:name></geo:city></geo:siteContact>" * 20


def day(number):
    return date(1996, 1, 1) + timedelta(days=number)


def within(path, content):
    for name in reversed(path.split("/")):
        content = f"<geo:{name}>{content}</geo:{name}>"
    return content


def history(kind, edition, days):
    entries = []
    for at, installed in enumerate(days):
        removed = f"{day(days[at + 1])}T00:00Z" if at + 1 < len(days) else ""
        entries.append(
            f'<geo:gnss{kind}><geo:Gnss{kind} gml:id="e{edition}-{at}">'
            f'<geo:igsModelCode codeListValue="M{at}"/>'
            + within("dateInstalled", f"{day(installed)}T00:00Z")
            + within("dateRemoved", removed)
            + f"</geo:Gnss{kind}></geo:gnss{kind}>\n"
        )
    return "".join(entries)


def geodesy_ml(station, edition):
    visits = [1000 * count for count in range(edition + 1)]
    swaps = visits[:-1] + [visits[-1] - 10] if edition == MISDATED else visits
    site = (
        within("fourCharacterID", f"{station:04}")
        + within("monumentDescription", "PILLAR")
        + within("dateInstalled", day(0))
    )
    pos = f"{31 + station // 25 * 0.18:.2f} {135 + station % 25 * 0.22:.2f} {edition}"
    site_log = (
        within("formInformation/FormInformation/datePrepared", day(visits[-1] + 1))
        + within("siteIdentification/SiteIdentification", site)
        + within("siteLocation/SiteLocation/approximatePositionITRF/geodeticPosition/Point/pos", pos)
        + history("Receiver", edition, visits)
        + history("Antenna", edition, swaps)
        + CONTACTS
    )
    return f'<geo:GeodesyML xmlns:geo="urn:geo" xmlns:gml="urn:gml">{within("siteLog", site_log)}</geo:GeodesyML>'


files = []
for station in range(STATIONS):
    for edition in range(EDITIONS):
        files.append(f"{station:04}-{EDITIONS - edition}.xml")
        with open(files[-1], "w") as log:
            log.write(geodesy_ml(station, edition))
random.Random(1).shuffle(files)

# The first is just after the last visit, when the neighbors were surely running again.
with open("jumps.csv", "w") as listed:
    listed.write(f"station,time\n0700,{day(9001)}T12:00\n0700,{day(1000 * MISDATED - 10)}\n")


def run(*arguments):
    command = [os.environ["PROGRAM"], "--jumps", "jumps.csv", *arguments, *files]
    return subprocess.run(command, check=True, stdout=subprocess.PIPE, text=True).stdout


expected = ["Contradictions: 0", "", f"Replaced editions: {STATIONS * (EDITIONS - 1)}"]
for station in range(STATIONS):
    for edition in range(EDITIONS - 1):
        file = f"{station:04}-{EDITIONS - edition}.xml"
        expected.append(f"  {station:04} {file}, prepared {day(1000 * edition + 1)}Z")
        if edition == MISDATED:
            for action, at in [("removed", edition - 1), ("installed", edition)]:
                when = day(1000 * edition - 10)
                expected.append(f"    dropped: antenna {action} {when}Z: M{at} [e{edition}-{at}]")
assert "\n".join(expected) + "\n\nJumps: 2\n" in run()

report = json.loads(run("--json"))
assert [each["label"] for each in report["jumps"]] == ["maintenance", "unexplained"]
assert len(report["stations"]) == STATIONS
for station in report["stations"]:
    assert len(station["periods"]) == 2 * EDITIONS and not station["contradictions"], station
    dropped = [len(each["dropped"]) for each in station["replaced_editions"]]
    assert dropped == [2 if at == MISDATED else 0 for at in range(EDITIONS - 1)], station
