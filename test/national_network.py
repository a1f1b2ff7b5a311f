#!/usr/bin/env python3
# Runs the built program, $PROGRAM, on a network the size of Japan's: 1,300 stations, 30 years of
# logs and some 80,000 jumps. Each jump is planted so that its label is known beforehand.
import json
import os
import subprocess
from concurrent.futures import ThreadPoolExecutor
from datetime import date, timedelta

ROWS, COLUMNS = 52, 25
CHANGES = 10  # for each kind of equipment, at each station

# Every station feels these. Half fall on a day when some stations had their antennas swapped.
QUAKE_DAYS = [1000 * count + delay for count in range(1, 11) for delay in (5 * count, 800)]


def day(number):
    return date(1996, 1, 1) + timedelta(days=number)


def history(kind, days):
    entries = []
    for at, installed in enumerate(days):
        removed = day(days[at + 1]) if at + 1 < len(days) else ""
        entries.append(
            f'<{kind} id="{at}"><model>M{at}</model>'
            f"<installed>{day(installed)}</installed><removed>{removed}</removed></{kind}>"
        )
    return f"<{kind}s>{''.join(entries)}</{kind}s>"


files, jumps = [], []
for row in range(ROWS):
    for column in range(COLUMNS):
        code = f"S{row:02}{column:02}"

        # Stations are about 20 km apart, so those that share a turn are over 50 km apart. Turns are
        # five days apart, and each 1,000 days has a round of them for each kind of event.
        turn = 5 * (row % 5 * 5 + column % 5)
        rounds = [1000 * count + turn for count in range(1, CHANGES + 1)]
        histories = ""
        for kind, delay in [("antenna", 0), ("receiver", 200), ("mount", 400)]:
            days = [start + delay for start in rounds]
            histories += history(kind, [0] + days)
            jumps += [(code, each, "maintenance") for each in days]
        jumps += [(code, start + 600, "unexplained") for start in rounds]
        jumps += [(code, each, "shared") for each in QUAKE_DAYS]

        files.append(f"{code}.xml")
        with open(files[-1], "w") as log:
            log.write(
                f'<stationLog station="{code}" utcOffset="+09:00">'
                f'<position latitude="{31 + row * 0.18:.2f}" longitude="{135 + column * 0.22:.2f}"/>'
                f"{histories}</stationLog>"
            )

# Some jumps are listed twice, and the last part of the list is in a second file.
jumps += jumps[::100]
for name, part in [("jumps.csv", jumps[:50_000]), ("more.csv", jumps[50_000:])]:
    with open(name, "w") as listed:
        listed.write("station,time\n")
        listed.writelines(f"{code},{day(when)}\n" for code, when, _ in part)


def run(*arguments, lists=("jumps.csv", "more.csv")):
    command = [os.environ["PROGRAM"], *(f"--jumps={name}" for name in lists), *arguments]
    return subprocess.run(command, check=True, stdout=subprocess.PIPE, text=True).stdout


# These run side by side, to keep the script under a minute.
with ThreadPoolExecutor() as pool:
    text_run, four_log_run = pool.submit(run, *files), pool.submit(run, *files[:4])
    report = json.loads(run("--json", *files))

assert len(report["stations"]) == ROWS * COLUMNS
for station in report["stations"]:
    periods = station["periods"]
    assert len(periods) == 2 * (3 * CHANGES + 1) and not station["contradictions"], station
    assert all(a["start"] < a["end"] == b["start"] for a, b in zip(periods, periods[1:])), station

assert len(report["jumps"]) == len(jumps)
for (code, when, planted), labeled in zip(jumps, report["jumps"]):
    assert labeled["jump"] == {"station": code, "time": str(day(when))}, labeled
    assert labeled["label"] == ("shared" if when in QUAKE_DAYS else planted), labeled


def headings_in(text):
    listed = text.split(f"\nJumps: {len(jumps)}\n")[1]
    return [line for line in listed.splitlines() if not line.startswith("    ")]


assert headings_in(text_run.result()) == [
    f"  {each['jump']['station']} {each['jump']['time']}: {each['label']}" for each in report["jumps"]
]

# With four logs, nearly every jump is at an unknown distance. Each is reported, in a few lines.
text = four_log_run.result()
assert [line.split(":")[0] for line in headings_in(text)] == [
    f"  {code} {day(when)}" for code, when, _ in jumps
]
assert len(text) < 300 * len(jumps), len(text)

# Only one jump in 101 reaches --min-mm. Those keep their labels and all of their evidence.
with open("sized.csv", "w") as listed:
    listed.write("station,time,up_mm\n")
    for at, (code, when, _) in enumerate(jumps):
        listed.write(f"{code},{day(when)},{2.9 if at % 101 else -3}\n")

trimmed = json.loads(run("--json", "--min-mm", "3", *files, lists=["sized.csv"]))
assert trimmed["left_out_jump_count"] == len(jumps) - len(jumps[::101])
for labeled in trimmed["jumps"]:
    for jump in [labeled["jump"], *labeled["neighbor_jumps"]]:
        del jump["up_mm"]
assert trimmed["jumps"] == report["jumps"][::101]
