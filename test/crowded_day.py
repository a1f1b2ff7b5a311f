#!/usr/bin/env python3
# Runs the built program, $PROGRAM, on a day with a great many jumps. Each has the others as its
# evidence, which is too much to hold in memory, so the report has to be printed as it's worked out.
import os
import subprocess
import threading

JUMPS, LOGS = 30_000, 300
WIDTH = 80  # Long codes fill the output's buffer after fewer jumps.


def check_report_starts(codes, arguments):
    with open("jumps.csv", "w") as listed:
        listed.write("station,time\n" + "".join(f"{code:0{WIDTH}},2011-03-11\n" for code in codes))

    command = [os.environ["PROGRAM"], "--jumps", "jumps.csv", *arguments]
    with subprocess.Popen(command, stdout=subprocess.PIPE) as process:
        deadline = threading.Timer(10, process.kill)
        deadline.start()
        start = process.stdout.read(100_000)
        deadline.cancel()
        process.kill()

    assert len(start) == 100_000 and b"2011-03-11" in start, "the report didn't start to come"


for position in ["", '<position latitude="36" longitude="140"/>']:
    for code in range(LOGS):
        with open(f"{code}.xml", "w") as log:
            log.write(f'<stationLog station="{code:0{WIDTH}}" utcOffset="Z">{position}</stationLog>')

    # The jumps are mostly at stations with no log, or all at these, which may be neighbors.
    for codes in [range(JUMPS), [at % LOGS for at in range(JUMPS)]]:
        for options in [[], ["--json"]]:
            check_report_starts(codes, [f"{code}.xml" for code in range(LOGS)] + options)
