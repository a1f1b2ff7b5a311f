#!/usr/bin/env python3
# Runs the built program, $PROGRAM, on a day when a great many stations jumped. Each jump lists all
# the others, so the report is too large to hold in memory, and has to be printed as it's worked out.
import os
import subprocess
import threading

COUNT = 30_000


def check_report_starts(codes, arguments):
    with open("jumps.csv", "w") as listed:
        listed.write("station,time\n" + "".join(f"{code},2011-03-11\n" for code in codes))

    command = [os.environ["PROGRAM"], "--jumps", "jumps.csv", *arguments]
    with subprocess.Popen(command, stdout=subprocess.PIPE) as process:
        deadline = threading.Timer(10, process.kill)
        deadline.start()
        start = process.stdout.read(2_000_000)
        deadline.cancel()
        process.kill()

    assert len(start) == 2_000_000, f"the report didn't start to come, with {arguments}"


with open("A.xml", "w") as log:
    log.write('<stationLog station="A" utcOffset="Z"/>')

check_report_starts(range(COUNT), ["A.xml", "--json"])
