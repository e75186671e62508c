#!/usr/bin/env python3
"""The same input gives the same report, on any number of cores, from a file or from a pipe."""
import os
import subprocess

cores = sorted(os.sched_getaffinity(0))

# So few samples leave hundreds of fits, and many tie for a rank. Those were solved on different
# cores, and the suggested sample comes from random trials.
for text in ["313233343536373839cbf43926", "aa550102030405\naa5506070809\n", "0102030a\n0203040b\n0304050c"]:
    with open("capture", "w") as capture:
        capture.write(text)

    reports = set()
    for used in [cores[:1], cores[:2], cores, cores]:
        for source in ["capture", "-"]:
            run = subprocess.run(
                [os.environ["PROGRAM"], source, "--top", "200"],
                input=text if source == "-" else "",
                capture_output=True,
                text=True,
                check=True,
                preexec_fn=lambda: os.sched_setaffinity(0, used),
            )
            reports.add(run.stdout)

    assert len(reports) == 1, reports
    assert "capture a message" in reports.pop()
