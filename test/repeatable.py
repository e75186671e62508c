#!/usr/bin/env python3
"""The same input gives the same report, on any number of cores, from a file or from a pipe."""
import os

from support.program import report_on

cores = sorted(os.sched_getaffinity(0))

# So few samples leave hundreds of fits, and many tie for a rank. Those were solved on different
# cores, and the suggested sample comes from random trials.
for text in ["313233343536373839cbf43926", "aa550102030405\naa5506070809\n", "0102030a\n0203040b\n0304050c"]:
    with open("capture", "w") as capture:
        capture.write(text)

    reports = set()
    for used in [cores[:1], cores[:2], cores, cores]:
        for source in ["capture", "-"]:
            piped = text if source == "-" else ""
            reports.add(report_on(piped, source, "--top", "200", cores=used))

    assert len(reports) == 1, reports
    assert "capture a message" in reports.pop()
