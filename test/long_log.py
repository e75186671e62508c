#!/usr/bin/env python3
"""Long logs whose lines differ only in bytes that may be skipped take seconds at most.

They say no more than one sample does, so thousands of recipes fit them.
"""
import random

from support.program import report_on

POLL = "01030000000a"
MODBUS = "init=0xFFFF xorout=0x0000 (CRC-16/MODBUS)"

rng = random.Random(1)
for line, expected in [
    ("{:08x}" + POLL + "c5cd", f"1. skips the first 4 bytes: {MODBUS}"),
    (POLL + "{:06x}c5cd", f"1. skips the 3 bytes before the check: {MODBUS}"),
    ("{:06x}" + POLL + "{:06x}c5cd", f"the first 3 bytes and the 3 bytes before the check: {MODBUS}"),
    ("{:08x}" + "00" * 60, "Not settled"),
]:
    text = "\n".join(line.format(37 * at, rng.getrandbits(24)) for at in range(100_000))
    report = report_on(text, "--max-tail", "3", timeout=20)
    assert report.startswith("Read 100,000 samples") and expected in report, report
