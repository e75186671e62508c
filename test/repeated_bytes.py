#!/usr/bin/env python3
"""Frames that repeat one byte take seconds at most, though thousands of CRCs fit them."""
import random

from support.arithmetic import xor
from support.program import hex_lines, report_on

FOUR_LEVELS = bytes.fromhex("10 40 80 FF")
EIGHT_LEVELS = bytes.fromhex("00 19 33 4C 80 B2 E5 FF")


def report_for(bodies, *options, check=xor):
    text = hex_lines(body + bytes([check(body)]) for body in bodies)
    return report_on(text, *options, timeout=20)


for header, channels, levels, options, listed, set_aside in [
    ("AA55", 16, FOUR_LEVELS, [], 12160, 1152),
    ("AA55", 16, FOUR_LEVELS, ["--sync", "AA55"], 6586, 1152),
    ("AA55", 16, range(256), [], 12158, 1154),
    ("AA55", 24, FOUR_LEVELS, [], 11140, 1317),
    ("AA55", 64, FOUR_LEVELS, [], 12888, 41),
    ("AA01", 15, EIGHT_LEVELS, [], 13071, 1154),
    ("AA01", 15, EIGHT_LEVELS, ["--sync", "AA01"], 7221, 1154),
    ("AA01", 24, EIGHT_LEVELS, [], 11116, 1341),
    ("AA01", 64, EIGHT_LEVELS, [], 12700, 229),
]:
    report = report_for((bytes.fromhex(header) + bytes([level]) * channels for level in levels), *options)
    assert f"\nNot settled: {listed} recipes fit" in report, report
    assert f"\nNot counted: {set_aside:,} shorter checks" in report, report

# Whatever is repeated, however often, and whichever check follows.
checks = [xor, xor, xor, lambda body: xor(body[2:], 0xFF), lambda body: sum(body) % 256]
for seed in range(16):
    rng = random.Random(seed)
    header, unit = rng.randbytes(rng.randrange(4)), rng.choice([1, 1, 1, 2])
    counts = rng.sample(range(8, 66), rng.choice([1, 1, 1, 2]))
    bodies = [header + rng.randbytes(unit) * rng.choice(counts) for _ in range(rng.choice([3, 8, 100]))]
    options = ["--sync", header.hex()] if header and rng.random() < 0.5 else []
    assert "\nNot settled: " in (report := report_for(bodies, *options, check=rng.choice(checks))), report
