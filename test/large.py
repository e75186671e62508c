#!/usr/bin/env python3
"""Runs the built program on many samples, on long ones, and on the costliest to factor."""
import random
import zlib

from support.program import hex_lines, report_on, run_on


def with_crcs(bodies):
    """Each gets a CRC-32 that skips its first byte."""
    return hex_lines(body + zlib.crc32(body[1:]).to_bytes(4, "little") for body in bodies)


rng = random.Random(1)
for sizes, verdict in [
    ([rng.randrange(16, 64) for _ in range(100_000)], "Settled"),
    ([4096 + at // 2 for at in range(8)], "Settled"),
    ([500, 500], "Not settled"),
]:
    bodies = [rng.randbytes(size) for size in sizes]
    report = report_on(with_crcs(bodies), timeout=120)
    assert f"\n{verdict}: " in report, report
    assert "1. skips the first byte: init=0xFFFFFFFF xorout=0xFFFFFFFF (CRC-32/ISO-HDLC)" in report, report

# As they come off the wire, many samples get the options to try, and a recipe with those.
bodies = [rng.randbytes(rng.randrange(8, 32)).hex() for _ in range(100_000)]
text = "\n".join(f"\\x02{body}{zlib.crc32(body.encode()):08x}\\x03" for body in bodies)
for options, code, expected in [
    ([], 1, "\n\nTry --end 03 --digits 8: a recipe fits that way.\n"),
    (["--end", "03", "--digits", "8"], 0, "8 lower-case hex digits, high byte first, and then 03.\n"),
]:
    run = run_on(text, "--text", *options, timeout=120)
    assert run.returncode == code and expected in run.stdout, run

# With their sync bytes named, many samples settle, and so do a few with a long preamble.
for sync, count in [(b"\xb5\x62", 100_000), (b"\x55" * 200, 12)]:
    bodies = [sync + rng.randbytes(rng.randrange(16, 64)) for _ in range(count)]
    options = ["--sync", sync.hex(), "--max-head", "200"]
    report = report_on(with_crcs(bodies), *options, timeout=120)
    assert "\nSettled: " in report and "1. skips the first byte: init=0xFFFFFFFF" in report, report
