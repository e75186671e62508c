#!/usr/bin/env python3
"""Compares the reports with and without --sync, on made-up devices that send sync bytes.

Going by the printed wording alone, each recipe that's left out has to agree with an earlier one
that's kept, no two that are kept may count as one, and each predicted frame has to be accepted.
"""
import collections
import random
import re

from support.arithmetic import end_around, running
from support.devices import PRINTABLE, Recipe, Wire, random_device
from support.program import run_on
from support.reports import predicted_frames, read_recipes

Entry = collections.namedtuple("Entry", "heading text recipes")
tally = collections.Counter()


def entries(report):
    """Returns the listed recipes in order, each with its other start if it has one."""
    recipes, found = read_recipes(report), {}
    for heading, lines in re.findall(r"(.+\nStored .+)\n((?:.+\n)+)", report):
        for label, text in re.findall(r"^  (\d+)\. (.+(?:\n +\d+b\. .+)?)", lines, re.M):
            starts = [recipes[name] for name in (label, label + "b") if name in recipes]
            found[int(label)] = Entry(heading, re.sub(r"\d+b\.", "", text), starts)
    return [found[number] for number in range(1, len(found) + 1)]


def agree(a, b, messages):
    room = max(a.head, b.head) + a.tail + a.size
    return all(a.check_bytes(m) == b.check_bytes(m) for m in messages if len(m) >= room)


def stands_for(first, entry, sync, lengths):
    a, b = first.recipes[0], entry.recipes[0]
    if (a.size, a.order, a.tail) != (b.size, b.order, b.tail) or max(a.head, b.head) > len(sync):
        return False

    # An open start matters at other lengths for a CRC, and only for zeros with an end-around carry.
    is_open = len(first.recipes) > 1
    is_open_crc = is_open and first.heading.startswith("CRC")
    rng = random.Random(1)
    if is_open_crc:
        bodies = [rng.randbytes(length - len(sync)) for length in lengths * 4]
    else:
        sizes = range(a.size + 20, a.size - 1, -1)
        bodies = [make(size) for size in sizes for make in (rng.randbytes, bytes)]
        if is_open and b.head < a.head:
            bodies = [body for body in bodies if any(body[: -a.size - a.tail])]
    messages = [sync + body for body in bodies]
    return all(any(agree(mine, other, messages) for mine in first.recipes) for other in entry.recipes)


def check_listing(report, plain, sync, messages):
    lengths = [len(message) for message in messages]
    listed, kept = entries(report), []
    for entry in entries(plain):
        if len(kept) < len(listed) and listed[len(kept)][:2] == entry[:2]:
            alike = (first for first in kept if first.heading == entry.heading)
            assert not any(stands_for(first, entry, sync, lengths) for first in alike), entry
            kept.append(entry)
        else:
            assert any(stands_for(first, entry, sync, lengths) for first in kept), entry
            tally["left out"] += 1
    assert len(kept) == len(listed)
    assert re.findall("Not counted.*", report) == re.findall("Not counted.*", plain)
    assert report.split("\n")[0] == f"{plain.split('.')[0]}, beginning with {sync.hex(' ').upper()}."


def check_device(wire, sync, messages, rng):
    lines = [wire.line(wire.frame(message)) for message in messages]
    options = [*wire.options(), "--top", "100000"]
    plain = run_on("\n".join(lines), *options).stdout
    options += ["--sync", sync.hex()]
    run = run_on("\n".join(lines), *options)
    assert run.returncode == 0, run.stderr
    report = run.stdout
    check_listing(report, plain, sync, messages)

    if "\nSettled" in report:
        tally["settled"] += 1
    else:
        recipes = read_recipes(report)
        given, predictions = predicted_frames(report, wire)
        assert given.startswith(sync)
        for frame, labels in predictions:
            assert all(recipes[label].rebuilds(frame) for label in labels)
        more = run_on("\n".join(lines + [wire.line(frame) for frame, _ in predictions]), *options)
        assert more.returncode in (0, 1), more.stderr
        tally["changed fixed bytes"] += "That changes bytes" in report

    at, damaged = rng.randrange(len(lines)), bytearray(wire.frame(messages[0]))
    damaged[rng.randrange(len(sync))] ^= 1 << rng.randrange(8)
    refused = run_on("\n".join(lines[:at] + [wire.line(damaged)] + lines[at:]), *options)
    assert refused.returncode == 2 and f"line {at + 1}: " in refused.stderr and not refused.stdout


def carried_sum(rng):
    """Starts of 0 and all ones only differ for these, and some sync bytes add up to all ones."""
    start, carry = rng.choice([0, 0, 1, 255]), lambda total: end_around(total, 8)
    size, check = rng.choice([
        (1, lambda data: carry(start + sum(data))),
        (1, lambda data: -carry(start + sum(data)) % 256),
        (2, lambda data: running(data, carry, 8, start, start)),
    ])
    return Recipe(check, size, "big", rng.choice([0, 1, 2]), rng.choice([0, 0, 1]))


for seed in range(200):
    rng = random.Random(seed)
    device = rng.choice([random_device, random_device, carried_sum])(rng)
    letters = rng.choice([None, None, bytes.upper, bytes.lower])
    wire = Wire(device.size, rng.choice([b"", b"\r\n"]), letters, rng.random() < 0.3)
    sync = rng.choice([b"$", b"\x00", b"\xb5\x62", b"\xaa\x55", b"\xff\xff\xfd", b"\x00\x00\x00\x01"])
    header = sync + rng.choice([b"", b"", b"\x10"])
    lengths = rng.choice([[14], range(14, 24), range(14, 24)])
    alphabet = PRINTABLE if wire.is_text else range(256)
    messages = [
        device.signed(header + bytes(rng.choices(alphabet, k=rng.choice(lengths))))
        for _ in range(rng.choice([5, 12, 12]))
    ]
    try:
        check_device(wire, sync, messages, rng)
    except AssertionError:
        print(seed, sync.hex(), wire.options(), *(wire.line(wire.frame(m)) for m in messages), sep="\n")
        raise

assert min(tally[kind] for kind in ["left out", "settled", "changed fixed bytes"]) >= 20, tally
