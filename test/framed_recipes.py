#!/usr/bin/env python3
"""Follows the reports on made-up devices that send a terminator, hex digits or text.

Each printed recipe has to rebuild the frames from its wording alone, each predicted frame has to be
accepted and fit its recipe, and options that are advised have to give a recipe that isn't luck.
"""
import collections
import random
import re

from support.devices import PRINTABLE, Wire, random_device
from support.program import hex_lines, run_on
from support.reports import predicted_frames, read_recipes

tally = collections.Counter()


def printable_can_separate(recipes, size):
    rng, first = random.Random(1), recipes["1"]
    for message in (bytes(rng.choices(PRINTABLE, k=size)) for _ in range(50)):
        for other in recipes.values():
            a, b = first.signed(message), other.signed(message)
            if other.signed(a) != a and first.signed(b) != b:
                return True
    return False


def listing(report):
    """What framing shouldn't change: the scope, and the recipes apart from how they're stored."""
    return re.findall(r"^(?:Tried|CRC|Sum|XOR|Fletcher|Adler|Not listed|Not counted| +\d+b?\.).*", report, re.M)


def check_report(wire, messages):
    frames = [wire.frame(message) for message in messages]
    lines = [wire.line(frame) for frame in frames]
    run = run_on("\n".join(lines), *wire.options())
    report = run.stdout
    if "No recipe was found" in report:
        assert run.returncode == 1 and len(messages) <= 2 and "too few or too alike" in report
        return
    assert run.returncode == 0, run.stderr
    sizes = sorted({len(frame) for frame in frames})
    span = f"{sizes[0]} to {sizes[-1]}" if len(sizes) > 1 else sizes[0]
    assert report.splitlines()[0].endswith(f" of {span} bytes.")

    size_option = ["--size", str(wire.size)] if wire.letters else []
    bare = run_on(hex_lines(messages), *size_option).stdout
    is_open = bool(wire.letters) and all(m[-wire.size :].hex().isdigit() for m in messages)
    assert listing(report) == listing(bare)
    assert ("No check has a letter" in report) == is_open
    assert ("\nSettled" in report) == ("\nSettled" in bare and not is_open)

    recipes = read_recipes(report)
    assert recipes and all(recipe.rebuilds(frame) for recipe in recipes.values() for frame in frames)
    if "\nSettled" in report:
        return

    given, predictions = predicted_frames(report, wire)
    assert sorted(label for _, labels in predictions for label in labels) == sorted(recipes)
    for frame, labels in predictions:
        assert all(recipes[label].rebuilds(frame) for label in labels)
    more = run_on("\n".join(lines + [wire.line(predictions[0][0])]), *wire.options())
    assert more.returncode == 0, more.stderr
    tally["requests"] += 1
    if wire.is_text:
        tally["text requests"] += 1
        if not set(given) <= set(PRINTABLE + b"".join(messages)):
            assert "To separate them" in report and not printable_can_separate(recipes, len(messages[0]))
            tally["unprintable requests"] += 1


def check_hint(wire, messages):
    text = "\n".join(wire.line(wire.frame(message)) for message in messages)
    given = ["--text"] * wire.is_text
    if hint := re.search(r"\n\nTry (.+): a recipe fits that way\.\n\Z", run_on(text, *given).stdout):
        run = run_on(text, *given, *hint[1].split())
        assert run.returncode == 0 and "luck" not in re.search(r"^  1\. .+", run.stdout, re.M)[0]
        assert "\nTry " not in run.stdout
        tally["hints"] += 1


for seed in range(125):
    rng = random.Random(seed)
    device = random_device(rng)
    end = rng.choice([b"", b"\r\n", b"\x03", b"?]", b"\\ ", b"\x00"])
    wire = Wire(device.size, end, rng.choice([None, bytes.upper, bytes.lower]), rng.random() < 0.5)
    header = rng.choice([b"", b"\x02", b" [#"])
    lengths = rng.choice([[14], range(14, 24), range(14, 24)])
    alphabet = PRINTABLE if wire.is_text else range(256)
    messages = [
        device.signed(header + bytes(rng.choices(alphabet, k=rng.choice(lengths))))
        for _ in range(rng.choice([1, 2, 3, 5, 12, 12]))
    ]
    try:
        check_report(wire, messages)
        check_hint(wire, messages)
    except AssertionError:
        print(seed, wire.options(), *(wire.line(wire.frame(message)) for message in messages), sep="\n")
        raise

assert min(tally[kind] for kind in ["requests", "text requests", "hints"]) >= 20, tally
assert tally["unprintable requests"] > 0, tally
