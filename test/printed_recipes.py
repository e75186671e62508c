#!/usr/bin/env python3
"""Follows the printed recipes as an engineer would, with code that shares nothing with the program.

Made-up devices send samples. Every recipe in each report has to reproduce them from its wording
alone, every predicted ending has to be right, and a settled recipe has to predict new messages.
"""
import itertools
import random
import re

from support.devices import Recipe, random_device
from support.program import hex_lines, run_on
from support.reports import read_recipes, read_request


def bare_recipes(report):
    """These devices send no digits or terminator, so each check has to be in the last bytes."""
    assert "Stored as" not in report and ", and then" not in report
    return read_recipes(report)


def decides_between(given, open_size, a, b):
    """Whether both can send what's asked for, and no way to fill in the ?? fits both."""
    longer, other = (a, b) if a.size >= b.size else (b, a)
    if open_size - longer.size not in (0, 1):
        return False
    fills = itertools.product(range(256), repeat=open_size - longer.size)
    captures = (longer.signed(given + bytes(fill) + bytes(longer.size)) for fill in fills)
    return all(other.signed(capture) != capture for capture in captures)


def check_predictions(report, recipes):
    given, open_size = read_request(report)
    endings = re.findall(r"^  ([0-9A-F \[]+\])  by (.+)", report, re.M)
    assert sorted(label for _, by in endings for label in by.split(", ")) == sorted(recipes)
    messages = set()
    for ending, by in endings:
        ending = bytes.fromhex(re.sub(r"[][]", "", ending))
        message = given[: len(given) + open_size - len(ending)] + ending
        for recipe in (recipes[label] for label in by.split(", ")):
            assert recipe.signed(message) == message
            assert message.startswith(given) or recipe.size > open_size
        messages.add(message)
    sizes = [recipe.size for recipe in recipes.values()]
    assert ("Bytes before the brackets are data" in report) == (min(sizes) < open_size)
    assert ("longer than the ??" in report) == (max(sizes) > open_size)
    is_stuck = "No message that was tried separates" in report
    assert ("Their checks differ in length" in report) == (is_stuck and min(sizes) < max(sizes))
    if "To separate them" in report:
        assert len(messages) > 1
        assert any(decides_between(given, open_size, recipes["1"], other) for other in recipes.values())


def check_promise(report, recipes, samples):
    """A recipe that may do has to give all of the first's check bytes, and no others."""
    promise = re.search(r"any (?:of these|with a check of (\d) bytes) may do", report)
    assert bool(promise) == ("may do" in report)
    for recipe in recipes.values():
        if promise and promise[1] in (None, str(recipe.size)):
            assert all(recipe.check_bytes(s) == recipes["1"].check_bytes(s) for s in samples)


def wide_sum(rng):
    """Shorter checks fit part of these, and short messages never reach their top bytes."""
    size, sign = rng.choice([2, 3, 4]), rng.choice([1, -1])
    check = lambda data: sign * sum(data) % 256**size
    return Recipe(check, size, rng.choice(["big", "little"]), rng.choice([0, 2]), 0)


def try_device(rng, make_device):
    device = make_device(rng)
    header = rng.choice([b"", b"", b"\xaa\x55"])
    lengths = rng.choice([[14], range(14, 24), range(14, 24)])
    count = rng.choice([1, 2, 3, 5, 12, 12])
    samples = [device.signed(header + rng.randbytes(rng.choice(lengths))) for _ in range(count)]
    text = hex_lines(samples)
    run = run_on(text)
    report = run.stdout
    try:
        assert run.returncode == 0, run.stderr
        recipes = bare_recipes(report)
        assert recipes and all(r.signed(sample) == sample for r in recipes.values() for sample in samples)

        def predicts(recipe, sizes):
            fresh = [device.signed(header + rng.randbytes(size)) for size in sizes]
            return all(recipe.signed(message) == message for message in fresh)

        is_settled = "\nSettled" in report
        if is_settled:
            assert len({len(sample) for sample in samples}) > 1
            assert len(recipes) == 1 and predicts(recipes["1"], range(14, 60))
        else:
            check_predictions(report, recipes)
            check_promise(report, recipes, samples)
        if count == 12:
            assert any(predicts(recipe, list(lengths) * 5) for recipe in recipes.values())
        return is_settled
    except AssertionError:
        print(text, report, sep="\n\n")
        raise


def follow_advice(rng):
    """An engineer who does as each report says has a wide sum settled after a few more captures."""
    device = wide_sum(rng)
    samples = [device.signed(rng.randbytes(rng.randrange(10, 16))) for _ in range(8)]
    options = []
    for _ in range(6):
        report = run_on(hex_lines(samples), *options).stdout
        if "\nSettled" in report:
            fresh = device.signed(rng.randbytes(1000))
            assert bare_recipes(report)["1"].signed(fresh) == fresh, report
            return
        if "give --size" in report:
            options = ["--size", str(device.size)]
        given, open_size = read_request(report)
        samples.append(device.signed(given + bytes(open_size)))
    raise AssertionError(f"{hex_lines(samples)}\n\n{report}")


settled_count = sum(try_device(random.Random(seed), random_device) for seed in range(300))
assert settled_count >= 20, settled_count
for seed in range(150):
    try_device(random.Random(seed), wide_sum)
    follow_advice(random.Random(seed))
