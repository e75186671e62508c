#!/usr/bin/env python3
"""Follows the printed recipes as an engineer would, with code that shares nothing with the program.

Made-up devices send samples. Every recipe in each report has to reproduce them from its wording
alone, every predicted ending has to be right, and a settled recipe has to predict new messages.
"""
import binascii
import itertools
import random
import re
import zlib

from support.program import hex_lines, run_on


def reflect(value, width):
    return int(f"{value:0{width}b}"[::-1], 2)


def crc(data, width, poly, init, refin, refout, xorout):
    register = init
    for byte in data:
        for bit in range(8) if refin else reversed(range(8)):
            feedback = (register >> (width - 1)) ^ (byte >> bit & 1)
            register = (register << 1) % 2**width ^ (poly if feedback else 0)
    return (reflect(register, width) if refout else register) ^ xorout


def xor(data, total=0):
    for byte in data:
        total ^= byte
    return total


def words(data, size, order):
    data += bytes(-len(data) % size)
    return [int.from_bytes(data[at : at + size], order) for at in range(0, len(data), size)]


def end_around(total, bits):
    while total >> bits:
        total = (total >> bits) + total % 2**bits
    return total


def running(values, reduce, bits, a=0, b=0):
    for value in values:
        a = reduce(a + value)
        b = reduce(b + a)
    return b << bits | a


def follow_method(method, values, size, data):
    if method.startswith("CRC"):
        width = int(re.search(r"width=(\d+)", method)[1])
        poly = int(re.search(r"poly=(\w+)", method)[1], 16)
        refin, refout = "refin=true" in method, "refout=true" in method
        return crc(data, width, poly, values["init"], refin, refout, values["xorout"])
    if method == "XOR of bytes":
        return xor(data, values["start"])

    if word := re.search(r"(\d+)-bit words \((high|low) byte first\)", method):
        data = words(data, int(word[1]) // 8, "big" if word[2] == "high" else "little")
    if modulus := re.search(r"modulo (\d+)", method):
        reduce = lambda total: total % int(modulus[1])
    else:
        bits = int(re.search(r"in (\d+) bits with end-around carry", method)[1])
        reduce = lambda total: end_around(total, bits)
    if "check = b:a" in method:
        return running(data, reduce, 4 * size, values["a"], values["b"])

    total = reduce(values["start"] + sum(data))
    return (-total if "negated" in method else ~total if "inverted" in method else total) % 256**size


class Recipe:
    def __init__(self, check, size, order, head, tail):
        self.check, self.size, self.order, self.head, self.tail = check, size, order, head, tail

    def check_bytes(self, message):
        return self.check(message[self.head : -self.size - self.tail]).to_bytes(self.size, self.order)

    def signed(self, message):
        return message[: -self.size] + self.check_bytes(message)


def byte_count(pattern, text):
    found = re.search(pattern.replace("BYTES", r"(?:(\d+) bytes|byte)"), text)
    return int(found[1] or 1) if found else 0


def read_recipe(method, position, coverage, starts):
    values = {name: int(digits, 16) for name, digits in re.findall(r"(\w+)=0x(\w+)", starts)}
    size = byte_count("the last BYTES", position)
    return Recipe(
        lambda data: follow_method(method, values, size, data),
        size,
        "little" if "low byte first" in position else "big",
        byte_count("the first BYTES", coverage),
        byte_count("the BYTES before the check", coverage),
    )


def read_recipes(report):
    recipes = {}
    for method, position, entries in re.findall(r"(.+)\n(Stored in .+)\n((?:.+\n)+)", report):
        for label, text in re.findall(r"^ +(\d+b?)\. (.+)", entries, re.M):
            if not label.endswith("b"):
                coverage = text.split(":")[0]
            recipes[label] = read_recipe(method, position, coverage, text)
    return recipes


def read_request(report):
    pattern = re.search(r"such as:\n(.+)", report)[1]
    return bytes.fromhex(pattern.replace("??", "")), pattern.count("??")


def decides_between(given, open_size, a, b):
    """Whether both can send what's asked for, and no way to fill in the ?? fits both."""
    longer, other = (a, b) if a.size >= b.size else (b, a)
    if open_size - longer.size not in (0, 1):
        return False
    fills = itertools.product(range(256), repeat=open_size - longer.size)
    captures = (longer.signed(given + bytes(fill) + bytes(longer.size)) for fill in fills)
    return all(other.signed(capture) != capture for capture in captures)


def check_predictions(report, recipes):
    given, open_size = read_request(report)
    endings = re.findall(r"^  ([0-9A-F \[]+\])  by (.+)", report, re.M)
    assert sorted(label for _, by in endings for label in by.split(", ")) == sorted(recipes)
    messages = set()
    for ending, by in endings:
        ending = bytes.fromhex(re.sub(r"[][]", "", ending))
        message = given[: len(given) + open_size - len(ending)] + ending
        for recipe in (recipes[label] for label in by.split(", ")):
            assert recipe.signed(message) == message
            assert message.startswith(given) or recipe.size > open_size
        messages.add(message)
    sizes = [recipe.size for recipe in recipes.values()]
    assert ("Bytes before the brackets are data" in report) == (min(sizes) < open_size)
    assert ("longer than the ??" in report) == (max(sizes) > open_size)
    is_stuck = "No message that was tried separates" in report
    assert ("Their checks differ in length" in report) == (is_stuck and min(sizes) < max(sizes))
    if "To separate them" in report:
        assert len(messages) > 1
        assert any(decides_between(given, open_size, recipes["1"], other) for other in recipes.values())


def check_promise(report, recipes, samples):
    """A recipe that may do has to give all of the first's check bytes, and no others."""
    promise = re.search(r"any (?:of these|with a check of (\d) bytes) may do", report)
    assert bool(promise) == ("may do" in report)
    for recipe in recipes.values():
        if promise and promise[1] in (None, str(recipe.size)):
            assert all(recipe.check_bytes(s) == recipes["1"].check_bytes(s) for s in samples)


def random_device(rng):
    width = rng.choice([5, 7, 8, 8, 12, 16, 16, 24, 32, 40, 64])
    poly, init, xorout = rng.getrandbits(width) | 1, rng.getrandbits(width), rng.getrandbits(width)
    refin, refout = rng.random() < 0.5, rng.random() < 0.5
    custom = (-(-width // 8), lambda data: crc(data, width, poly, init, refin, refout, xorout))
    size, check = rng.choice([custom] * 8 + [
        (4, zlib.crc32),
        (4, zlib.adler32),
        (2, lambda data: binascii.crc_hqx(data, init % 65536)),
        (1, xor),
        (1, lambda data: (init - sum(data)) % 256),
        (2, lambda data: ~sum(data) % 65536),
        (2, lambda data: end_around(sum(words(data, 2, "little")), 16) ^ 0xFFFF),
        (4, lambda data: sum(words(data, 4, "little")) % 2**32),
        (2, lambda data: running(data, lambda total: total % 255, 8)),
        (2, lambda data: running(data, lambda total: total % 256, 8)),
        (4, lambda data: running(words(data, 2, "big"), lambda total: total % 65535, 16)),
    ])
    return Recipe(check, size, rng.choice(["big", "little"]), rng.choice([0, 0, 1, 3]), rng.choice([0, 0, 1]))


def wide_sum(rng):
    """Shorter checks fit part of these, and short messages never reach their top bytes."""
    size, sign = rng.choice([2, 3, 4]), rng.choice([1, -1])
    check = lambda data: sign * sum(data) % 256**size
    return Recipe(check, size, rng.choice(["big", "little"]), rng.choice([0, 2]), 0)


def try_device(rng, make_device):
    device = make_device(rng)
    header = rng.choice([b"", b"", b"\xaa\x55"])
    lengths = rng.choice([[14], range(14, 24), range(14, 24)])
    count = rng.choice([1, 2, 3, 5, 12, 12])
    samples = [device.signed(header + rng.randbytes(rng.choice(lengths))) for _ in range(count)]
    text = hex_lines(samples)
    run = run_on(text)
    report = run.stdout
    try:
        assert run.returncode == 0, run.stderr
        recipes = read_recipes(report)
        assert recipes and all(r.signed(sample) == sample for r in recipes.values() for sample in samples)

        def predicts(recipe, sizes):
            fresh = [device.signed(header + rng.randbytes(size)) for size in sizes]
            return all(recipe.signed(message) == message for message in fresh)

        is_settled = "\nSettled" in report
        if is_settled:
            assert len({len(sample) for sample in samples}) > 1
            assert len(recipes) == 1 and predicts(recipes["1"], range(14, 60))
        else:
            check_predictions(report, recipes)
            check_promise(report, recipes, samples)
        if count == 12:
            assert any(predicts(recipe, list(lengths) * 5) for recipe in recipes.values())
        return is_settled
    except AssertionError:
        print(text, report, sep="\n\n")
        raise


def follow_advice(rng):
    """An engineer who does as each report says has a wide sum settled after a few more captures."""
    device = wide_sum(rng)
    samples = [device.signed(rng.randbytes(rng.randrange(10, 16))) for _ in range(8)]
    options = []
    for _ in range(6):
        report = run_on(hex_lines(samples), *options).stdout
        if "\nSettled" in report:
            fresh = device.signed(rng.randbytes(1000))
            assert read_recipes(report)["1"].signed(fresh) == fresh, report
            return
        if "give --size" in report:
            options = ["--size", str(device.size)]
        given, open_size = read_request(report)
        samples.append(device.signed(given + bytes(open_size)))
    raise AssertionError(f"{hex_lines(samples)}\n\n{report}")


if __name__ == "__main__":
    settled_count = sum(try_device(random.Random(seed), random_device) for seed in range(300))
    assert settled_count >= 20, settled_count
    for seed in range(150):
        try_device(random.Random(seed), wide_sum)
        follow_advice(random.Random(seed))
