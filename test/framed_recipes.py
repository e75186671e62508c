#!/usr/bin/env python3
"""Follows the reports on made-up devices that send a terminator, hex digits or text.

Each printed recipe has to rebuild the frames from its wording alone, each predicted frame has to be
accepted and fit its recipe, and options that are advised have to give a recipe that isn't luck.
"""
import collections
import random
import re

from printed_recipes import random_device, read_recipe
from support.program import hex_lines, run_on

PRINTABLE = bytes(range(0x20, 0x7F))
tally = collections.Counter()


class Wire:
    """How frames are sent and written. `letters` is bytes.upper or bytes.lower, if there are digits."""

    def __init__(self, size, end, letters, is_text):
        self.size, self.end, self.letters, self.is_text = size, end, letters, is_text

    def frame(self, message):
        data, check = message[: -self.size], message[-self.size :]
        return data + (self.letters(check.hex().encode()) if self.letters else check) + self.end

    def message(self, frame):
        body = frame[: len(frame) - len(self.end)]
        if not self.letters:
            return body
        return body[: -2 * self.size] + bytes.fromhex(body[-2 * self.size :].decode())

    def line(self, frame):
        if not self.is_text:
            return frame.hex()
        return "".join(chr(b) if b in PRINTABLE and b != 0x5C else f"\\x{b:02x}" for b in frame)

    def read(self, shown):
        if not self.is_text:
            assert re.fullmatch(r" ?([0-9A-F]{2}( |$))*", shown)
            return bytes.fromhex(shown)
        assert re.fullmatch(r"(\\x[0-9A-F]{2}|(?![][?\\])[ -~])*", shown)
        return re.sub(r"\\x(..)", lambda found: chr(int(found[1], 16)), shown).encode("latin-1")

    def options(self):
        end = ["--end", self.end.hex()] if self.end else []
        digits = ["--digits", str(2 * self.size)] if self.letters else []
        return ["--text"] * self.is_text + end + digits


def read_recipes(report):
    """Returns each label's recipe, and how the report says that its check is sent."""
    recipes = {}
    for method, stored, entries in re.findall(r"(.+)\n(Stored .+)\n((?:.+\n)+)", report):
        count = int((re.match(r"Stored (?:as|in the last) (\d+)", stored) or [0, 1])[1])
        size = count // 2 if "hex digits" in stored else count
        letters = bytes.lower if "lower-case" in stored else bytes.upper if "hex digits" in stored else None
        wire = Wire(size, bytes.fromhex(stored[:-1].partition(", and then ")[2]), letters, False)
        for label, text in re.findall(r"^ +(\d+b?)\. (.+)", entries, re.M):
            if not label.endswith("b"):
                coverage = text.split(":")[0]
            recipes[label] = read_recipe(method, f"the last {size} bytes {stored}", coverage, text), wire
    return recipes


def rebuilds(recipe, wire, frame):
    return wire.frame(recipe.signed(wire.message(frame))) == frame


def printable_can_separate(recipes, size):
    rng, first = random.Random(1), recipes["1"][0]
    for message in (bytes(rng.choices(PRINTABLE, k=size)) for _ in range(50)):
        for other, _ in recipes.values():
            a, b = first.signed(message), other.signed(message)
            if other.signed(a) != a and first.signed(b) != b:
                return True
    return False


def predicted_frames(report, wire):
    """Returns the bytes that the request gives, and each whole frame with its recipes' labels."""
    length, pattern = re.search(r"a message of ([\d,]+) bytes?, such as:\n  (.+)", report).groups()
    before, marks, after = re.fullmatch(r"([^?]*)(\?(?:[? ]*\?)?)([^?]*)", pattern).groups()
    given, size = wire.read(before), int(length.replace(",", ""))
    assert wire.read(after) == wire.end
    assert len(given) + marks.count("?") // (1 if wire.is_text else 2) + len(wire.end) == size

    frames = []
    for *parts, labels in re.findall(r"^  (.*)\[(.+)\](.*)  by (.+)", report, re.M):
        ending = b"".join(wire.read(part) for part in parts)
        frames.append((given[: size - len(ending)] + ending, labels.split(", ")))
        assert len(frames[-1][0]) == size
    return given, frames


def listing(report):
    """What framing shouldn't change: the scope, and the recipes apart from how they're stored."""
    return re.findall(r"^(?:Tried|CRC|Sum|XOR|Fletcher|Adler|Not listed|Not counted| +\d+b?\.).*", report, re.M)


def check_report(wire, messages):
    frames = [wire.frame(message) for message in messages]
    lines = [wire.line(frame) for frame in frames]
    run = run_on("\n".join(lines), *wire.options())
    report = run.stdout
    if "No recipe was found" in report:
        assert run.returncode == 1 and len(messages) <= 2 and "too few or too alike" in report
        return
    assert run.returncode == 0, run.stderr
    sizes = sorted({len(frame) for frame in frames})
    span = f"{sizes[0]} to {sizes[-1]}" if len(sizes) > 1 else sizes[0]
    assert report.splitlines()[0].endswith(f" of {span} bytes.")

    size_option = ["--size", str(wire.size)] if wire.letters else []
    bare = run_on(hex_lines(messages), *size_option).stdout
    is_open = bool(wire.letters) and all(m[-wire.size :].hex().isdigit() for m in messages)
    assert listing(report) == listing(bare)
    assert ("No check has a letter" in report) == is_open
    assert ("\nSettled" in report) == ("\nSettled" in bare and not is_open)

    recipes = read_recipes(report)
    assert recipes and all(rebuilds(*recipe, frame) for recipe in recipes.values() for frame in frames)
    if "\nSettled" in report:
        return

    given, predictions = predicted_frames(report, wire)
    assert sorted(label for _, labels in predictions for label in labels) == sorted(recipes)
    for frame, labels in predictions:
        assert all(rebuilds(*recipes[label], frame) for label in labels)
    more = run_on("\n".join(lines + [wire.line(predictions[0][0])]), *wire.options())
    assert more.returncode == 0, more.stderr
    tally["requests"] += 1
    if wire.is_text:
        tally["text requests"] += 1
        if not set(given) <= set(PRINTABLE + b"".join(messages)):
            assert "To separate them" in report and not printable_can_separate(recipes, len(messages[0]))
            tally["unprintable requests"] += 1


def check_hint(wire, messages):
    text = "\n".join(wire.line(wire.frame(message)) for message in messages)
    given = ["--text"] * wire.is_text
    if hint := re.search(r"\n\nTry (.+): a recipe fits that way\.\n\Z", run_on(text, *given).stdout):
        run = run_on(text, *given, *hint[1].split())
        assert run.returncode == 0 and "luck" not in re.search(r"^  1\. .+", run.stdout, re.M)[0]
        assert "\nTry " not in run.stdout
        tally["hints"] += 1


if __name__ == "__main__":
    for seed in range(125):
        rng = random.Random(seed)
        device = random_device(rng)
        end = rng.choice([b"", b"\r\n", b"\x03", b"?]", b"\\ ", b"\x00"])
        wire = Wire(device.size, end, rng.choice([None, bytes.upper, bytes.lower]), rng.random() < 0.5)
        header = rng.choice([b"", b"\x02", b" [#"])
        lengths = rng.choice([[14], range(14, 24), range(14, 24)])
        alphabet = PRINTABLE if wire.is_text else range(256)
        messages = [
            device.signed(header + bytes(rng.choices(alphabet, k=rng.choice(lengths))))
            for _ in range(rng.choice([1, 2, 3, 5, 12, 12]))
        ]
        try:
            check_report(wire, messages)
            check_hint(wire, messages)
        except AssertionError:
            print(seed, wire.options(), *(wire.line(wire.frame(message)) for message in messages), sep="\n")
            raise

    assert min(tally[kind] for kind in ["requests", "text requests", "hints"]) >= 20, tally
    assert tally["unprintable requests"] > 0, tally
