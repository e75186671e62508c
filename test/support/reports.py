"""Reads a report as an engineer would, from its wording alone."""
import re

from .arithmetic import crc, end_around, running, words, xor
from .devices import Recipe, Wire


class PrintedRecipe(Recipe):
    """A recipe as a report words it. `wire` is how the report says that its check is sent."""

    def __init__(self, method, stored, coverage, starts):
        values = {name: int(digits, 16) for name, digits in re.findall(r"(\w+)=0x(\w+)", starts)}
        self.wire = read_wire(stored)
        super().__init__(
            lambda data: follow_method(method, values, self.size, data),
            self.wire.size,
            "little" if "low byte first" in stored else "big",
            byte_count("the first BYTES", coverage),
            byte_count("the BYTES before the check", coverage),
        )

    def rebuilds(self, frame):
        return self.wire.frame(self.signed(self.wire.message(frame))) == frame


def read_recipes(report):
    """Returns the recipe for each label, such as "1" or "1b"."""
    recipes = {}
    for method, stored, entries in re.findall(r"(.+)\n(Stored .+)\n((?:.+\n)+)", report):
        for label, text in re.findall(r"^ +(\d+b?)\. (.+)", entries, re.M):
            if not label.endswith("b"):
                coverage = text.split(":")[0]
            recipes[label] = PrintedRecipe(method, stored, coverage, text)
    return recipes


def read_wire(stored):
    """Reads the line that begins with "Stored"."""
    end = bytes.fromhex(stored[:-1].partition(", and then ")[2])
    if digits := re.match(r"Stored as (\d+) (upper-case |lower-case )?hex digits", stored):
        letters = bytes.lower if digits[2] == "lower-case " else bytes.upper
        return Wire(int(digits[1]) // 2, end, letters, False)
    size = re.match(r"Stored (?:as|in the last) (?:(\d+) bytes?|byte)", stored)[1]
    return Wire(int(size or 1), end, None, False)


def byte_count(pattern, text):
    found = re.search(pattern.replace("BYTES", r"(?:(\d+) bytes|byte)"), text)
    return int(found[1] or 1) if found else 0


def follow_method(method, values, size, data):
    if method.startswith("CRC"):
        width = int(re.search(r"width=(\d+)", method)[1])
        poly = int(re.search(r"poly=(\w+)", method)[1], 16)
        refin, refout = "refin=true" in method, "refout=true" in method
        return crc(data, width, poly, values["init"], refin, refout, values["xorout"])
    if method == "XOR of bytes":
        return xor(data, values["start"])

    if word := re.search(r"(\d+)-bit words \((high|low) byte first\)", method):
        data = words(data, int(word[1]) // 8, "big" if word[2] == "high" else "little")
    if modulus := re.search(r"modulo (\d+)", method):
        reduce = lambda total: total % int(modulus[1])
    else:
        bits = int(re.search(r"in (\d+) bits with end-around carry", method)[1])
        reduce = lambda total: end_around(total, bits)
    if "check = b:a" in method:
        return running(data, reduce, 4 * size, values["a"], values["b"])

    total = reduce(values["start"] + sum(data))
    return (-total if "negated" in method else ~total if "inverted" in method else total) % 256**size


def read_request(report):
    """Returns the bytes that a request in plain hex gives, and how many it leaves open."""
    pattern = re.search(r"such as:\n(.+)", report)[1]
    return bytes.fromhex(pattern.replace("??", "")), pattern.count("??")


def predicted_frames(report, wire):
    """Returns the bytes that the request gives, and each whole frame with its recipes' labels."""
    length, pattern = re.search(r"a message of ([\d,]+) bytes?, such as:\n  (.+)", report).groups()
    before, marks, after = re.fullmatch(r"([^?]*)(\?(?:[? ]*\?)?)([^?]*)", pattern).groups()
    given, size = wire.read(before), int(length.replace(",", ""))
    assert wire.read(after) == wire.end
    assert len(given) + marks.count("?") // (1 if wire.is_text else 2) + len(wire.end) == size

    frames = []
    for *parts, labels in re.findall(r"^  (.*)\[(.+)\](.*)  by (.+)", report, re.M):
        ending = b"".join(wire.read(part) for part in parts)
        frames.append((given[: size - len(ending)] + ending, labels.split(", ")))
        assert len(frames[-1][0]) == size
    return given, frames
