"""Made-up devices: how they work out a check, and how they send it."""
import binascii
import re
import zlib

from .arithmetic import crc, end_around, running, words, xor

PRINTABLE = bytes(range(0x20, 0x7F))


class Recipe:
    def __init__(self, check, size, order, head, tail):
        self.check, self.size, self.order, self.head, self.tail = check, size, order, head, tail

    def check_bytes(self, message):
        return self.check(message[self.head : -self.size - self.tail]).to_bytes(self.size, self.order)

    def signed(self, message):
        return message[: -self.size] + self.check_bytes(message)


class Wire:
    """How frames are sent and written. `letters` is bytes.upper or bytes.lower, if there are digits."""

    def __init__(self, size, end, letters, is_text):
        self.size, self.end, self.letters, self.is_text = size, end, letters, is_text

    def frame(self, message):
        data, check = message[: -self.size], message[-self.size :]
        return data + (self.letters(check.hex().encode()) if self.letters else check) + self.end

    def message(self, frame):
        body = frame[: len(frame) - len(self.end)]
        if not self.letters:
            return body
        return body[: -2 * self.size] + bytes.fromhex(body[-2 * self.size :].decode())

    def line(self, frame):
        if not self.is_text:
            return frame.hex()
        return "".join(chr(b) if b in PRINTABLE and b != 0x5C else f"\\x{b:02x}" for b in frame)

    def read(self, shown):
        if not self.is_text:
            assert re.fullmatch(r" ?([0-9A-F]{2}( |$))*", shown)
            return bytes.fromhex(shown)
        assert re.fullmatch(r"(\\x[0-9A-F]{2}|(?![][?\\])[ -~])*", shown)
        return re.sub(r"\\x(..)", lambda found: chr(int(found[1], 16)), shown).encode("latin-1")

    def options(self):
        end = ["--end", self.end.hex()] if self.end else []
        digits = ["--digits", str(2 * self.size)] if self.letters else []
        return ["--text"] * self.is_text + end + digits


def random_device(rng):
    width = rng.choice([5, 7, 8, 8, 12, 16, 16, 24, 32, 40, 64])
    poly, init, xorout = rng.getrandbits(width) | 1, rng.getrandbits(width), rng.getrandbits(width)
    refin, refout = rng.random() < 0.5, rng.random() < 0.5
    custom = (-(-width // 8), lambda data: crc(data, width, poly, init, refin, refout, xorout))
    size, check = rng.choice([custom] * 8 + [
        (4, zlib.crc32),
        (4, zlib.adler32),
        (2, lambda data: binascii.crc_hqx(data, init % 65536)),
        (1, xor),
        (1, lambda data: (init - sum(data)) % 256),
        (2, lambda data: ~sum(data) % 65536),
        (2, lambda data: end_around(sum(words(data, 2, "little")), 16) ^ 0xFFFF),
        (4, lambda data: sum(words(data, 4, "little")) % 2**32),
        (2, lambda data: running(data, lambda total: total % 255, 8)),
        (2, lambda data: running(data, lambda total: total % 256, 8)),
        (4, lambda data: running(words(data, 2, "big"), lambda total: total % 65535, 16)),
    ])
    return Recipe(check, size, rng.choice(["big", "little"]), rng.choice([0, 0, 1, 3]), rng.choice([0, 0, 1]))
