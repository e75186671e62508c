"""Checks in plain arithmetic, which shares nothing with the program's."""


def reflect(value, width):
    return int(f"{value:0{width}b}"[::-1], 2)


def crc(data, width, poly, init, refin, refout, xorout):
    register = init
    for byte in data:
        for bit in range(8) if refin else reversed(range(8)):
            feedback = (register >> (width - 1)) ^ (byte >> bit & 1)
            register = (register << 1) % 2**width ^ (poly if feedback else 0)
    return (reflect(register, width) if refout else register) ^ xorout


def xor(data, total=0):
    for byte in data:
        total ^= byte
    return total


def words(data, size, order):
    data += bytes(-len(data) % size)
    return [int.from_bytes(data[at : at + size], order) for at in range(0, len(data), size)]


def end_around(total, bits):
    while total >> bits:
        total = (total >> bits) + total % 2**bits
    return total


def running(values, reduce, bits, a=0, b=0):
    for value in values:
        a = reduce(a + value)
        b = reduce(b + a)
    return b << bits | a
