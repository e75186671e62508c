# UBX frames, captured from a u-blox receiver.
B5 62 05 01 02 00 06 01 0F 38
B5 62 05 00 02 00 06 8A 97 BC
B5 62 06 01 03 00 F0 05 00 FF 19
B5 62 06 08 06 00 C8 00 01 00 01 00 DE 6A
B5 62 0A 04 00 00 0E 34
B5 62 06 04 04 00 FF FF 02 00 0E 61
B5 62 06 00 01 00 01 08 22
B5 62 06 11 02 00 08 01 22 92
