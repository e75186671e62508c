# Modbus RTU frames, captured from a serial line.
01 03 00 00 00 0A C5 CD
11 03 00 6B 00 03 76 87
11 05 00 AC FF 00 4E 8B
02 06 00 01 00 03 98 38
01 03 02 00 17 F8 4A
11 03 06 AE 41 56 52 43 40 49 AD
0A 81 02 B0 53
