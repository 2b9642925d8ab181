"""Writes a made-up buoy file to standard output: python3 make_mooring.py [RECORDS] > mooring.bin

It has a 48-byte header, and then big-endian records of 12 bytes: a sync word, seconds since 1970,
temperature in hundredths of a degree (or -9999), pressure in tenths of a hectopascal, and a CRC.
"""
import binascii
import math
import random
import struct
import sys

count = int(sys.argv[1]) if len(sys.argv) > 1 else 2000
rng = random.Random(7)
out = sys.stdout.buffer
out.write(b"MOORING 7 logger v2.1".ljust(48, b"\0"))
for row in range(count):
    day = row / 144
    temperature = 15 + 3 * math.sin(day / 3) + 0.6 * math.sin(day * math.tau) + rng.gauss(0, 0.02)
    pressure = 1013 + 14 * math.sin(day / 1.3) + rng.gauss(0, 0.1)
    stored = -9999 if row % 97 == 2 else round(temperature * 100)
    body = struct.pack(">HIhH", 0xA55A, 1551398400 + 600 * row, stored, round(pressure * 10))
    out.write(body + struct.pack(">H", binascii.crc_hqx(body, 0)))
