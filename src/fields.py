import struct


def unpack(format, packed):
    return list(map(float, struct.unpack(format, packed)))
