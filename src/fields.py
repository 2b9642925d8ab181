import struct


def unpack(format, packed):
    return [float(value) for value in struct.unpack(format, packed)]
