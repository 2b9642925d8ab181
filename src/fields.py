import struct


def unpack(format, packed):
    # struct has no 24-bit integers, so "t" and "T" are our own signed and unsigned ones.
    if format[-1] in "tT":
        return unpack_24_bits(format, packed)
    return list(map(float, struct.unpack(format, packed)))


def unpack_24_bits(format, packed):
    order = "little" if format[0] == "<" else "big"
    return [
        float(int.from_bytes(stored, order, signed=format[-1] == "t"))
        for (stored,) in struct.iter_unpack("3s", packed)
    ]
