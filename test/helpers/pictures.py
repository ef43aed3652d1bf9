"""Reads a PNG with Python's own zlib."""
import struct
import zlib


def read_png(path):
    """Returns the rows of the picture, each as a list of 0xRRGGBB."""
    with open(path, "rb") as file:
        data = file.read()
    assert data[:8] == b"\x89PNG\r\n\x1a\n"
    chunks, at = {}, 8
    while at < len(data):
        (size,) = struct.unpack_from(">I", data, at)
        body = data[at + 4 : at + 8 + size]
        assert struct.unpack_from(">I", data, at + 8 + size) == (zlib.crc32(body),)
        chunks[body[:4]] = body[4:]
        at += 12 + size
    assert list(chunks) == [b"IHDR", b"IDAT", b"IEND"]
    width, height, *kind = struct.unpack(">IIBBBBB", chunks[b"IHDR"])
    assert kind == [8, 2, 0, 0, 0]

    stream, stride = zlib.decompress(chunks[b"IDAT"]), 1 + 3 * width
    assert len(stream) == stride * height
    rows, above = [], bytes(3 * width)
    for start in range(0, len(stream), stride):
        row_filter, row = stream[start], bytearray(stream[start + 1 : start + stride])
        assert row_filter in (1, 2)
        for i in range(len(row)):
            left = row[i - 3] if i >= 3 else 0
            row[i] = (row[i] + (left if row_filter == 1 else above[i])) % 256
        rows.append([int.from_bytes(row[i : i + 3], "big") for i in range(0, len(row), 3)])
        above = row
    return rows
