#!/usr/bin/env python3
"""However a scan is stored, the built program measures and prints it exactly alike.

Stet's own tests run vector code a lane at a time, so only this reaches the real instructions.
"""
import itertools
import os
import random
import re
import struct
import sys

sys.dont_write_bytecode = True
sys.path.insert(0, os.path.join(os.path.dirname(os.path.abspath(__file__)), "..", "demo"))
import make_roll
from helpers import read_rows, unmask

FORMATS = list(itertools.product("<>", (3, 4), ("raw", "lzw", "differences")))


def lzw(data):
    codes, prefix, bits = {}, data[0], ["100000000"]

    def put(code):
        bits.append(format(code, f"0{(258 + len(codes)).bit_length()}b"))

    for byte in data[1:]:
        if (prefix, byte) in codes:
            prefix = codes[prefix, byte]
            continue
        put(prefix)
        codes[prefix, byte], prefix = 258 + len(codes), byte
        if 258 + len(codes) == 4094:
            put(256)
            codes.clear()
    put(prefix)
    text = "".join(bits)
    text += "0" * (-len(text) % 16)
    return int(text, 2).to_bytes(len(text) // 8, "big")


def stored_row(pixels, order, channels, packing, dust):
    samples = [sample for pixel in pixels for sample in (*pixel, dust.randrange(65536))[:channels]]
    if packing == "differences":
        lefts = [0] * channels + samples
        samples = [(sample - left) % 65536 for sample, left in zip(samples, lefts)]
    return struct.pack(f"{order}{len(samples)}H", *samples)


def write_tiff(path, rows, rows_per_strip, order, channels, packing):
    dust = random.Random(0)
    stored = [stored_row(row, order, channels, packing, dust) for row in rows]
    strips = [b"".join(stored[y:y + rows_per_strip]) for y in range(0, len(rows), rows_per_strip)]
    if packing != "raw":
        strips = [lzw(strip) for strip in strips]
    sizes = [len(strip) for strip in strips]
    *offsets, end = itertools.accumulate(sizes, initial=8)
    tags = {256: [len(rows[0])], 257: [len(rows)], 258: [16] * channels,
            259: [1 if packing == "raw" else 5], 262: [2], 273: offsets, 277: [channels],
            278: [rows_per_strip], 279: sizes, 317: [2 if packing == "differences" else 1]}
    lists, entries = b"", b""
    for tag, values in tags.items():
        value = values[0] if len(values) == 1 else end + len(lists)
        entries += struct.pack(f"{order}HHII", tag, 4, len(values), value)
        lists += struct.pack(f"{order}{len(values)}I", *values)
    with open(path, "wb") as file:
        file.write(b"II" if order == "<" else b"MM")
        file.write(struct.pack(f"{order}HI", 42, end + len(lists)))
        file.writelines([*strips, lists, struct.pack(f"{order}H", len(tags)), entries, bytes(4)])


def check_formats_agree(name, rows, rows_per_strip):
    os.mkdir(name)
    for number, stored_as in enumerate(FORMATS):
        write_tiff(f"{name}/{number}.tif", rows, rows_per_strip, *stored_as)
    base = ["--base", *map(str, make_roll.BASE)]
    unmask(name, name, *base)
    first = read_rows(f"{name}/0.png")
    assert (len(first), len(first[0])) == (len(rows), 3 * len(rows[0])), name
    assert len(set(b"".join(first))) > 5, name  # A picture of one color would show no mistake.
    for number, stored_as in enumerate(FORMATS):
        assert read_rows(f"{name}/{number}.png") == first, (name, stored_as)
    with open(f"{name}/sheet.html") as sheet:
        thumbnails = re.findall(r'base64,([^"]*)', sheet.read())
    assert len(thumbnails) == len(FORMATS) and len(set(thumbnails)) == 1, name
    unmask(name, f"{name}-plain", "--plain", *base)
    plain = b"".join(read_rows(f"{name}-plain/0.png"))
    assert max(abs(a - b) for a, b in zip(b"".join(first), plain, strict=True)) <= 1, name


def noise(width, height):
    grain = random.Random(width)
    return [[[grain.randrange(base // 30, base) for base in make_roll.BASE] for _ in range(width)]
            for _ in range(height)]


# This has long runs as well as grain, and its first strip takes several reads of the file.
frame = [list(struct.iter_unpack("<3H", row)) for row in make_roll.scan_rows(0, 1)]
check_formats_agree("frame", frame, 300)

# These rows end at every place in a vector, and the first have no whole vector.
for width in range(1, 36):
    check_formats_agree(f"noise-{width}", noise(width, 21), 8)
