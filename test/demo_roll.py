#!/usr/bin/env python3
"""Runs the built program on the demo roll, and reads its pictures with Python's zlib."""
import filecmp
import os
import sys

sys.dont_write_bytecode = True
sys.path.insert(0, os.path.join(os.path.dirname(os.path.abspath(__file__)), "..", "demo"))
import make_roll
from helpers import read_rows, unmask


def check_verdicts(sheet):
    verdicts = [line.split()[1] for line in sheet.splitlines()[1:9]]
    assert verdicts == ["ok", "ok", "blank", "thin", "ok", "overexposed", "ok", "ok"], sheet


def check_clouds_are_white(number):
    rows, (view, _) = read_rows(f"fast/{number + 1:02}.png"), make_roll.FRAMES[number]
    clouds = [rows[55 + y][3 * (20 + x):3 * (21 + x)] for y in range(240) for x in range(360)
              if min(make_roll.landscape(x / 240, y / 240, view, number)) > 0.87]
    levels = [sum(channel) / len(clouds) for channel in zip(*clouds)]
    assert min(levels) > 210 and max(levels) - min(levels) < 3, (number, levels)


def check_plain_agrees(number):
    fast, plain = (b"".join(read_rows(f"{out}/{number + 1:02}.png")) for out in ("fast", "plain"))
    assert len(fast) == len(plain) and max(abs(a - b) for a, b in zip(fast, plain)) <= 1


def check_full_size_frame():
    """A frame of 27 megapixels, locked like its small copy, has exactly that copy's pixels."""
    scale = 14
    width, height = make_roll.WIDTH * scale, make_roll.HEIGHT * scale
    make_roll.write_tiff("roll/large.tif", width, height, make_roll.scan_rows(0, scale))
    with open("roll/locks.csv", "w") as locks:
        locks.write("scan,exposure,red,green,blue\n01.tif,-1,,,\nlarge.tif,-1,,,\n")
    unmask("roll", "fast")
    large = read_rows("fast/large.png")
    for y, row in enumerate(read_rows("fast/01.png")):
        widened = b"".join(row[at:at + 3] * scale for at in range(0, len(row), 3))
        assert large[y * scale:(y + 1) * scale] == [widened] * scale, y


def check_skipping():
    """Blank frames of any size lose their old pictures, and no other picture changes."""
    scale = 14
    width, height = make_roll.WIDTH * scale, make_roll.HEIGHT * scale
    make_roll.write_tiff("roll/leader.tif", width, height, make_roll.scan_rows(2, scale))
    for out in ("fast", "skipped"):
        unmask("roll", out)
    assert "Pictures saved: 8." in unmask("roll", "skipped", "--skip-blank")
    pictures = [f"{name}.png" for name in "01 02 04 05 06 07 08 large".split()]
    assert sorted(os.listdir("skipped")) == pictures + ["sheet.html"]
    for name in pictures:
        assert filecmp.cmp(f"fast/{name}", f"skipped/{name}", shallow=False), name


make_roll.main("roll")
check_verdicts(unmask("roll", "fast"))
unmask("roll", "plain", "--plain")
for frame in (0, 1, 3, 5, 6, 7):  # These are all but the blank frame and the sunset.
    check_clouds_are_white(frame)
for frame in range(8):
    check_plain_agrees(frame)
check_full_size_frame()
check_skipping()
