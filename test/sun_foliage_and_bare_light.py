#!/usr/bin/env python3
"""Runs the built program on the demo roll, with the sun, foliage or a lamp's bare light in it."""
import math
import os
import re
import shutil
import sys
from statistics import median
from unittest.mock import patch

sys.dont_write_bytecode = True
sys.path.insert(0, os.path.join(os.path.dirname(os.path.abspath(__file__)), "..", "demo"))
import make_roll
from helpers import read_rows, unmask
from make_roll import landscape, scanned


def rescan(folder, number):
    rows = make_roll.scan_rows(number, 1)
    make_roll.write_tiff(f"{folder}/{number + 1:02}.tif", make_roll.WIDTH, make_roll.HEIGHT, rows)


def balloon_white(folder):
    """The levels of a white stripe on the first frame's big balloon."""
    unmask(folder, f"{folder}-out")
    return list(read_rows(f"{folder}-out/01.png")[140][3 * 67:3 * 68])


def check_sun():
    def sunlit(x, y, view, seed):
        return [184] * 3 if math.hypot(x - 1.05, y - 0.25) < 0.07 else landscape(x, y, view, seed)

    shutil.copytree("demo", "sun")
    with patch.object(make_roll, "landscape", sunlit):
        rescan("sun", 0)
    white = balloon_white("sun")
    assert min(white) > 150, white

    # Half a stop under middle gray prints as 97.
    middle = [row[3 * 64:3 * 336] for row in read_rows("sun-out/01.png")[56:296]]
    midtones = [median(b"".join(middle)[channel::3]) for channel in range(3)]
    assert abs(sum(midtones) / 3 - 97) < 3, midtones


def check_foliage():
    def grass(x, y, view, seed):
        return [c * 3 ** (math.sin(9 * x + seed) * math.sin(11 * y)) for c in make_roll.MEADOW[3]]

    shutil.copytree("demo", "woods")
    with patch.multiple(make_roll, landscape=grass, FRAMES=[(make_roll.MEADOW, 0)] * 8):
        for number in range(2, 6):
            rescan("woods", number)
    white = balloon_white("woods")
    assert all(abs(level - wanted) <= 2 for level, wanted in zip(white, (220, 217, 217))), white


def check_films_end():
    def under_warm_lamp(x, y, number, grain):
        is_past_end = number == 7 and 300 <= x < 394
        color = make_roll.BARE_LIGHT if is_past_end else scanned(x, y, number, grain)
        return [round(light * share) for light, share in zip(color, (1, 0.85, 0.7))]

    with patch.object(make_roll, "scanned", under_warm_lamp):
        make_roll.main("end")
    shutil.copytree("end", "short", ignore=shutil.ignore_patterns("0[3-7].tif"))
    for folder, overexposed in (("end", 1), ("short", 0)):
        sheet = unmask(folder, f"{folder}-out")
        base = map(int, re.search(r"Base (\d+) (\d+) (\d+)", sheet).groups())
        errors = [abs(light / wanted - 1) for light, wanted in zip(base, (38048, 13176, 6162))]
        assert max(errors) < 0.005, sheet
        assert f"{overexposed} overexposed." in sheet, sheet


make_roll.main("demo")
check_sun()
check_foliage()
check_films_end()
