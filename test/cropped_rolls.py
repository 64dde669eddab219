#!/usr/bin/env python3
"""Compares --crop with a plain model of its rules on made-up rolls, and crops a full-size frame."""
import os
import random
import struct
import sys
from fractions import Fraction

sys.dont_write_bytecode = True
sys.path.insert(0, os.path.join(os.path.dirname(os.path.abspath(__file__)), "..", "demo"))
import make_roll
from helpers import read_rows, unmask

BASE = make_roll.BASE


def cell_side(rows):
    return max(-(-max(len(rows), len(rows[0])) // 360), 4)


def is_outside(pixels):
    cell = [(sum(layer) + len(pixels) // 2) // len(pixels) for layer in zip(*pixels)]
    shares = [Fraction(light, base) for light, base in zip(cell, BASE)]
    return min(shares) >= Fraction(4, 5) or shares[0] <= Fraction(1, 100)


def own_pair(lines, side):
    """The margins before and after these rows or columns of pixels."""
    def is_border(number):
        band = lines[number * side:(number + 1) * side]
        cells = [[pixel for line in band for pixel in line[at:at + side]]
                 for at in range(0, len(lines[0]), side)]
        middle = cells[len(cells) // 6:len(cells) - len(cells) // 6]
        return Fraction(sum(map(is_outside, middle)), len(middle)) >= Fraction(9, 10)

    def margin(outward, is_taken):
        for border in filter(is_border, outward):
            taken = sum(is_taken(at // side, border) for at in range(len(lines)))
            return min(taken, len(lines) // 4)
        return 0

    count = -(-len(lines) // side)
    return (margin(reversed(range(count // 6)), lambda line, border: line <= border + 2),
            margin(range(count - count // 6, count), lambda line, border: line >= border - 2))


def chosen_pair(own, pairs, side):
    """Returns the two margins, and their mark."""
    if not pairs:
        return (0, 0), []
    usual = sorted(pairs, key=lambda pair: (sum(pair), pair[0]))[len(pairs) // 4]
    if own is None:
        return usual, ["guessed"]
    if sum(own) <= sum(usual) + 2 * side:
        return own, []
    shifts = [(first, sum(usual) - first) for first in range(sum(usual) + 1)]
    fitting = [pair for pair in shifts if pair[0] <= own[0] and pair[1] <= own[1]]
    return min(fitting, key=lambda pair: abs(pair[0] - usual[0])), ["guessed"]


def made_up_scan(chance, width, height):
    """Noise inside ragged borders, or now and then a blank frame."""
    if chance.random() < 0.15:
        return [[BASE] * width] * height
    left, right, top, bottom = (chance.randrange(length // 5 + 2)
                                for length in (width, width, height, height))
    border = chance.choice([BASE, make_roll.HOLDER, make_roll.BARE_LIGHT])
    dust = chance.choice([0, 0.02, 0.15])

    def pixel(x, y):
        is_picture = left <= x < width - right and top <= y < height - bottom
        if is_picture or chance.random() < dust:
            return [chance.randrange(base // 30, base // (2 + x // 8 % 3)) for base in BASE]
        return border

    return [[pixel(x, y) for x in range(width)] for y in range(height)]


def check_picture(name, folder, left, top, right, bottom):
    whole = read_rows(f"{folder}-whole/{name}.png")
    inside = [row[3 * left:len(row) - 3 * right] for row in whole[top:len(whole) - bottom]]
    assert read_rows(f"{folder}-cropped/{name}.png") == inside, (folder, name)


def run_both_ways(folder):
    """Returns each frame's words on the sheet with --crop, whose others have to be as without it."""
    base = ["--base", *map(str, BASE)]
    whole, cropped = ([line.split() for line in sheet.splitlines()[1:-3]] for sheet in (
        unmask(folder, f"{folder}-whole", *base),
        unmask(folder, f"{folder}-cropped", "--crop", *base)))
    assert [words[:6] for words in cropped] == whole, folder
    return cropped


def check_roll(seed):
    chance, folder = random.Random(seed), f"roll-{seed}"
    sizes = [(chance.randrange(1, 130), chance.randrange(1, 100)),
             chance.choice([(97, 70), (1500, 9), (7, 1803)])]
    scans = [made_up_scan(chance, *chance.choice(sizes)) for _ in range(chance.randrange(1, 14))]
    os.mkdir(folder)
    for number, rows in enumerate(scans):
        packed = (struct.pack("<3H", *pixel) for row in rows for pixel in row)
        make_roll.write_tiff(f"{folder}/{number:02}.tif", len(rows[0]), len(rows), packed)
    sheet = run_both_ways(folder)
    owns = [(None, None) if words[1] == "blank" else
            (own_pair(list(zip(*rows)), cell_side(rows)), own_pair(rows, cell_side(rows)))
            for rows, words in zip(scans, sheet, strict=True)]
    for number, rows in enumerate(scans):
        alike = [own for own, other in zip(owns, scans)
                 if own[0] and (len(other), len(other[0])) == (len(rows), len(rows[0]))]
        ((left, right), across), ((top, bottom), down) = (
            chosen_pair(owns[number][axis], [own[axis] for own in alike], cell_side(rows))
            for axis in (0, 1))
        expected = [left, *across, top, *down, right, *across, bottom, *down]
        assert sheet[number][6:] == list(map(str, expected)), (seed, sheet[number], expected)
        check_picture(f"{number:02}", folder, left, top, right, bottom)


def check_full_size_frame():
    """A frame of 27 megapixels loses all of its border, and at most three cells of its picture."""
    scale, side = 14, 16
    os.mkdir("large")
    width, height = make_roll.WIDTH * scale, make_roll.HEIGHT * scale
    make_roll.write_tiff("large/01.tif", width, height, make_roll.scan_rows(0, scale))
    margins = list(map(int, run_both_ways("large")[0][6:]))
    for margin, border in zip(margins, (20, 55, 20, 55), strict=True):
        assert border * scale <= margin <= border * scale + 3 * side, margins
    check_picture("01", "large", *margins)


for roll in range(40):
    check_roll(roll)
check_full_size_frame()
