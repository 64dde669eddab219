"""Makes up a roll of scans to try the command on.

    python3 demo/make_roll.py FOLDER [SCALE]

Each scan is 400 by 350 pixels, times SCALE. The film is not the one that the program assumes: it has
a harder toe, a shoulder, dyes that overlap, grain and sprocket holes.
"""
import math
import os
import random
import struct
import sys

WIDTH, HEIGHT = 400, 350
BASE = (38000, 15500, 8800)
CONTRAST = (0.53, 0.60, 0.70)
SPEED = (0.8, 1.0, 1.3)
BARE_LIGHT, HOLDER = (62000, 63000, 61000), (25, 25, 25)
WHITE, BLACK = (0.88, 0.88, 0.88), (0.02, 0.02, 0.02)
PAINTS = [(0.55, 0.04, 0.04), (0.8, 0.55, 0.04), (0.04, 0.12, 0.45), (0.05, 0.35, 0.3)]

# Each view is the color of the high sky, the horizon, the clouds and the ground.
MEADOW = ((0.14, 0.28, 0.62), (0.55, 0.64, 0.75), WHITE, (0.09, 0.17, 0.04))
DUNES = ((0.16, 0.32, 0.62), (0.66, 0.68, 0.7), WHITE, (0.42, 0.27, 0.13))
SUNSET = ((0.08, 0.08, 0.22), (0.95, 0.36, 0.08), (0.9, 0.35, 0.25), (0.04, 0.025, 0.03))

# Each frame's view, and how many stops over it was exposed.
FRAMES = [(MEADOW, 0), (DUNES, 0.5), (MEADOW, -20), (MEADOW, -3.5),
          (SUNSET, 0.5), (DUNES, 3.5), (MEADOW, 1), (DUNES, -1)]


def mix(one, other, share):
    share = min(max(share, 0), 1)
    return [a + (b - a) * share for a, b in zip(one, other)]


def landscape(x, y, view, seed):
    """The light from balloons over hills, where x runs from 0 to 1.5 and y from 0 to 1."""
    high_sky, horizon, cloud, ground = view
    for index, radius in enumerate((0.17, 0.09, 0.05)):
        across = (x - 0.25 - (0.37 * seed + 0.42 * index) % 1.05) / radius
        down = (y - 0.36 + 0.08 * index) / radius
        if abs(across) < 0.13 and 1.36 < down < 1.58:
            return BLACK
        girth = math.sqrt(max(1 - down * down, 0)) if down < 0.55 else 1.32 - 0.88 * down
        if down < 1.3 and abs(across) < girth:
            gore = int(2.5 * math.asin(across / girth) + 8)
            paint = WHITE if gore % 2 else PAINTS[(seed + index) % len(PAINTS)]
            return mix(BLACK, paint, 0.8 - 0.3 * across - 0.25 * down)
    for ridge in range(4):
        crest = 0.88 - 0.08 * ridge + 0.04 * math.sin((3 + 2 * ridge) * x + seed + 2 * ridge)
        if y > crest:
            return mix(mix(ground, BLACK, 6 * (y - crest)), horizon, 0.04 * ridge * ridge)
    billow = math.sin(4 * x + seed + math.sin(17 * y)) * math.sin(15 * y + math.sin(9 * x) + seed)
    return mix(mix(high_sky, horizon, 2.2 * y * y), cloud, 2 * billow - 0.8)


def negative(light, grain):
    dyes = []
    for channel in range(3):
        straight = math.log10(1 + (65 * SPEED[channel] * light[channel]) ** 1.2) / 1.2
        dyes.append(CONTRAST[channel] * 7 * math.tanh(straight / 7) + grain.gauss(0, 0.008))
    return [round(base / 10 ** (0.94 * dye + 0.02 * sum(dyes))) for base, dye in zip(BASE, dyes)]


def scanned(x, y, number, grain):
    if x < 6 or x >= WIDTH - 6:
        return HOLDER
    if 20 <= min(y, HEIGHT - y) < 48 and 14 <= x % 48 < 34:
        return BARE_LIGHT
    if not (20 <= x < 380 and 55 <= y < 295):
        return negative((0, 0, 0), grain)
    view, stops = FRAMES[number]
    light = landscape((x - 20) / 240, (y - 55) / 240, view, number)
    return negative([value * 2 ** stops for value in light], grain)


def write_tiff(path, width, height, rows):
    size = 6 * width * height
    short, long = 3, 4
    entries = [(256, long, 1, width), (257, long, 1, height), (258, short, 3, 8),
               (259, short, 1, 1), (262, short, 1, 2), (273, long, 1, 14),
               (277, short, 1, 3), (278, long, 1, height), (279, long, 1, size),
               (317, short, 1, 1)]
    with open(path, "wb") as file:
        file.write(struct.pack("<2sHI3H", b"II", 42, 14 + size, 16, 16, 16))
        file.writelines(rows)
        file.write(struct.pack("<H", len(entries)))
        file.writelines(struct.pack("<HHII", *entry) for entry in entries)
        file.write(bytes(4))


def scan_rows(number, scale):
    grain = random.Random(number)
    for y in range(HEIGHT):
        pixels = (struct.pack("<3H", *scanned(x, y, number, grain)) for x in range(WIDTH))
        yield b"".join(pixel * scale for pixel in pixels) * scale


def main(folder, scale="1"):
    scale = int(scale)
    os.makedirs(folder, exist_ok=True)
    for number in range(len(FRAMES)):
        path = os.path.join(folder, f"{number + 1:02}.tif")
        write_tiff(path, WIDTH * scale, HEIGHT * scale, scan_rows(number, scale))


if __name__ == "__main__":
    if len(sys.argv) not in (2, 3):
        sys.exit(__doc__)
    main(*sys.argv[1:])
