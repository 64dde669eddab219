# Reviews

## 2027-01-09, at 19ad7da

### What I tried
All of it was through the built program, on simulated film.
- 600 generated rolls, in every way of storing a scan and every orientation, with extreme locks and
  bases. The formats gave the same pixels, `--plain` was within one level, locked margins were cut
  as shown, and `--skip-blank` changed no saved byte. Every scan that I cut short was refused, and
  4,800 with changed bytes caused no panic or hang.
- A shuffled roll with four more blank frames, whose pictures stayed the same, byte for byte.
- 32 odd files of locks, odd and very long names, links, pipes, and one folder inside the other.
- Six runs at once, kills, a write that fails, and an output folder that's moved or removed.
- 2,000 frames, a scan of 4.2 GB, and scans one pixel wide or high. Each took under 4 seconds.

I didn't view the page in a browser. I ran as root, so write protection wasn't tried.

### Bugs
**1. If the output folder is replaced during a run, the sheet lands on another roll's sheet.**

    python3 demo/make_roll.py first 10
    python3 demo/make_roll.py all && mkdir second && cp all/0[1256].tif second
    unmask first out --skip-blank --plain &
    sleep 1; mv out done          # while the first roll is printing
    unmask second out; wait

- Right answer: the first run stops with 1, or keeps its sheet with its pictures. Either way, out/
  keeps the second roll's sheet. By rule 12 in NOTES.md, the sheet of a run that succeeds is true of
  its folder, and no customer should get another's thumbnails.
- What it did: both runs exit with 0. done/ has the first roll's seven pictures and no sheet. out/
  has the second roll's four pictures under the **first** roll's sheet, with its thumbnails and
  "Pictures saved: 7". The second roll's sheet is lost.
- `--plain` only gives more time: without it, this happened three times out of three when I moved
  the folder as printing began. With a new, empty out/, or a link named out that's pointed at
  another folder, the run also exits with 0, and leaves there a sheet with no pictures.

**2. An output folder that's written with a final `/.` is refused.** This one is minor.
- Input: `unmask all out/.`, whether or not out/ exists.
- Right answer: the same as for `out`. The program takes `.` and `out/./`, and `all/.` for the roll.
- What it did: it exits with 1, saves nothing, and names no folder: `unmask: "(an invalid path, such
  as one with a name that's empty, . or .., or contains a slash)": the path or the operation is
  invalid`.

### For the owner to decide
Each of these follows the written rules, or is a gap that they name. I saw each exit with 0.

1. **`--skip-blank` drops more than small subjects on clear film.** These were all "blank skipped":
   a well exposed blue sky over hills that fill the bottom eighth, a lit skyline along the bottom of
   a night frame, and a small dark subject in an even daylight sky, as well as the moon. Only the
   middle two thirds are measured, and even film of any density counts as blank. Should a frame with
   detail outside its middle be kept?
2. **Scans made at a higher exposure don't always stop the run.** With 1.6 times the light, one scan
   in four or two in eight stop it. But one in three, or three in eight, become the base: 60817
   24813 14085 for film of 38000 15500 8800. The sound frames' black then prints as 20 14 12, and
   their skies turn violet. Should a strip that's much denser than the base stop the run too?
3. **Ditto marks in a note drop a lock.** With these rows typed in a text editor, 04.tif gets its
   automatic +2.99. CSV reads all that's between the two quotes as one note. Should a note that
   holds what looks like a row stop the run?

       scan,exposure,red,green,blue,note
       01.tif,1,,,,too dark
       02.tif,1,,,,"
       04.tif,1,,,,"

4. **A scan whose pixels are partly zeros isn't noticed**, as after a copy that was broken off. With
   the last 85% of its rows zeroed, it's "blank skipped", and its good picture from an earlier run
   is removed. With the last 40%, it's "ok" at an exposure of -16, and moves the roll's contrast.
5. **Another roll's pictures are lost if they have the same names.** A second roll numbered from 01
   replaces them, and with `--skip-blank` removes those that match its blank frames.
6. **A night scene whose scan has a size of its own is cut, and isn't marked "guessed".** A scan one
   row shorter than the roll's others lost 52 pixels from its top, with the moon in them. At the
   roll's size it lost 20. This matters if the scanner sizes each frame by itself.
7. **A killed run's drafts stay when the next roll has other names.** After that roll succeeded, its
   folder held 83 MB of the earlier customer's pictures, as hidden files.
8. **A lock that's saved while a run is printing is ignored** by that run, even for a frame that it
   hasn't reached.
9. **A roll with no real strip is misjudged**, as README.md warns. An even shadow gave a base of
   24270 8624 3939 for film of 38000 15500 8800.

## 2027-01-09, at 859c370

The review above was mostly of files, so this one is mostly of what the pictures look like. The code
hasn't changed since, and I didn't retry its findings.

### What I tried
All of it was through the built program, on the demo's simulated film.
- About 90 rolls with known colors: bright lights, foliage, sand, sunsets, night scenes, leaders,
  the film's end, a warm or uneven lamp, crooked film, and scans that are clipped or aren't linear.
- 35,104 scans written by libtiff, raw and LZW, in both byte orders and with strips of many sizes.
  All were accepted, and each gave the same picture as its uncompressed twin.
- 64 more files of locks, mostly with odd numbers or headings. No number was misread. Locking every
  value that the sheet shows gave the same pictures, byte for byte.
- Signals, too few file handles, one core, a full standard output, and paths with `..` in them.

This machine has no browser, so the page still hasn't been seen in one. Nor have real scans or write
protection been tried.

### Bugs
Run this in Python from the project's top. It makes each bug's roll in tmp/, with scans of 400 by
350 pixels.

    import math, sys
    sys.path.insert(0, "demo")
    import make_roll as m
    view, scanned = m.landscape, m.scanned

    m.landscape = lambda x, y, v, n: (
        [184] * 3 if n == 0 and math.hypot(x - 1.05, y - 0.25) < 0.07 else view(x, y, v, n))
    m.main("tmp/sun")

    m.landscape = lambda x, y, v, n: view(x, y, v, n) if n in (0, 1, 6, 7) else [
        c * 3 ** (math.sin(9 * x + n) * math.sin(11 * y)) for c in m.MEADOW[3]]
    frames, m.FRAMES = m.FRAMES, m.FRAMES[:2] + [(m.MEADOW, 0)] * 4 + m.FRAMES[6:]
    m.main("tmp/woods")

    m.landscape, m.FRAMES = view, frames
    m.scanned = lambda x, y, n, grain: [round(c * k) for k, c in zip(
        (1, 0.85, 0.7), m.BARE_LIGHT if n == 7 and 300 <= x < 394 else scanned(x, y, n, grain))]
    m.main("tmp/end")

**1. A well exposed picture with the sun in it prints nearly black, and is marked "ok".**
- Input: `unmask tmp/sun out`. This is the demo's roll, with a sun in 01.tif that covers 1% of the
  picture and is 10 stops over a gray card.
- Right answer: the landscape looks about as it does without the sun, where the big balloon's white
  (at 67, 140) is 218 217 217. SPEC.md asks for natural pictures, and the landscape's part of the
  negative is the same. At the least, the sheet should mark the frame, since the lab mails what's
  "ok".
- What it did: it exits with 0, and gives 01.tif "ok" and an exposure of -6.70 in place of -1.11.
  That white prints as 24 24 24, and the noon sky as 10 14 21.
- Weaker lights do it too. A gray card that prints as 100 went to 48 beside a light 5 stops over it,
  and to 23 beside one 7 stops over. A window that's 6 stops over, and 6% of the picture, left it at
  37. A sun of half the area changed nothing.

**2. If half of a roll is foliage, its other pictures turn violet.**
- Input: `unmask tmp/woods out`. Four frames are the demo's own, and four are close-ups of its
  grass, on the same film and in the same daylight.
- Right answer: the demo's frames keep their colors, since they have whites and blacks to go by.
  That white is 218 217 217 with no foliage, and 218 215 218 if 06.tif is taken out. The film's blue
  has the most contrast and its red the least, whatever was photographed.
- What it did: it exits with 0, and marks all eight "ok". That white prints as 165 148 253, and the
  hills are purple. The sheet gives a contrast of 0.59 0.50 0.38 in place of 0.45 0.50 0.57, and
  locks.csv has no column to correct that.
- It happens on full rolls, with varied hues and exposures. A gray card that prints as 97 99 103
  became 76 65 135 with 21 green frames in 36, 148 102 84 with 18 blue ones, and 71 86 131 with 18
  orange ones. With 15 of any of them, it stayed within 6 levels.

**3. Where the film ends inside a frame, a warm lamp's bare light is taken for the base.**
- Input: `unmask tmp/end out`. The film ends three quarters of the way across 08.tif, as it can on
  a roll's last frame. The lamp's blue is 69% of its red, which README.md allows.
- Right answer: a base of about 38048 13176 6162, as without 08.tif. NOTES.md says that a faintly
  orange strip isn't used beside film that's far more orange. README.md does ask that the picture
  cover the middle, but the lab can't choose where a film ends, and under a white lamp such a frame
  does no harm.
- What it did: it exits with 1, and offers the bare light: `08.tif has a much clearer strip than the
  roll's base: if that's the film, pass --base 62000 53550 42700`. With that base, five frames are
  "overexposed" and the thin one is "ok".
- With only 01.tif, 02.tif and 08.tif, it takes that base itself and exits with 0. The two sound
  frames are then "overexposed", and black prints as 18 19 16.

### For the owner to decide
Each of these follows the written rules, or is a gap that they name. I saw each exit with 0.

1. **A frame that isn't a .tif is left out without a word.** With one scan named 05.dng, one with a
   space after ".tif" and one in a subfolder, a roll of eight gave "5 frames". Should a file that
   looks like a scan stop the run, as misnamed locks do?
2. **A sliver of the holder in the measured middle blacks out the picture.** With the holder 8
   pixels into it, of 400, the frame was "ok" at an exposure of -10.67.
3. **Scans that aren't linear aren't noticed.** Saved with a gamma of 2.2, the demo's roll printed
   washed out, and its five sound frames were marked "thin".
4. **A `--base` that can't be the film's is accepted.** With `--base 148 60 34`, which is the right
   color in 8 bits, every frame was "thin" or blank, and the picture that I looked at was all black.
   Should scans that are far clearer than a given base stop the run?
5. **Some rolls give the balance too little to go by, and the sheet doesn't say so.** A roll of
   nothing but foliage printed it gray. Seven night scenes at just the same exposure got a blue
   filter of -3.00, and a gray card on the roll's one daylight frame printed as 114 112 84.
6. **Two more ways to lose a lock.** A locks.csv that's saved in the output folder, beside the
   sheet, is ignored. So is a row that's appended to a heading which ends in `note` and has no line
   break, since it's read as more headings.
7. **Frames that are numbered without zeros are out of order on the sheet:** scan1, scan10, scan11,
   scan12, scan2. The blank frames at a roll's end then show in its middle.
