# unmask

Turns raw scans of a roll of color negatives into positive pictures. It finds a clear strip of film,
measures the orange base there, and estimates each dye layer's contrast from the whole roll. A SIMD
loop then takes every pixel to density, subtracts the base and applies a print curve. All frames
share one color balance, and each gets its own exposure.

    stet build -o tmp/unmask
    python3 demo/make_roll.py tmp/roll    # makes up eight scans
    tmp/unmask tmp/roll tmp/pictures

That writes a PNG for each scan, and sheet.html, a contact sheet that marks the blank, thin and
overexposed frames. It also prints the sheet as text. It exits with 1 if it can't read the roll or
write the pictures, and with 2 for a wrong option.

On four cores, a roll of 36 grainy scans of 6000 by 4000 pixels (5 GB, in the disk cache) takes
about 1.4 seconds, most of it to get 2.6 GB of pictures onto the disk. Saved with LZW, it takes 2.5
to 4 seconds, since each scan is decoded once to measure it and again to print it. Either way it
takes about 32 MB, of which half a megabyte for each frame is its preview. With `--plain`, which
uses the plain version of the loop, it takes about 50 seconds.

## Scans
Put one roll in a folder, with a frame in each .tif or .tiff file.
- Save them as linear 16-bit RGB, uncompressed or LZW. An infrared channel is ignored.
- Use the same scanner exposure for the whole roll, low enough that clear film isn't clipped.
- Let the picture cover the middle two thirds of the scan, which is the part that's measured.
- Leave some clear film beside the pictures, at least 1% of the scan's length. If there's none, or
  the scanner has already made it gray, give its raw samples, as in `--base 38000 15500 8800`.

## Locking a correction
Put a locks.csv beside the scans. Every run reads it.

    scan,exposure,red,green,blue
    05.tif,-1.5,,,
    07.tif,,0.5,,-0.75

Values are in stops, from -16 to 16 with up to two decimals. More exposure is lighter, and more red
is redder. A value replaces the one that the sheet shows, and an empty cell stays automatic. A row
that can't be honored, such as one that names a missing scan, stops the run.

## What's proved
These are proved of the frames' measurements and settings, for every call that returns:
- Adding or removing a blank frame leaves the roll's balance exactly the same, base included.
- So does reordering the frames.
- A frame is marked blank exactly when the balance leaves it out. One that measures as perfectly
  even is always blank, and one whose measured range is a third of a stop or more never is.
- Each frame's settings have the roll's base and contrast, and every value that its lock gives.

## What's only tested
- That those rules hold all the way from the files to the pixels. That takes in measuring a scan,
  reading locks.csv and matching each lock to its frame.
- That the fast and plain versions agree within one level: on all 65,536 samples for ordinary and
  extreme settings, on generated settings, and in the built program.
- That the SIMD loop's table of the print curve gives its formula's level, on every finite F32.
- That the fast ways of decoding LZW, undoing its predictor, shrinking a scan and finding its
  percentiles match plain ones, on generated inputs. That includes decoding a strip to its exact size.
- That a picture is saved whole or not at all, on a simulated disk that fails and loses power.
- Reading TIFF, writing PNG, finding the strip, and the verdicts thin and overexposed.
- That scans are left as they were, and that a damaged one stops the run before anything is written.
- That colors come out natural. This has only been tried on simulated film, and not on real scans.

Indexes and arithmetic that aren't proved safe are checked at run time, as is the limit that the
program writes only in its output folder.
