# Reviews

## 2027-01-09, at 19ad7da

### What I tried
All of it was through the built program, on simulated film.
- 600 generated rolls, in every way of storing a scan and every orientation, with extreme locks and
  bases. The formats gave the same pixels, `--plain` was within one level, locked margins were cut
  as shown, and `--skip-blank` changed no saved byte. Every scan that I cut short was refused, and
  4,800 with changed bytes caused no panic or hang.
- A shuffled roll with four more blank frames, whose pictures stayed the same, byte for byte.
- 32 odd files of locks, odd and very long names, links, pipes, and one folder inside the other.
- Six runs at once, kills, a write that fails, and an output folder that's moved or removed.
- 2,000 frames, a scan of 4.2 GB, and scans one pixel wide or high. Each took under 4 seconds.

I didn't view the page in a browser. I ran as root, so write protection wasn't tried.

### Bugs
**1. If the output folder is replaced during a run, the sheet lands on another roll's sheet.**

    python3 demo/make_roll.py first 10
    python3 demo/make_roll.py all && mkdir second && cp all/0[1256].tif second
    unmask first out --skip-blank --plain &
    sleep 1; mv out done          # while the first roll is printing
    unmask second out; wait

- Right answer: the first run stops with 1, or keeps its sheet with its pictures. Either way, out/
  keeps the second roll's sheet. By rule 12 in NOTES.md, the sheet of a run that succeeds is true of
  its folder, and no customer should get another's thumbnails.
- What it did: both runs exit with 0. done/ has the first roll's seven pictures and no sheet. out/
  has the second roll's four pictures under the **first** roll's sheet, with its thumbnails and
  "Pictures saved: 7". The second roll's sheet is lost.
- `--plain` only gives more time: without it, this happened three times out of three when I moved
  the folder as printing began. With a new, empty out/, or a link named out that's pointed at
  another folder, the run also exits with 0, and leaves there a sheet with no pictures.

**2. An output folder that's written with a final `/.` is refused.** This one is minor.
- Input: `unmask all out/.`, whether or not out/ exists.
- Right answer: the same as for `out`. The program takes `.` and `out/./`, and `all/.` for the roll.
- What it did: it exits with 1, saves nothing, and names no folder: `unmask: "(an invalid path, such
  as one with a name that's empty, . or .., or contains a slash)": the path or the operation is
  invalid`.

### For the owner to decide
Each of these follows the written rules, or is a gap that they name. I saw each exit with 0.

1. **`--skip-blank` drops more than small subjects on clear film.** These were all "blank skipped":
   a well exposed blue sky over hills that fill the bottom eighth, a lit skyline along the bottom of
   a night frame, and a small dark subject in an even daylight sky, as well as the moon. Only the
   middle two thirds are measured, and even film of any density counts as blank. Should a frame with
   detail outside its middle be kept?
2. **Scans made at a higher exposure don't always stop the run.** With 1.6 times the light, one scan
   in four or two in eight stop it. But one in three, or three in eight, become the base: 60817
   24813 14085 for film of 38000 15500 8800. The sound frames' black then prints as 20 14 12, and
   their skies turn violet. Should a strip that's much denser than the base stop the run too?
3. **Ditto marks in a note drop a lock.** With these rows typed in a text editor, 04.tif gets its
   automatic +2.99. CSV reads all that's between the two quotes as one note. Should a note that
   holds what looks like a row stop the run?

       scan,exposure,red,green,blue,note
       01.tif,1,,,,too dark
       02.tif,1,,,,"
       04.tif,1,,,,"

4. **A scan whose pixels are partly zeros isn't noticed**, as after a copy that was broken off. With
   the last 85% of its rows zeroed, it's "blank skipped", and its good picture from an earlier run
   is removed. With the last 40%, it's "ok" at an exposure of -16, and moves the roll's contrast.
5. **Another roll's pictures are lost if they have the same names.** A second roll numbered from 01
   replaces them, and with `--skip-blank` removes those that match its blank frames.
6. **A night scene whose scan has a size of its own is cut, and isn't marked "guessed".** A scan one
   row shorter than the roll's others lost 52 pixels from its top, with the moon in them. At the
   roll's size it lost 20. This matters if the scanner sizes each frame by itself.
7. **A killed run's drafts stay when the next roll has other names.** After that roll succeeded, its
   folder held 83 MB of the earlier customer's pictures, as hidden files.
8. **A lock that's saved while a run is printing is ignored** by that run, even for a frame that it
   hasn't reached.
9. **A roll with no real strip is misjudged**, as README.md warns. An even shadow gave a base of
   24270 8624 3939 for film of 38000 15500 8800.
