# unmask

unmask is a command that turns raw scans of a roll of color negatives into positive pictures. It's
made for a lab that scans whole rolls, and wants natural colors without correcting each frame by
hand.

A negative is reversed, and tinted orange by the film itself. unmask measures that tint, which is
called the base, on a clear strip of film beside the pictures. It estimates each dye layer's
contrast from the whole roll, and then prints every frame, which here means saving it as a PNG. All
frames share one color balance, and each gets its own exposure.

## Printing a roll
Run these commands from the top of the project. They build the program, make up a roll of eight
scans, and print it.

    stet build -o tmp/unmask
    python3 demo/make_roll.py tmp/roll
    tmp/unmask tmp/roll tmp/pictures

The folder tmp/pictures now has a PNG for each scan. It also has sheet.html, a contact sheet with a
thumbnail of each frame. The last command shows the same sheet as text:

    scan    verdict      exposure  red    green  blue
    01.tif  ok           -1.11     +0.37  +0.00  -0.44
    02.tif  ok           -1.83     +0.37  +0.00  -0.44
    03.tif  blank        +0.00     +0.37  +0.00  -0.44
    04.tif  thin         +2.99     +0.37  +0.00  -0.44
    05.tif  ok           -0.90     +0.37  +0.00  -0.44
    06.tif  overexposed  -5.10     +0.37  +0.00  -0.44
    07.tif  ok           -2.19     +0.37  +0.00  -0.44
    08.tif  ok           -0.08     +0.37  +0.00  -0.44

    8 frames: 5 ok, 1 blank, 1 thin, 1 overexposed.
    Base 38048 15502 8803, contrast 0.45 0.50 0.57 (red, green, blue).

The numbers in each row are the corrections that the frame was printed with: its exposure and three
color filters. They're in stops, and one stop doubles the light. More exposure is lighter, and more
red is redder.

The verdict says which frames to look at. It goes by density, which is how dark the negative is:
each 0.3 of density halves the light that gets through.
- A **blank** frame has no picture, since it got no light or was fogged all over. No layer's density
  ranges over more than 0.08.
- A **thin** frame got too little light in the camera, by about three stops or more. Its highlights
  are under 0.65 denser than the base, on average over the layers.
- An **overexposed** frame got far too much. Its middle tones are over 1.1 denser than the base, and
  even its shadows are over 0.5 denser.
- Any other frame is **ok**.

The command has four options:
- `--base R G B` gives the raw samples of clear film, in place of finding a strip.
- `--crop` cuts the film's edge and the scanner's holder from each picture.
- `--skip-blank` saves no picture of a blank frame.
- `--plain` prints with the plain version of the loop, and not the fast one that uses SIMD. It's far
  slower, and is there to check the fast one.

It exits with 1 if it can't read the roll or write the pictures, and with 2 for a wrong option.

## What a scan must be
Put one roll in a folder, with a frame in each .tif or .tiff file.
- Save the scans as linear 16-bit RGB, uncompressed or LZW. An infrared channel is ignored.
- Use the same scanner exposure for the whole roll, low enough that clear film isn't clipped.
- Let the picture cover the middle two thirds of the scan, which is the part that's measured.
- Leave some clear film beside the pictures, at least 1% of the scan's length and 12 pixels. If
  there's none, or the scanner has already made it gray, give its raw samples, as in
  `--base 38000 15500 8800`.
- If the lamp's bare light shows beside the film, its blue has to be at least half as bright as its
  red. If it reaches the middle, as when the film ends inside a frame, the base has to come from
  another frame or from `--base`.

A file's later images, such as thumbnails and infrared, are skipped. But one with three or more
channels and over half as many pixels as the first is another frame, and stops the run. A damaged
scan stops it too, and a list of images that loops or leads outside the file counts as damage.

Without `--base`, the run stops if any picture's strip is clearer than the roll's base by more than
0.1 in density, on average over the layers. Shadows may have outvoted the real strip, or one scan
may have had a much higher exposure. The message names the scan with the clearest strip, and offers
its samples for `--base`. Blank frames have no say in this.

## Exposure and color
A scan can't tell a light from a subject. So automatic exposure darkens a frame no further than puts
its middle tones half a stop under middle gray, on average over the layers. If they're already
darker at an exposure of 0, it doesn't darken. The sun or a window then leaves the picture visible.

A frame is green if its highlights' density above the base is over 0.1 more in green than the mean
of red and blue. Green frames have no say in the roll's contrast and filters, unless all the frames
that would count are green. That keeps foliage from tinting the roll's other pictures.

## Locking a correction
To correct a frame by hand, put a file named locks.csv beside the scans, with a row for that frame.
Every run reads it, so the correction stays locked.

    scan,exposure,red,green,blue
    05.tif,-1.5,,,
    07.tif,,0.5,,-0.75

Values are in stops, from -16 to 16 with up to two decimals. A value replaces the one that the sheet
shows, and an empty cell stays automatic. A row that can't be honored, such as one that names a
missing scan, stops the run. So does anything in another column, such as cyan, unless that column's
heading starts with "note".

The file may also have any of the columns left, top, right and bottom, which lock the margins that
are cut from a picture. A value is a whole number of pixels from 0 up, and replaces that margin
alone. It applies without `--crop` too, and the margins that aren't locked are then 0. A bad value,
or margins that leave no pixel, stop the run before it changes anything.

If the roll has no locks.csv, a file whose name begins with "lock" or "locks", in any case, and then
no letter stops the run. So lock.csv, locks.csv.txt and locks.xlsx do, and Lockwood.txt doesn't. Nor
does a .tif, .tiff or .png file.

## Cropping
`--crop` cuts the film's edge and the holder from each picture and its thumbnail, and takes no extra
time. The sheet then gives the four margins in pixels, by the sides of the picture as it's shown,
after its orientation tag.

Margins are found in the cells that a scan is measured in, which are a 360th of its longer side and
at least 4 pixels. A cell is outside the picture if every layer passes at least four fifths of the
base's light, or if its red passes at most a hundredth. A line of cells is border if nine tenths of
its middle two thirds are outside. On each side, the margin ends two lines inside the first border
beyond the scan's middle, but takes at most a quarter of the scan. With no border, it's 0.

A black sky looks like clear film, so the roll has a say. Among the pictures whose scans have the
same size, the usual left and right margins are those a quarter of the way up from the smallest
total. A frame whose total is more than two cells over theirs gets them instead, shifted so that
neither exceeds its own. A blank frame gets them too. Top and bottom go likewise, and all this is
worked out as the scans are stored. The sheet marks such margins "guessed", so look at those frames.

## Skipping blank frames
With `--skip-blank`, a frame whose verdict is blank gets no picture unless it's locked, and any
picture of its name in the output folder is removed. Thin and overexposed frames are printed as
usual. A skipped frame stays on the sheet with its values and its thumbnail, marked "blank skipped"
and with no link. The count of frames is followed by the number of pictures, even if none was
skipped:

    4 frames: 1 ok, 2 blank, 1 thin, 0 overexposed. Pictures saved: 2.

Look at the skipped thumbnails, since a real picture can be judged blank. To keep one, lock it. A
blank frame with any locked value or margin, even 0, is printed and counted among the pictures
saved. It reads "blank", has its link, and still has no say in the balance or the usual margins. A
row that locks nothing doesn't keep it.

## The output folder
Give each roll an output folder of its own, which the run makes if it isn't there. A run replaces
the roll's old pictures, and leaves other files. The run stops and changes nothing if the output
folder holds a name ending in .png, in any case, that isn't exactly one of this roll's pictures.
Hidden files and the contents of subfolders don't count.

A run removes the old sheet first and saves the new one last, so a folder with no sheet holds an
unfinished run. Two runs into one folder take turns.

If the output folder is moved, replaced or relinked before the run has begun to print, the run stops
and changes nothing. After that, it finishes in the folder that it began in, sheet and all, or stops
if that was removed. Either way it leaves alone the folder that took the name.

## Speed
On four cores, a roll of 36 grainy scans of 6000 by 4000 pixels (5 GB, in the disk cache) takes
about 1.4 seconds, most of it to get 2.6 GB of pictures onto the disk. Saved with LZW, it takes 2.5
to 4 seconds, since each scan is decoded once to measure it and again to print it. Either way it
takes about 32 MB, of which half a megabyte for each frame is its preview. With `--plain`, it takes
about 50 seconds.

## Limits
The colors have only been tried on simulated film, and not on real scans.

**Scans**
- A frame that isn't named .tif or .tiff is left out without a word.
- The sheet goes by the text of the names, so it lists 10.tif before 2.tif.
- Partly zeroed scans and scans that aren't linear go unnoticed. TIFF has no checksum, so any damage
  that leaves the data its right size does too, and most single flipped bits are of that kind.

**The base**
- Nothing checks for a base that's too clear. One scan in three at a higher exposure can become the
  base.
- Without `--base`, a roll with no real strip at all can be misjudged, since an even shadow may be
  taken for clear film.
- An 8-bit `--base`, such as 148 60 34, goes unnoticed.

**Verdicts, exposure and color**
- A small subject on clear film, such as the moon, can be judged blank. So can an even sky over a
  low horizon, or a night skyline.
- A bright subject on a dark ground may print too light, and needs a lock.
- A sunlit frame still counts toward the roll's contrast.
- A roll that's all foliage, or mostly one other color, such as sea or sand, can get a cast.

**Locks**
- A lock is lost without a word if its row lies between two ditto marks (") in notes, or is joined
  to a heading that ends in "note", or if locks.csv is saved in the output folder and not beside the
  scans.
- locks.csv needs its five usual columns, even to lock only margins. They're scan, exposure, red,
  green and blue.
- A lock that's saved once printing has begun takes another run.

**Cropping**
- A roll of nearly all dark scenes can lose their edges, since its usual margins are then too large.
- A night scene whose scan has a size of its own is cut without being marked "guessed".
- A guess, or crooked film, can leave a sliver of the border. A locked margin mends any of these.

**The output folder**
- Pictures are told apart by their names alone, so another roll's 01.png is replaced or removed if
  this roll has a 01.tif.
- A PNG that another program adds while a run is printing isn't noticed.
- A killed run's hidden drafts stay if the next roll has other names.
- A link or subfolder in a picture's place is refused only after the old sheet has gone.

## What's proved
`stet prove` shows that these rules hold for any scans and locks that a run reads, unless the run
panics, which means that it stops on a bug. Each paragraph says where its proof ends. A frame's
settings are the base, contrast, filters and exposure that it's printed with.

**Blank frames and order.** Adding or removing a frame that's marked blank, or reordering the
frames, leaves the roll's balance and the other frames' settings exactly the same. That whole
pictures are then the same, byte for byte, is only tested.

**One balance.** A frame's settings depend only on its own measurements, its lock and the roll's
balance. Every frame has the roll's base and contrast, and the roll's filters unless they're locked.
Only a roll that's all blank can be without a balance, and `--base` is always every frame's base.
Working out the balance is only tested.

**What's blank.** A frame is always blank if its measured shadows and highlights are the same. It
never is if, in any layer, its shadows pass at least a quarter more light than its highlights. This
doesn't prove that a blank frame has no picture on it, since only the middle two thirds of a scan
are measured, less the lightest and darkest 1%.

**The base.** Without `--base`, no roll is printed if a strip that was found beside a picture is
over 0.1 clearer than the roll's base. A run with `--base` never stops for this. Working out the
densities, which scan is named, and that no other roll is stopped for it are only tested.

**Locks.** Every locks.csv in the folder is read. Each value in its rows is in the settings or the
margins of the frame that the row names, and that frame isn't skipped, or else the run stops.
Recognizing the file's name or a near miss of it, turning its text into rows, and that a stop of
correction doubles the light are only tested.

**Margins.** Adding or removing a frame that's marked blank, or reordering the frames, changes no
other frame's margins. A locked margin changes no other margin, and cropping changes no verdict,
color or exposure. The sides that are cut are those that a viewer shows under the margins' names, in
all eight orientations. An automatic margin is at most a quarter of the scan, and a picture's is
never more than its own edges give. Margins are refused only if they leave no pixel, and only a lock
can cause that. Finding the edges, choosing and shifting the usual pair, that unlocked margins are 0
without `--crop`, and writing the margins on the sheet are only tested.

**Skipping.** After a run succeeds, every frame's picture has been saved, except that with
`--skip-blank` that of a blank frame with nothing locked has been removed. No picture of any other
name is removed. The option changes no frame's verdict, settings or margins, and only skipped
frames' verdicts read "blank skipped". That the saved pictures are the same as without it, byte for
byte, is only tested. So are laying out the sheet, its links and its count of pictures.

**Fast and plain.** Every level that's printed is within one of the plain version's. The proof can't
follow the powers and logarithms, so it rests on a check at run time. Before a frame is printed, the
two versions are compared on all 65,536 samples of each channel, which takes 1 or 2 ms. If they
differed by more than one, the plain version would print that frame. It's proved that this check
covers every sample, wherever it is in a row, and that `--plain` prints with the plain version. That
the check always passes is only tested.

**From settings to pixels.** Every scan in the folder is one frame, and unless it's skipped, its
picture is printed from the scan of that name with that frame's settings and margins. Just the rows
and columns inside the margins are printed. Each level comes from the sample in the same place, and
is the same wherever that falls in a row, so cropping changes no pixel that it leaves. Writing the
levels as a PNG, and which file names count as scans, are only tested.

**Reading a scan.** A scan that's read without failing gives exactly its height in rows, each of its
width. They have the pixels that the file's strips hold, in either byte order, with or without
infrared, LZW and its predictor, unless the file changes meanwhile. An LZW strip that decodes
without failing gives exactly its size. No data makes decoding panic, and it rejects a code only if
the strip really stands for too few bytes. The formats are as src/lzw_rules.stet and
src/scan_rules.stet state them. Reading the TIFF's directory, which gives the size and the strips,
is only tested. So are noticing a second frame or a strip that holds too much, and that a sound file
is accepted.

**Measuring it.** A frame is measured on its own preview, which is a small copy of its scan. Each
cell of that is the rounded mean of a square of pixels, but never 0. The percentiles of a list of
cells are those that sorting it would give. Choosing the cells to measure is only tested.

**Your files.** Nothing is written until the whole roll has been read without failing. Then a run
saves only .png files and the sheet, and removes only the old sheet and skipped frames' pictures.
The old sheet goes before any picture is saved or removed, and the new one comes after the last.
Saving or removing a file, which also clears away its old drafts, and that no scan is a link to one
of those files, are only tested. All of this is done in one open folder, so a sheet is saved where
its pictures were. That it's the folder which had the name when the run started, and that it stays
the same folder when it's moved, are only tested.

**Other rolls' pictures.** A run saves or removes nothing until it has its turn at the output
folder, and has then found that every visible PNG there has the name of one of this roll's pictures.
A folder where that's so always passes this check. That two runs really take turns is only tested.

## What's only tested
`stet test --scripts` checks the following, along with what's named above, but no proof covers them.
- The rows that are read reach the preview and the printing unchanged. Only their number is proved.
- Every way of storing a scan gives the same picture and thumbnail in the built program, on the
  vector instructions of the machine that runs the tests.
- The fast version passes its check, on 5,000 generated settings that include the extremes. Its
  table of the print curve gives its formula's level on every finite 32-bit float.
- A picture is saved whole or not at all, on a simulated disk that fails and loses power.
- A run stops if a scan changes under it, and never undoes a later run whose locks or scans differ.
- The PNG files, the sheet and its thumbnails are written correctly.
- The clear strip is found, and bare light isn't taken for it.
- Thin and overexposed frames get those verdicts.
- Automatic exposure keeps to its limit, and green frames are left out of the balance.
- A scan is refused if it's cut short, or if its data doesn't fit its stated size.
- Colors come out natural on simulated film.

Indexes and arithmetic that aren't proved safe are checked at run time, as is the limit that the
program writes only in its output folder.
