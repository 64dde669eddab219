# Notes

## Rules that must always hold
1. A frame judged blank never influences the roll's color balance or another frame's margins, and
   reordering the frames changes no margin and no output pixel.
2. The fast and plain versions agree within one level per channel.
3. A locked correction or margin is always honored, whatever the options are.
4. The scans are never changed, and a damaged one is reported instead of printed.
5. A sheet only ever lands beside its own roll's pictures. After a run succeeds, every visible PNG
   in the output folder is a picture of that roll, the sheet marks as skipped just those frames that
   have no picture there, and its count of pictures is true.
6. A run that's stopped by another roll's picture, a strip that's clearer than the base, misnamed
   locks or a scan of several frames changes nothing in the output folder.
7. Cropping and skipping only leave things out, and change no verdict, color or exposure. A cropped
   picture is, pixel for pixel, the part of the uncropped one inside the sheet's margins. Every
   picture that's saved is, byte for byte, what it is without `--skip-blank`.

## Other rules
- Whether a frame is blank depends on its own scan alone. A half-fogged leader counts as a picture,
  and so has a say in the balance.
- The base is never measured on a blank frame, though that's the clearest film there is.
- A strip isn't used if it has a sample of 65,520 or more, which may be clipped. Nor is a faintly
  orange one beside film that's far more orange, since that's taken for a warm lamp's bare light,
  wherever in the scan it shows. It's the clearest film that's compared, so a blue sky doesn't count
  unless there's next to nothing else.
- Blank frames that aren't skipped are printed at an exposure of 0. If the whole roll is blank, it
  has a contrast of 0.6 and no filters, and without `--base` each frame is its own base.
- Automatic exposure lightens by at most 3 stops, and automatic filters stay within 3 stops.
- Thin frames count toward contrast and filters only if every picture on the roll is thin. Green
  frames are left out after that, so a well exposed green frame counts before a thin gray one.
- A frame counts toward the balance as it was scanned, and toward the usual margins with its own
  edges, even if a lock or a guess then replaces its values. So a lock changes no other frame.
- The columns of locks.csv may come in any order. If a folder has several such files, whose names
  differ in case, all are read as one.
- A subfolder is never taken for misnamed locks. A letter after "lock" or "locks" may be of any
  alphabet.
- A picture has its scan's orientation tag, and its size less any margins. It isn't compressed.
- Cells are counted from the top left of the scan as it's stored, so those at its right and bottom
  may be smaller. Each still counts as a line. A thumbnail starts at the cell that holds its
  picture's first pixel, and has as many cells as it takes to match the picture's size.
- Both margins of a guessed pair are marked, even one that equals the frame's own. The 0 and 0 of a
  blank frame with no usual pair aren't marked.
- A locked margin may be more than a quarter of the scan, and 20.0 is read as 20. If several scans
  have no pixel left, the first by name is the one that's named.
- A scan is damaged if its strips overlap each other or its directory, or if one holds less than its
  rows or more than a few spare bytes. Only a short last strip may be padded with whole rows.
- Hidden files are ignored, and only a TIFF's first image is read, which can't be a thumbnail. A
  link that leads out of the roll's folder is refused, and so are two scans whose names differ only
  in case or extension.
- A TIFF's later images are those in its main list, and not in a SubIFD. One that doesn't give its
  size and channels as whole numbers is skipped. The list is damaged if the file ends before it
  does, or if its directories add up to more than the file.
- A run stops if a picture or the sheet that it would replace or remove is also a scan, through a
  link, or if a skipped frame's old picture is write-protected.
- A run that's killed can leave hidden drafts, which the next run removes as it saves or skips the
  same pictures.
- A scan that changes after it was measured stops the run, and its picture isn't saved or removed. A
  change is told by the file's size, time and identity. If printing has begun, the run is left
  unfinished, even if the new file is refused for holding several frames.
- If a run's scans or locks have changed by the time that its turn at the output folder comes, or a
  file of misnamed locks has been saved, it stops and leaves the folder as it is.
- If there's no output folder when a run starts, it uses the one that it makes or finds once the
  roll has been read.
- A link or a subfolder whose own name ends in .png counts as a PNG in the output folder.
