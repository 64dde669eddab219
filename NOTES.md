# Notes

## Open questions
- SPEC.md names no file formats. Scans are taken to be 16-bit linear RGB TIFFs, a frame in each file
  and a roll in each folder. Pictures are 8-bit PNGs, and the sheet is a web page.
- A blank frame is the clearest film there is, but the base's tint is part of the color balance. So
  the base is never measured on a blank frame. Is that reading too strict?
- A locked value is taken to replace the automatic one, and not to be added to it.

## Rules that must always hold
1. A frame judged blank never influences the roll's color balance.
2. Reordering the frames changes no output pixel.
3. The fast and plain versions agree within one level per channel.
4. A locked manual correction is always honored.
5. My scans are never changed, and a damaged one is reported instead of printed.
