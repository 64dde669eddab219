// What's measured on one frame, with no knowledge of the rest of the roll.
import ./color { Color, blue, green, red }
import ./middle { middle_cells }
import ./preview { Preview }
import ./strip { find_clear_strip }
import ./tones { Tones }

// `clear_strip` is the color of unexposed film in the same scan, if there's any.
pub data Reading { tones: Tones, clear_strip: Color? }

// A frame with no picture, since it got no light or was fogged all over.
pub fn Reading.is_blank(self) -> Bool {
  // Even film is never taken for a picture, nor a third of a stop of detail for even film.
  claim if @tones.shadows == @tones.highlights { result }
  claim every channel in 0..3 {
    if 4 * @tones.shadows[channel] >= 5 * @tones.highlights[channel] { not result }
  }

  @tones.is_flat(red) and @tones.is_flat(green) and @tones.is_flat(blue)
}

pub fn Reading.of(preview: Preview) -> Reading {
  tones = Tones.of(middle_cells(preview), percent: 1)
  Reading { tones, clear_strip: find_clear_strip(preview, tones.shadows) }
}
