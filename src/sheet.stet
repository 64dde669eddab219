// The sheet that marks a roll's blank, thin and overexposed frames, as a page and as plain text.
import codec
import markup
import parallel
import system
import unicode
import ./balance { Balance }
import ./crop { Crop, LockedMargins, Side }
import ./frame { Frame }
import ./grade { Grade, Verdict }
import ./locks { Lock }
import ./png
import ./preview { Cell, Preview, cell_side }
import ./recipe { Recipe, Stops }
import ./roll { Roll }

pub const file_name = "sheet.html"

const style: Html = embed "sheet_style.html"

const figures_at_once = 4

// These are locks.csv's columns, so that a value can be copied there.
const correction_names: List<Text> = ["exposure", "red", "green", "blue"]

fn stops_text(stops: Stops, locked: Stops?) -> Text {
  sign = if stops < 0 { "" } else { "+" }
  if locked is none { "{sign}{stops}" } else { "{sign}{stops} locked" }
}

fn correction_texts(grade: Grade) -> List<Text> {
  correction = grade.recipe.correction
  [stops_text(correction.exposure, grade.lock.exposure)]
    + List.filled_by(3, at => stops_text(correction.filters[at], grade.lock.filters[at]))
}

const side_names: List<Text> = Side.all.map(side => Text(side.name))

fn margin_texts(crop: Crop) -> List<Text> {
  Side.all.map(side => {
    margin = crop.shown(side)
    if margin.source is :own { "{margin.pixels}" } else { "{margin.pixels} {margin.source.name}" }
  })
}

fn gives_margins(roll: Roll) -> Bool {
  roll.choices.finds_margins
    or roll.frames.any(frame => frame.grade.lock.margins != LockedMargins {})
}

fn verdict_text(roll: Roll, frame: Frame) -> Text {
  claim (result == "blank skipped")
    == (roll.choices.skips_blank and frame.grade.verdict is :blank and frame.grade.lock == Lock {})

  verdict = frame.grade.verdict.name
  if roll.skips(frame) { "{verdict} skipped" } else { verdict }
}

fn counts_text(roll: Roll) -> Text {
  counts = Verdict.all.map(verdict => {
    "{roll.frames.count(frame => frame.grade.verdict == verdict)} {verdict.name}"
  })

  frames = "{roll.frames.size.with_noun("frame", "frames")}: {counts.join(", ")}."
  if not roll.choices.skips_blank { return frames }
  "{frames} Pictures saved: {roll.frames.count(frame => not roll.skips(frame))}."
}

fn balance_text(roll_balance: Balance?) -> Text {
  found = roll_balance else return "There are no pictures to balance."
  base = found.base.map(light => "{light}").join(" ")
  contrast = found.contrast.map(layer => layer.to_fixed(2)).join(" ")
  "Base {base}, contrast {contrast} (red, green, blue)."
}

pub fn text(roll: Roll) -> Text {
  var rows: List<List<Text>> = [["scan", "verdict"] + correction_names]
  for frame in roll.frames {
    rows.push([frame.survey.file_name, verdict_text(roll, frame)] + correction_texts(frame.grade))
  }

  if gives_margins(roll) {
    rows[0] += side_names
    for at, frame in roll.frames { rows[at + 1] += margin_texts(frame.crop) }
  }

  "{unicode.format_table(rows, [])}\n{counts_text(roll)}\n{balance_text(roll.balance)}"
}

fn printed_cells(cells: [Cell], recipe: Recipe) -> List<u8> {
  var levels = List.filled(3 * cells.size, u8(0))
  for channel in 0..3 {
    by_sample = recipe.levels(channel)
    for at, cell in cells { levels[3 * at + channel] = by_sample[cell[channel]] }
  }

  levels
}

// The cells that show a cropped picture. Their edges and their size are each within a cell of its.
fn cropped(whole: Preview, crop: Crop) -> Preview {
  side = cell_side(crop.scan.width, crop.scan.height)
  (left, top) = (crop.cut(:left) / side, crop.cut(:top) / side)
  (columns, rows) = (crop.picture().width.ceil_div(side), crop.picture().height.ceil_div(side))
  var cells = List<Cell>()
  for y in top..top + rows {
    start = y * whole.columns + left
    cells.extend(whole.cells[start..start + columns])
  }

  Preview { columns, rows, cells }
}

// The frame's preview, printed as the frame is. It's inside the page, so that can be sent alone.
fn thumbnail(frame: Frame) -> Url {
  Preview { columns, rows, cells } = cropped(frame.survey.preview, frame.crop)
  header = png.Header { width: columns, height: rows, orientation: frame.survey.orientation }
  file = png.encode(header, printed_cells(cells, frame.grade.recipe))
  Url.picture("data:image/png;base64,{codec.base64(file)}") else panic("a PNG is a picture")
}

// A file's name needn't be UTF-8, so this encodes its bytes and not its text.
fn link_to_picture(frame: Frame) -> Href {
  encoded = system.raw_name_bytes(frame.picture_name()).percent_encode()
  safe_href("./{encoded}") else panic("an encoded name is a relative address")
}

// A skipped frame has no picture to link to.
fn linked_thumbnail(roll: Roll, frame: Frame) -> Html {
  image: Html = "<img alt=\"Frame {frame.survey.name}\" src=\"{thumbnail(frame)}\">"
  if roll.skips(frame) { image } else { "<a href=\"{link_to_picture(frame)}\">{image}</a>" }
}

fn value_list(names: [Text], texts: [Text]) -> Html {
  var values = List<Html>()
  for at, value in texts {
    values.push("<div><dt>{names[at]}</dt><dd>{value}</dd></div>")
  }

  "<dl>{values}</dl>"
}

fn figure(roll: Roll, frame: Frame, with_margins: Bool) -> Html {
  var lists: List<Html> = [value_list(correction_names, correction_texts(frame.grade))]
  if with_margins { lists.push(value_list(side_names, margin_texts(frame.crop))) }
  """
    <figure class="{frame.grade.verdict.name}">
    {linked_thumbnail(roll, frame)}
    <figcaption>{frame.survey.file_name} <mark>{verdict_text(roll, frame)}</mark>{lists}</figcaption>
    </figure>
    """
}

fn page_start(roll: Roll) -> Html {
  units = if gives_margins(roll) { "stops, and margins in pixels" } else { "stops" }
  """
    <!doctype html>
    <html lang="en">
    <head><meta charset="utf-8"><title>Contact sheet</title>{style}</head>
    <body>
    <h1>Contact sheet</h1>
    <p>{counts_text(roll)} {balance_text(roll.balance)} Corrections are in {units}.</p>
    <main>
    """
}

// Passes the page to `write` in pieces, since its thumbnails add up to many megabytes.
pub fn write_page<E>(roll: Roll, write: fn([u8]) fails E) {
  write(page_start(roll).text())
  with_margins = gives_margins(roll)
  for frames in roll.frames.chunks(figures_at_once) {
    for made in parallel.map(frames, frame => figure(roll, frame, with_margins)) {
      write(made.text())
    }
  }

  write("</main>\n</body>\n</html>")
}
