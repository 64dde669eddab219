// The first pass over a roll's scans, which measures each by itself.
import cores
import io
import ./color { Color }
import ./edges { Edges }
import ./listing { ScanName }
import ./preview { Preview }
import ./reading { Reading }
import ./scan { Scan, with_scan }
import ./tiff { Dimensions, Orientation }

// What the first pass over a scan finds. A frame's name is its file's, without the extension.
pub type Survey {
  pub readonly name: Text,
  pub readonly file_name: Text,
  pub readonly stat: io.Stat,
  pub readonly dimensions: Dimensions,
  pub readonly orientation: Orientation,
  pub readonly preview: Preview,
  pub readonly reading: Reading,
}
  claim @reading == Reading.of(@preview)

fn preview_of(from: Scan) -> Preview {
  // Every row of the scan is shrunk.
  claim if succeeds {
    preview.Shrinker.add_row.calls.size == scan.give_row.calls.size
  }

  claim if succeeds { preview.Shrinker.add_row.calls.size == from.layout.height }

  Preview.of(from.layout.width, from.layout.height, use_row => from.each_row(use_row))
}

fn Survey.of(folder: Path, name: Str, file_name: Str) -> Survey {
  claim if succeeds { result.name == name and result.file_name == file_name }
  claim before with_scan<Survey>(from, opened, _) { from == folder and opened == file_name }

  with_scan(folder, file_name, scan => {
    preview = preview_of(scan)
    Survey {
      name,
      file_name,
      stat: scan.stat,
      dimensions: scan.dimensions(),
      orientation: scan.layout.orientation,
      reading: Reading.of(preview),
      preview,
    }
  })
}

pub fn survey_all(folder: Path, scans: [ScanName]) -> List<Survey> {
  claim if succeeds {
    result.size == scans.size and every at, survey in result {
      survey.name == scans[at].frame and survey.file_name == scans[at].file
    }
  }

  cores.map(scans, scan => Survey.of(folder, scan.frame, scan.file))
}

// A blank frame has no edges to find.
pub fn find_edges(preview: Preview, reading: Reading, scan: Dimensions, base: Color?) -> Edges? {
  if reading.is_blank() { none } else { Edges.of(preview, scan, try base) }
}

pub fn Survey.edges(self, base: Color?) -> Edges? {
  claim result is none or result?.scan == @dimensions

  find_edges(@preview, @reading, @dimensions, base)
}
