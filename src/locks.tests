import ./crop { Side }

const heading = "scan,exposure,red,green,blue\n"

fn locks_in(text: Str) -> Locks { Locks.of(rows_in(text), ["1.tif", "2.tif", "3.tif"]) }

fn complaint(text: Str) -> Text {
  _ = locks_in(text) catch failure { return failure.message }
  "none"
}

test "each filled cell is locked, even at zero" {
  locks = locks_in("\u{feff}{heading}2.tif,+1.5,,0,-0.25\r\n,,,,\r\n1.tif,, 16,,\n\n")
  expect locks.for_scan("1.tif") == Lock { filters: [16, none, none] }
  expect locks.for_scan("2.tif") == Lock { exposure: 1.5, filters: [none, 0, -0.25] }
  expect locks.for_scan("3.tif") == Lock {}
}

test "columns are found by name, a note is ignored, and one that's there twice is refused" {
  locks = locks_in("blue,note,green,red,exposure,scan\n1,too dark,2,3,4,1.tif\n")
  expect locks.for_scan("1.tif") == Lock { exposure: 4, filters: [3, 2, 1] }
  expect complaint("scan,exposure,red,green,blue,red\n1.tif,,1,,,2")
    == "locks.csv: two columns have the same name, on line 1"
}

test "a lock that can't be honored is refused" {
  expect complaint("{heading}4.tif,1,,,") == "locks.csv: the roll has no scan named \"4.tif\""
  expect complaint("{heading},1,,,") == "locks.csv: the roll has no scan named \"\""
  expect complaint("{heading}1.tif,1,,,\n1.tif,2,,,") == "locks.csv: 1.tif is listed twice"
  expect complaint("scan,exposrue,red,green,blue\n1.tif,1,,,").contains("exposure")
  for cells in ["16.01,,,", "0.125,,,", "lots,,,", "1", "1,,,,1"] {
    expect complaint("{heading}1.tif,{cells}").contains("line 2")
  }
}

test "any of the margins may have a column" {
  locks = locks_in("bottom,scan,exposure,red,green,blue,left\n 7,1.tif,,,,,0\n,2.tif,1,,,,\n")
  expect locks.for_scan("1.tif") == Lock { margins: LockedMargins { left: 0, bottom: 7 } }
  expect locks.for_scan("2.tif") == Lock { exposure: 1 }
  all_four = locks_in("scan,exposure,red,green,blue,left,top,right,bottom\n1.tif,,,,,1,2,3,20.0")
  expect all_four.for_scan("1.tif")
    == Lock { margins: LockedMargins { left: 1, top: 2, right: 3, bottom: 20 } }
}

test "a margin is refused unless it's a whole number from 0 up, in a row that names a scan" {
  start = "scan,exposure,red,green,blue,{each("left", "top", "right", "bottom")}\n"
  for cell in ["-4", "2.5", "8px", "20 guessed", "99999999999999999999"] {
    expect complaint("{start}1.tif,,,,,{cell}").contains("line 2")
  }

  expect complaint("{start},,,,,8") == "locks.csv: the roll has no scan named \"\""
  expect complaint("scan,exposure,red,green,blue,Left\n1.tif,,,,,8").contains("\"Left\" isn't")
}

test "a correction under a heading that isn't known is refused" {
  expect complaint("scan,exposure,red,green,blue,cyan\n1.tif,,,,,1.5")
    == "locks.csv: \"cyan\" isn't exposure, red, green, blue, left, top, right, bottom or note, on line 2"
}

test "an empty column is ignored, and so are notes" {
  locks = locks_in("scan,exposure,red,green,blue,cyan,Notes,,\n1.tif,1,,,,,2,, ")
  expect locks.for_scan("1.tif") == Lock { exposure: 1 }
}

test "whatever its heading, a filled cell is locked or refused, unless it's a note" (
  drawn: Text,
  value: Stops,
  place: u8,
) {
  name = each("exposure", "red", "Red", "blue ", "cyan", "density", "left", "Top", "", drawn)
  var names: List<Text> = ["scan", "exposure", "red", "green", "blue"]
  if name == "scan" or name.lower_ascii().starts_with("note") { return }
  if not names.has(name) { names.insert(place % 6, name) }
  var writer = csv.Writer.for_programs(',')
  writer.write_row(names)
  writer.write_row(names.map(column => {
    if column == name { "{value}" } else if column == "scan" { "1.tif" } else { "" }
  }))

  locks = locks_in(writer.take_text()) catch _ { return }
  lock = locks.for_scan("1.tif")
  expect lock.exposure == value
    or lock.filters.has(value)
    or Side.all.any(side => lock.margins.on(side) is some(pixels) and 100 * pixels == value.units)
}
