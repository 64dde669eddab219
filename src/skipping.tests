// These tests run the real main with --skip-blank.
import sim
import server/scenarios { check_concurrent, main_host, read_file, run_command, write_file }
import ./machine {
  expect_stop, files_in, max_operations, names_in, other_picture_message, read_page, refusal,
  run_well, with_machine,
}
import ./row_scans { blank_scan, one_row_scan, orange, pale }

const base_option = "--base 30840 24672 18504"

fn thin_scan() -> List<u8> { pale.subject_scan(pale.shadow, pale.midtone) }

// The folder `roll` has a good frame, a clear one, a thin one and a fogged one. The folder `rest`
// has just the two pictures.
fn with_roll(scene: fn()) {
  with_machine(() => {
    for folder in ["roll", "rest"] {
      write_file("{folder}/a.tif", pale.good_scan())
      write_file("{folder}/c.tif", thin_scan())
    }

    write_file("roll/b.tif", blank_scan(pale.base))
    write_file("roll/d.tif", blank_scan(pale.highlight))
    scene()
  })
}

test "blank frames get no picture, and lose the one from an earlier run" with scenarios {
  rest_sheet = """
    scan   verdict  exposure  red    green  blue
    a.tif  ok       +0.81     +0.00  +0.00  +0.00
    c.tif  thin     +2.24     +0.00  +0.00  +0.00

    2 frames: 1 ok, 0 blank, 1 thin, 0 overexposed.
    """

  with_roll(() => {
    expect run_well("roll out {base_option} --skip-blank") == """
      scan   verdict        exposure  red    green  blue
      a.tif  ok             +0.81     +0.00  +0.00  +0.00
      b.tif  blank skipped  +0.00     +0.00  +0.00  +0.00
      c.tif  thin           +2.24     +0.00  +0.00  +0.00
      d.tif  blank skipped  +0.00     +0.00  +0.00  +0.00

      4 frames: 1 ok, 2 blank, 1 thin, 0 overexposed. Pictures saved: 2.
      {pale.neutral_balance()}
      """
    expect names_in("out") == ["a.png", "c.png", "sheet.html"]
    expect run_well("rest out {base_option}") == "{rest_sheet}\n{pale.neutral_balance()}"

    expect run_well("roll out {base_option}") == """
      scan   verdict  exposure  red    green  blue
      a.tif  ok       +0.81     +0.00  +0.00  +0.00
      b.tif  blank    +0.00     +0.00  +0.00  +0.00
      c.tif  thin     +2.24     +0.00  +0.00  +0.00
      d.tif  blank    +0.00     +0.00  +0.00  +0.00

      4 frames: 1 ok, 2 blank, 1 thin, 0 overexposed.
      {pale.neutral_balance()}
      """
    expect names_in("out") == ["a.png", "b.png", "c.png", "d.png", "sheet.html"]

    expect run_well("roll out {base_option} --skip-blank --crop") == """
      scan   verdict        exposure  red    green  blue   left        top        right       bottom
      a.tif  ok             +0.81     +0.00  +0.00  +0.00  24          0          24          0
      b.tif  blank skipped  +0.00     +0.00  +0.00  +0.00  24 guessed  0 guessed  24 guessed  0 guessed
      c.tif  thin           +2.24     +0.00  +0.00  +0.00  24          0          24          0
      d.tif  blank skipped  +0.00     +0.00  +0.00  +0.00  24 guessed  0 guessed  24 guessed  0 guessed

      4 frames: 1 ok, 2 blank, 1 thin, 0 overexposed. Pictures saved: 2.
      {pale.neutral_balance()}
      """
    expect names_in("out") == ["a.png", "c.png", "sheet.html"]
    expect run_well("rest out {base_option} --skip-blank")
      == "{rest_sheet} Pictures saved: 2.\n{pale.neutral_balance()}"
  })
}

test "a roll that's all blank saves only its sheet" with scenarios {
  with_machine(() => {
    write_file("roll/a.tif", blank_scan(pale.base))
    write_file("roll/b.tif", blank_scan(pale.highlight))
    expect run_well("roll out --skip-blank") == """
      scan   verdict        exposure  red    green  blue
      a.tif  blank skipped  +0.00     +0.00  +0.00  +0.00
      b.tif  blank skipped  +0.00     +0.00  +0.00  +0.00

      2 frames: 0 ok, 2 blank, 0 thin, 0 overexposed. Pictures saved: 0.
      There are no pictures to balance.

      """
    expect names_in("out") == ["sheet.html"]
  })
}

test "another roll's picture or a damaged blank scan stops the run, and nothing is removed"
    with scenarios {
  (path, contents, message) = each<(Text, List<u8>, Text)>(
    ("out/z.png", copy "another roll\n".bytes, other_picture_message("z.png")),
    ("roll/b.tif", copy blank_scan(pale.base)[..1000], "b.tif: the file is cut short"),
  )

  with_roll(() => {
    _ = run_well("roll out {base_option}")
    write_file(path, contents)
    expect_stop("roll out {base_option} --skip-blank", message)
  })
}

test "the page keeps a skipped frame's thumbnail but not its link, and all of a locked one"
    with scenarios {
  with_roll(() => {
    write_file("roll/locks.csv", "scan,exposure,red,green,blue,left\nb.tif,2,,,,8\n")
    _ = run_well("roll all {base_option}")
    _ = run_well("roll out {base_option} --skip-blank")
    expect names_in("out") == ["a.png", "b.png", "c.png", "sheet.html"]
    expect read_page("out").contains("<dd>+2.00 locked</dd>")
      and read_page("out").count("<a href") == 3

    var expected = ""
    for line in read_page("all").lines() {
      is_skipped = line.contains("./d.png")
      expected.add(if is_skipped { (line.cut('>').1 else "").trim_suffix("</a>") } else { line })
      expected.add("\n")
    }

    expect read_page("out") + "\n"
      == expected
        .replace("d.tif <mark>blank<", "d.tif <mark>blank skipped<")
        .replace("0 overexposed.", "0 overexposed. Pictures saved: 3.")
  })
}

test "a blank frame with a locked value or margin is printed, and is then a picture like any other"
    with scenarios {
  with_machine(() => {
    for folder in ["roll", "rest"] { write_file("{folder}/01.tif", orange.good_scan()) }
    for number in 2..=5 { write_file("roll/0{number}.tif", blank_scan(orange.base)) }
    write_file("rest/03.tif", blank_scan(orange.base))
    write_file(
      "roll/locks.csv",
      "scan,exposure,red,green,blue,left\n02.tif,1,,,,\n03.tif,,,,,0\n04.tif,,,,,\n",
    )
    expect run_well("roll out --skip-blank") == """
      scan    verdict        exposure      red    green  blue   left      top  right  bottom
      01.tif  ok             +0.81         +0.00  +0.00  +0.00  0         0    0      0
      02.tif  blank          +1.00 locked  +0.00  +0.00  +0.00  0         0    0      0
      03.tif  blank          +0.00         +0.00  +0.00  +0.00  0 locked  0    0      0
      04.tif  blank skipped  +0.00         +0.00  +0.00  +0.00  0         0    0      0
      05.tif  blank skipped  +0.00         +0.00  +0.00  +0.00  0         0    0      0

      5 frames: 1 ok, 4 blank, 0 thin, 0 overexposed. Pictures saved: 3.
      Base 24576 12288 6144, contrast 0.50 0.50 0.50 (red, green, blue).

      """
    expect names_in("out") == ["01.png", "02.png", "03.png", "sheet.html"]
    expect run_command("rest out") == refusal(other_picture_message("02.png"))
  })
}

type Kind = good | thin | overexposed | clear_film | fogged

fn Kind.scan(self) -> List<u8> {
  match self {
    :good => pale.good_scan()
    :thin => thin_scan()
    :overexposed => one_row_scan([(128, [900, 700, 500]), (128, [90, 70, 50])])
    :clear_film => blank_scan(pale.base)
    :fogged => blank_scan(pale.highlight)
  }
}

// The column of locks.csv in which a scan's row has a 0. A note locks nothing.
type Column = exposure | red | green | blue | left | top | right | bottom | note

data Shot { kind: Kind, has_old_picture: Bool, filled: Column? }
type Shots = List<Shot> where 1 <= it.size <= 6

fn locks_for(shots: Shots) -> Text {
  var text = "scan,{Column.all.map(column => column.name).join(",")}\n"
  for at, shot in shots {
    filled = shot.filled else continue
    text.add(
      "{at}.tif,{Column.all.map(column => if column == filled { "0" } else { "" }).join(",")}\n"
    )
  }

  text
}

test "just the blank frames with no lock are left out, and the other pictures are the same" (
  shots: Shots,
  crops: Bool,
  is_plain: Bool,
) with scenarios {
  options = [
    base_option,
    if crops { "--crop" } else { "" },
    if is_plain { "--plain" } else { "" },
  ].join(" ")
  with_machine(() => {
    for at, shot in shots {
      write_file("roll/{at}.tif", shot.kind.scan())
      if shot.has_old_picture { write_file("out/{at}.png", "old") }
    }

    write_file("roll/locks.csv", locks_for(shots))
    _ = run_well("roll all {options}")
    sheet = run_well("roll out {options} --skip-blank")
    (all, saved) = (files_in("all"), files_in("out"))
    for at, shot in shots {
      is_skipped = shot.kind is :clear_film | :fogged and shot.filled is none | some(:note)
      expect saved.get("{at}.png") == if is_skipped { none } else { all.get("{at}.png") }
      expect sheet.lines()[at + 1].contains("blank skipped") == is_skipped
      expect read_page("out").contains("{at}.tif <mark>blank skipped<") == is_skipped
      expect read_page("out").contains("./{at}.png") == not is_skipped
    }

    count = "{shots.count(shot => shot.kind is :overexposed)} overexposed. Pictures saved: {saved.size - 1}."
    expect sheet.contains(count) and read_page("out").contains(count)
  })
}

// The folder `roll` has a good frame and a blank one, and `out` has both of their pictures.
fn with_printed_pair(scene: fn()) {
  with_machine(() => {
    write_file("roll/a.tif", pale.good_scan())
    write_file("roll/b.tif", blank_scan(pale.base))
    _ = run_well("roll out {base_option}")
    scene()
  })
}

test "a run that's killed leaves no false sheet, and no draft once the next has skipped"
    with scenarios {
  operation = each(1..=max_operations)
  option = each("", "--skip-blank")
  with_printed_pair(() => {
    (_, killed) = sim.pause_at_file_operation(
      operation,
      1s,
      () => run_command("roll out {base_option} {option}"),
      _ => main_host().kill(),
    )

    if operation == max_operations { expect killed is none }
    if read_file("out/sheet.html") is some(left) {
      expect left.contains("blank skipped") == not files_in("out").has("b.png")
    }

    _ = run_well("roll out {base_option} --skip-blank")
    expect names_in("out") == ["a.png", "sheet.html"]
  })
}

test "a blank scan that's replaced by a picture stops the run, unless it's been skipped"
    with scenarios {
  operation = each(1..=max_operations)
  with_printed_pair(() => {
    old_page = read_page("out")
    (run, was_untouched) = sim.pause_at_file_operation(
      operation,
      1s,
      () => run_command("roll out {base_option} --skip-blank"),
      _ => {
        write_file("roll/b.tif", pale.good_scan())
        read_file("out/sheet.html") == old_page
      },
    )

    if run.exit_code == 0 {
      is_skipped = run.stdout.contains("blank skipped")
      expect files_in("out").has("b.png") == not is_skipped
      expect not (is_skipped and was_untouched == true)
    } else {
      expect run.exit_code == 1 and run.stderr.contains("b.tif") and run.stderr.contains("changed")
      expect files_in("out").has("b.png")
    }
  })
}

test "runs with and without the option act as if one ran after the other" with scenarios {
  set_time_limit(120s)
  (first, second) = each(("--skip-blank", ""), ("", "--skip-blank"))
  with_printed_pair(
    () => check_concurrent("roll out {base_option} {first}", "roll out {base_option} {second}")
  )
}
