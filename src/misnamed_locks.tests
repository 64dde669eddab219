// A run stops if the roll has no locks.csv, but a file that may have been meant as one.
import server/scenarios { run_command, write_file }
import ./machine { expect_stop, is_folder, with_scans }
import ./row_scans { orange }

const corrections = "scan,exposure,red,green,blue\n01.tif,-1.5,,,\n"

fn misnamed(names: Str) -> Text {
  "the roll has no locks.csv, but it has {names}: save any corrections as locks.csv"
}

test "corrections under a name that isn't quite locks.csv stop the run" with scenarios {
  with_scans([orange.bordered_scan(orange.base)], () => {
    write_file("roll/Locks.csv.txt", corrections)
    expect_stop("roll out", misnamed("Locks.csv.txt"))
    expect not is_folder("out")
  })
}

test "beside no locks.csv, a file stops the run exactly if it's named like one" with scenarios {
  start = each("lock", "locks", "LOCK", "lOcKs", "loc", "block", ".locks")
  rest = each("", ".csv", ".csv.txt", " (1).csv", "2.xlsx", "_old", "–1", "wood", "ss", "é", ".PNG")
  name = "{start}{rest}"
  is_like_locks =
    start is not "loc" | "block" | ".locks" and rest is not "wood" | "ss" | "é" | ".PNG"
  with_scans([orange.bordered_scan(orange.base)], () => {
    write_file("out/sheet.html", "old")
    write_file("roll/{name}", corrections)
    is_real = name is "locks.csv" | "lOcKs.csv"
    if is_like_locks and not is_real {
      expect_stop("roll out", misnamed(name))
    } else {
      run = run_command("roll out")
      expect run.exit_code == 0 and run.stdout.contains("-1.50 locked") == is_real
    }

    if not is_real { write_file("roll/LOCKS.CSV", corrections) }
    expect run_command("roll out").stdout.contains("-1.50 locked")
  })
}

test "every misnamed file is named, and no scan, picture or folder is one" with scenarios {
  with_scans([orange.bordered_scan(orange.base)], () => {
    for name in ["lock.tif", "Locks 2.TIFF"] {
      write_file("roll/{name}", orange.bordered_scan(orange.base))
    }

    for name in ["lock.png", "lock 17/order.txt"] { write_file("roll/{name}", "") }
    expect run_command("roll out").exit_code == 0
    for name in ["lock.csv", "locks.tif.txt"] { write_file("roll/{name}", corrections) }
    expect_stop("roll out", misnamed("lock.csv, locks.tif.txt"))
  })
}
