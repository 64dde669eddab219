// These tests change a roll before each of a run's file operations in turn.
import sim
import server/scenarios { read_file_bytes, remove_file, run_command, write_file }
import ./film { Film, scan_file }
import ./machine { files_in, max_operations, run_well, with_machine }

const stock = Film {}
const options = "--plain --base 36000 14500 8200"

fn undisturbed_output(out: Str) -> Map<Text, List<u8>> {
  _ = run_well("roll {out} {options}")
  files_in(out)
}

test "whenever a scan is replaced, no run mixes the old one with the new" with scenarios {
  operation = each(1..=max_operations)
  with_machine(() => {
    write_file("roll/1.tif", stock.tiny_scan(0.5, 4.0))
    before = undisturbed_output("before")
    (run, change) = sim.pause_at_file_operation(
      operation,
      1m,
      () => run_command("roll out {options}"),
      _ => write_file("roll/1.tif", stock.tiny_scan(6.0, 48.0)),
    )

    if operation == max_operations { expect change is none }
    if run.exit_code == 0 {
      expect files_in("out") == before or files_in("out") == undisturbed_output("after")
    } else {
      expect run.exit_code == 1 and run.stderr.contains("1.tif") and run.stderr.contains("changed")
      expect files_in("out").is_empty()
    }
  })
}

test "a scan that's replaced by one too small for its margins stops the run" with scenarios {
  operation = each(1..=max_operations)
  with_machine(() => {
    write_file("roll/1.tif", scan_file(stock.frame(0.0)))
    write_file("roll/locks.csv", "scan,exposure,red,green,blue,left\n1.tif,,,,,20\n")
    before = undisturbed_output("before")
    (run, _) = sim.pause_at_file_operation(
      operation,
      1m,
      () => run_command("roll out {options}"),
      _ => write_file("roll/1.tif", stock.tiny_scan(6.0, 48.0)),
    )

    if run.exit_code == 0 {
      expect files_in("out") == before
    } else {
      expect run.exit_code == 1 and run.stderr.contains("1.tif")
      expect files_in("out").is_empty()
    }
  })
}

type Edit = add_lock | change_lock | remove_lock | add_scan | replace_scan | remove_scan

fn lock_exposure(path: Str, scan: Str, stops: Int) {
  write_file(path, "scan,exposure,red,green,blue\n{scan},{stops},,,\n")
}

fn Edit.make(self) {
  match self {
    :add_lock => lock_exposure("roll/LOCKS.CSV", "2.tif", 2)
    :change_lock => lock_exposure("roll/locks.csv", "1.tif", 2)
    :remove_lock => remove_file("roll/locks.csv")
    :add_scan => write_file("roll/3.tif", stock.tiny_scan(6.0, 48.0))
    :replace_scan => write_file("roll/2.tif", stock.tiny_scan(6.0, 48.0))
    :remove_scan => remove_file("roll/2.tif")
  }
}

test "a run that follows an edit has the last word, whenever an earlier one ends" with scenarios {
  operation = each(1..=max_operations)
  roll_edit = each(Edit.all)
  with_machine(() => {
    for name in ["1", "2"] { write_file("roll/{name}.tif", stock.tiny_scan(0.5, 4.0)) }
    lock_exposure("roll/locks.csv", "1.tif", -1)
    (earlier, later) = sim.pause_at_file_operation(
      operation,
      1m,
      () => run_command("roll out {options}"),
      _ => {
        roll_edit.make()
        run_command("roll out {options}")
      },
    )

    if operation == max_operations { expect later is none }
    run = later else return
    if roll_edit is :remove_scan and read_file_bytes("out/2.png") is not none {
      // The earlier run had its turn first, and its second picture is no longer of this roll.
      expect run.exit_code == 1 and run.stderr.contains("the output folder holds 2.png")

      // Its work stays, though a pause this long may have timed out one of its saves.
      write_file("roll/2.tif", stock.tiny_scan(0.5, 4.0))
      if earlier.exit_code == 0 { expect files_in("out") == undisturbed_output("before") }
    } else {
      expect run.exit_code == 0 and files_in("out") == undisturbed_output("after")
    }
  })
}
