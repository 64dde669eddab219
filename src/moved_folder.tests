// These tests move a run's output folder before each of its file operations in turn.
import file_details
import io
import sim
import server/scenarios { run_command, write_file }
import ./film { Film }
import ./machine { files_in, max_operations, run_well, with_machine }

const stock = Film {}
const options = "--plain --skip-blank --base 36000 14500 8200"

// Both rolls have the same names. The first would replace one of the second's pictures, and remove
// the other.
fn with_two_rolls(scene: fn()) {
  with_machine(() => {
    write_file("first/1.tif", stock.tiny_scan(0.5, 4.0))
    write_file("first/2.tif", stock.tiny_scan(0.0, 0.0))
    for name in ["1", "2"] { write_file("second/{name}.tif", stock.tiny_scan(1.0, 2.0)) }
    _ = run_well("first alone {options}")
    scene()
  })
}

type Successor = nothing | empty_folder | second_roll

// Gives the name `out` to the successor, and returns its files.
fn Successor.take_name(self, is_link: Bool) -> Map<Text, List<u8>> {
  if is_link { io.remove("out") } else { io.rename("out", "done") }
  if self is :nothing { return Map() }
  if is_link {
    io.make_folders("next")
    file_details.make_symlink("next", "out")
  } else {
    io.make_folders("out")
  }

  if self is :second_roll { _ = run_well("second out {options}") }
  files_in(if is_link { "next" } else { "out" })
}

test "a run finishes in the folder that it began with or stops, and leaves the next one alone"
    with scenarios {
  // A move before the first operation is a move before the run.
  operation = each(2..=max_operations)
  successor = each(Successor.all)
  is_link = each(false, true)
  with_two_rolls(() => {
    own = if is_link { "done" } else { "out" }
    for name in ["1.png", "2.png", "sheet.html"] { write_file("{own}/{name}", "old") }
    if is_link { file_details.make_symlink("done", "out") }
    before = files_in(own)
    (run, moved) = sim.pause_at_file_operation(
      operation,
      1s,
      () => run_command("first out {options}"),
      _ => successor.take_name(is_link),
    )

    if operation == max_operations { expect moved is none }
    successors_files = moved else return
    expect files_in(if is_link { "next" } else { "out" }) == successors_files
    if run.exit_code == 0 {
      expect files_in("done") == files_in("alone")
    } else {
      expect run.exit_code == 1
      expect run.stderr == "unmask: the output folder was moved or replaced during the run\n"
      expect files_in("done") == before
    }
  })
}

test "a run that has begun to print into a new folder finishes there" with scenarios {
  operation = each(1..=max_operations)
  with_two_rolls(() => {
    (run, moved) = sim.pause_at_file_operation(
      operation,
      1s,
      () => run_command("first out {options}"),
      _ => if files_in("out").is_empty() {
        none
      } else {
        some(Successor.second_roll.take_name(false))
      },
    )

    if operation == max_operations { expect moved is none }
    some(some(second_rolls_files)) = moved else return
    expect files_in("out") == second_rolls_files
    expect run.exit_code == 0 and files_in("done") == files_in("alone")
  })
}
