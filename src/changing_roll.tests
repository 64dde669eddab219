// These tests change a roll before each of a run's file operations in turn.
import sim
import server/scenarios { read_file_bytes, run_command, write_file }
import ./film { Film, scan_file }
import ./main
import ./preview { Preview, cell_of }

const stock = Film {}
const options = "--plain --base 36000 14500 8200"

// A run takes fewer file operations than this.
const max_operations = 70

fn tiny_scan(brightness: F64) -> List<u8> {
  cells = [stock.expose(brightness), stock.expose(8.0 * brightness)].map(cell_of)
  scan_file(Preview { columns: 2, rows: 1, cells })
}

// What a run has left in a folder.
data Output { picture: List<u8>?, sheet: List<u8>? }

fn output_in(out: Str) -> Output {
  Output { picture: read_file_bytes("{out}/1.png"), sheet: read_file_bytes("{out}/sheet.html") }
}

fn undisturbed_output(out: Str) -> Output {
  if run_command("roll {out} {options}").exit_code != 0 { panic("the command failed") }
  output_in(out)
}

test "whenever a scan is replaced, no run mixes the old one with the new" with scenarios {
  operation = each(1..=max_operations)
  scenarios.run(main.main, autostart: false, () => {
    write_file("roll/1.tif", tiny_scan(0.5))
    before = undisturbed_output("before")
    (run, change) = sim.pause_at_file_operation(
      operation,
      1m,
      () => run_command("roll out {options}"),
      _ => write_file("roll/1.tif", tiny_scan(6.0)),
    )

    if operation == max_operations { expect change is none }
    if run.exit_code == 0 {
      expect output_in("out") == before or output_in("out") == undisturbed_output("after")
    } else {
      expect run.exit_code == 1 and run.stderr.contains("1.tif") and run.stderr.contains("changed")
      expect output_in("out") == Output { picture: none, sheet: none }
    }
  })
}
