// Runs the real main on a simulated machine. The tests that use these helpers are in end_to_end/,
// with a file for each subject.
import server/scenarios { CommandResult, run_command, write_file }
import ./cases { Case }
import ./fixtures

// The collector scans 100 bytes a step, so the cache takes four steps. The first collection starts
// on the third step, two steps before the heap is full.
pub const trace_csv = "duration,bytes,kind\n1ms,400,cache\n1ms,300,scratch\n3ms,450,scratch\n"
pub const small = "trace lifetimes --scan 100kB --ceiling 1000 --pause 50us"

// Runs a scene on the small trace above, and the fixtures' lifetimes.
pub fn with_tool(scene: fn()) {
  files = [("trace", trace_csv.bytes), ("lifetimes", fixtures.lifetimes_csv.bytes)]
  scenarios.run(main, autostart: false, files: files, scene)
}

// Runs a scene on the two files of a drawn case.
pub fn with_case(case: Case, scene: fn()) {
  with_tool(() => {
    write_file("trace", case.trace_csv())
    write_file("lifetimes", case.lifetimes_csv())
    scene()
  })
}

// Runs the command on these rows of the two files, and compares all that it prints.
pub fn expect_report(
  trace_rows: Str,
  lifetime_rows: Str,
  options: Str,
  expected: Str,
  exit_code: u8 = 0,
) {
  with_tool(() => {
    write_file("trace", "duration,bytes,kind\n{trace_rows}")
    write_file("lifetimes", "kind,percent,lifetime\n{lifetime_rows}")
    expect run_command("trace lifetimes {options}") == CommandResult { exit_code, stdout: expected }
  })
}

// How the command ends if its input is bad.
pub fn refused_with(message: Str) -> CommandResult {
  CommandResult { exit_code: 2, stderr: "gcpace: {message}\n" }
}

// Returns the end of the first line that has this in its first column.
pub fn last_cell(report: Str, first_cell: Str) -> Text {
  line = report.lines().first_where(line => line.starts_with("{first_cell}  "))
    else panic("the report has no such line")
  cell = line.split_text("  ").last() else panic("a line has a cell")
  cell.trim()
}
