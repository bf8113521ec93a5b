// Runs the real main, and the real Python module, on a simulated machine. Each of the other files
// in this folder tests one subject that way.
import server/scenarios { CommandResult, run_command }
import ../main

pub data Files { benches: List<u8>, holes: List<u8>, samples: List<u8> }

// Each of the three is the rows below a file's headings.
pub fn files_of(benches: Str, holes: Str, samples: Str) -> Files {
  with_headings(benches, "hole,collar,dip,depth", holes, samples)
}

// The same, for holes whose rows end with an area.
pub fn files_with_areas(benches: Str, holes: Str, samples: Str) -> Files {
  with_headings(benches, "hole,collar,dip,depth,area", holes, samples)
}

fn with_headings(benches: Str, hole_headings: Str, holes: Str, samples: Str) -> Files {
  Files {
    benches: concat(["bench,crest,floor\n", benches]),
    holes: concat([hole_headings, "\n", holes]),
    samples: samples_file(samples),
  }
}

pub fn samples_file(rows: Str) -> List<u8> { concat(["hole,from,to,cao,mgo,sio2\n", rows]) }

// On the machine, the files are named benches, holes and samples.
pub fn run_with_arguments(files: Files, arguments: Str) -> CommandResult {
  disk: List<(Str, [u8])> = [
    ("benches", files.benches),
    ("holes", files.holes),
    ("samples", files.samples),
  ]
  var ran: CommandResult? = none
  scenarios.run(main.main, autostart: false, files: disk, () => ran = run_command(arguments))
  ran else panic("the scene is run")
}

pub fn run_on(files: Files, options: Str = "") -> CommandResult {
  run_with_arguments(files, "benches holes samples {options}")
}

pub fn refused(message: Str) -> CommandResult {
  CommandResult { exit_code: 1, stderr: "benches: {message}\n" }
}

pub fn block_listing(rows: [Str]) -> CommandResult {
  headings = "hole,bench,change,old_grade,old_cao,old_mgo,old_sio2,new_grade,new_cao,new_mgo,"
    + "new_sio2,length,sampled,lost,unlogged,undrilled"
  CommandResult { stdout: "{headings}\n{rows.join("\n")}\n" }
}

pub fn tonnes_listing(rows: [Str]) -> CommandResult {
  CommandResult { stdout: "bench,grade,old_tonnes,new_tonnes,cao,mgo,sio2\n{rows.join("\n")}\n" }
}

// Returns the cells of the top bench's row among the report's whole benches.
pub fn top_bench_cells(files: Files, options: Str) -> List<Text> {
  lines = run_on(files, "--density 2.5 {options}").stdout.lines()
  title = lines.find_where(line => line.starts_with("Whole benches")) else panic("it's reported")
  lines[title + 2].words().map(cell => cell.replace(",", ""))
}
