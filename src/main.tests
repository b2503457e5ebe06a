// Runs the real main on a simulated machine, for the tests in end_to_end/. A helper is here only if
// several of those files use it.
import server/scenarios { CommandResult, main_host, read_file_bytes, run_command, write_file }
import ./helpers { sample_snapshot }

// What the machine has at first: a snapshot called snap, and traces called a, b and c.
pub data Inputs { snapshot: List<u8>, traces: List<Text> }

// Of eight pages, both starts need 2 and 5, and only one needs 0 or 7.
pub const two_starts = Inputs {
  snapshot: sample_snapshot(8),
  traces: [
    "0 read 0x2000 8\n10 write 0x5000 ff\n20 read 0 1\n",
    "# a comment\n0 read 0x5000 8\n5 release 0 0x1000\n9 read 0x2000 8\n9 read 0x7000 1\n",
  ],
}

pub fn with_inputs(inputs: Inputs, scene: fn()) {
  names: [Str; 3] = ["a", "b", "c"]
  var files: List<(Str, [u8])> = [("snap", inputs.snapshot)]
  for i, recorded in inputs.traces { files.push((names[i], recorded)) }
  scenarios.run(main, autostart: false, files: files, scene)
}

pub fn with_empty_disk(scene: fn()) { scenarios.run(main, autostart: false, scene) }

// `pack` refuses a trace of zero bytes, so one that may have no events begins with this.
pub const opening_comment = "#\n"

// Returns a trace that reads these pages in order, a microsecond apart.
pub fn trace_of_pages(pages: [Int]) -> Text {
  reads = List.filled_by(pages.size, i => "{i} read {pages[i] * 4096} 1\n")
  opening_comment + reads.join("")
}

// Packs `two_starts` into a file called image, whose batch is pages 2 and 5.
pub fn pack_image() {
  expect run_command("pack snap a b -o image --budget 8K").exit_code == 0
}

// Returns what `pack` makes of a snapshot with these traces and options. It uses files of its own.
pub fn image_of(snapshot: [u8], arguments: Str) -> List<u8> {
  write_file("other", snapshot)
  expect run_command("pack other {arguments} -o other-image").exit_code == 0
  read_file_bytes("other-image") else panic("it was just packed")
}

// A read takes 1 ms, and 1 ms more for each page. A background read has two pages.
pub const slow_storage = "--latency 1ms --bandwidth 4000K --read-size 8K"

// Each place where a command takes a trace, which is named c here.
pub table TraceUse | arguments: Str {
  packed_first     | "pack snap c a -o out"
  packed_last      | "pack snap a c -o out"
  replayed         | "restore image c -o out"
}

// Each command that saves a file, which is named out here.
pub table Saver | arguments: Str {
  packing       | "pack snap a -o out"
  restoring     | "restore image a -o out"
}

// Tests that interrupt a command try each of its file operations, by number, up to this one. It's
// a little more than any of their commands makes. If one comes to make as many, then
// `run_while_rewriting` fails, and this has to be raised.
pub const most_file_operations = 65

pub fn refusal(exit_code: u8, message: Str) -> CommandResult {
  CommandResult { exit_code, stderr: "lazy-restore: {message}\n" }
}

pub const not_a_snapshot = "this is an image made by `pack`, and not a snapshot"

pub fn bad_page(page: Int) -> CommandResult {
  refusal(1, "image: the page at 0x{(page * 4096).hex(1)} is damaged")
}

// Returns a report's lines, with one space between columns.
pub fn lines_of(printed: Str) -> List<Text> {
  printed.lines().map(line => line.words().list().join(" "))
}

// Returns the names of the hidden files in a folder.
pub fn hidden_in(folder: Path) -> List<Text> {
  main_host().run_function(() => io.list_names(folder)).filter(name => name.starts_with("."))
}
