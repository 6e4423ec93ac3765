// What the tests share that run the real main on a simulated machine.

import server/scenarios {
  CommandResult, HostProcess, becomes_true, run_command, start_command, write_file,
}
import ./encoding
import ./main

pub const header = "code\tform\tuses\tfirst line\tfirst typed as\n"
pub const old_list = "\n{header}"  // a list that may be replaced, and that no run would save
pub const earth_row = "U+F0000\t⿰口土\t4\t2\t⿰口土\n"

// Each of these can follow `earth_row`.
pub const king_row = "U+F0001\t⿰王林\t1\t7\t⿰王林\n"
pub const scholar_row = "U+F0001\t⿰口士\t1\t3\t⿰口士\n"
pub const water_row = "U+F0001\t⿰水水\t1\t1\t⿰水水\n"

pub const wood_table = "林 ⿰木木"
pub const no_names = "Chen 17\n"  // a book that's the same in both encodings, and once converted
pub const not_a_definition = "expected a component and one finished description, as in 林 ⿰木木"

// The machine starts with `wood_table` in "known", `old_list` in "list" and a Zupu book in "book".
pub fn with_tool(scene: fn()) {
  files: [(Str, [u8])] = [("known", wood_table), ("list", old_list)]
  scenarios.run(main.main, autostart: false, files: files, () => {
    write_file("book", encoding.encode("長子\n⿱林火，⿱⿰木木火。"))
    scene()
  })
}

// Runs any command whose input and output are Zupu. For UTF-8, there's `run_command`.
pub fn run_zupu(arguments: Str, input: Str = "") -> CommandResult {
  process = start_command(arguments)
  process.type_bytes(encoding.encode(input))
  process.close_input()
  exit_code = process.wait_for_exit(1m) else panic("it didn't finish")
  stdout = encoding.decode(process.stdout_bytes()) else panic("the output isn't Zupu")
  CommandResult { exit_code, stdout, stderr: process.stderr() }
}

// Converts with "list" as --list, which is left as the last run saved it. A `table` or an `earlier`
// list is the text of a file that's written for this run.
pub fn convert_zupu(
  input: Str = no_names,
  options: Str = "",
  table: Str? = none,
  earlier: Str? = none,
) -> CommandResult {
  files = file_option("components", table) + file_option("earlier", earlier)
  run_zupu("convert --list list {options}{files}", input)
}

// The file is named after its option.
fn file_option(name: Str, contents: Str?) -> Text {
  write_file(name, contents else return "")
  " --{name} {name}"
}

// Converts with --utf8, and with "list" as --list. It too is left as the last run saved it.
pub fn convert_utf8(input: Str, options: Str = "") -> CommandResult {
  run_command("convert --utf8 --list list {options}", input: input)
}

// Starts a run, and returns once it's waiting for more of its book.
pub fn start_waiting(options: Str) -> HostProcess {
  process = start_command("convert --utf8 {options}")
  process.type_text("。")
  expect becomes_true(1s, () => process.stdout() == "。")
  process
}

// Leaves out the output, which is to be discarded if the run fails.
pub fn finish(process: HostProcess, rest: Str = "") -> CommandResult {
  process.type_text(rest)
  process.close_input()
  exit_code = process.wait_for_exit(1m) else panic("it didn't finish")
  CommandResult { exit_code, stderr: process.stderr() }
}

pub fn reported(stdout: Str, message: Str) -> CommandResult {
  CommandResult { exit_code: 1, stdout, stderr: "zupu: {message}\n" }
}

pub fn failure(message: Str) -> CommandResult {
  CommandResult { exit_code: 2, stderr: "zupu: {message}\n" }
}
