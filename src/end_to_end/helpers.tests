// What the tests in this folder share. They run the real main on a simulated machine, and each file
// has one subject.
import server/scenarios { CommandResult, run_command }
import ../main

pub const checks_header = "field,test,value\n"
pub const when_header = "field,test,value,when\n"

// Runs `scene` on a new machine that has the program and these files.
pub fn with_machine(files: [(Str, [u8])], scene: fn()) {
  scenarios.run(main.main, autostart: false, files: files, scene)
}

// Runs the program once, on this standard input. `layout` and `checks` are tables, which are saved
// and named by their options. `files` are any others that `arguments` names.
pub fn run_nbi(
  input: [u8] = [],
  layout: Str? = none,
  checks: Str? = none,
  arguments: Str = "",
  files: [(Str, [u8])] = [],
) -> CommandResult {
  var command: Text = arguments, saved = copy files, ran = CommandResult {}
  if layout is some(text) {
    saved.push(("layout.csv", text.bytes))
    command += " --layout layout.csv"
  }

  if checks is some(text) {
    saved.push(("checks.csv", text.bytes))
    command += " --checks checks.csv"
  }

  with_machine(saved, () => { ran = run_command(command.trim(), input: input) })
  ran
}
