// Runs the real main, and the real Python module, on a simulated machine. The tests that do so are
// in command/, with a file for each rule or subject.
import server/scenarios { CommandResult, run_command, write_file }
import ./sketch { Sketch }

pub fn with_tool(scene: fn()) { scenarios.run(main, autostart: false, scene) }

pub fn plan_for_file(file: Str, options: Str) -> CommandResult {
  write_file("office.json", file)
  run_command("office.json {options}")
}

pub fn plan_for(office: Sketch, options: Str) -> CommandResult {
  plan_for_file(office.file(), options)
}
