// Runs the real main on a simulated machine.
import server/scenarios { CommandResult, run_command, write_file }
import /src/main
import ./samples { grange, library, limits_text, remedies_text }

// The machine has the sample files, as limits, remedies, library and grange.
pub fn with_tool(scene: fn()) {
  files: [(Str, [u8])] = [
    ("limits", limits_text),
    ("remedies", remedies_text),
    ("library", library),
    ("grange", grange),
  ]
  scenarios.run(main.main, autostart: false, files: files, scene)
}

// Saves the survey as s, and checks it.
pub fn check(survey: Str, options: Str = "") -> CommandResult {
  write_file("s", survey)
  run_command("--limits limits s {options}")
}
