// What the command's tests share. They run the real main on a simulated machine.
import json
import mural { Budget, Ground, Length, Opening, Strip, Strips }
import server/scenarios { CommandResult, run_command }
import ../samples { wall_of }
import ./main

pub const sample_rates: Str = embed "../../examples/rates.json"
pub const yard_rates: Str = embed "../../examples/yard_rates.json"
pub const library: Str = embed "../../examples/library.json"
pub const underpass: Str = embed "../../examples/underpass.json"

pub fn with_files(rates_json: Str, wall_json: Str, scene: fn()) {
  scenarios.run(
    main.main,
    autostart: false,
    files: [("rates", rates_json), ("wall", wall_json), ("underpass", underpass)],
    scene,
  )
}

pub fn refused(message: Str) -> CommandResult {
  CommandResult { exit_code: 1, stderr: "mural: {message}\n" }
}

pub fn budget_printed() -> Budget {
  json.parse(run_command("--json rates wall").stdout).root().item(0).decode<Budget>()
}

// A strip of simple design on concrete above pavement.
pub fn plain_strip(width: Length, height: Length, take machine: Text? = none) -> Strip {
  Strip { width, height, surface: "concrete", detail: "simple", ground: :pavement, machine }
}

pub fn strip_with(width: Length, height: Length, take openings: List<Opening>) -> Strip {
  Strip { ..plain_strip(width, height), openings }
}

pub fn above(ground: Ground, strip: Strip) -> Strip { Strip { ..strip, ground } }

pub fn wall_file(take strips: Strips) -> Text { json.encode(wall_of(strips)) }
