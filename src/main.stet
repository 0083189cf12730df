// The command that drives the library.
import cli
import io
import json
import ./wall { Wall }

// Measures the strips of a wall.
data Options { wall: cli.File }

Options is cli.Cli { wall as "WALL" }

fn main() -> u8 {
  options = cli.read<Options>("mural") catch e { return cli.report(e) }
  described = json.decode_strict<Wall>(io.read(options.wall.path()))
  for strip in described.strips { Console.print("{strip.painted_area()} sq ft") }
  0
}
