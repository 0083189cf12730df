// How the name of a wall or a machine is printed.
import json
import server/scenarios { run_command }
import ./scenes { budget_printed, library, sample_rates, with_files, yard_rates }

with scenarios

test "a name can't send escapes to the terminal" {
  with_files(
    sample_rates.replace("step", `\u001b[2J`),
    library.replace("Branch", `\u001b[2J`),
    () => {
      run = run_command("rates wall")
      expect run.exit_code == 0 and not run.stdout.has(27)
    },
  )
}

test "a title leaves out a direction mark, and the JSON keeps it" {
  (name, title) = each(("Gan Meir\u{200f}", "Gan Meir"), ("a\tb", "a\u{fffd}b"))
  with_files(yard_rates, library.replace(`"Branch library"`, json.quote(name)), () => {
    expect run_command("rates wall").stdout.lines()[0] == title
    expect budget_printed().wall == name
  })
}
