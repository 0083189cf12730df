// These tests run the real main on a simulated machine.
import server/scenarios { CommandResult, run_command }

const fence = """
  \{"name": "Fence", "strips": [
    \{"width": 10, "height": 5, "surface": "brick", "detail": "simple", "ground": "soil"}
  ]}
  """

test "measures a wall" with scenarios {
  scenarios.run(main, autostart: false, files: [("fence.json", fence)], () => {
    expect run_command("fence.json") == CommandResult { stdout: "50.0000 sq ft\n" }
  })
}
