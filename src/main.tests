// These tests run the real main on a simulated machine.
import server/scenarios { CommandResult, run_command }

fn with_tool(scene: fn()) { scenarios.run(main, autostart: false, scene) }

test "the target is printed" with scenarios {
  with_tool(() => {
    expect run_command("--planet 29.5 --shaft 1")
      == CommandResult { stdout: "Target: 2/59 turns of the planet for each turn of the shaft.\n" }
  })
}

test "a bad period is a usage error" with scenarios {
  with_tool(() => {
    result = run_command("--planet 0 --shaft 1")
    expect result.exit_code == 2 and result.stderr.contains("--planet: has to be a number of days")
  })
}
