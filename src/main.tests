// These tests run the real main on a simulated machine.
import server/scenarios { run_command }

fn with_tool(scene: fn()) { scenarios.run(main, autostart: false, scene) }

test "the bay's dimensions are checked" with scenarios {
  with_tool(() => {
    expect run_command("--stacks 3 --tiers 4").stdout.contains("9 containers")
    expect run_command("--stacks 1").exit_code == 2
  })
}
