// These tests run the real main on a simulated machine.
import server/scenarios { CommandResult, run_command }

fn with_tool(scene: fn()) { scenarios.run(main, autostart: false, scene) }

test "explain gives its reason for a refusal" with scenarios {
  with_tool(() => {
    expect run_command("explain 10^^9999") == CommandResult {
      exit_code: 1,
      stdout: "Refused. That tower is too tall for my word, which stops at level 2047.\n",
    }
  })
}
