// These tests run the real main on a simulated machine.
import server/scenarios { CommandResult, run_command }

fn with_tool(scene: fn()) { scenarios.run(main, autostart: false, scene) }

fn expect_refusal(arguments: Str, message: Str) {
  outcome = run_command(arguments)
  expect outcome.exit_code == 2 and outcome.stdout == ""
  expect outcome.stderr.contains(message)
}

test "prints the shared symmetry" with scenarios {
  with_tool(() => {
    expect run_command("--hub 36 --rim 24") == CommandResult { stdout: "Shared symmetry: 6-fold\n" }
  })
}

test "a wheel that can't exist is refused" with scenarios {
  with_tool(() => {
    expect_refusal("--rim 24", "--hub is needed")
    expect_refusal("--hub 35 --rim 24", "must be an even number from 2 to 1000")
    expect_refusal("--hub 0 --rim 24", "must be an even number from 2 to 1000")
    expect_refusal("--hub 36 --rim 0", "must be from 1 to 1000")
    expect_refusal("--hub 36 --rim 1001", "must be from 1 to 1000")
    expect_refusal("--hub 36 --rim 24 --offset 20", "less than the one between a flange's holes")
    expect_refusal("--hub 36 --rim 24 --offset 9mm", "as a fraction of a turn")
  })
}
