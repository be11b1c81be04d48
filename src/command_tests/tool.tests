// Helpers for this folder's tests, which run the real main on a simulated machine.
import server/scenarios { CommandResult, read_file, run_command, write_file }
import ../main

pub const first_parts = "--hub 36 --rim 24"
pub const one_angle = "{first_parts} --min-angle 47.5 --max-angle 47.5"
pub const usual_angles = "{first_parts} --min-angle 40 --max-angle 80"
pub const measured = "--erd 530 --flange-diameter 50 --flange-distance 30,20"

pub fn with_tool(scene: fn()) { scenarios.run(main.main, autostart: false, scene) }

pub fn expect_answer(arguments: Str, answer: [u8]) {
  with_tool(() => {
    expect run_command(arguments) == CommandResult { stdout: answer.utf8_lossy() }
  })
}

pub fn expect_refusal(arguments: Str, message: Str) {
  outcome = run_command(arguments)
  expect outcome.exit_code == 2 and outcome.stdout == ""
  expect outcome.stderr.contains(message)
  expect outcome.stderr.starts_with("lace: ") and outcome.stderr.ends_with(" (see --help)\n")
}

pub fn no_pattern(reason: Str) -> CommandResult {
  CommandResult { exit_code: 1, stderr: "lace: {reason}\n" }
}

pub fn run_with_stock(arguments: Str, stock: Str) -> CommandResult {
  write_file("stock.txt", stock)
  outcome = run_command("{arguments} --stock stock.txt")
  expect read_file("stock.txt") == stock
  outcome
}

pub fn with_sizes(erd: Str, diameter: Str, distance: Str) -> Text {
  sizes = "--erd {erd} --flange-diameter {diameter} --flange-distance {distance}"
  "{first_parts} --min-angle 40 --max-angle 80 {sizes}"
}
