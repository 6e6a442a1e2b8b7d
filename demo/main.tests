import system { FakeEnv, FakeLog, FakeStdout }

fn run(arguments: [Text]) -> (u8, Text) {
  var stdout = FakeStdout.new()
  env = FakeEnv { arguments, trusts_arguments: true }
  code = with Console = edit stdout, Log = FakeLog.new(), Env = env { main() }
  (code, stdout.out.utf8_lossy())
}

test "plain rounding loses some of the ship, and the plan doesn't" {
  (code, printed) = run([])
  expect code == 0
  expect printed.contains("Original: 59 cells") and printed.contains("Plain rounding: 51 cells")
  expect printed.contains("This plan: 59 cells") and printed.contains("And its inverse: 59 cells")
}

test "the whole ship stays in view at any angle" {
  expect run(["{each(0..52) * 7}"]).1.contains("This plan: 59 cells")
}

test "the fan turns about the corner in its middle, and stays in view" {
  printed = run(["{each(0..52) * 7}"]).1
  expect printed.contains("10 by 10 sprite") and printed.contains("about (-0.5, -0.5)")
  expect printed.contains("This plan: 44 cells") and printed.contains("And its inverse: 44 cells")
}

expect run(["sideways"]) == (2, "")
