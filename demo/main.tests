import system { FakeEnv, FakeLog, FakeStdout }

// Returns the exit code and the output.
fn run(arguments: List<Text>) -> (u8, Text) {
  var stdout = FakeStdout.new()
  code = with Console = edit stdout, Log = FakeLog.new(), Env = FakeEnv { arguments } { main() }
  (code, stdout.out.utf8_lossy())
}

test "the flash ends on white" {
  (code, output) = run(["flash"])
  expect code == 0 and output.lines().size == 8
  expect output.ends_with("#ffffff  ".repeat(5) + "#ffffff\n")
}

test "every effect can be drawn" {
  (code, output) = run([each(Effect.all).name, "--svg"])
  expect code == 0 and output.starts_with("<svg ") and output.ends_with("</svg>\n")
}

test "the bounce is corrected in both ways" {
  (_, output) = run(["bounce"])
  expect output.count("held") == 3 and output.count("capped") == 2
}

test "anything else is a usage error" {
  expect run([]) == (2, "")
  expect run(["dawn"]) == (2, "")
  expect run(["dusk", "--png"]) == (2, "")
}
