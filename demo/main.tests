import system { FakeEnv, FakeLog, FakeStdout }

// Returns the exit code and the output.
fn run(arguments: List<Text>) -> (u8, Text) {
  var stdout = FakeStdout.new()
  code = with Console = edit stdout, Log = FakeLog.new(), Env = FakeEnv { arguments } { main() }
  (code, stdout.out.utf8_lossy())
}

test "the flash ends on white" {
  (code, output) = run(["flash"])
  expect code == 0 and output.lines().size == 8
  expect output.ends_with("#ffffff  ".repeat(5) + "#ffffff\n")
}

test "the scene change goes from day to night, and is dark in between" {
  (code, output) = run(["scene"])
  rows = output.lines()[1..].map(line => line.words().list()[1..].join(" "))
  expect code == 0 and rows.size == 21
  expect rows[0] == "#5fb4f0 #ffe95c #3fa34d #1d5c35 #8a5a32 #2a6fc9"
  for frame, row in rows { expect (row.count("#000000") == 6) == (8 <= frame <= 12) }
  expect rows[20] == "#1b1440 #e8503a #16383a #0a1c24 #33202c #5a2a5e"
}

test "every effect can be drawn" {
  (code, output) = run([each(Effect.all).name, "--svg"])
  expect code == 0 and output.starts_with("<svg ") and output.ends_with("</svg>\n")
}

test "the bounce is corrected in both ways" {
  (_, output) = run(["bounce"])
  expect output.count("held") == 3 and output.count("capped") == 2
}

test "anything else is a usage error" {
  expect run([]) == (2, "")
  expect run(["dawn"]) == (2, "")
  expect run(["dusk", "--png"]) == (2, "")
}
