import system { FakeLog, FakeStdout }

test "the preview is valid at each step, and gets past the stray comma" {
  var stdout = FakeStdout.new()
  code = with Console = edit stdout, Log = FakeLog.new() { main() }
  expect code == 0

  printed = stdout.out.utf8_lossy()
  expect printed.lines()[3..7] == [
    `{"name":"Ada"«}»`,
    `  final: "name":"Ada"`,
    `{"name":"Ada",«"":null}»`,
    `  refused: expected "string", and not ","`,
  ]

  expect printed.lines().last() == `{"name":"Ada","scores":[9,7]}`
}
