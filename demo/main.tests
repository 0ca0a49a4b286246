import system { FakeEnv, FakeLog, FakeStdout }

test "it plays four phrases, and the last two stay out of the banned bars" {
  var stdout = FakeStdout.new()
  code = with Console = edit stdout, Log = FakeLog.new(), Env = (FakeEnv { arguments: ["7"] }) {
    main()
  }

  expect code == 0

  rows = stdout.out.utf8_lossy()
    .lines()
    .filter(line => line.starts_with(" "))
    .map(line => line.words().filter_map(word => word.to_int()))
  phrases = rows.filter(positions => not positions.is_empty())
  expect phrases.map(positions => positions.size) == [16, 16, 16, 16]
  expect (phrases[2] + phrases[3]).all(position => position >= 30)
}

test "it refuses a seed that isn't a number" {
  code = with Console = FakeStdout.new(),
      Log = FakeLog.new(),
      Env = (FakeEnv { arguments: ["x"] }) {
    main()
  }

  expect code == 2
}
