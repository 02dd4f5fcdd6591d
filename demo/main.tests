import system { FakeEnv, FakeLog, FakeStdin, FakeStdout }

fn run(arguments: List<Text>, input: Str) -> (u8, Text) {
  var stdout = FakeStdout.new()
  code = with Console = edit stdout,
      Log = FakeLog.new(),
      Env = FakeEnv { arguments },
      Stdin = FakeStdin.new(input) {
    main()
  }

  (code, stdout.out.utf8_lossy())
}

test "the demo lists each number with its value and kind" {
  expect run([], "Four score and seven years ago, 2.5 million came.")
    == (0, "Four score and seven = 87 (cardinal)\n2.5 million = 2500000 (decimal)\n")
  expect run(["digits"], "oh oh seven") == (0, "oh oh seven = 007 (digits)\n")
  expect run(["roman"], "five") == (2, "")
}
