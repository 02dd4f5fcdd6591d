import system { FakeEnv, FakeLog, FakeStdin, FakeStdout }

fn run(arguments: List<Text>, input: Str) -> (u8, Text) {
  var stdout = FakeStdout.new()
  code = with Stdout, Console = edit stdout,
      Log = FakeLog.new(),
      Env = FakeEnv { arguments },
      Stdin = FakeStdin.new(input) {
    main()
  }

  (code, stdout.out.utf8_lossy())
}

test "the demo lists each number with its value and kind" {
  expect run([], "Four score and seven years ago, 2.5 million came.")
    == (0, "Four score and seven = 87 (cardinal)\n2.5 million = 2500000 (decimal)\n")
  expect run(["digits"], "oh oh seven") == (0, "oh oh seven = 007 (digits)\n")
  expect run(["roman"], "five") == (2, "")
}

test "the demo rewrites its input, and adds nothing to it" {
  expect run(["rewrite"], "Five or two lakh,\r\nor so") == (0, "Five or 200,000,\r\nor so")
  expect run(["rewrite", "0"], "five\n") == (0, "5\n")
  expect run(["rewrite", "year"], "five, nineteen ten") == (0, "five, 1910")
  expect run(["rewrite", "year", "5"], "five, nineteen ten") == (0, "5, 1910")
  expect run(each(["rewrite", "-1"], ["rewrite", "roman"], ["rewrite", "year", "x"]), "ten")
    == (2, "")
}

test "the demo refuses input that isn't UTF-8" {
  var stdout = FakeStdout.new(), log = FakeLog.new()
  code = with Stdout, Console = edit stdout,
      Log = edit log,
      Env = FakeEnv { arguments: [] },
      Stdin = FakeStdin.new([0xFF]) {
    main()
  }

  expect code == 1 and stdout.out.is_empty()
  expect log.lines == ["the input isn't UTF-8"]
}
