// Lists the numbers in the text on standard input, or prints that text with its numbers in figures.

import io
import spoken { Limit, Mode, Vocabulary }

// With no limit, `rewrite` has its usual one.
type Command = list(Mode) | rewrite(Mode, Limit?)

fn main() -> u8 {
  command = chosen_command() else {
    Log.line("usage: demo [ordinary | year | digits] < text")
    Log.line("       demo rewrite [ordinary | year | digits] [LIMIT] < text")
    return 2
  }

  text = io.read_stdin().into_text() else {
    Log.line("the input isn't UTF-8")
    return 1
  }

  var vocabulary = Vocabulary.english()
  vocabulary.add("lakh", :scale(5))
  vocabulary.add("score", :group(20))

  match command {
    :list(mode) => list_numbers(text, mode, vocabulary)
    :rewrite(mode, none) => Stdout.write(spoken.rewrite(text, mode, vocabulary).text)
    :rewrite(mode, some(limit)) => Stdout.write(spoken.rewrite(text, mode, vocabulary, limit).text)
  }

  0
}

fn list_numbers(text: Str, mode: Mode, vocabulary: Vocabulary) {
  for number in spoken.scan(text, mode, vocabulary) {
    words = text[number.span.start..number.span.end]
    value = if number.kind is :digits(digits) { digits } else { "{number.value}" }
    Console.print("{words} = {value} ({number.kind})")
  }
}

fn chosen_command() -> Command? {
  match Env.args() {
    [] => :list(:ordinary)
    ["rewrite"] => :rewrite(:ordinary, none)
    ["rewrite", name] if Mode.from_name(name) is some(mode) => :rewrite(mode, none)
    ["rewrite", limit] => :rewrite(:ordinary, try Limit.of(try limit.to_int()))
    ["rewrite", name, limit] => :rewrite(try Mode.from_name(name), try Limit.of(try limit.to_int()))
    [name] => :list(try Mode.from_name(name))
    else => none
  }
}
