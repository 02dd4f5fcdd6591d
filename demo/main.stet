// Lists the numbers in the text on standard input. It takes one optional argument, the mode.

import io
import spoken { Mode, Vocabulary }

fn main() -> u8 {
  mode = chosen_mode() else {
    Log.line("usage: demo [ordinary | year | digits] < text")
    return 2
  }

  text = io.read_stdin().into_text() else {
    Log.line("the input isn't UTF-8")
    return 1
  }

  var vocabulary = Vocabulary.english()
  vocabulary.add("lakh", :scale(5))
  vocabulary.add("score", :group(20))

  for number in spoken.scan(text, mode, vocabulary) {
    words = text[number.span.start..number.span.end]
    value = if number.kind is :digits(digits) { digits } else { "{number.value}" }
    Console.print("{words} = {value} ({number.kind})")
  }

  0
}

fn chosen_mode() -> Mode? {
  match Env.args() {
    [] => :ordinary
    [name] => Mode.from_name(name)
    else => none
  }
}
