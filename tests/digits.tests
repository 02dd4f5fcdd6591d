import spoken { parse, scan, spell }
import ./helpers { parsed }

fn strings(text: Str) -> Text {
  scan(text, :digits)
    .map(number => {
      :digits(digits) = number.kind else panic("digit mode only finds digits")
      digits
    })
    .join(" ")
}

test strings {
  "five six"                          => "56"
  "oh oh seven"                       => "007"
  "zero"                              => "0"
  "oh"                                => "0"
  "oh\n\n"                            => "0"
  "...oh"                             => ""
  "double oh seven"                   => "007"
  "treble five o one"                 => "55501"
  "triple 0 nine"                     => "0009"
  "020 7946-0018"                     => "02079460018"
  "five five five twelve thirty-four" => "5551234"
  "twenty one twenty"                 => "2120"
  "twenty oh one"                     => "2001"
  "eight hundred five"                => "805"
  "one eight hundred five five five"  => "1800555"
  "two hundred and five six"          => "2056"
  "oh eight hundred"                  => "0800"
  "zero hundred"                      => "000"
  "007 thousand"                      => "007000"
  "twenty one-thirds"                 => "20"
  "one hundred one one hundredth"     => "101"
  "one hundred-one-thirds"            => "1 1"
  "one million 007 thousand"          => "1000000007000"
  "it has two o's"                    => "2"
  "oh, dial oh one, then oh two"      => "01 02"
  "a double room on the twenty-first for a few hundred" => ""
}

test "a lone oh isn't a digit with punctuation on either side" {
  mark = each(".", ",", "!", "(", "\"", "—")
  expect strings(each("{mark}oh", "oh{mark}")) == ""
}

test "a string of digits has its value too" {
  number = parse("oh oh seven", :digits)
  expect number.kind == :digits("007") and number.value.to_int() == 7
}

test "a numeral keeps its leading zeros in every mode" {
  expect parse("01984", each(spoken.Mode.all)).kind == :digits("01984")
  expect parsed("0") == "0 cardinal"
}

type Digit = Int where 0 <= it <= 9
type Said = word(Digit) | figure(Digit) | oh | double(Digit)

test "every digit comes out as it was said" (first: Said, others: List<Said>) {
  var text = "", expected = ""
  for said in [first] + others {
    (words, digits) = match said {
      :word(digit) => (spell(digit), "{digit}")
      :figure(digit) => ("{digit}", "{digit}")
      :oh => ("oh", "0")
      :double(digit) => ("double {spell(digit)}", "{digit}{digit}")
    }

    text.add(" {words}")
    expected.add(digits)
  }

  expect parse(text, :digits).kind == :digits(expected)
}
