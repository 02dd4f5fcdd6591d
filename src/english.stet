// The English number words.

// Each word's position is its value.
pub const below_twenty: List<Text> = [
  "zero", "one", "two", "three", "four", "five", "six", "seven", "eight", "nine", "ten", "eleven",
  "twelve", "thirteen", "fourteen", "fifteen", "sixteen", "seventeen", "eighteen", "nineteen",
]

// These begin at two tens.
pub const tens: List<Text> = [
  "twenty", "thirty", "forty", "fifty", "sixty", "seventy", "eighty", "ninety",
]

// Each is a thousand times the one before it, so a billion is 10^9.
pub const scales: List<Text> = [
  "thousand", "million", "billion", "trillion", "quadrillion", "quintillion", "sextillion",
  "septillion", "octillion", "nonillion", "decillion", "undecillion", "duodecillion",
  "tredecillion", "quattuordecillion", "quindecillion", "sexdecillion", "septendecillion",
  "octodecillion", "novemdecillion", "vigintillion",
]

pub const fraction_signs: List<(Text, Int, u64)> = [
  ("½", 1, 2),
  ("⅓", 1, 3),
  ("⅔", 2, 3),
  ("¼", 1, 4),
  ("¾", 3, 4),
  ("⅕", 1, 5),
  ("⅖", 2, 5),
  ("⅗", 3, 5),
  ("⅘", 4, 5),
  ("⅙", 1, 6),
  ("⅚", 5, 6),
  ("⅐", 1, 7),
  ("⅛", 1, 8),
  ("⅜", 3, 8),
  ("⅝", 5, 8),
  ("⅞", 7, 8),
  ("⅑", 1, 9),
  ("⅒", 1, 10),
]

pub fn ordinal_of(cardinal: Str) -> Text {
  match cardinal {
    "one" => "first"
    "two" => "second"
    "three" => "third"
    "five" => "fifth"
    "eight" => "eighth"
    "nine" => "ninth"
    "twelve" => "twelfth"
    else => if cardinal.strip_suffix("y") is some(stem) { "{stem}ieth" } else { "{cardinal}th" }
  }
}
