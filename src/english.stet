// The English number words.

import ./meaning { Meaning }

// Each word's position is its value.
pub const below_twenty: List<Text> = [
  "zero", "one", "two", "three", "four", "five", "six", "seven", "eight", "nine", "ten", "eleven",
  "twelve", "thirteen", "fourteen", "fifteen", "sixteen", "seventeen", "eighteen", "nineteen",
]

// These begin at two tens.
pub const tens: List<Text> = [
  "twenty", "thirty", "forty", "fifty", "sixty", "seventy", "eighty", "ninety",
]

// Each is a thousand times the one before it, so a billion is 10^9.
pub const scales: List<Text> = [
  "thousand", "million", "billion", "trillion", "quadrillion", "quintillion", "sextillion",
  "septillion", "octillion", "nonillion", "decillion", "undecillion", "duodecillion",
  "tredecillion", "quattuordecillion", "quindecillion", "sexdecillion", "septendecillion",
  "octodecillion", "novemdecillion", "vigintillion",
]

pub const fraction_signs: List<(Text, Int, u64)> = [
  ("½", 1, 2),
  ("⅓", 1, 3),
  ("⅔", 2, 3),
  ("¼", 1, 4),
  ("¾", 3, 4),
  ("⅕", 1, 5),
  ("⅖", 2, 5),
  ("⅗", 3, 5),
  ("⅘", 4, 5),
  ("⅙", 1, 6),
  ("⅚", 5, 6),
  ("⅐", 1, 7),
  ("⅛", 1, 8),
  ("⅜", 3, 8),
  ("⅝", 5, 8),
  ("⅞", 7, 8),
  ("⅑", 1, 9),
  ("⅒", 1, 10),
]

// Returns none unless it's one of the words that numbers are spelled with.
pub fn name_of(word: Meaning) -> Str? {
  claim if result is some(name) {
    name.size > 0 and every letter in name.bytes { 'a' <= letter <= 'z' }
  }

  match word {
    :minus => "minus"
    :conjunction => "and"
    :cardinal(:small(value)) if value < 20 => below_twenty[value]
    :cardinal(:small(value)) if value % 10 == 0 => tens[value / 10 - 2]
    :cardinal(:scale(2)) => "hundred"
    :cardinal(:scale(exponent)) if exponent % 3 == 0 => try scales.get(exponent / 3 - 1)
    else => none
  }
}

// Some words are never part of a number, but show where the next one ends.
pub fn cue_meaning(word: Str) -> Meaning {
  match word {
    "between" => :between
    "january" | "february" | "march" | "april" | "may" | "june" => :month
    "july" | "august" | "september" | "october" | "november" | "december" => :month
    else => :other_word
  }
}

// What goes between two words of a spelled number. Only those like "twenty-one" have a hyphen.
pub fn separator(first: Meaning, second: Meaning) -> u8 {
  if first is :cardinal(:small(_)) and second is :cardinal(:small(_)) { '-' } else { ' ' }
}

pub fn ordinal_of(cardinal: Str) -> Text {
  match cardinal {
    "one" => "first"
    "two" => "second"
    "three" => "third"
    "five" => "fifth"
    "eight" => "eighth"
    "nine" => "ninth"
    "twelve" => "twelfth"
    else => if cardinal.strip_suffix("y") is some(stem) { "{stem}ieth" } else { "{cardinal}th" }
  }
}
