import spoken { spell }
import ./helpers { listed, marked, parsed }

fn parsed_year(text: Str) -> Text { parsed(text, :year) }
fn marked_years(text: Str) -> Text { marked(text, :year) }

test parsed_year {
  "nineteen eighty-four"      => "1984 year"
  "twenty twenty"             => "2020 year"
  "twenty twenty one"         => "2021 year"
  "twenty-one twelve"         => "2112 year"
  "nineteen oh five"          => "1905 year"
  "nineteen zero five"        => "1905 year"
  "nineteen oh oh"            => "1900 year"
  "four seventy-six"          => "476 year"
  "nineteen hundred and five" => "1905 year"
  "two thousand one"          => "2001 year"
  "1984"                      => "1984 year"
  "twenty one"                => "21 cardinal"
  "three million"             => "3000000 cardinal"
  "two thousandth"            => "2000 ordinal"
}

test marked_years {
  "five six"                           => "[5] [6]"
  "nineteen five"                      => "[19] [5]"
  "nineteen, eighty"                   => "[19], [80]"
  "19 84"                              => "[19] [84]"
  "nineteen eighty-fourth"             => "[19] [84]"
  "nineteen eighty-four million"       => "[19] [84000000]"
  "nineteen two dozen"                 => "[19] [24]"
  "nineteen ninety two thousand ten"   => "[1990] [2010]"
  "nineteen twenty nineteen oh five"   => "[1920] [1905]"
  "June twelve nineteen eighty-four"   => "June [12] [1984]"
  "nineteen eighty-four twelve people" => "[1984] [12] people"
  "in twenty twenty fifty people left" => "in [2020] [50] people left"
  "twenty twenty-four's election"      => "[2024]'s election"
  "twenty twenty twenty twenty"        => "[2020] [2020]"
}

// An "and" between two things joins neither to half of a year.
test marked_years {
  "between nineteen hundred and nineteen fourteen" => "between [1900] and [1914]"
  "between two thousand and twenty ten"            => "between [2000] and [2010]"
  "between nineteen hundred and two thousand"      => "between [1900] and [2000]"
  "nineteen hundred and nineteen oh five"          => "[1900] and [1905]"
  "in nineteen eighty-four and two thirds left"    => "in [1984] and [2/3] left"
  "two thousand and nineteen fifty people"         => "[2019] [50] people"
  "two thousand and twenty twenty twenty-one"      => "[2020] [2021]"
  "two hundred and twenty twenty"                  => "[220] [20]"
}

// Straight after a month, a day isn't half of a year.
test marked_years {
  "June twenty nineteen eighty-four"         => "June [20] [1984]"
  "May sixteen twenty twenty-four"           => "May [16] [2024]"
  "June twenty nineteen oh five"             => "June [20] [1905]"
  "June twelve nineteen eighty-four ten men" => "June [12] [1984] [10] men"
  "in June twenty twenty fifty people came"  => "in June [20] [2050] people came"
  "June twenty twenty-four"                  => "June [2024]"
  "June eighteen twelve fifty men"           => "June [1812] [50] men"
  "in twenty twenty fifty people came"       => "in [2020] [50] people came"
  "June thirty-two nineteen ten ten"         => "June [3219] [1010]"
  "June twenty twenty, fifty people"         => "June [2020], [50] people"
  "June twenty-twenty fifty people"          => "June [2020] [50] people"
  "June, twenty twenty fifty people"         => "June, [2020] [50] people"
  "June twenty two thousand"                 => "June [22000]"
  "Jun twenty nineteen eighty-four"          => "Jun [2019] [84]"
}

test "a day is a cardinal, and the number after it is a year" {
  expect listed("June twenty nineteen eighty-four", :year)
    == "twenty = 20 cardinal; nineteen eighty-four = 1984 year"
}

test "a month is otherwise a word like any other" {
  expect marked_years("a third may come") == "a [3] may come"
}

test "ordinary mode never pairs" { expect marked("nineteen eighty-four") == "[19] [84]" }

test "every year reads from its halves" {
  for year in 100..=9999 {
    rest = match year % 100 {
      0 => "oh oh"
      1..=9 => "oh {spell(year % 100)}"
      else => spell(year % 100)
    }

    expect parsed_year("{spell(year / 100)} {rest}") == "{year} year"
  }
}

fn said(year: Int) -> Text {
  match (year / 100, year % 100) {
    (20, 0) => "two thousand"
    (century, 0) => "{spell(century)} hundred"
    (century, rest) => "{spell(century)} {if rest < 10 { "oh " } else { "" }}{spell(rest)}"
  }
}

test "both ends of a range of years are found" {
  start = each(1000, 1066, 1500, 1800, 1900, 1905, 1984, 2000, 2020)
  for end in start + 1..2100 {
    expect marked_years("between {said(start)} and {said(end)}") == "between [{start}] and [{end}]"
  }
}

test "a paired year is kept whatever number comes after its \"and\"" {
  next = each("five", "a half", "two thirds", "3/4", "a quarter million", "one point five")
  for year in 1001..2100 {
    if year % 100 == 0 { continue }
    expect marked_years("{said(year)} and {next}") == "[{year}] and {marked_years(next)}"
  }
}

const months: List<Text> = [
  "January", "February", "March", "April", "May", "June", "July", "August", "September", "October",
  "November", "December",
]

test "every day of a month stays apart from every year from 1500 to 2099" {
  day = each(1..=31)
  for year in 1500..2100 {
    // Each month meets each day, both with and without another number after the year.
    month = months[year % 12]
    (after, shown) = if year % 24 < 12 { ("", "") } else { (" fifty men", " [50] men") }
    if year % 100 == 0 and after != "" { continue }  // "Nineteen hundred fifty" is one year.

    // "Two thousand" isn't a paired year, so "twenty two thousand" is one number.
    words = if year == 2000 and day is 20 | 30 { "twenty oh oh" } else { said(year) }
    expect marked_years("{month} {spell(day)} {words}{after}") == "{month} [{day}] [{year}]{shown}"
  }
}
