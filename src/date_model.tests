// A slow, plain reading of "Dates" in CONVENTION.md. It shares only its types with the program, and
// has to stay that way, or one slip would change both.
import time
import ./dates { Bound, Date, Span }

pub const months: List<Text> = """
  January February March April May June July August September October November December
  """.words()
  .map(word => "{word}")

// Returns the number that's written plainly in `text`, if it's in range.
fn number_in(text: Str, low: Int, high: Int) -> Int? {
  number = try text.to_int()
  if text == "{number}" and low <= number <= high { number } else { none }
}

fn year_in(text: Str) -> Int? { number_in(text, 100, 9999) }

fn month_in(text: Str) -> Int? { (try months.find_where(month => month == text)) + 1 }

fn day_in(day_text: Str, month_text: Str, year_text: Str) -> Span? {
  year = try year_in(year_text)
  month = try month_in(month_text)
  is_leap = year % 400 == 0 or (year % 4 == 0 and year % 100 != 0)
  lengths = [31, if is_leap { 29 } else { 28 }, 31, 30, 31, 30, 31, 31, 30, 31, 30, 31]
  :day(time.Date { year, month, day: try number_in(day_text, 1, lengths[month - 1]) })
}

fn century_in(ordinal: Str) -> Span? {
  for century in 1..=99 {
    ending = if century / 10 == 1 {
      "th"
    } else {
      ["th", "st", "nd", "rd"].get(century % 10) else "th"
    }

    if ordinal == "{century}{ending}" { return :century(century) }
  }

  none
}

fn span_in(text: Str) -> Span? {
  spaced = text.replace(",", " , ")
  match spaced.words().list() {
    [word] if word.ends_with("0s") => :decade(try year_in(word.trim_suffix("s")))
    [year] => :year(try year_in(year))
    [ordinal, "century"] => century_in(ordinal)
    [month, year] => :month(time.YearMonth { year: try year_in(year), month: try month_in(month) })
    [day, month, year] | [month, day, ",", year] => day_in(day, month, year)
    else => none
  }
}

fn date_in(text: Str) -> Date? {
  if text.ends_with(" ?") { return none }

  var rest = text.trim_suffix("?"), bound: Bound? = none
  for (word, meaning) in [("before ", Bound.before), ("by ", :by), ("after ", :after)] {
    if text.starts_with(word) {
      rest = rest[word.size..]
      bound = meaning
    }
  }

  about = ["c.", "ca.", "circa "].first_where(word => rest.starts_with(word)) else ""
  when = try span_in(rest[about.size..])
  Date { when, bound, circa: about != "", uncertain: text.ends_with("?") }
}

// Returns the first and last days that a span may cover, as numbers such as 19010305.
fn days_of(span: Span) -> (Int, Int) {
  (first, length) = match span {
    :century(century) => ((century - 1) * 100_0000, 101_0000)
    :decade(year) => (year * 1_0000, 10_0000)
    :year(year) => (year * 1_0000, 1_0000)
    :month(month) => (month.year * 1_0000 + month.month * 100, 100)
    :day(day) => (day.year * 1_0000 + day.month * 100 + day.day, 1)
  }

  (first, first + length - 1)
}

fn is_backward(first: Date, second: Date) -> Bool {
  if [first, second].any(date => date.circa or date.uncertain) { return false }
  if first.bound is some(:before | :by) or second.bound is some(:after) { return false }
  days_of(second.when).1 < days_of(first.when).0
}

// Returns what all of `prose` says, or none if it isn't an owner's dates.
pub fn dates_in(prose: Str) -> (Date?, Date?)? {
  text = prose.words().list().join(" ")
  if text.strip_prefix("until ") is some(rest) { return (none, try date_in(rest)) }

  range = text.trim_prefix("from ")
  for link in [" until ", "-", "–"] {
    (before, some(after)) = range.cut_text(link) else continue
    first = try date_in(before.trim())
    second = try date_in(after.trim())
    return if is_backward(first, second) { none } else { (first, second) }
  }

  (try date_in(range), none)
}
