// Reads and writes an owner's dates, such as "by 1901? until c. March 1910".
import scan { Scanner }
import time
import unicode
import ./dates { Bound, Century, Date, Day, Decade, Span, Year }
import ./footnotes { is_plain }
import ./mistakes { Mistake, Problem }
import ./spacing { after_blanks, has_moved_on, is_blank_next }
import ./wording { is_piece }

part date_proofs

const digits = ascii_set("0123456789")
const lower_case = ascii_set_where(c => c is 'a'..='z')

fn is_at_digit(scanner: Scanner) -> Bool { scanner.peek_byte() is some('0'..='9') }

fn eat_bound(edit scanner: Scanner) -> Bound? {
  claim scanner.text == (old scanner).text
  claim has_moved_on(old scanner.rest, scanner.rest)
  spec rest = old scanner.rest.bytes
  claim if result is none {
    scanner.rest == rest
  } else {
    rest.starts_with("b") or rest.starts_with("a")
  }

  claim every bound: Bound {
    if rest.starts_with(bound_bytes(bound)) {
      result == bound and scanner.rest == after_blanks(rest[bound_bytes(bound).size..])
    }
  }

  for bound in Bound.all {
    if spacing.eat_word(edit scanner, bound.name) { return bound }
  }

  none
}

fn eat_circa(edit scanner: Scanner) -> Bool {
  claim scanner.text == (old scanner).text
  claim has_moved_on(old scanner.rest, scanner.rest)
  spec rest = old scanner.rest.bytes
  claim if not rest.starts_with("c") { not result and scanner.rest == rest }
  claim if rest.starts_with("c. ") { result and scanner.rest == after_blanks(rest[3..]) }

  if not scanner.eat("c.") and not scanner.eat("ca.") {
    return spacing.eat_word(edit scanner, "circa")
  }

  _ = spacing.skip(edit scanner)
  true
}

fn eat_month(edit scanner: Scanner) -> time.Month? {
  claim scanner.text == (old scanner).text
  claim has_moved_on(old scanner.rest, scanner.rest)
  claim if result is some(month) {
    (old scanner.rest).starts_with(month_bytes(month))
  } else {
    scanner.rest == old scanner.rest
  }

  claim every month in 1..13 {
    if (old scanner.rest).starts_with(month_bytes(month) + " ") {
      result == month
        and scanner.rest == after_blanks((old scanner.rest).bytes[month_bytes(month).size..])
    }
  }

  for index, name in time.month_names {
    if spacing.eat_word(edit scanner, name) { return index + 1 }
  }

  none
}

// Returns none if there are no digits, if they begin with 0, or if they don't fit in an Int.
fn eat_number(edit scanner: Scanner) -> Int? {
  claim has_moved_on(old scanner.rest, scanner.rest)
  claim every number: Int {
    if is_number_next(old scanner.rest, number) {
      result == number and old scanner.rest == signed_decimal(number) + scanner.rest
    }
  }

  text = scanner.eat_while(digits)
  if text.starts_with("0") { none } else { text.to_int() }
}

// Consumes the letters right after a number, such as the th of 18th or the s of 1920s.
fn eat_suffix(edit scanner: Scanner) -> Str {
  from scanner
  spec rest = old scanner.rest.bytes
  claim rest == result + scanner.rest
  claim if not is_lower_next(rest) { result == "" }
  claim if is_lower_next(rest) and not is_lower_next(rest[1..]) { result.size == 1 }
  claim if is_lower_next(rest) and is_lower_next(rest[1..]) and not is_lower_next(rest[2..]) {
    result.size == 2
  }

  scanner.eat_while(lower_case)
}

fn read_year(edit scanner: Scanner) -> Year {
  claim if succeeds { has_moved_on(old scanner.rest, scanner.rest) }
  claim every year: Year {
    if is_number_next(old scanner.rest, year) {
      succeeds and result == year and old scanner.rest == signed_decimal(year) + scanner.rest
    }
  }

  mistake = Mistake { at: scanner.offset(), problem: :bad_year }
  Year.of(eat_number(edit scanner) else fail mistake) else fail mistake
}

fn ordinal_suffix(number: Int) -> Str {
  if number is 11..=13 { return "th" }
  match number % 10 {
    1 => "st"
    2 => "nd"
    3 => "rd"
    else => "th"
  }
}

// Reads the year that ends a full date, whose day was at `day_at`.
fn finish_day(edit scanner: Scanner, month: time.Month, day: Int?, day_at: Size) -> Span {
  claim if succeeds { has_moved_on(old scanner.rest, scanner.rest) }
  claim every date: Day {
    if is_number_next(old scanner.rest, date.year) and month == date.month and day == date.day {
      succeeds
        and result == :day(date)
        and old scanner.rest == signed_decimal(date.year) + scanner.rest
    }
  }

  year = read_year(edit scanner)
  mistake = Mistake { at: day_at, problem: :no_such_day }
  :day(time.Date.of(year, month, day else fail mistake) else fail mistake)
}

// Reads the rest of "March 1901" or "March 5, 1901".
fn read_after_month(edit scanner: Scanner, month: time.Month) -> Span {
  claim if fails Mistake(mistake) { mistake.at <= (old scanner).text.size }
  claim if succeeds { scanner.text == (old scanner).text }
  claim if succeeds { has_moved_on(old scanner.rest, scanner.rest) }
  claim every year: Year {
    if is_number_next(old scanner.rest, year) {
      succeeds
        and result == :month(time.YearMonth { year, month })
        and old scanner.rest == signed_decimal(year) + scanner.rest
    }
  }

  at = scanner.offset()
  var ahead = scanner
  day = eat_number(edit ahead)
  if day is some(0..=99) and spacing.eat_comma(edit ahead) {
    scanner = ahead
    return finish_day(edit scanner, month, day, at)
  }

  :month(time.YearMonth { year: read_year(edit scanner), month })
}

fn read_span(edit scanner: Scanner) -> Span {
  claim if fails Mistake(mistake) { mistake.at <= (old scanner).text.size }
  claim if succeeds { scanner.text == (old scanner).text }
  claim if succeeds { has_moved_on(old scanner.rest, scanner.rest) }
  claim every span: Span {
    if is_span_next(old scanner.rest, span) {
      succeeds and result == span and old scanner.rest == span_bytes(span) + scanner.rest
    }
  }

  spec rest = scanner.rest.bytes
  prove every span: Span {
    if is_span_next(rest, span) { has_parts(rest, span) }
  } by {
    span_has_parts(rest, span)
  }

  at = scanner.offset()
  if eat_month(edit scanner) is some(month) { return read_after_month(edit scanner, month) }
  if not is_at_digit(scanner) { fail Mistake { at, problem: :expected_date } }

  var ahead = scanner
  number = eat_number(edit ahead)
  suffix = eat_suffix(edit ahead)
  is_spaced = spacing.skip(edit ahead)
  if is_spaced and suffix.is_empty() and eat_month(edit ahead) is some(month) {
    scanner = ahead
    return finish_day(edit scanner, month, number, at)
  }

  if ahead.eat("century") {
    scanner = ahead
    if number is some(n) and Century.of(n) is some(century) and suffix == ordinal_suffix(n) {
      return :century(century)
    }

    fail Mistake { at, problem: :bad_century }
  }

  if suffix != "" and suffix != "s" { fail Mistake { at, problem: :expected_date } }
  year = read_year(edit scanner)
  if not scanner.eat("s") { return :year(year) }
  :decade(Decade.of(year) else fail Mistake { at, problem: :bad_decade })
}

fn read_date(edit scanner: Scanner) -> Date {
  claim if fails Mistake(mistake) { mistake.at <= (old scanner).text.size }
  claim if succeeds { scanner.text == (old scanner).text }
  claim if succeeds { has_moved_on(old scanner.rest, scanner.rest) }
  claim every date: Date {
    if is_date_next(old scanner.rest, date) {
      succeeds and result == date and old scanner.rest == date_bytes(date) + scanner.rest
    }
  }

  spec rest = scanner.rest.bytes
  prove every date: Date {
    if is_date_next(rest, date) { has_date_parts(rest, date) }
  } by {
    date_has_parts(rest, date)
  }

  bound = eat_bound(edit scanner)
  circa = eat_circa(edit scanner)
  when = read_span(edit scanner)
  Date { when, bound, circa, uncertain: scanner.eat("?") }
}

fn eat_letters(edit scanner: Scanner) -> Str {
  from scanner
  spec rest = old scanner.rest.bytes
  claim rest == result + scanner.rest
  claim every size: Size {
    if is_word_of_size(rest, size) { result.size == size }
  }

  scanner.eat_chars_while(c => unicode.is_letter(c))
}

// Returns true if what comes next has to be read as dates, and so can't be a place. That includes
// a date that's been left unfinished, such as "by" or "?".
pub fn is_at_dates(scanner: Scanner) -> Bool {
  claim if scanner.rest.starts_with(`"`) { not result }
  claim if begins_dates(scanner.rest) { result }

  var ahead = scanner
  word = eat_letters(edit ahead)
  prove every month in 1..13 {
    if scanner.rest.starts_with(month_bytes(month) + " ") { word == month_bytes(month) }
  }

  prove if is_digit_next(scanner.rest) or scanner.rest.starts_with(`"`) {
    is_word_of_size(scanner.rest, 0)
  }

  prove if scanner.rest.starts_with("c.") { is_word_of_size(scanner.rest, 1) }
  prove if scanner.rest.starts_with("by ") { is_word_of_size(scanner.rest, 2) }
  prove if scanner.rest.starts_with("until ") or scanner.rest.starts_with("after ") {
    is_word_of_size(scanner.rest, 5)
  }

  prove if scanner.rest.starts_with("before ") { is_word_of_size(scanner.rest, 6) }

  if word is "from" | "until" | "circa" or Bound.from_name(word) is not none { return true }
  if word is "c" | "ca" { return ahead.rest.starts_with(".") }
  if word.is_empty() { return is_at_digit(ahead) or ahead.rest.starts_with("?") }
  time.month_names.has(word) and is_at_digit(spacing.past(ahead))
}

// Consumes the dash or the "until" that comes between two dates.
fn eat_link(edit scanner: Scanner) -> Bool {
  claim has_moved_on(old scanner.rest, scanner.rest)
  spec rest = old scanner.rest.bytes
  claim if rest.starts_with("–") { result and scanner.rest == after_blanks(rest[3..]) }
  claim if rest.starts_with(" until ") { result and scanner.rest == after_blanks(rest[7..]) }
  claim if ends_dates(rest) { not result and scanner.rest == rest }

  var ahead = scanner
  is_spaced = spacing.skip(edit ahead)
  if ahead.eat("–") or ahead.eat("-") or (is_spaced and spacing.eat_word(edit ahead, "until")) {
    _ = spacing.skip(edit ahead)
    scanner = ahead
    return true
  }

  false
}

// Returns when the owner acquired the work, and when they released it.
pub fn read_dates(edit scanner: Scanner) -> (Date?, Date?) {
  claim never panics
  claim if fails Mistake(mistake) { mistake.at <= (old scanner).text.size }
  claim if succeeds { scanner.text == (old scanner).text }
  claim if succeeds { has_moved_on(old scanner.rest, scanner.rest) }
  claim if succeeds {
    result != (none, none) and not dates.runs_backward(result.0, result.1)
  }

  claim every acquired: Date? {
    every released: Date? {
      if are_dates_next(old scanner.rest, acquired, released) {
        succeeds
          and result == (acquired, released)
          and old scanner.rest == dates_bytes(acquired, released) + scanner.rest
      }
    }
  }

  spec rest = scanner.rest.bytes
  prove every acquired: Date? {
    every released: Date? {
      if are_dates_next(rest, acquired, released) { has_dates_parts(rest, acquired, released) }
    }
  } by {
    dates_have_parts(rest, acquired, released)
  }

  if spacing.eat_word(edit scanner, "until") { return (none, read_date(edit scanner)) }

  _ = spacing.eat_word(edit scanner, "from")
  first = read_date(edit scanner)
  if not eat_link(edit scanner) { return (first, none) }

  at = scanner.offset()
  last = read_date(edit scanner)
  if dates.runs_backward(first, last) { fail Mistake { at, problem: :backward_dates } }
  (first, last)
}

table span_text(span: Span) -> Text {
  :century(century) => "{century}{ordinal_suffix(century)} century"
  :decade(year)     => "{year}s"
  :year(year)       => "{year}"
  :month(month)     => "{time.month_names[month.month - 1]} {month.year}"
  :day(day)         => "{day.day} {time.month_names[day.month - 1]} {day.year}"
}

fn date_text(date: Date) -> Text {
  claim result == date_bytes(date)

  var text = if date.bound is some(bound) { "{bound.name} " } else { "" }
  if date.circa { text.add("c. ") }
  text.add(span_text(date.when))
  if date.uncertain { text.add("?") }
  text
}

// A dash only reads well between short dates.
fn is_short(date: Date) -> Bool { date.bound is none and date.when is :year(_) | :decade(_) }

// Returns none if there are no dates to write.
pub fn dates_text(acquired: Date?, released: Date?) -> Text? {
  claim (result is none) == (acquired is none and released is none)
  claim if result is some(text) { text == dates_bytes(acquired, released) }

  last = released else return date_text(try acquired)
  first = acquired else return "until {date_text(last)}"
  link = if is_short(first) and is_short(last) { "–" } else { " until " }
  "{date_text(first)}{link}{date_text(last)}"
}
