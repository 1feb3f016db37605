// Reads and writes an owner's dates, such as "by 1901? until c. March 1910".
import scan { Scanner }
import time
import unicode
import ./dates { Bound, Century, Date, Decade, Span, Year }
import ./mistakes { Mistake, Problem }
import ./spacing

const digits = ascii_set("0123456789")

fn is_at_digit(scanner: Scanner) -> Bool { scanner.peek_byte() is some('0'..='9') }

fn eat_bound(edit scanner: Scanner) -> Bound? {
  for bound in Bound.all {
    if spacing.eat_word(edit scanner, bound.name) { return bound }
  }

  none
}

fn eat_circa(edit scanner: Scanner) -> Bool {
  if not scanner.eat("c.") and not scanner.eat("ca.") {
    return spacing.eat_word(edit scanner, "circa")
  }

  _ = spacing.skip(edit scanner)
  true
}

fn eat_month(edit scanner: Scanner) -> time.Month? {
  for index, name in time.month_names {
    if spacing.eat_word(edit scanner, name) { return index + 1 }
  }

  none
}

// Returns none if there are no digits, if they begin with 0, or if they don't fit in an Int.
fn eat_number(edit scanner: Scanner) -> Int? {
  text = scanner.eat_while(digits)
  if text.starts_with("0") { none } else { text.to_int() }
}

fn read_year(edit scanner: Scanner) -> Year {
  mistake = Mistake { at: scanner.offset(), problem: :bad_year }
  Year.of(eat_number(edit scanner) else fail mistake) else fail mistake
}

fn ordinal_suffix(number: Int) -> Str {
  if number is 11..=13 { return "th" }
  match number % 10 {
    1 => "st"
    2 => "nd"
    3 => "rd"
    else => "th"
  }
}

// Reads the year that ends a full date, whose day was at `day_at`.
fn finish_day(edit scanner: Scanner, month: time.Month, day: Int?, day_at: Size) -> Span {
  year = read_year(edit scanner)
  mistake = Mistake { at: day_at, problem: :no_such_day }
  :day(time.Date.of(year, month, day else fail mistake) else fail mistake)
}

// Reads the rest of "March 1901" or "March 5, 1901".
fn read_after_month(edit scanner: Scanner, month: time.Month) -> Span {
  at = scanner.offset()
  var ahead = scanner
  day = eat_number(edit ahead)
  if day is some(0..=99) and spacing.eat_comma(edit ahead) {
    scanner = ahead
    return finish_day(edit scanner, month, day, at)
  }

  :month(time.YearMonth { year: read_year(edit scanner), month })
}

fn read_span(edit scanner: Scanner) -> Span {
  at = scanner.offset()
  if eat_month(edit scanner) is some(month) { return read_after_month(edit scanner, month) }
  if not is_at_digit(scanner) { fail Mistake { at, problem: :expected_date } }

  var ahead = scanner
  number = eat_number(edit ahead)
  suffix = ahead.eat_chars_while(c => c is 'a'..='z')
  is_spaced = spacing.skip(edit ahead)
  if is_spaced and suffix.is_empty() and eat_month(edit ahead) is some(month) {
    scanner = ahead
    return finish_day(edit scanner, month, number, at)
  }

  if ahead.eat("century") {
    scanner = ahead
    if number is some(n) and Century.of(n) is some(century) and suffix == ordinal_suffix(n) {
      return :century(century)
    }

    fail Mistake { at, problem: :bad_century }
  }

  if suffix != "" and suffix != "s" { fail Mistake { at, problem: :expected_date } }
  year = read_year(edit scanner)
  if not scanner.eat("s") { return :year(year) }
  :decade(Decade.of(year) else fail Mistake { at, problem: :bad_decade })
}

fn read_date(edit scanner: Scanner) -> Date {
  bound = eat_bound(edit scanner)
  circa = eat_circa(edit scanner)
  when = read_span(edit scanner)
  Date { when, bound, circa, uncertain: scanner.eat("?") }
}

// Returns true if what comes next has to be read as dates, and so can't be a place. That includes
// a date that's been left unfinished, such as "by" or "?".
pub fn is_at_dates(scanner: Scanner) -> Bool {
  var ahead = scanner
  word = ahead.eat_chars_while(c => unicode.is_letter(c))
  if word is "from" | "until" | "circa" or Bound.from_name(word) is not none { return true }
  if word is "c" | "ca" { return ahead.rest.starts_with(".") }
  if word.is_empty() { return is_at_digit(ahead) or ahead.rest.starts_with("?") }
  time.month_names.has(word) and is_at_digit(spacing.past(ahead))
}

// Consumes the dash or the "until" that comes between two dates.
fn eat_link(edit scanner: Scanner) -> Bool {
  var ahead = scanner
  is_spaced = spacing.skip(edit ahead)
  if ahead.eat("–") or ahead.eat("-") or (is_spaced and spacing.eat_word(edit ahead, "until")) {
    _ = spacing.skip(edit ahead)
    scanner = ahead
    return true
  }

  false
}

// Returns when the owner acquired the work, and when they released it.
pub fn read_dates(edit scanner: Scanner) -> (Date?, Date?) {
  if spacing.eat_word(edit scanner, "until") { return (none, read_date(edit scanner)) }

  _ = spacing.eat_word(edit scanner, "from")
  acquired = read_date(edit scanner)
  if not eat_link(edit scanner) { return (acquired, none) }

  at = scanner.offset()
  released = read_date(edit scanner)
  if dates.runs_backward(acquired, released) { fail Mistake { at, problem: :backward_dates } }
  (acquired, released)
}

table span_text(span: Span) -> Text {
  :century(century) => "{century}{ordinal_suffix(century)} century"
  :decade(year)     => "{year}s"
  :year(year)       => "{year}"
  :month(month)     => "{time.month_names[month.month - 1]} {month.year}"
  :day(day)         => "{day.day} {time.month_names[day.month - 1]} {day.year}"
}

fn date_text(date: Date) -> Text {
  var text = if date.bound is some(bound) { "{bound.name} " } else { "" }
  if date.circa { text.add("c. ") }
  text.add(span_text(date.when))
  if date.uncertain { text.add("?") }
  text
}

// A dash only reads well between short dates.
fn is_short(date: Date) -> Bool { date.bound is none and date.when is :year(_) | :decade(_) }

// Returns none if there are no dates to write.
pub fn dates_text(acquired: Date?, released: Date?) -> Text? {
  last = released else return date_text(try acquired)
  first = acquired else return "until {date_text(last)}"
  link = if is_short(first) and is_short(last) { "–" } else { " until " }
  "{date_text(first)}{link}{date_text(last)}"
}
