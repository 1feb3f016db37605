// Proves that an owner's dates read back as they were written. The spec functions give the standard
// spelling. Each writer claims to give those bytes, and each reader claims that if they come next,
// it returns the same value and stops just past them.
part of date_prose

spec fn month_bytes(month: Int) -> [u8] {
  claim if 1 <= month <= 12 { result.size >= 3 and 'A' <= result[0] <= 'Z' }

  time.month_names.get(month - 1) else ""
}

pub spec fn span_bytes(span: Span) -> [u8] {
  match span {
    :century(century) => signed_decimal(century) + ordinal_suffix(century) + " century"
    :decade(year) => signed_decimal(year) + "s"
    :year(year) => signed_decimal(year)
    :month(month) => month_bytes(month.month) + " " + signed_decimal(month.year)
    :day(day) =>
      signed_decimal(day.day) + " " + month_bytes(day.month) + " " + signed_decimal(day.year)
  }
}

spec fn is_digit_next(rest: [u8]) -> Bool { rest.size > 0 and '0' <= rest[0] <= '9' }

// What can come after a span: a doubt, the link to a second date, a note or the end of the entry.
spec fn ends_span(later: [u8]) -> Bool {
  later.size == 0
    or later[0] is '?' | ';' | '.'
    or later.starts_with("–")
    or later.starts_with(" u")
    or later.starts_with(" (")
}

spec fn is_number_next(rest: [u8], number: Int) -> Bool {
  number > 0
    and rest.starts_with(signed_decimal(number))
    and not is_digit_next(rest[signed_decimal(number).size..])
}

pub spec fn date_bytes(date: Date) -> [u8] {
  bound_bytes(date.bound)
    + circa_bytes(date.circa)
    + span_bytes(date.when)
    + doubt_bytes(date.uncertain)
}

spec fn bound_bytes(bound: Bound?) -> [u8] {
  match bound {
    some(:before) => "before "
    some(:by) => "by "
    some(:after) => "after "
    none => ""
  }
}

spec fn circa_bytes(circa: Bool) -> [u8] {
  if circa { "c. " } else { "" }
}

spec fn doubt_bytes(uncertain: Bool) -> [u8] {
  if uncertain { "?" } else { "" }
}

spec fn is_span_next(rest: [u8], span: Span) -> Bool {
  rest.starts_with(span_bytes(span)) and ends_span(rest[span_bytes(span).size..])
}

spec fn is_date_next(rest: [u8], date: Date) -> Bool {
  size = date_bytes(date).size
  rest.starts_with(date_bytes(date))
    and ends_span(rest[size..])
    and not rest[size..].starts_with("?")
}

spec fn is_lower_next(rest: [u8]) -> Bool { rest.size > 0 and 'a' <= rest[0] <= 'z' }

spec fn after(rest: [u8], part: [u8]) -> [u8] { rest[min(part.size, rest.size)..] }

spec fn has_month_and_year(rest: [u8], month: Int, year: Int, later: [u8]) -> Bool {
  from_year = after_blanks(after(rest, month_bytes(month)))
  rest.starts_with(month_bytes(month) + " ")
    and is_number_next(from_year, year)
    and from_year == signed_decimal(year) + later
}

// A span's spelling, taken apart in the order that it's read.
spec fn has_parts(rest: [u8], span: Span) -> Bool {
  later = after(rest, span_bytes(span))
  match span {
    :century(n) => is_digit_next(rest)
      and is_number_next(rest, n)
      and rest == signed_decimal(n) + ordinal_suffix(n) + " century" + later
    :decade(n) =>
      is_digit_next(rest) and is_number_next(rest, n) and rest == signed_decimal(n) + "s" + later
    :year(n) =>
      is_digit_next(rest) and is_number_next(rest, n) and rest == signed_decimal(n) + later
    :month(month) => has_month_and_year(rest, month.month, month.year, later)
    :day(day) => {
      tail = after(rest, signed_decimal(day.day))
      is_digit_next(rest)
        and is_number_next(rest, day.day)
        and tail.starts_with(" ")
        and has_month_and_year(after_blanks(tail), day.month, day.year, later)
    }
  }
}

proof fn span_has_parts(rest: [u8], span: Span) {
  require is_span_next(rest, span)
  claim has_parts(rest, span)
}

// The same for a date.
spec fn has_date_parts(rest: [u8], date: Date) -> Bool {
  from_circa = after(rest, bound_bytes(date.bound))
  from_span = after(from_circa, circa_bytes(date.circa))
  from_doubt = after(from_span, span_bytes(date.when))
  rest == bound_bytes(date.bound) + from_circa
    and from_circa == circa_bytes(date.circa) + from_span
    and from_span == span_bytes(date.when) + from_doubt
    and from_span.size > 0
    and from_span[0] is '0'..='9' | 'A'..='Z'
    and is_span_next(from_span, date.when)
    and from_doubt.starts_with("?") == date.uncertain
}

proof fn date_has_parts(rest: [u8], date: Date) {
  require is_date_next(rest, date)
  claim has_date_parts(rest, date)
}

spec fn link_bytes(first: Date, last: Date) -> [u8] {
  if is_short(first) and is_short(last) { "–" } else { " until " }
}

pub spec fn dates_bytes(acquired: Date?, released: Date?) -> [u8] {
  match (acquired, released) {
    (some(first), some(last)) => date_bytes(first) + link_bytes(first, last) + date_bytes(last)
    (some(first), none) => date_bytes(first)
    (none, some(last)) => "until " + date_bytes(last)
    (none, none) => ""
  }
}

// What can come after an owner's dates: a note, or the end of the entry.
pub spec fn ends_dates(later: [u8]) -> Bool {
  later.starts_with(" (") or later.starts_with(";") or later.starts_with(".")
}

pub spec fn are_dates_next(rest: [u8], acquired: Date?, released: Date?) -> Bool {
  (acquired is not none or released is not none)
    and not dates.runs_backward(acquired, released)
    and rest.starts_with(dates_bytes(acquired, released))
    and ends_dates(after(rest, dates_bytes(acquired, released)))
}

spec fn is_date_start(rest: [u8]) -> Bool {
  rest.size > 0 and rest[0] is '0'..='9' | 'A'..='Z' | 'a'..='c'
}

proof fn date_begins(date: Date) { claim is_date_start(date_bytes(date)) }

// The same for an owner's dates.
spec fn has_dates_parts(rest: [u8], acquired: Date?, released: Date?) -> Bool {
  later = after(rest, dates_bytes(acquired, released))
  match (acquired, released) {
    (some(first), some(last)) => {
      from_link = after(rest, date_bytes(first))
      from_last = after(from_link, link_bytes(first, last))
      is_date_start(rest)
        and is_date_next(rest, first)
        and from_link == link_bytes(first, last) + from_last
        and is_date_start(from_last)
        and is_date_next(from_last, last)
        and from_last == date_bytes(last) + later
    }
    (some(first), none) => is_date_start(rest) and is_date_next(rest, first)
    (none, some(last)) =>
      rest.starts_with("until ") and is_date_start(rest[6..]) and is_date_next(rest[6..], last)
    (none, none) => false
  }
}

proof fn dates_have_parts(rest: [u8], acquired: Date?, released: Date?) {
  require are_dates_next(rest, acquired, released)
  claim has_dates_parts(rest, acquired, released)

  // No date begins with white space, or with a word that would be taken for "from" or "until".
  if acquired is some(first) { date_begins(first) }
}

// The ways in which dates begin in the standard spelling.
pub spec fn begins_dates(rest: [u8]) -> Bool {
  is_digit_next(rest)
    or rest.starts_with("until ")
    or rest.starts_with("before ")
    or rest.starts_with("by ")
    or rest.starts_with("after ")
    or rest.starts_with("c.")
    or any month in 1..13 {
      rest.starts_with(month_bytes(month) + " ")
        and is_digit_next(after(rest, month_bytes(month) + " "))
    }
}

pub proof fn dates_begin(rest: [u8], acquired: Date?, released: Date?) {
  require are_dates_next(rest, acquired, released)
  claim begins_dates(rest) and not is_blank_next(rest)
}

// Whether `rest` begins with that many ASCII letters, and then has some other ASCII.
spec fn is_word_of_size(rest: [u8], size: Int) -> Bool {
  0 <= size < rest.size
    and rest[size] < 'A'
    and every at in 0..size { rest[at] is 'A'..='Z' | 'a'..='z' }
}

proof fn date_is_a_piece(date: Date) {
  claim is_piece(date_bytes(date)) and not date_bytes(date).ends_with(".")
}

pub proof fn dates_are_a_piece(acquired: Date?, released: Date?) {
  claim is_piece(dates_bytes(acquired, released))
    and not dates_bytes(acquired, released).ends_with(".")

  // The words that link the dates are plain text too.
  if acquired is some(first) { date_is_a_piece(first) }
  if released is some(last) { date_is_a_piece(last) }
}

proof fn date_is_plain(date: Date) { claim is_plain(date_bytes(date)) }

pub proof fn dates_are_plain(acquired: Date?, released: Date?) {
  claim is_plain(dates_bytes(acquired, released))

  // Each date is, and so are the words that link them.
  if acquired is some(first) { date_is_plain(first) }
  if released is some(last) { date_is_plain(last) }
}
