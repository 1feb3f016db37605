import random
import ./date_model
import ./drawing

fn read_all(text: Str) -> (Date?, Date?) {
  var scanner = scan.new(text)
  found = read_dates(edit scanner)
  expect scanner.is_at_end()
  found
}

fn rewritten(text: Str) -> Text? {
  (acquired, released) = read_all(text)
  dates_text(acquired, released)
}

test "each part of a date has its own meaning" {
  plain = Date { when: :year(1901) }
  expect read_all("1901") == (plain, none)
  expect read_all("until 1901") == (none, plain)
  expect read_all("1901?") == (Date { ..plain, uncertain: true }, none)
  expect read_all("c. 1901") == (Date { ..plain, circa: true }, none)
  expect read_all("by 1901") == (Date { ..plain, bound: :by }, none)
  expect read_all("1901–1920s?") == (plain, Date { when: :decade(1920), uncertain: true })
  expect read_all("18th century") == (Date { when: :century(18) }, none)
  expect read_all("May 1901").0?.when == :month(time.YearMonth { year: 1901, month: 5 })
  expect read_all("2 May 1901").0?.when == :day(time.Date { year: 1901, month: 5, day: 2 })
}

test "other spellings are written the standard way" {
  expect rewritten(each("c.1901", "ca. 1901", "circa\n1901", "from c. 1901")) == "c. 1901"
  expect rewritten(each("1901-1910", "1901 – 1910", "from 1901 until 1910")) == "1901–1910"
  expect rewritten("March 5, 1901?-after 1910") == "5 March 1901? until after 1910"
  expect rewritten(each("March 5,1901", "March 5 , 1901")) == "5 March 1901"
  expect rewritten("11th century-21st century") == "11th century until 21st century"
}

test "a date that's wrong or unclear is refused" {
  expect read_all("1901-10") fails Mistake { at: 5, problem: :bad_year }
  expect read_all(each("0901", "10000", "99999999999999999999")) fails Mistake {
    at: 0,
    problem: :bad_year,
  }

  expect read_all("March 5 1901") fails Mistake { at: 6, problem: :bad_year }
  expect read_all("29 February 1900") fails Mistake { at: 0, problem: :no_such_day }
  expect read_all("April 31, 1900") fails Mistake { at: 6, problem: :no_such_day }
  expect read_all("1925s") fails Mistake { at: 0, problem: :bad_decade }
  expect read_all(each("2th century", "100th century", "18 century")) fails Mistake {
    at: 0,
    problem: :bad_century,
  }

  expect read_all("by descent") fails Mistake { at: 3, problem: :expected_date }
  expect reading_of("5March 1901") is none
  expect read_all("1901-") fails Mistake { at: 5, problem: :expected_date }
  expect read_all("1910–1901") fails Mistake { at: 7, problem: :backward_dates }
}

test "a place isn't taken for a date" {
  expect not is_at_dates(scan.new(each("March, England", "May Hill", "byways", "ca", "Bath")))
}

test "dates read back as they were written" (acquired: Date?, released: Date?) {
  text = dates_text(acquired, released) else return
  expect is_at_dates(scan.new(text))
  if dates.runs_backward(acquired, released) {
    expect read_all(text) fails Mistake { problem: :backward_dates, .. }
  } else {
    expect read_all(text) == (acquired, released)
  }
}

// Returns none if `text` is refused, or if only a part of it is read.
fn reading_of(text: Str) -> (Date?, Date?)? {
  var scanner = scan.new(text)
  found = read_dates(edit scanner) catch _ { return none }
  if spacing.past(scanner).is_at_end() { found } else { none }
}

test "dates are read and refused just as the model has it" (seed: Int) {
  var rng = random.new(seed), accepted = 0
  for _ in 0..100 {
    drawn = drawing.with_slips(edit rng, drawing.draw_dates(edit rng), " |\n|?|,|-|.|s|0|by |c. ")
    text = drawn.trim()
    expected = date_model.dates_in(text)
    if reading_of(text) != expected { panic("they disagree on {text}") }
    if expected is not none { accepted += 1 }
  }

  // The comparison would say little if the texts were all of one kind.
  expect 0 < accepted < 100
}

test "the order of two dates is judged as the model has it, at the edges of each kind of span" {
  edges = [
    "19th century", "20th century", "1799", "1800", "1890s", "1899", "1900", "1900s", "1901",
    "1909", "1910", "January 1900", "February 1900", "December 1900", "1 January 1900",
    "31 January 1900", "1 February 1900", "31 December 1900", "31 December 1909",
  ]
  for first in edges {
    for last in edges {
      text = "{first} until {last}"
      expect (text, reading_of(text)) == (text, date_model.dates_in(text))
    }
  }
}
