// Dates that may be vague or uncertain.
import json { Json }
import time

// Two digits aren't a year, or "1901-10" could be misread.
pub type Year = Int where 100 <= it <= 9999
pub type Decade = Year where it % 10 == 0, "must be a year that ends in 0"
pub type Century = Int where 1 <= it <= 99
pub type Month = time.YearMonth where it.year >= 100, "must be in the year 100 or later"
pub type Day = time.Date where it.year >= 100, "must be in the year 100 or later"

pub type Span = century(Century) | decade(Decade) | year(Year) | month(Month) | day(Day)

// Each name is also the word that's used in prose.
pub type Bound = before | by | after

pub data Date {
  when: Span,
  bound: Bound? = none,
  circa: Bool = false,      // "c. 1901": about then
  uncertain: Bool = false,  // "1901?": perhaps then
}

pub Span is Json
pub Date is Json { omits_defaults = true }

// A year, a month and a day, which are only for comparing.
type Point = (Int, Int, Int)

// People disagree on whether a century begins in '00 or in '01, so it covers both.
table Span.start(self) -> Point {
  :century(century) => ((century - 1) * 100, 1, 1)
  :decade(year)     => (year, 1, 1)
  :year(year)       => (year, 1, 1)
  :month(month)     => (month.year, month.month, 1)
  :day(day)         => (day.year, day.month, day.day)
}

table Span.end(self) -> Point {
  :century(century) => (century * 100, 12, 31)
  :decade(year)     => (year + 9, 12, 31)
  :year(year)       => (year, 12, 31)
  :month(month)     => (month.year, month.month, 31)
  :day(day)         => (day.year, day.month, day.day)
}

pub fn Date.is_firm(self) -> Bool { not @circa and not @uncertain }
fn Date.has_earliest(self) -> Bool { @is_firm() and @bound != :before and @bound != :by }
fn Date.has_latest(self) -> Bool { @is_firm() and @bound != :after }

pub fn Date.earliest_year(self) -> Int? {
  if @has_earliest() { @when.start().0 } else { none }
}

pub fn Date.latest_year(self) -> Int? {
  if @has_latest() { @when.end().0 } else { none }
}

// Whether `day` could be the one that's meant by `span`.
spec fn Span.covers(self, day: time.Date) -> Bool {
  match self {
    :century(century) => century - 1 <= day.year / 100 and day.year <= century * 100
    :decade(year) => day.year / 10 == year / 10
    :year(year) => day.year == year
    :month(month) => day.year == month.year and day.month == month.month
    :day(exact) => day == exact
  }
}

spec fn Span.has_year(self, year: Int) -> Bool {
  match self {
    :century(century) => 100 * century - 100 <= year <= 100 * century
    :decade(first) => first <= year < first + 10
    :year(exact) => year == exact
    :month(month) => year == month.year
    :day(day) => year == day.year
  }
}

// Whether something with this date could have happened in `year`.
pub spec fn Date.allows(self, year: Int) -> Bool {
  @circa or @uncertain or any named: Int {
    @when.has_year(named) and match @bound {
      none => year == named
      some(:before | :by) => year <= named
      some(:after) => year >= named
    }
  }
}

// Whether this date, taken at its word, falls wholly within these years.
pub spec fn Date.falls_within(self, from: Int, to: Int) -> Bool {
  @bound is none and every year: Int {
    if @when.has_year(year) { from <= year <= to }
  }
}

pub proof fn span_has_its_ends(span: Span) {
  claim span.has_year(span.start().0) and span.has_year(span.end().0)
}

pub proof fn years_are_exact(date: Date, year: Int) {
  claim date.allows(year)
    == ((date.earliest_year() else year) <= year <= (date.latest_year() else year))

  span_has_its_ends(date.when)
  prove date.when.has_year(year) == (date.when.start().0 <= year <= date.when.end().0)
}

// Returns true if an owner with these dates certainly lost the work before getting it.
pub fn runs_backward(acquired: Date?, released: Date?) -> Bool {
  // A date that's missing or in doubt is never a reason to refuse a record.
  claim if result {
    acquired is some(date) and not date.circa and not date.uncertain
  }

  claim if result {
    released is some(date) and not date.circa and not date.uncertain
  }

  // Nor is an open end: "by 1950" could be any time earlier, and "after 1940" any time later.
  claim if result {
    acquired?.bound is not some(:before | :by) and released?.bound is not some(:after)
  }

  // Nor is a record refused if the owner could have had the work, even for one day.
  claim every got: time.Date {
    every lost: time.Date {
      if result
          and acquired is some(from)
          and released is some(to)
          and from.when.covers(got)
          and to.when.covers(lost) {
        (lost.year, lost.month, lost.day) < (got.year, got.month, got.day)
      }
    }
  }

  first = acquired else return false
  last = released else return false
  first.has_earliest() and last.has_latest() and last.when.end() < first.when.start()
}
