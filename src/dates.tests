import ./helpers { year }

fn day(text: Str) -> Date {
  Date { when: :day(time.Date.read(text) else panic("that's a date")) }
}

test "only dates that can't be in order run backward" {
  expect runs_backward(year(1902), year(1901))
  expect runs_backward(day("1901-03-05"), day("1901-03-04"))
  expect runs_backward(Date { ..year(1902), bound: :after }, Date { ..year(1901), bound: :by })
  expect runs_backward(year(1930), Date { when: :decade(1920) })
  expect runs_backward(Date { when: :century(19) }, year(1799))

  expect not runs_backward(day("1901-12-31"), year(1901))
  expect not runs_backward(year(1929), Date { when: :decade(1920) })
  expect not runs_backward(year(1900), Date { when: :century(19) })
  expect not runs_backward(Date { ..year(1902), bound: each(:by, :before) }, year(1901))
  expect not runs_backward(year(1902), Date { ..year(1901), bound: :after })
  expect not runs_backward(Date { ..year(1902), circa: true }, year(1901))
}

test "a work can be bought and sold on the same date" (date: Date) {
  expect not runs_backward(date, date)
}

test "a date in JSON says how precise and how sure it is" {
  expect json.encode(year(1901)) == `{"when":{"year":1901}}`
  expect json.encode(Date { ..day("1901-03-05"), bound: :by, circa: true, uncertain: true })
    == `{"when":{"day":"1901-03-05"},"bound":"by","circa":true,"uncertain":true}`
}

fn years_of(date: Date) -> (Int?, Int?) { (date.earliest_year(), date.latest_year()) }

test "a date gives the years at the ends of its span" {
  expect years_of(year(1901)) == (1901, 1901)
  expect years_of(day("1901-12-31")) == (1901, 1901)
  expect years_of(Date { when: :decade(1920) }) == (1920, 1929)
  expect years_of(Date { when: :century(19) }) == (1800, 1900)
  expect years_of(Date { when: :century(1) }) == (0, 100)
}

test "a bound leaves one year unknown, and a doubt both" {
  decade = Date { when: :decade(1920) }
  expect years_of(Date { ..decade, bound: each(:by, :before) }) == (none, 1929)
  expect years_of(Date { ..decade, bound: :after }) == (1920, none)

  bounded = Date { ..decade, bound: each(none, :by, :before, :after) }
  expect years_of(Date { ..bounded, circa: true }) == (none, none)
  expect years_of(Date { ..bounded, uncertain: true }) == (none, none)
}
