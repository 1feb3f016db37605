// A slow, plain reading of the rules for `custody`. It shares only its types with the program, and
// has to stay that way, or one slip would change both.
import unicode
import ./custody { Finding, Kind }
import ./dates { Date }
import ./timelines { Owner }
import ./years { Years }

// A note "once its marks and then the spaces at its ends are set aside".
fn gist_of(note: Str) -> Text {
  // A note can't have a line break, so one can stand for each mark until they've all been found.
  var text: Text = note
  for number in 1..=99 { text = text.replace("[{number}]", "\n") }
  unicode.upper(text.replace("\n", "").trim())
}

fn is_in_doubt(owner: Owner) -> Bool {
  name = unicode.upper(owner.name)
  notes = (owner.name_notes + owner.place_notes + owner.notes).map(note => gist_of(note))
  ["?", "POSSIBLY", "PROBABLY"].any(word => name.contains(word) or notes.any(note => note == word))
}

fn years_of(date: Date) -> Years {
  (first, last): (Int, Int) = match date.when {
    :century(century) => (100 * century - 100, 100 * century)
    :decade(year) => (year, year + 9)
    :year(year) => (year, year)
    :month(month) => (month.year, month.year)
    :day(day) => (day.year, day.year)
  }

  match date.bound {
    none => Years { earliest: first, latest: last }
    some(:by | :before) => Years { latest: last }
    some(:after) => Years { earliest: first }
  }
}

// Moments are numbered in the order that they happen. Returns when the owner at `at` acquired the
// work, and that owner parted with it at the next one.
fn moment_of(owners: [Owner], at: Int) -> Int {
  at + owners[..at].count(owner => owner.then == :possible_gap)
}

// One that isn't firm gives no years, and `years` are those that it would otherwise give.
data Event { owner: Size, moment: Int, years: Years, is_firm: Bool }

fn events_of(owners: [Owner]) -> List<Event> {
  var events = List<Event>()
  for at, owner in owners {
    for step, written in [owner.acquired, owner.released] {
      date = written else continue
      moment = moment_of(owners, at) + step
      is_firm = not (date.circa or date.uncertain or is_in_doubt(owner))
      events.push(Event { owner: at, moment, years: years_of(date), is_firm })
    }
  }

  events
}

fn cannot_precede(first: Event, second: Event) -> Bool {
  earliest = first.years.earliest else return false
  latest = second.years.latest else return false
  first.moment <= second.moment and earliest > latest
}

fn conflict_in(events: [Event]) -> Finding? {
  var pairs = List<(Size, Size)>()
  for a in events {
    for b in events {
      if a.owner < b.owner and (cannot_precede(a, b) or cannot_precede(b, a)) {
        pairs.push((a.owner, b.owner))
      }
    }
  }

  (owner, next) = try pairs.min_by(pair => (pair.1, -pair.0))
  Finding { kind: :conflict, owner, next }
}

fn years_between(events: [Event], beginning: Int, finish: Int) -> Years {
  firm = events.filter(e => e.is_firm)
  earliest = firm.filter(e => e.moment <= beginning).filter_map(e => e.years.earliest).max()
  latest = firm.filter(e => e.moment >= finish).filter_map(e => e.years.latest).min()

  own = events.filter(e => not e.is_firm and (e.moment == beginning or e.moment == finish))
  Years {
    earliest: earliest.map(year => min(year, own.filter_map(e => e.years.latest).min() else year)),
    latest: latest.map(year => max(year, own.filter_map(e => e.years.earliest).max() else year)),
  }
}

pub fn findings_of(owners: [Owner], from: Int, to: Int) -> List<Finding> {
  events = events_of(owners)
  if conflict_in(events.filter(e => e.is_firm)) is some(conflict) { return [conflict] }

  var all = List<Finding>()
  if unicode.upper(owners[0].name) != "THE ARTIST" {
    all.push(Finding { kind: :start, years: years_between(events, Int.min_value(), 0), next: 0 })
  }

  for at, owner in owners {
    got = moment_of(owners, at)
    lost = got + 1
    if is_in_doubt(owner) {
      all.push(Finding { kind: :doubt, years: years_between(events, got, lost), owner: at })
    }

    if owner.then == :end and owner.released is none { continue }
    (kind, finish, next): (Kind, Int, Size?) = match owner.then {
      :direct => (:transfer, lost, at + 1)
      :possible_gap => (:gap, lost + 1, at + 1)
      :end => (:end, Int.max_value(), none)
    }

    all.push(Finding { kind, years: years_between(events, lost, finish), owner: at, next })
  }

  printed = all.filter(f => (f.years.earliest else to) <= to and (f.years.latest else from) >= from)
  if not printed.is_empty() { return printed }

  // The work is with whoever last received it before the span.
  holder = all.filter(f => (f.years.latest else from) < from).filter_map(f => f.next).last() else 0
  [Finding { kind: :clear, owner: holder }]
}
