// Finds when a work changed hands, or is unaccounted for.
import ./dates { Date, Year }
import ./doubts { is_in_doubt }
import ./timelines { Owner, Then, Timeline }
import ./years { Years, earlier, is_later, later }

part custody_proofs

// The years to screen, both included.
pub data YearSpan { from: Year, to: Year } where from <= to

// Each name is also the word that's printed.
pub type Kind = start | transfer | gap | doubt | end | clear | conflict

// `owner` and `next` are positions in the timeline.
pub data Finding { kind: Kind, years: Years = Years {}, owner: Size? = none, next: Size? = none }

// All that matters here about an owner. It's worked out once, since a name can be very long.
data Tenure {
  acquired: Years,
  released: Years,
  // The years that the dates would give if nothing were approximate or in doubt.
  stated_acquired: Years,
  stated_released: Years,
  is_in_doubt: Bool,
  is_artist: Bool,
  has_parting_date: Bool,
  then: Then,
}

fn years_of(date: Date?) -> Years {
  known = date else return Years {}
  Years { earliest: known.earliest_year(), latest: known.latest_year() }
}

fn stated_years_of(date: Date?) -> Years {
  known = date else return Years {}
  years_of(Date { ..known, circa: false, uncertain: false })
}

fn tenure_of(owner: Owner) -> Tenure {
  is_doubted = is_in_doubt(owner)
  Tenure {
    acquired: if is_doubted { Years {} } else { years_of(owner.acquired) },
    released: if is_doubted { Years {} } else { years_of(owner.released) },
    stated_acquired: stated_years_of(owner.acquired),
    stated_released: stated_years_of(owner.released),
    is_in_doubt: is_doubted,
    is_artist: owner.name.equals_no_case_ascii("the artist"),
    has_parting_date: owner.released is not none,
    then: owner.then,
  }
}

// The owner parted with the work no earlier than this, and acquired it no later than `latest`.
fn Tenure.earliest(self) -> Int? { later(@acquired.earliest, @released.earliest) }
fn Tenure.latest(self) -> Int? { earlier(@acquired.latest, @released.latest) }

// Returns the years of the boundary before each owner, and of the one after the last. They are the
// greatest earliest year of the owners before it, and the smallest latest year of those after it.
fn boundaries_of(tenures: [Tenure]) -> List<Years> {
  claim are_boundaries(tenures, result)

  var boundaries = List.filled(tenures.size + 1, Years {})
  for at, tenure in tenures {
    invariant boundaries[0].earliest is none and boundaries[tenures.size].latest is none
    invariant every done in 0..at { carries_earliest(tenures, boundaries, done) }

    boundaries[at + 1].earliest = later(boundaries[at].earliest, tenure.earliest())
  }

  for at, tenure in reverse tenures {
    invariant boundaries[0].earliest is none and boundaries[tenures.size].latest is none

    // This pass mirrors the first.
    invariant every done in at..tenures.size { carries_latest(tenures, boundaries, done) }

    boundaries[at].latest = earlier(tenure.latest(), boundaries[at + 1].latest)
  }

  boundaries
}

// Whether the owner at `next` has a date that can't be put in order with one of the owner at `at`.
fn are_at_odds(tenures: [Tenure], at: Size, next: Size) -> Bool {
  is_one_moment = next == at + 1 and tenures[at].then == :direct
  is_later(tenures[at].earliest(), tenures[next].latest())
    or (is_one_moment and is_later(tenures[next].acquired.earliest, tenures[at].released.latest))
}

// One owner's own dates are always in order, since a timeline can't hold any others.
fn find_conflict(tenures: [Tenure], boundaries: [Years]) -> Finding? {
  proved require are_boundaries(tenures, boundaries)
  claim if result is some(finding) { is_conflict(tenures, finding) }
  claim if result is none {
    every next in 1..tenures.size { follows_on(tenures, boundaries, next) }
  }

  for next in 1..tenures.size {
    proof earliest_has_source(tenures, boundaries, next)

    // The boundary stands for all of the earlier owners, so they're only searched once.
    if is_later(boundaries[next].earliest, tenures[next].latest())
        or are_at_odds(tenures, next - 1, next) {
      for at in reverse 0..next {
        if are_at_odds(tenures, at, next) { return Finding { kind: :conflict, owner: at, next } }
      }
    }
  }

  none
}

// Stretches to each date of the moment when the owner at `at` acquired the work.
fn stretched_to_acquiring(years: Years, tenures: [Tenure], at: Size) -> Years {
  stretched = years.stretched_to(tenures[at].stated_acquired)
  if at == 0 or tenures[at - 1].then != :direct { return stretched }
  stretched.stretched_to(tenures[at - 1].stated_released)
}

// Stretches to each date of the moment when the owner at `at` parted with the work.
fn stretched_to_parting(years: Years, tenures: [Tenure], at: Size) -> Years {
  stretched = years.stretched_to(tenures[at].stated_released)
  if tenures[at].then != :direct { return stretched }
  stretched.stretched_to(tenures[at + 1].stated_acquired)
}

fn start_finding(tenures: [Tenure], boundaries: [Years]) -> Finding {
  Finding { kind: :start, years: stretched_to_acquiring(boundaries[0], tenures, 0), next: 0 }
}

fn doubt_finding(tenures: [Tenure], boundaries: [Years], at: Size) -> Finding {
  held = Years { earliest: boundaries[at].earliest, latest: boundaries[at + 1].latest }
  years = stretched_to_parting(stretched_to_acquiring(held, tenures, at), tenures, at)
  Finding { kind: :doubt, years, owner: at }
}

// Returns what followed the owner at `at`, unless that owner still has the work.
fn finding_after(tenures: [Tenure], boundaries: [Years], at: Size) -> Finding? {
  tenure = tenures[at]
  boundary = boundaries[at + 1]
  match tenure.then {
    :direct => {
      moment = boundary.overlap(tenure.released).overlap(tenures[at + 1].acquired)
      years = stretched_to_parting(moment, tenures, at)
      Finding { kind: :transfer, years, owner: at, next: at + 1 }
    }
    :possible_gap => {
      years = stretched_to_acquiring(stretched_to_parting(boundary, tenures, at), tenures, at + 1)
      Finding { kind: :gap, years, owner: at, next: at + 1 }
    }
    :end if tenure.has_parting_date => {
      Finding { kind: :end, years: stretched_to_parting(boundary, tenures, at), owner: at }
    }
    :end => none
  }
}

// Returns the findings of all time, in the record's order.
fn all_findings(tenures: [Tenure], boundaries: [Years]) -> List<Finding> {
  claim every finding in result { finding.kind is not :clear | :conflict }
  claim has_all_findings(result, tenures, boundaries)

  var findings = List<Finding>()
  if not tenures[0].is_artist { findings.push(start_finding(tenures, boundaries)) }

  for at, tenure in tenures {
    invariant every done in 0..at { has_findings_of(findings, tenures, boundaries, done) }

    if tenure.is_in_doubt { findings.push(doubt_finding(tenures, boundaries, at)) }
    if finding_after(tenures, boundaries, at) is some(finding) { findings.push(finding) }
  }

  findings
}

fn Finding.is_before(self, span: YearSpan) -> Bool {
  @years.latest is some(year) and year < span.from
}

fn Finding.is_after(self, span: YearSpan) -> Bool {
  @years.earliest is some(year) and year > span.to
}

// Returns the first owner who can't have parted with the work until after the span. The last owner
// is the only one left if there's no other.
fn first_to_outlast(tenures: [Tenure], boundaries: [Years], span: YearSpan) -> Size {
  proved require tenures.size > 0
  claim result < tenures.size
  claim result == tenures.size - 1 or outlasts(tenures, boundaries, result, span)
  claim result == 0 or not outlasts(tenures, boundaries, result - 1, span)

  for at in 0..tenures.size - 1 {
    if finding_after(tenures, boundaries, at) is some(finding) and finding.is_after(span) {
      return at
    }
  }

  tenures.size - 1
}

// Returns a `conflict`, or the findings that could fall in the span, or else one that's `clear`.
pub fn screen(timeline: Timeline, span: YearSpan) -> List<Finding> {
  spec owners = timeline.owners

  // However the dates are read, one owner who isn't in doubt had a clear work for the whole span.
  claim every stays: [Stay] {
    every finding in result {
      if finding.kind == :clear and is_reading(owners, stays) {
        finding.owner is some(at)
          and at < owners.size
          and not is_in_doubt(owners[at])
          and holds_throughout(owners, stays, at, span)
      }
    }
  }

  // A date in the span is never overruled, even if it's approximate or in doubt.
  claim every at in 0..owners.size {
    if is_dated_in(owners, at, span) {
      every finding in result { finding.kind != :clear }
    }
  }

  // No transfer or gap is left out if the dates could be read so that it's in the span.
  claim every stays: [Stay] {
    every at in 0..owners.size - 1 {
      if is_reading(owners, stays) and changes_hands_in(stays, at, span) {
        reports_change(result, owners[at].then, at)
      }
    }
  }

  // There's a conflict, and nothing else, just when the dates can't be read at all.
  claim if result.any(finding => finding.kind == :conflict) {
    result.size == 1 and every stays: [Stay] { not is_reading(owners, stays) }
  } else {
    any stays: [Stay] { is_reading(owners, stays) }
  }

  tenures = timeline.owners.map(owner => tenure_of(owner))
  boundaries = boundaries_of(tenures)
  prove are_tenures(owners, tenures)
  if find_conflict(tenures, boundaries) is some(conflict) {
    prove every stays: [Stay] { not is_reading(owners, stays) } by {
      odds_leave_no_reading(owners, tenures, conflict, stays)
    }

    return [conflict]
  }

  proof a_reading_exists(owners, tenures, boundaries)
  prove every stays: [Stay] {
    if is_reading(owners, stays) { are_within(tenures, boundaries, stays) }
  } by {
    boundaries_hold(owners, tenures, boundaries, stays)
  }

  findings = all_findings(tenures, boundaries)
    .filter(finding => not finding.is_before(span) and not finding.is_after(span))
  prove every stays: [Stay] {
    every at in 0..owners.size - 1 {
      if is_reading(owners, stays) and changes_hands_in(stays, at, span) {
        reports_change(findings, owners[at].then, at)
      }
    }
  } by {
    change_is_reported(tenures, boundaries, stays, span, findings, at)
  }

  if not findings.is_empty() { return findings }

  holder = first_to_outlast(tenures, boundaries, span)
  prove all_miss(tenures, boundaries, span)
  prove every stays: [Stay] {
    if is_reading(owners, stays) {
      not is_in_doubt(owners[holder]) and holds_throughout(owners, stays, holder, span)
    }
  } by {
    first_to_outlast_holds(tenures, boundaries, stays, span, holder)
  }

  prove every at in 0..owners.size { not is_dated_in(owners, at, span) } by {
    no_date_is_missed(owners, tenures, boundaries, span, at)
  }

  [Finding { kind: :clear, owner: holder }]
}
