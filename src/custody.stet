// Finds when a work changed hands, or is unaccounted for.
import ./dates { Date, Year }
import ./doubts { is_in_doubt }
import ./tenures { Tenure, are_tenures, dating_of, have_windows, tenures_of }
import ./timelines { Owner, Then, Timeline }
import ./years { Years, is_later }

part custody_proofs, custody_terms

// The years to screen, both included.
pub data YearSpan { from: Year, to: Year } where from <= to

// Each name is also the word that's printed.
pub type Kind = start | transfer | gap | doubt | end | clear | conflict

// `owner` and `next` are positions in the timeline.
pub data Finding { kind: Kind, years: Years = Years {}, owner: Size? = none, next: Size? = none }

// Whether the owner at `next` has a date that can't be put in order with one of the owner at `at`.
fn are_at_odds(tenures: [Tenure], at: Size, next: Size) -> Bool {
  is_one_moment = next == at + 1 and tenures[at].then == :direct
  is_later(tenures[at].earliest_parting(), tenures[next].latest_acquiring())
    or (is_one_moment
      and is_later(tenures[next].acquired.firm().earliest, tenures[at].released.firm().latest))
}

// One owner's own dates are always in order, since a timeline can't hold any others.
fn find_conflict(tenures: [Tenure]) -> Finding? {
  proved require have_windows(tenures)
  claim if result is some(finding) { is_conflict(tenures, finding) }
  claim if result is none {
    every next in 1..tenures.size { follows_on(tenures, next) }
  }

  for next in 1..tenures.size {
    proof earliest_has_source(tenures, next)

    // The window stands for all of the earlier owners, so they're only searched once.
    if is_later(tenures[next].window.earliest, tenures[next].latest_acquiring())
        or are_at_odds(tenures, next - 1, next) {
      for at in reverse 0..next {
        if are_at_odds(tenures, at, next) { return Finding { kind: :conflict, owner: at, next } }
      }
    }
  }

  none
}

// Stretches to each date of the moment when the owner at `at` acquired the work.
fn stretched_to_acquiring(years: Years, tenures: [Tenure], at: Size) -> Years {
  stretched = years.stretched_to(tenures[at].acquired.stated)
  if at == 0 or tenures[at - 1].then != :direct { return stretched }
  stretched.stretched_to(tenures[at - 1].released.stated)
}

// Stretches to each date of the moment when the owner at `at` parted with the work.
fn stretched_to_parting(years: Years, tenures: [Tenure], at: Size) -> Years {
  stretched = years.stretched_to(tenures[at].released.stated)
  if tenures[at].then != :direct { return stretched }
  stretched.stretched_to(tenures[at + 1].acquired.stated)
}

fn start_finding(tenures: [Tenure]) -> Finding {
  Finding {
    kind: :start,
    years: stretched_to_acquiring(tenures[0].years_before(), tenures, 0),
    next: 0,
  }
}

fn doubt_finding(tenures: [Tenure], at: Size) -> Finding {
  years = stretched_to_parting(stretched_to_acquiring(tenures[at].window, tenures, at), tenures, at)
  Finding { kind: :doubt, years, owner: at }
}

// Returns what followed the owner at `at`, unless that owner still has the work.
fn finding_after(tenures: [Tenure], at: Size) -> Finding? {
  tenure = tenures[at]
  between = tenure.years_after()
  match tenure.then {
    :direct => {
      moment = between.overlap(tenure.released.firm()).overlap(tenures[at + 1].acquired.firm())
      years = stretched_to_parting(moment, tenures, at)
      Finding { kind: :transfer, years, owner: at, next: at + 1 }
    }
    :possible_gap => {
      years = stretched_to_acquiring(stretched_to_parting(between, tenures, at), tenures, at + 1)
      Finding { kind: :gap, years, owner: at, next: at + 1 }
    }
    :end if tenure.has_parting_date => {
      Finding { kind: :end, years: stretched_to_parting(between, tenures, at), owner: at }
    }
    :end => none
  }
}

// Returns the findings of all time, in the record's order.
fn all_findings(tenures: [Tenure]) -> List<Finding> {
  claim every finding in result { finding.kind is not :clear | :conflict }
  claim has_all_findings(result, tenures)

  var findings = List<Finding>()
  if not tenures[0].is_artist { findings.push(start_finding(tenures)) }

  for at, tenure in tenures {
    invariant every done in 0..at { has_findings_of(findings, tenures, done) }

    if tenure.is_in_doubt { findings.push(doubt_finding(tenures, at)) }
    if finding_after(tenures, at) is some(finding) { findings.push(finding) }
  }

  findings
}

fn Finding.is_before(self, span: YearSpan) -> Bool {
  @years.latest is some(year) and year < span.from
}

fn Finding.is_after(self, span: YearSpan) -> Bool {
  @years.earliest is some(year) and year > span.to
}

fn findings_touching(tenures: [Tenure], span: YearSpan) -> List<Finding> {
  claim if result.is_empty() { all_miss(tenures, span) }
  claim every at in 0..tenures.size {
    if tenures[at].then != :end and not misses(finding_after(tenures, at), span) {
      reports_change(result, tenures[at].then, at)
    }
  }

  all_findings(tenures)
    .filter(finding => not finding.is_before(span) and not finding.is_after(span))
}

// Returns who had the work during a span that no finding touches. Each change of hands is then
// wholly before the span or wholly after it, so that's the first owner who parted with the work
// after the span. If nobody did, it's the last owner.
fn find_holder(tenures: [Tenure], span: YearSpan) -> Size {
  proved require tenures.size > 0
  claim result < tenures.size
  claim result == tenures.size - 1 or outlasts(tenures, result, span)
  claim result == 0 or not outlasts(tenures, result - 1, span)

  for at in 0..tenures.size - 1 {
    if finding_after(tenures, at) is some(finding) and finding.is_after(span) { return at }
  }

  tenures.size - 1
}

// Returns a `conflict`, or the findings that could fall in the span, or else one that's `clear`.
pub fn screen(timeline: Timeline, span: YearSpan) -> List<Finding> {
  spec owners = timeline.owners

  // However the dates are read, one owner who isn't in doubt had a clear work for the whole span.
  claim every stays: [Stay] {
    every finding in result {
      if finding.kind == :clear and is_reading(owners, stays) {
        finding.owner is some(at)
          and at < owners.size
          and not is_in_doubt(owners[at])
          and holds_throughout(owners, stays, at, span)
      }
    }
  } by {
    holder_had_the_work(owners, tenures_of(owners), span, stays)
  }

  // A date in the span is never overruled, even if it's approximate or in doubt.
  claim every at in 0..owners.size {
    if is_dated_in(owners, at, span) {
      every finding in result { finding.kind != :clear }
    }
  } by {
    no_date_is_missed(owners, tenures_of(owners), span, at)
  }

  // No transfer or gap is left out if the dates could be read so that it's in the span.
  claim every stays: [Stay] {
    every at in 0..owners.size - 1 {
      if is_reading(owners, stays) and changes_hands_in(stays, at, span) {
        reports_change(result, owners[at].then, at)
      }
    }
  } by {
    change_touches_span(owners, tenures_of(owners), span, stays, at)
  }

  // There's a conflict, and nothing else, just when the dates can't be read at all.
  claim if result.any(finding => finding.kind == :conflict) {
    result.size == 1 and every stays: [Stay] { not is_reading(owners, stays) }
  } else {
    any stays: [Stay] { is_reading(owners, stays) }
  } by {
    conflict_means_no_reading(owners, tenures_of(owners))
  }

  tenures = tenures_of(timeline.owners)
  if find_conflict(tenures) is some(conflict) { return [conflict] }

  findings = findings_touching(tenures, span)
  if not findings.is_empty() { return findings }

  [Finding { kind: :clear, owner: find_holder(tenures, span) }]
}

pub proof fn widening_loses_nothing(timeline: Timeline, narrow: YearSpan, wide: YearSpan) {
  require wide.from <= narrow.from, narrow.to <= wide.to
  claim every finding in screen(timeline, narrow) {
    finding.kind == :clear or screen(timeline, wide).has(finding)
  }
}
