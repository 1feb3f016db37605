// Why the claims of `screen` hold. After what they share, each claim has a section, which ends with
// the lemma that the claim cites.
part of custody

// Shared: what `all_findings` returns, and what it means for none of that to touch the span.

spec fn has_findings_of(findings: [Finding], tenures: [Tenure], at: Int) -> Bool {
  (not tenures[at].is_in_doubt or findings.has(doubt_finding(tenures, at)))
    and if finding_after(tenures, at) is some(finding) { findings.has(finding) } else { true }
}

spec fn has_all_findings(findings: [Finding], tenures: [Tenure]) -> Bool {
  (tenures[0].is_artist or findings.has(start_finding(tenures)))
    and every at in 0..tenures.size { has_findings_of(findings, tenures, at) }
}

spec fn misses(finding: Finding?, span: YearSpan) -> Bool {
  if finding is some(found) { found.is_before(span) or found.is_after(span) } else { true }
}

// Whether no finding touches the span, which is when a record is `clear`.
spec fn all_miss(tenures: [Tenure], span: YearSpan) -> Bool {
  (tenures[0].is_artist or misses(start_finding(tenures), span)) and every at, tenure in tenures {
    (not tenure.is_in_doubt or misses(doubt_finding(tenures, at), span))
      and misses(finding_after(tenures, at), span)
  }
}

// Shared: every reading of a record stays within the years of its tenures.

// The same as `is_reading`, for what the code keeps of each owner.
spec fn fits(tenures: [Tenure], stays: [Stay]) -> Bool {
  stays.size == tenures.size and every at, tenure in tenures {
    is_in_order(tenure.then, stays, at)
      and tenure.acquired.firm().includes(stays[at].got)
      and tenure.released.firm().includes(stays[at].lost)
  }
}

proof fn years_agree(date: Date?, year: Int) {
  claim allows(date, year) == dating_of(date, false).firm().includes(year)

  if date is some(known) { dates.years_are_exact(known, year) }
}

proof fn readings_agree(owners: [Owner], tenures: [Tenure], stays: [Stay]) {
  require are_tenures(owners, tenures)
  claim is_reading(owners, stays) == fits(tenures, stays)

  if stays.size == owners.size {
    prove every at, owner in owners {
      allows(owner.acquired, stays[at].got)
          == dating_of(owner.acquired, false).firm().includes(stays[at].got)
        and allows(owner.released, stays[at].lost)
          == dating_of(owner.released, false).firm().includes(stays[at].lost)
    } by {
      // Each of an owner's two dates allows just the years that the code takes from it.
      years_agree(owner.acquired, stays[at].got)
      years_agree(owner.released, stays[at].lost)
    }
  }
}

proof fn earliest_holds(tenures: [Tenure], stays: [Stay], at: Int) {
  require have_windows(tenures), fits(tenures, stays), 0 <= at < tenures.size
  claim if tenures[at].window.earliest is some(year) { year <= stays[at].got }
  claim if tenures[at].years_after().earliest is some(year) { year <= stays[at].lost }

  if at > 0 { earliest_holds(tenures, stays, at - 1) }
}

proof fn latest_holds(tenures: [Tenure], stays: [Stay], at: Int) {
  require have_windows(tenures), fits(tenures, stays), 0 <= at < tenures.size
  decreases tenures.size - at
  claim if tenures[at].years_before().latest is some(year) { stays[at].got <= year }
  claim if tenures[at].window.latest is some(year) { stays[at].lost <= year }

  if at + 1 < tenures.size { latest_holds(tenures, stays, at + 1) }
}

spec fn is_within(tenures: [Tenure], stays: [Stay], at: Int) -> Bool {
  tenures[at].years_before().includes(stays[at].got)
    and tenures[at].years_after().includes(stays[at].lost)
}

spec fn are_within(tenures: [Tenure], stays: [Stay]) -> Bool {
  fits(tenures, stays) and every at in 0..tenures.size { is_within(tenures, stays, at) }
}

proof fn windows_hold(owners: [Owner], tenures: [Tenure], stays: [Stay]) {
  require are_tenures(owners, tenures), have_windows(tenures), is_reading(owners, stays)
  claim are_within(tenures, stays)

  readings_agree(owners, tenures, stays)
  prove every at in 0..tenures.size { is_within(tenures, stays, at) } by {
    earliest_holds(tenures, stays, at)
    latest_holds(tenures, stays, at)
  }
}

// Claim 1: the owner that a clear record names had the work for the whole span.

spec fn outlasts(tenures: [Tenure], at: Int, span: YearSpan) -> Bool {
  finding_after(tenures, at) is some(finding) and finding.is_after(span)
}

proof fn first_to_outlast_holds(tenures: [Tenure], stays: [Stay], span: YearSpan, at: Size) {
  require at < tenures.size, have_windows(tenures)
  require are_within(tenures, stays), all_miss(tenures, span)
  require at == tenures.size - 1 or outlasts(tenures, at, span)
  require at == 0 or not outlasts(tenures, at - 1, span)
  claim not tenures[at].is_in_doubt
  claim (at == 0 and tenures[at].is_artist) or stays[at].got < span.from
  claim (at == tenures.size - 1 and not tenures[at].has_parting_date) or stays[at].lost > span.to

  prove is_within(tenures, stays, at) and misses(finding_after(tenures, at), span)

  if at > 0 {
    prove is_within(tenures, stays, at - 1) and misses(finding_after(tenures, at - 1), span)
  }
}

proof fn holder_had_the_work(owners: [Owner], tenures: [Tenure], span: YearSpan, stays: [Stay]) {
  require are_tenures(owners, tenures), have_windows(tenures)

  spec holder = find_holder(tenures, span)
  claim if all_miss(tenures, span) and is_reading(owners, stays) {
    not is_in_doubt(owners[holder]) and holds_throughout(owners, stays, holder, span)
  }

  if all_miss(tenures, span) and is_reading(owners, stays) {
    windows_hold(owners, tenures, stays)
    first_to_outlast_holds(tenures, stays, span, holder)
  }
}

// Claim 2: a record with a date in the span is never clear.

spec fn are_inside(years: Years, span: YearSpan) -> Bool {
  years.earliest is some(first)
    and years.latest is some(last)
    and span.from <= first <= last <= span.to
}

proof fn stated_years_are_inside(date: Date?, span: YearSpan) {
  claim if falls_within(date, span) { are_inside(dating_of(date, false).stated, span) }

  if date is some(known) { dates.span_has_its_ends(known.when) }
}

proof fn no_date_is_missed(owners: [Owner], tenures: [Tenure], span: YearSpan, at: Size) {
  require at < owners.size, are_tenures(owners, tenures), have_windows(tenures)
  require every index, owner in owners { (owner.then == :end) == (index == owners.size - 1) }
  claim if all_miss(tenures, span) { not is_dated_in(owners, at, span) }

  if not all_miss(tenures, span) { return }

  // The finding on each side of the owner would have been stretched to reach such a date.
  stated_years_are_inside(owners[at].acquired, span)
  stated_years_are_inside(owners[at].released, span)
  prove misses(finding_after(tenures, at), span)
  if at > 0 { prove misses(finding_after(tenures, at - 1), span) }
}

// Claim 3: no transfer or gap that could be in the span is left out.

proof fn change_touches_span(
  owners: [Owner],
  tenures: [Tenure],
  span: YearSpan,
  stays: [Stay],
  at: Size,
) {
  require at + 1 < owners.size, are_tenures(owners, tenures), have_windows(tenures)
  claim if is_reading(owners, stays) and changes_hands_in(stays, at, span) {
    not misses(finding_after(tenures, at), span)
  }

  if is_reading(owners, stays) { windows_hold(owners, tenures, stays) }
}

// Claim 4: there's a conflict just when the record has no reading.

spec fn is_conflict(tenures: [Tenure], finding: Finding) -> Bool {
  finding.kind == :conflict
    and finding.owner is some(at)
    and finding.next is some(next)
    and at < next < tenures.size
    and are_at_odds(tenures, at, next)
}

// Whether the owner at `next` is at odds with no earlier one.
spec fn follows_on(tenures: [Tenure], next: Int) -> Bool {
  not is_later(tenures[next].window.earliest, tenures[next].latest_acquiring())
    and not are_at_odds(tenures, next - 1, next)
}

proof fn earliest_has_source(tenures: [Tenure], next: Int) {
  require have_windows(tenures), 0 <= next < tenures.size
  claim tenures[next].window.earliest is none or any at in 0..next {
    tenures[at].earliest_parting() == tenures[next].window.earliest
  }

  if next > 0 { earliest_has_source(tenures, next - 1) }
}

proof fn stays_are_in_order(tenures: [Tenure], stays: [Stay], at: Int, next: Int) {
  require fits(tenures, stays), 0 <= at < next < tenures.size
  claim stays[at].lost <= stays[next].got

  if at + 1 < next { stays_are_in_order(tenures, stays, at, next - 1) }
}

proof fn odds_leave_no_reading(
  owners: [Owner],
  tenures: [Tenure],
  conflict: Finding,
  stays: [Stay],
) {
  require are_tenures(owners, tenures), is_conflict(tenures, conflict)
  claim not is_reading(owners, stays)

  // A reading would put the two owners in order, and their years rule that out.
  readings_agree(owners, tenures, stays)
  if fits(tenures, stays) and conflict.owner is some(at) and conflict.next is some(next) {
    stays_are_in_order(tenures, stays, at, next)
  }
}

// The 1st century begins in the year 0, and no date gives an earlier one.
spec fn are_possible(years: Years) -> Bool {
  first = years.earliest else 0
  0 <= first and years.includes(first)
}

spec fn is_possible(tenure: Tenure) -> Bool {
  are_possible(tenure.acquired.firm())
    and are_possible(tenure.released.firm())
    and not is_later(tenure.acquired.firm().earliest, tenure.released.firm().latest)
}

// Without a conflict, one reading is that everything happened as early as it could.
spec fn earliest_stay(tenures: [Tenure], at: Int) -> Stay {
  tenure = tenures[at]
  passed_on = if tenure.then == :direct { tenures[at + 1].acquired.firm().earliest } else { none }
  Stay {
    got: max(tenures[at].window.earliest else 0, tenure.acquired.firm().earliest else 0),
    lost: max(tenures[at].years_after().earliest else 0, passed_on else 0),
  }
}

proof fn earliest_stays_fit(tenures: [Tenure], stays: [Stay]) {
  require have_windows(tenures), stays.size == tenures.size
  require every at, tenure in tenures {
    is_possible(tenure) and (tenure.then == :end) == (at == tenures.size - 1)
  }

  require every next in 1..tenures.size { follows_on(tenures, next) }
  require every at in 0..tenures.size { stays[at] == earliest_stay(tenures, at) }
  claim fits(tenures, stays)
}

proof fn a_reading_exists(owners: [Owner], tenures: [Tenure]) {
  require are_tenures(owners, tenures), have_windows(tenures)
  require every at, owner in owners { (owner.then == :end) == (at == owners.size - 1) }
  require every next in 1..tenures.size { follows_on(tenures, next) }
  claim any stays: [Stay] { is_reading(owners, stays) }

  stays = range_list(0, tenures.size).map(at => earliest_stay(tenures, at))
  earliest_stays_fit(tenures, stays)
  readings_agree(owners, tenures, stays)
}

proof fn conflict_means_no_reading(owners: [Owner], tenures: [Tenure]) {
  require are_tenures(owners, tenures), have_windows(tenures)
  require every at, owner in owners { (owner.then == :end) == (at == owners.size - 1) }
  claim if find_conflict(tenures) is none {
    any stays: [Stay] { is_reading(owners, stays) }
  } else {
    every stays: [Stay] { not is_reading(owners, stays) }
  }

  if find_conflict(tenures) is some(conflict) {
    prove every stays: [Stay] { not is_reading(owners, stays) } by {
      odds_leave_no_reading(owners, tenures, conflict, stays)
    }
  } else {
    a_reading_exists(owners, tenures)
  }
}
