// What a record's dates could mean. The claims of `screen` are stated in these terms.
part of custody

// The years in which an owner really got the work and lost it.
pub spec data Stay { got: Int, lost: Int }

spec fn allows(date: Date?, year: Int) -> Bool {
  if date is some(known) { known.allows(year) } else { true }
}

spec fn is_in_order(then: Then, stays: [Stay], at: Int) -> Bool {
  stays[at].got <= stays[at].lost and match then {
    :direct => at + 1 < stays.size and stays[at].lost == stays[at + 1].got
    :possible_gap => at + 1 < stays.size and stays[at].lost <= stays[at + 1].got
    :end => at + 1 == stays.size
  }
}

// Whether `stays` is one way to read the record: a choice of years that puts its dates in order.
pub spec fn is_reading(owners: [Owner], stays: [Stay]) -> Bool {
  stays.size == owners.size and every at, owner in owners {
    is_in_order(owner.then, stays, at)
      and (is_in_doubt(owner)
        or (allows(owner.acquired, stays[at].got) and allows(owner.released, stays[at].lost)))
  }
}

// Whether the owner at `at` got the work before the span, and kept it until after.
pub spec fn holds_throughout(owners: [Owner], stays: [Stay], at: Int, span: YearSpan) -> Bool {
  always_had_it = at == 0 and owners[at].name.equals_no_case_ascii("the artist")
  still_has_it = at == owners.size - 1 and owners[at].released is none
  (always_had_it or stays[at].got < span.from) and (still_has_it or stays[at].lost > span.to)
}

spec fn falls_within(date: Date?, span: YearSpan) -> Bool {
  date is some(known) and known.falls_within(span.from, span.to)
}

// Whether the record says, however doubtfully, that the owner at `at` got or lost the work in the
// span. The artist didn't get it from anyone.
pub spec fn is_dated_in(owners: [Owner], at: Int, span: YearSpan) -> Bool {
  made_it = at == 0 and owners[at].name.equals_no_case_ascii("the artist")
  (not made_it and falls_within(owners[at].acquired, span))
    or falls_within(owners[at].released, span)
}

// Whether the owner at `at` passed the work on, or it went unaccounted for, in a year of the span.
pub spec fn changes_hands_in(stays: [Stay], at: Int, span: YearSpan) -> Bool {
  stays[at].lost <= span.to and stays[at + 1].got >= span.from
}

pub spec fn reports_change(findings: [Finding], then: Then, at: Int) -> Bool {
  any finding in findings {
    finding.kind == (if then == :direct { :transfer } else { :gap })
      and finding.owner == at
      and finding.next == at + 1
  }
}
