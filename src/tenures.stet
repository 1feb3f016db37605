// All that screening needs to know about each owner.
import ./dates { Date }
import ./doubts
import ./timelines { Owner, Then }
import ./years { Years, earlier, later }

// The years that a date states, which are unknown if there's no date. It isn't firm if it has `c.`
// or `?`, or if its owner is in doubt.
pub data Dating { stated: Years = Years {}, is_firm: Bool = false }

// Returns the years that can be relied on.
pub fn Dating.firm(self) -> Years {
  if @is_firm { @stated } else { Years {} }
}

pub fn dating_of(date: Date?, is_in_doubt: Bool) -> Dating {
  known = date else return Dating {}
  at_its_word = Date { ..known, circa: false, uncertain: false }
  Dating {
    stated: Years { earliest: at_its_word.earliest_year(), latest: at_its_word.latest_year() },
    is_firm: known.is_firm() and not is_in_doubt,
  }
}

// One owner's time with the work. It's worked out once, since a name can be very long.
pub data Tenure {
  acquired: Dating,
  released: Dating,
  // The years that the other owners' firm dates leave for this one. They run from the greatest
  // earliest year of those before to the smallest latest year of those after.
  window: Years = Years {},
  is_in_doubt: Bool,
  is_artist: Bool,
  has_parting_date: Bool,
  then: Then,
}

// By the owner's own dates, they parted with the work no earlier than this.
pub fn Tenure.earliest_parting(self) -> Int? {
  later(@acquired.firm().earliest, @released.firm().earliest)
}

// By the owner's own dates, they acquired the work no later than this.
pub fn Tenure.latest_acquiring(self) -> Int? {
  earlier(@acquired.firm().latest, @released.firm().latest)
}

// Returns the years that could lie between the previous owner's parting and this one's acquiring.
pub fn Tenure.years_before(self) -> Years {
  Years { ..@window, latest: earlier(@latest_acquiring(), @window.latest) }
}

// Returns the years that could lie between this owner's parting and the next one's acquiring.
pub fn Tenure.years_after(self) -> Years {
  Years { ..@window, earliest: later(@window.earliest, @earliest_parting()) }
}

// Leaves the window open, since that depends on the other owners.
fn tenure_of(owner: Owner) -> Tenure {
  is_in_doubt = doubts.is_in_doubt(owner)
  Tenure {
    acquired: dating_of(owner.acquired, is_in_doubt),
    released: dating_of(owner.released, is_in_doubt),
    is_in_doubt,
    is_artist: owner.name.equals_no_case_ascii("the artist"),
    has_parting_date: owner.released is not none,
    then: owner.then,
  }
}

pub fn tenures_of(owners: [Owner]) -> List<Tenure> {
  proved require owners.size > 0
  claim are_tenures(owners, result) and have_windows(result)

  var tenures = owners.map(owner => tenure_of(owner))
  for at in 1..tenures.size {
    invariant are_tenures(owners, tenures) and have_open_ends(tenures)
    invariant every done in 1..at { carries_earliest(tenures, done) }

    tenures[at].window.earliest = tenures[at - 1].years_after().earliest
  }

  for at in reverse 1..tenures.size {
    invariant every done in 1..tenures.size { carries_earliest(tenures, done) }
    invariant every done in at..tenures.size { carries_latest(tenures, done) }

    tenures[at - 1].window.latest = tenures[at].years_before().latest
  }

  tenures
}

// Whether each tenure is that of its owner, whatever its window.
pub spec fn are_tenures(owners: [Owner], tenures: [Tenure]) -> Bool {
  tenures.size == owners.size and every at, owner in owners {
    tenures[at] == Tenure { ..tenure_of(owner), window: tenures[at].window }
  }
}

// Whether each window is what the other owners leave.
pub spec fn have_windows(tenures: [Tenure]) -> Bool {
  have_open_ends(tenures) and every at in 1..tenures.size {
    carries_earliest(tenures, at) and carries_latest(tenures, at)
  }
}

spec fn have_open_ends(tenures: [Tenure]) -> Bool {
  tenures.size > 0
    and tenures[0].window.earliest is none
    and tenures[tenures.size - 1].window.latest is none
}

spec fn carries_earliest(tenures: [Tenure], at: Int) -> Bool {
  tenures[at].window.earliest == tenures[at - 1].years_after().earliest
}

spec fn carries_latest(tenures: [Tenure], at: Int) -> Bool {
  tenures[at - 1].window.latest == tenures[at].years_before().latest
}
