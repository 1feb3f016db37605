// The arithmetic of years that may be unknown.

// The years within which something happened, both included. Either may be unknown.
pub data Years { earliest: Int? = none, latest: Int? = none }

pub spec fn Years.includes(self, year: Int) -> Bool {
  (@earliest else year) <= year <= (@latest else year)
}

// If one year is unknown, these return the other.
pub fn later(a: Int?, b: Int?) -> Int? { max(a else return b, b else return a) }
pub fn earlier(a: Int?, b: Int?) -> Int? { min(a else return b, b else return a) }

// False if either is unknown.
pub fn is_later(a: Int?, b: Int?) -> Bool {
  a is some(first) and b is some(second) and first > second
}

// Returns the years of a moment that's within both.
pub fn Years.overlap(self, other: Years) -> Years {
  Years { earliest: later(@earliest, other.earliest), latest: earlier(@latest, other.latest) }
}

// Returns these years, stretched just enough to reach a date that lies wholly outside them. Only an
// approximate or doubted date can, since for a firm one that would be a conflict.
pub fn Years.stretched_to(self, date: Years) -> Years {
  // No year is lost, and what's unknown stays unknown.
  claim every year: Int {
    if @includes(year) { result.includes(year) }
  }

  claim (result.earliest is none) == (@earliest is none)
  claim (result.latest is none) == (@latest is none)

  Years {
    earliest: if is_later(@earliest, date.latest) { date.latest } else { @earliest },
    latest: if is_later(date.earliest, @latest) { date.earliest } else { @latest },
  }
}
