// When one owner may have got the work and parted with it, and the words that set each limit.
import ./entry { Entry, Span }
import ./meaning { is_true_of }
import ./years { Year, Years, distant_future, distant_past }

// `words` is none where nothing in the paragraph sets a limit.
pub data Limit { year: Year, words: Span? = none }

// Of two equal limits, these keep the first, so that an owner's own words are the ones quoted.
pub fn later(one: Limit, other: Limit) -> Limit {
  if other.year > one.year { other } else { one }
}

pub fn earlier(one: Limit, other: Limit) -> Limit {
  if other.year < one.year { other } else { one }
}

// The years in which a change of hands may have happened.
pub data Window {
  earliest: Limit = Limit { year: distant_past },
  latest: Limit = Limit { year: distant_future },
}

pub fn Window.has(self, year: Int) -> Bool { @earliest.year <= year <= @latest.year }

// If the limits have crossed, no year suits both, and the years between them are in dispute.
pub fn Window.is_crossed(self) -> Bool { @latest.year < @earliest.year }

pub fn Window.disputes(self, year: Int) -> Bool {
  @is_crossed() and @latest.year <= year <= @earliest.year
}

// The date phrases that set its limits.
pub fn Window.dates(self) -> List<Span> { [@earliest, @latest].filter_map(limit => limit.words) }

fn Window.within(self, years: Years, words: Span) -> Window {
  Window {
    earliest: later(@earliest, Limit { year: years.first, words }),
    latest: earlier(@latest, Limit { year: years.last, words }),
  }
}

pub data Tenure { start: Window = Window {}, end: Window = Window {} }

// The owner had the work in this year, wherever in their windows the start and the end fell.
pub fn Tenure.is_certain(self, year: Int) -> Bool {
  @start.latest.year <= year <= @end.earliest.year
}

// From the earliest that the owner could have got the work to the latest that it could have left.
pub fn Tenure.longest(self) -> Window { Window { earliest: @start.earliest, latest: @end.latest } }

// From the latest that the owner could have got the work to the earliest that it could have left.
pub fn Tenure.shortest(self) -> Window { Window { earliest: @start.latest, latest: @end.earliest } }

// What an entry's own words say, before its neighbors are taken into account.
pub fn stated_tenure(entry: Entry) -> Tenure {
  claim every start: Year, end: Year {
    (result.start.has(start) and result.end.has(end)) == every statement in entry.statements {
      if entry.trusts(statement) { is_true_of(statement.meaning, start, end) }
    }
  }

  claim if every statement in entry.statements { statement.meaning is :held_by(_) } {
    result.start.earliest.year == distant_past
  }

  var tenure = Tenure {}
  for statement in entry.statements {
    if not entry.trusts(statement) { continue }
    allowed = statement.meaning.allowed()
    tenure = Tenure {
      start: tenure.start.within(allowed.start, statement.words),
      end: tenure.end.within(allowed.end, statement.words),
    }
  }

  tenure
}
