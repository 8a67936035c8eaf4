// When one owner may have got the work and parted with it, and the words that set each limit.
import ./entry { Entry, Span }
import ./meaning { Meaning, is_true_of }
import ./years { Year, Years, distant_future, distant_past }

// `words` is none where nothing in the paragraph sets a limit.
pub data Limit { year: Year, words: Span? = none }

// Of two equal limits, these keep the first, so that an owner's own words are the ones quoted.
pub fn later(one: Limit, other: Limit) -> Limit {
  if other.year > one.year { other } else { one }
}

pub fn earlier(one: Limit, other: Limit) -> Limit {
  if other.year < one.year { other } else { one }
}

// The years in which a change of hands may have happened.
pub data Window {
  earliest: Limit = Limit { year: distant_past },
  latest: Limit = Limit { year: distant_future },
}

pub fn Window.has(self, year: Int) -> Bool { @earliest.year <= year <= @latest.year }

// If the limits have crossed, no year suits both, and the years between them are in dispute.
pub fn Window.is_crossed(self) -> Bool { @latest.year < @earliest.year }

pub fn Window.disputes(self, year: Int) -> Bool {
  @is_crossed() and @latest.year <= year <= @earliest.year
}

// The date phrases that set its limits.
pub fn Window.dates(self) -> List<Span> {
  claim every date: Span {
    result.has(date) == (@earliest.words == date or @latest.words == date)
  }

  [@earliest, @latest].filter_map(limit => limit.words)
}

fn Window.within(self, years: Years, words: Span) -> Window {
  Window {
    earliest: later(@earliest, Limit { year: years.first, words }),
    latest: earlier(@latest, Limit { year: years.last, words }),
  }
}

pub data Tenure { start: Window = Window {}, end: Window = Window {} }

// The owner had the work in this year, wherever in their windows the start and the end fell.
pub fn Tenure.is_certain(self, year: Int) -> Bool {
  @start.latest.year <= year <= @end.earliest.year
}

// From the earliest that the owner could have got the work to the latest that it could have left.
pub fn Tenure.longest(self) -> Window { Window { earliest: @start.earliest, latest: @end.latest } }

// From the latest that the owner could have got the work to the earliest that it could have left.
pub fn Tenure.shortest(self) -> Window { Window { earliest: @start.latest, latest: @end.earliest } }

// What an entry's own words say, before its neighbors are taken into account.
pub fn stated_tenure(entry: Entry) -> Tenure {
  claim every start: Year, end: Year {
    (result.start.has(start) and result.end.has(end)) == every statement in entry.statements {
      if entry.trusts(statement) { is_true_of(statement.meaning, start, end) }
    }
  }

  // Even if the entry contradicts itself, each limit is the tightest that any of its dates sets.
  claim every statement in entry.statements {
    if entry.trusts(statement) {
      is_inside(result.start, statement.meaning.allowed().start)
        and is_inside(result.end, statement.meaning.allowed().end)
    }
  }

  claim is_own_floor(entry, :start, result.start.earliest)
  claim is_own_floor(entry, :end, result.end.earliest)
  claim is_own_ceiling(entry, :start, result.start.latest)
  claim is_own_ceiling(entry, :end, result.end.latest)
  claim if every statement in entry.statements { statement.meaning is :held_by(_) } {
    result.start.earliest.year == distant_past
  }

  var tenure = Tenure {}
  for statement in entry.statements {
    if not entry.trusts(statement) { continue }
    allowed = statement.meaning.allowed()
    tenure = Tenure {
      start: tenure.start.within(allowed.start, statement.words),
      end: tenure.end.within(allowed.end, statement.words),
    }
  }

  tenure
}

spec fn is_inside(window: Window, years: Years) -> Bool {
  years.first <= window.earliest.year and window.latest.year <= years.last
}

// The two ends of an ownership.
pub type Edge = start | end

pub spec fn allowed_for(edge: Edge, meaning: Meaning) -> Years {
  if edge == :start { meaning.allowed().start } else { meaning.allowed().end }
}

// Whether the limit is no limit at all, or has the year and the words of one of the entry's dates.
pub spec fn is_own_floor(entry: Entry, edge: Edge, limit: Limit) -> Bool {
  limit == Limit { year: distant_past } or any statement in entry.statements {
    entry.trusts(statement)
      and limit
        == Limit { year: allowed_for(edge, statement.meaning).first, words: statement.words }
  }
}

pub spec fn is_own_ceiling(entry: Entry, edge: Edge, limit: Limit) -> Bool {
  limit == Limit { year: distant_future } or any statement in entry.statements {
    entry.trusts(statement)
      and limit == Limit { year: allowed_for(edge, statement.meaning).last, words: statement.words }
  }
}
