// Works out the years that a custody's bar covers.
import ../../rules/entry { Statement }
import ../../rules/years { Years, distant_future, distant_past }
import ../dates/dates { circa_margin }
import ./parts { Parts }

// A date, as a custody's bar shows it.
pub data BarDate { years: Years, is_hedged: Bool }

pub fn bar_date(parts: Parts, statement: Statement) -> BarDate {
  BarDate { years: years_stated_by(parts, statement), is_hedged: statement.is_hedged }
}

pub fn stated_years(dates: [BarDate]) -> Years? {
  Years(try dates.map(it => it.years.first).min(), try dates.map(it => it.years.last).max())
}

// The years without the room that's allowed around them. "Before 1935" states 1934, and "c. 1935"
// states 1935.
fn years_stated_by(parts: Parts, statement: Statement) -> Years {
  years = statement.meaning.years()
  if years.first == distant_past { return Years.only(years.last) }
  if years.last == distant_future { return Years.only(years.first) }

  // The two halves of a range have the same words.
  at = parts.dates.partition_point(date => parts.tokens[date.to - 1].span.to < statement.words.to)
  is_circa =
    parts.dates[max(at - 1, 0)..at + 1].any(date => date.years == years and date.has(:about))
  if is_circa and years.count() > 2 * circa_margin {
    return Years(years.first + circa_margin, years.last - circa_margin)
  }

  years
}
