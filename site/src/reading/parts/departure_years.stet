// The two years at which an entry's departure may cut later dates short, by hedging them.
//
// The *missing year* is only a plain loss's, as in "missing 1939", and cuts short any date of the
// ownership. The *departure year* is that of any departure, a sale or a seizure too, and is even
// taken from square brackets. It cuts short only the dates of custodies and returns.
import ../../rules/years { Year, Years }
import ../dates/dates { find_dates }
import ./parts { Parts }

// The first year that's given after the first departure, if that's a plain loss.
pub fn missing_year_of(parts: Parts) -> Year? {
  departure = try parts.departures.first()
  if departure.cause != :loss { return none }
  parts.dates.get(parts.dates.partition_point(other => other.from < departure.to))?.years.last
}

// The first year that's given with the first departure or after it, even in square brackets.
pub fn departure_year_of(parts: Parts, this_year: Year) -> Year? {
  from = (try parts.departures.first()).words.from
  words = parts.tokens
    .filter(token => from <= token.span.from)
    .flat_map(token => if token.kind == :aside {
      token.words_inside()
    } else {
      List.filled(1, token)
    })

  (try find_dates(words, this_year).first()).years.last
}

// As the "50" of "Roth, 1920–50, missing 1939–45" does, and the "45" of "stored with Schenker,
// 1939–45, lost 1941".
pub fn outlasts(years: Years, cutoff: Year?) -> Bool { cutoff is some(year) and year < years.first }
