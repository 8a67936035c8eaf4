// Finds the parts of an entry: its dates, its name, and where the work leaves its owner.
import ../../rules/years { Year }
import ../dates/dates { DatePhrase, find_dates }
import ../losses/departures { Departure, find_departures }
import ../names/context { Role }
import ../names/names { Name, find_name }
import ../names/parties { Parties }
import ../tokens/tokens { Token }
import ./agents { with_agents_as_sources }
import ./auctions { is_auction_entry }

pub data Parts {
  tokens: List<Token>,
  dates: List<DatePhrase>,
  name: Name,
  is_auction: Bool,
  departures: List<Departure> = [],
  // The dates that would pass for the owner's purchase and aren't one, by their positions. It's
  // empty until `with_roles` has looked for them.
  roles: Map<Int, Role> = Map(),
  // The words are a custody's, and the name is its holder's.
  is_custody: Bool = false,
}

pub fn Parts.name_words(self) -> List<Token> { @tokens[@name.from..@name.to] }

// `written` is an entry whose life dates have been taken out. The name comes before any byte
// `sequel_from`. If the entry is a return, `known_as` is the name as first given.
pub fn parts_of(
  written: [Token],
  previous_name: [Token],
  this_year: Year,
  sequel_from: Size? = none,
  known_as: [Token] = [],
) -> Parts {
  dates = find_dates(written, this_year)
  own = written.partition_point(token => token.span.from < (sequel_from else token.span.to))
  name = find_name(written[..own], dates) else Name { from: own, to: own }
  tokens = with_agents_as_sources(written, dates, name.to)
  owner = if known_as.is_empty() { tokens[name.from..name.to] } else { known_as }
  Parts {
    is_auction: is_auction_entry(tokens, dates, name),
    departures: find_departures(tokens, dates, name.to, Parties { owner, previous: previous_name }),
    tokens,
    dates,
    name,
  }
}
