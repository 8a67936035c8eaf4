// Finds a range that shares its parenthesis with other words, as in "(Berlin, 1902–1980)". Only the
// rest of the entry can show that it's life dates, and not years of ownership.
import ../../rules/entry { Span }
import ../../rules/years { Year, distant_future, distant_past }
import ../dates/dates { DatePhrase, is_dated, locate_dates }
import ../losses/departures { find_departures }
import ../names/parties { no_parties }
import ../tokens/tokens { Token, is_capitalized_at, parenthesis_at, span_of, text_at }
import ../words/vocabulary { sense_at }
import ./parts { parts_of }
import ./statements { is_start, read_dates }

// If it's life dates, the tokens `from..to` are taken out.
pub data SharedRange { first: Year, last: Year, words: Span, from: Int, to: Int }

pub fn SharedRange.surrounds(self, year: Year) -> Bool { @first < year <= @last }

// The first range in the parenthesis that opens here. It may have no end, as in "1902–".
pub fn shared_range_at(tokens: [Token], open: Int) -> SharedRange? {
  inside = try parenthesis_at(tokens, open)
  dates = locate_dates(inside)
  at = try dates.find_where(
    date => text_at(inside, date.to) == "-"
      or (text_at(inside, date.to) == "to" and is_dated(dates, date.to) and not date.is_directed())
  )

  // A place may stand before the death, as in "1902–Basel 1980".
  birth = dates[at]
  (last, to, count) = match dates.get(at + 1) {
    some(death) if death.from <= birth.to + 1 or is_capitalized_at(inside, birth.to + 1) =>
      (death.years.last, death.to, 2)
    else => (distant_future, birth.to + 1, 1)
  }

  first = birth.years.last
  if dates.size == count and not bears_on_ownership(inside, dates) {
    return SharedRange {
      first,
      last,
      words: span_of(inside),
      from: open,
      to: open + inside.size + 2,
    }
  }

  words = span_of(inside[birth.from..to])
  SharedRange { first, last, words, from: open + 1 + birth.from, to: open + 1 + to }
}

// A loss or a doubt has to stay in the entry, even beside life dates.
fn bears_on_ownership(words: [Token], dates: [DatePhrase]) -> Bool {
  for at, word in words {
    is_doubt = sense_at(words, at) is some(:hedge | :hearsay | :caveat | :ignorance)
    if is_doubt or (word.text == "?" and not is_dated(dates, at)) { return true }
  }

  not find_departures(words, dates, 0, no_parties).is_empty()
}

// The year of each purchase and each "by" that the entry gives its owner. A date that only
// passes for their purchase counts too, or a lifetime would be read as ownership, so no roles are
// looked for.
pub fn years_of_getting(tokens: [Token]) -> List<Year> {
  read_dates(parts_of(tokens, [], distant_future)).filter_map(outcome => {
    :stated(statement) = outcome else return none
    years = statement.meaning.years()
    if not is_start(statement.meaning) { return none }
    if years.first == distant_past { years.last } else { years.first }
  })
}
