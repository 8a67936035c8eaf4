// Reads a custody's dates, as what they say of its owner and as the years of its bar.
import ../../rules/custody { Custody }
import ../../rules/entry { Span, Statement }
import ../../rules/meaning { is_sighting }
import ../../rules/years { Year }
import ../drafts/holdings { Holding }
import ../parts/bar_dates { BarDate, bar_date, stated_years }
import ../parts/departure_years { outlasts }
import ../parts/doubts { has_doubt }
import ../parts/life_dates { life_dates_at }
import ../parts/parts { Parts }
import ../parts/shared_ranges { shared_range_at }
import ../parts/statements { held_today, last_since, read_dates }
import ../tokens/rewording { blanked }
import ../tokens/tokens { parenthesis_at, span_of }
import ../words/owner_words { is_relative }
import ../words/vocabulary { senses_in }
import ./lifetimes { shortest_likely_life }
import ./notes { Notes }

pub data CustodyReading { custody: Custody, statements: List<Statement>, notes: Notes }

// `departure_year` is the year in which the work is said to have left the owner, if nothing else
// will stop a later date from keeping it with them.
pub fn read_custody(holding: Holding, departure_year: Year?, this_year: Year) -> CustodyReading {
  claim every statement in result.statements { is_sighting(statement.meaning) }
  claim if result.custody.is_hedged {
    every statement in result.statements { statement.is_hedged }
  }

  claim if departure_year is some(year) {
    every statement in result.statements {
      statement.is_hedged or statement.meaning.years().first <= year
    }
  }

  (parts, lives) = without_lives(holding.parts)
  is_hedged = has_doubt(parts)
  var notes = Notes(lives, parts.tokens)
  if parts.dates.is_empty() and lives.first() is some(words) { notes.point_out(:short_life, words) }

  notes.check_words(parts)
  if may_be_owner(holding) { notes.point_out(:holder_or_owner, span_of(holding.holder())) }

  var said = notes.sift(read_dates(parts), this_year)
  if holding.is_final and last_since(parts, said) is some(words) {
    said.push(held_today(words, this_year))
  }

  statements = said.map(statement => Statement {
    meaning: statement.meaning.as_sighting(),
    words: statement.words,
    is_hedged: is_hedged
      or statement.is_hedged
      or outlasts(statement.meaning.years(), departure_year),
  })

  var dates = statements.map(statement => bar_date(parts, statement))
  if holding.back is some(back) and back.date is some(date) {
    is_late = outlasts(date.years, departure_year)
    dates.push(BarDate { ..date, is_hedged: is_hedged or date.is_hedged or is_late })
  }

  custody = Custody {
    kind: holding.kind,
    holder: span_of(holding.holder()),
    words: holding.words + (holding.back?.words else []),
    returned_to: holding.back?.name,
    is_hedged,
    stated: stated_years(dates),
    unhedged: stated_years(dates.filter(date => not date.is_hedged)),
  }

  CustodyReading { custody, statements, notes }
}

// "Roth, 1920, on loan 1935–40" and "his son, on loan" may be meant of an owner who lent the work.
fn may_be_owner(holding: Holding) -> Bool {
  (parts, name, wording) = (holding.parts, holding.holder(), holding.words[0])
  if not holding.is_leading() or not holding.lenders.is_empty() { return false }
  starts =
    parts.dates.filter(date => not date.has(:until)).map(date => parts.tokens[date.from].span.from)
  (starts.any(from => from < wording.from) and starts.any(from => from > wording.from))
    or senses_in(name).has(:privacy)
    or name.any(is_relative)
}

// Sets aside the life dates of a holder or a lender. A short range in parentheses is the custody's.
fn without_lives(parts: Parts) -> (Parts, List<Span>) {
  var lives = List<Span>(), positions = List<Int>()
  for at in 0..parts.tokens.size {
    inside = parenthesis_at(parts.tokens, at) else continue
    to = at + inside.size + 2
    if at <= parts.name.from < to { continue }
    is_plain = life_dates_at(parts.tokens, at, true) is not none
    is_life = match shared_range_at(parts.tokens, at) {
      some(range) => range.last - range.first >= shortest_likely_life
        and (is_plain or parts.dates.any(date => date.from >= to))
      none => is_plain
    }

    if is_life {
      lives.push(span_of(inside))
      for position in at..to { positions.push(position) }
    }
  }

  set_aside = Set.of(positions)
  dates = parts.dates.filter(date => not set_aside.has(date.from))
  (Parts { ..parts, tokens: blanked(parts.tokens, positions), dates }, lives)
}
