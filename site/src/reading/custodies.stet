// Reads a custody's dates, as what they say of its owner and as the years of its bar.
import ../rules/custody { Custody }
import ../rules/entry { Span, Statement }
import ../rules/meaning { is_sighting }
import ../rules/years { Year, Years, distant_future, distant_past }
import ./dates { circa_margin }
import ./doubts { has_doubt }
import ./holdings { Holding }
import ./life_dates { life_dates_at }
import ./lifetimes { shortest_likely_life }
import ./owner { note_words }
import ./owner_words { is_relative }
import ./parts { Parts }
import ./remark { Remark }
import ./rewording { blanked }
import ./shared_ranges { shared_range_at }
import ./statements { read_dates }
import ./tokens { parenthesis_at, span_of }
import ./vocabulary { senses_in }

pub data CustodyReading {
  custody: Custody,
  statements: List<Statement>,
  asides: List<Span>,
  remarks: List<Remark>,
}

// `lost_in` is the year in which the work is said to have left the owner, if nothing else will
// stop a later date from keeping it with them.
pub fn read_custody(holding: Holding, lost_in: Year?, this_year: Year) -> CustodyReading {
  claim every statement in result.statements { is_sighting(statement.meaning) }
  claim if result.custody.is_hedged {
    every statement in result.statements { statement.is_hedged }
  }

  claim if lost_in is some(year) {
    every statement in result.statements {
      statement.is_hedged or statement.meaning.years().first <= year
    }
  }

  (parts, lives) = without_lives(holding.parts)
  is_hedged = has_doubt(parts)
  var asides = lives + parts.tokens.filter(token => token.kind == :aside).map(token => token.span)
  var remarks = List<Remark>()
  if parts.dates.is_empty() and lives.first() is some(words) {
    remarks.push(Remark { concern: :short_life, words })
  }

  note_words(parts, edit asides, edit remarks)

  if may_be_owner(holding) {
    remarks.push(Remark { concern: :holder_or_owner, words: span_of(holding.holder()) })
  }

  var said = List<Statement>()
  for outcome in read_dates(parts) {
    match outcome {
      :stated(statement) if statement.meaning.years().first > this_year =>
        remarks.push(Remark { concern: :future_year, words: statement.words })
      :stated(statement) => said.push(statement)
      :life_date(words) => asides.push(words)
      :unread(words) => remarks.push(Remark { concern: :unread_year, words })
    }
  }

  if holding.is_final and since_when(parts, said) is some(words) {
    said.push(Statement { meaning: :still_held(Years.only(this_year)), words })
  }

  statements = said.map(statement => Statement {
    meaning: statement.meaning.as_sighting(),
    words: statement.words,
    is_hedged: is_hedged or statement.is_hedged or outlasts(statement, lost_in),
  })

  var dates = statements.map(statement => bar_date(parts, statement))
  if holding.back is some(back) and back.date is some(date) {
    is_late = lost_in is some(year) and year < date.years.first
    dates.push(BarDate { ..date, is_hedged: is_hedged or date.is_hedged or is_late })
  }

  custody = Custody {
    kind: holding.kind,
    holder: span_of(holding.holder()),
    words: holding.words + (holding.back?.words else []),
    returned_to: holding.back?.name,
    is_hedged,
    stated: stated_years(dates),
    unhedged: stated_years(dates.filter(date => not date.is_hedged)),
  }

  CustodyReading { custody, statements, asides, remarks }
}

// "Roth, 1920, on loan 1935–40" and "his son, on loan" may be meant of an owner who lent the work.
fn may_be_owner(holding: Holding) -> Bool {
  (parts, name, wording) = (holding.parts, holding.holder(), holding.words[0])
  if not holding.is_leading() or not holding.lenders.is_empty() { return false }
  starts =
    parts.dates.filter(date => not date.has(:until)).map(date => parts.tokens[date.from].span.from)
  (starts.any(from => from < wording.from) and starts.any(from => from > wording.from))
    or senses_in(name).has(:privacy)
    or name.any(is_relative)
}

// Sets aside the life dates of a holder or a lender. A short range in parentheses is the custody's.
fn without_lives(parts: Parts) -> (Parts, List<Span>) {
  var lives = List<Span>(), positions = List<Int>()
  for at in 0..parts.tokens.size {
    inside = parenthesis_at(parts.tokens, at) else continue
    to = at + inside.size + 2
    if at <= parts.name.from < to { continue }
    is_plain = life_dates_at(parts.tokens, at, true) is not none
    is_life = match shared_range_at(parts.tokens, at) {
      some(range) => range.last - range.first >= shortest_likely_life
        and (is_plain or parts.dates.any(date => date.from >= to))
      none => is_plain
    }

    if is_life {
      lives.push(span_of(inside))
      for position in at..to { positions.push(position) }
    }
  }

  set_aside = Set.of(positions)
  dates = parts.dates.filter(date => not set_aside.has(date.from))
  (Parts { ..parts, tokens: blanked(parts.tokens, positions), dates }, lives)
}

// As the "45" of "stored with Schenker, 1939–45, lost 1941" does.
pub fn outlasts(statement: Statement, lost_in: Year?) -> Bool {
  lost_in is some(year) and year < statement.meaning.years().first
}

// The words of a last date such as "since 1960", unless it's hedged.
fn since_when(parts: Parts, statements: [Statement]) -> Span? {
  (date, statement) = (try parts.dates.last(), try statements.last())
  since = parts.tokens[date.from]
  is_since = since.text == "since" and statement.words.covers(since.span)
  if is_since and not statement.is_hedged { statement.words } else { none }
}

// A date, as a custody's bar shows it.
pub data BarDate { years: Years, is_hedged: Bool }

pub fn bar_date(parts: Parts, statement: Statement) -> BarDate {
  BarDate { years: years_stated_by(parts, statement), is_hedged: statement.is_hedged }
}

fn stated_years(dates: [BarDate]) -> Years? {
  Years(try dates.map(it => it.years.first).min(), try dates.map(it => it.years.last).max())
}

// The years without the room that's allowed around them. "Before 1935" states 1934, and "c. 1935"
// states 1935.
fn years_stated_by(parts: Parts, statement: Statement) -> Years {
  years = statement.meaning.years()
  if years.first == distant_past { return Years.only(years.last) }
  if years.last == distant_future { return Years.only(years.first) }

  // The two halves of a range have the same words.
  at = parts.dates.partition_point(date => parts.tokens[date.to - 1].span.to < statement.words.to)
  is_circa =
    parts.dates[max(at - 1, 0)..at + 1].any(date => date.years == years and date.has(:about))
  if is_circa and years.count() > 2 * circa_margin {
    return Years(years.first + circa_margin, years.last - circa_margin)
  }

  years
}
