// Turns a clause's date phrases into statements about its owner, and leaves out those that it
// can't be sure are about the owner.
import ../../rules/entry { Span, Statement }
import ../../rules/meaning { Meaning }
import ../../rules/years { Year, Years }
import ../dates/dates { DatePhrase }
import ../names/context { Context, context_after_name, context_before_name }
import ../names/digressions { find_digressions }
import ../tokens/tokens { Token, is_capitalized_at, span_of }
import ../words/vocabulary { is_doubt_at, is_transfer_at }
import ./departure_years { missing_year_of, outlasts }
import ./interpret { could_set, meaning_of }
import ./parts { Parts }

pub type Outcome = stated(Statement) | life_date(Span) | unread(Span)

// The brief's rule: a purchase takes its years only from phrases that have no "by". A range such as
// "purchased 1931–32" has two phrases, and any other purchase has one.
pub spec fn owes_nothing_to_by(dates: [DatePhrase], meaning: Meaning) -> Bool {
  years = meaning.years()
  meaning is not :acquired(_) | :auctioned(_)
    or (is_set_plainly(dates, years.first, years) and is_set_plainly(dates, years.last, years))
}

spec fn is_set_plainly(dates: [DatePhrase], limit: Year, span: Years) -> Bool {
  any date in dates { not date.has(:by) and could_set(date.years, limit, span) }
}

pub spec fn keeps_by_rule(dates: [DatePhrase], outcome: Outcome) -> Bool {
  if outcome is :stated(statement) { owes_nothing_to_by(dates, statement.meaning) } else { true }
}

pub fn read_dates(parts: Parts) -> List<Outcome> {
  claim every outcome in result { keeps_by_rule(parts.dates, outcome) }

  lead_in = context_before_name(parts.tokens[..parts.name.from])
  digressions = find_digressions(parts.tokens, parts.dates, parts.name, parts.is_custody)
  var outcomes = List<Outcome>(), previous = Context {}, is_first = true
  for at, date in parts.dates {
    if date.ends_range and outcomes.pop() is some(opening) {
      outcomes.append(close_range(parts, at, opening, previous))
      continue
    }

    previous = context_of(parts, at, is_first, lead_in, previous)
    if parts.is_custody and previous.role != :unclear { previous.role = :sighted }
    var context = with_own_role(parts, date, previous)
    if digressions.has(date.from) {
      previous.role = :unclear
      context.role = :unclear
    }

    outcome = outcome_of(parts, at, is_first, context)
    if outcome is :stated(_) { is_first = false }
    outcomes.push(outcome)
  }

  outcomes
}

// Unlike the role that the words before a date give it, this one doesn't carry on to the next.
fn with_own_role(parts: Parts, date: DatePhrase, context: Context) -> Context {
  role = parts.roles.get(date.from) else return context
  if role == :lost or context.role is :unstated | :gained {
    Context { ..context, role }
  } else {
    context
  }
}

// Where the words between a date and the name or date before it begin.
fn context_start(parts: Parts, at: Int) -> Int {
  after_date = if at > 0 { parts.dates[at - 1].to } else { 0 }
  if parts.dates[at].from >= parts.name.to { max(after_date, parts.name.to) } else { after_date }
}

fn words_before(parts: Parts, at: Int) -> List<Token> {
  parts.tokens[context_start(parts, at)..parts.dates[at].from]
}

// The words before the name bear on the first date after it, as in "purchased by Roth in 1931".
fn context_of(
  parts: Parts,
  at: Int,
  is_first: Bool,
  lead_in: Context,
  previous: Context,
) -> Context {
  if parts.dates[at].from < parts.name.to { return lead_in.with_cues_in(words_before(parts, at)) }

  var context = context_after_name(words_before(parts, at))
  if is_first { context.cues.extend(lead_in.cues) }
  if context.role == :unstated and is_first { context.role = lead_in.role }
  if context.role == :unstated and previous.role == :sighted { context.role = :sighted }

  // The owner still has the work when a loan ends, as in "lent from 1930 until 1940".
  if previous.is_loan and words_before(parts, at).is_empty() { context.is_loan = true }
  if context.is_loan and (parts.dates[at].has(:until) or context.cues.has(:until)) {
    context.cues.push(:at_least)
  }

  context
}

fn outcome_of(parts: Parts, at: Int, is_first: Bool, context: Context) -> Outcome {
  claim keeps_by_rule(parts.dates, result)

  date = DatePhrase { ..parts.dates[at], cues: parts.dates[at].cues + context.cues }
  words = span_of(parts.tokens[date.from..date.to])
  if is_life_date(date) { return :life_date(words) }
  if context.role == :unclear or is_in_anothers_parentheses(parts, date) { return :unread(words) }
  if is_after_departure(parts, date, context) { return :unread(words) }
  if not date.is_directed() and is_stray(parts, at, is_first, context) { return :unread(words) }

  from = match context.first_word {
    some(word) => context_start(parts, at) + word
    none => if follows_verb(parts, date) { date.from - 1 } else { date.from }
  }

  :stated(Statement {
    meaning: meaning_of(date, context.role, parts.is_auction),
    words: span_of(parts.tokens[from..date.to]),
    is_hedged: is_hedged_date(parts, date, context),
  })
}

fn is_hedged_date(parts: Parts, date: DatePhrase, context: Context) -> Bool {
  context.is_hedged or date.is_queried or outlasts(date.years, missing_year_of(parts))
}

// Once the work has left, the only date that's still this owner's is that of the handover.
fn is_after_departure(parts: Parts, date: DatePhrase, context: Context) -> Bool {
  departure = parts.departures.first() else return false
  if parts.departures.get(1) is some(next) and next.words.from < parts.tokens[date.from].span.from {
    return true
  }

  is_handovers = match departure.cause {
    :handover => not date.has(:until) and not date.has(:from)
    :seizure(date_from) => date_from == date.from
    :descent | :loss => false
  }

  departure.to <= date.from and not (is_handovers and context.role == :lost)
}

fn follows_verb(parts: Parts, date: DatePhrase) -> Bool {
  is_transfer_at(parts.tokens, date.from - 1)
}

// As in "d. 1942". A parenthesis that holds only life dates has been taken out by now.
fn is_life_date(date: DatePhrase) -> Bool {
  date.has(:life) and not date.has(:until) and not date.has(:after)
}

// As in "purchased from Adler (who had it since 1920) by Roth".
fn is_in_anothers_parentheses(parts: Parts, date: DatePhrase) -> Bool {
  date.to <= parts.name.from
    and parts.name.from < parts.name.to
    and parts.tokens[date.to..parts.name.from].first_where(token => token.text is "(" | ")")?.text
      == ")"
}

const words_after_dates: List<Text> = [
  "by", "to", "from", "until", "till", "through", "via", "at", "for", "and", "as", "with", "in",
  "when", "lot",
]

// Whether a plain year is about something else, as in "a 1961 letter" or "1200 Fifth Avenue".
fn is_stray(parts: Parts, at: Int, is_first: Bool, context: Context) -> Bool {
  date = parts.dates[at]
  if date.from < parts.name.to { return false }
  if parts.tokens.get(date.to) is some(next) and next.kind == :word {
    if not is_transfer_at(parts.tokens, date.to) and not words_after_dates.has(next.text) {
      return true
    }
  }

  if context.role != :unstated { return false }
  is_prose(words_before(parts, at)) or not (is_first or date.has(:within) or date.has(:between))
}

// Whether the words since the last comma are more than a place, such as "Frankfurt am Main".
fn is_prose(words: [Token]) -> Bool {
  var plain_count = 0
  for at in reverse 0..words.size {
    if words[at].text is "," | "(" { break }
    if words[at].kind != :word or is_capitalized_at(words, at) or is_doubt_at(words, at) {
      continue
    }

    plain_count += if at == words.size - 1 { 2 } else { 1 }
  }

  plain_count >= 2
}

// The second half of a range usually ends the ownership. But in "sold 1950–51", the range is the
// vague date of a single event.
fn close_range(parts: Parts, at: Int, opening: Outcome, context: Context) -> List<Outcome> {
  proved require keeps_by_rule(parts.dates, opening)
  claim every outcome in result { keeps_by_rule(parts.dates, outcome) }

  date = parts.dates[at]
  closing_words = span_of(parts.tokens[date.from..date.to])
  first = match opening {
    :stated(statement) => statement
    :life_date(words) => return [:life_date(words.joined(closing_words))]
    :unread(words) => return [:unread(words.joined(closing_words))]
  }

  words = first.words.joined(closing_words)
  if as_one_event(parts, at, first.meaning) is some(meaning) {
    return [:stated(Statement { meaning, words, is_hedged: first.is_hedged or date.is_queried })]
  }

  meaning = if first.meaning is :seen(_) {
    :still_held(date.years)
  } else {
    meaning_of(date, :lost, false)
  }

  closing = Statement { meaning, words, is_hedged: is_hedged_date(parts, date, context) }
  [:stated(Statement { ..first, words }), :stated(closing)]
}

fn as_one_event(parts: Parts, at: Int, opening: Meaning) -> Meaning? {
  closing = parts.dates[at]
  if closing.has(:by) and opening is :parted(opened) {
    return Years.in_order(opened.first, closing.years.last).map(both => Meaning.parted(both))
  }

  if closing.has(:at_least) or closing.has(:by) { return none }
  years = opening.years().joined(closing.years)
  match opening {
    :parted(_) => Meaning.parted(years)
    :auctioned(_) => Meaning.auctioned(years)
    :still_held(_) => Meaning.still_held(years)
    :acquired(_) if follows_verb(parts, parts.dates[at - 1]) => Meaning.acquired(years)
    else => none
  }
}

// The words of a last date such as "since 1960", unless it's hedged.
pub fn last_since(parts: Parts, statements: [Statement]) -> Span? {
  (date, statement) = (try parts.dates.last(), try statements.last())
  since = parts.tokens[date.from]
  is_since = since.text == "since" and statement.words.covers(since.span)
  if is_since and not statement.is_hedged { statement.words } else { none }
}

// What words such as those say if nothing follows them.
pub fn held_today(words: Span, this_year: Year) -> Statement {
  Statement { meaning: :still_held(Years.only(this_year)), words }
}

pub fn is_start(meaning: Meaning) -> Bool { meaning is :acquired(_) | :held_by(_) }
