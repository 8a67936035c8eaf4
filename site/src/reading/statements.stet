// Turns a clause's date phrases into statements about its owner, and leaves out those that it
// can't be sure are about the owner.
import ../rules/entry { Span, Statement }
import ../rules/meaning { Meaning }
import ../rules/years { Year, Years }
import ./context { Context, Role, context_after_name, context_before_name }
import ./dates { DatePhrase }
import ./departures { Departure }
import ./digressions { find_digressions }
import ./interpret { could_set, meaning_of }
import ./names { Name }
import ./tokens { Token, is_capitalized_at, span_of }
import ./vocabulary { is_doubt_at, is_transfer_at }

pub type Outcome = stated(Statement) | life_date(Span) | unread(Span)

pub data Parts {
  tokens: List<Token>,
  dates: List<DatePhrase>,
  name: Name,
  is_auction: Bool,
  departures: List<Departure> = [],
  // The dates that would pass for the owner's purchase and aren't one, by their positions.
  roles: Map<Int, Role> = Map(),
  // The words are a custody's, and the name is its holder's.
  is_custody: Bool = false,
}

pub fn Parts.name_words(self) -> List<Token> { @tokens[@name.from..@name.to] }

// The brief's rule: a purchase takes its years only from phrases that have no "by". A range such as
// "purchased 1931–32" has two phrases, and any other purchase has one.
pub spec fn owes_nothing_to_by(dates: [DatePhrase], meaning: Meaning) -> Bool {
  years = meaning.years()
  meaning is not :acquired(_) | :auctioned(_)
    or (is_set_plainly(dates, years.first, years) and is_set_plainly(dates, years.last, years))
}

spec fn is_set_plainly(dates: [DatePhrase], limit: Year, span: Years) -> Bool {
  any date in dates { not date.has(:by) and could_set(date.years, limit, span) }
}

pub spec fn keeps_by_rule(dates: [DatePhrase], outcome: Outcome) -> Bool {
  if outcome is :stated(statement) { owes_nothing_to_by(dates, statement.meaning) } else { true }
}

pub fn read_dates(parts: Parts) -> List<Outcome> {
  claim every outcome in result { keeps_by_rule(parts.dates, outcome) }

  lead_in = context_before_name(parts.tokens[..parts.name.from])
  digressions = find_digressions(parts.tokens, parts.dates, parts.name, parts.is_custody)
  var outcomes = List<Outcome>(), previous = Context {}, is_first = true
  for at, date in parts.dates {
    if date.ends_range and outcomes.pop() is some(opening) {
      outcomes.append(parts.close_range(at, opening, previous))
      continue
    }

    previous = parts.context_of(at, is_first, lead_in, previous)
    if parts.is_custody and previous.role != :unclear { previous.role = :sighted }
    var context = parts.with_own_role(date, previous)
    if digressions.has(date.from) {
      previous.role = :unclear
      context.role = :unclear
    }

    outcome = parts.outcome_of(at, is_first, context)
    if outcome is :stated(_) { is_first = false }
    outcomes.push(outcome)
  }

  outcomes
}

// Unlike the role that the words before a date give it, this one doesn't carry on to the next.
fn Parts.with_own_role(self, date: DatePhrase, context: Context) -> Context {
  role = @roles.get(date.from) else return context
  if role == :lost or context.role is :unstated | :gained {
    Context { ..context, role }
  } else {
    context
  }
}

// Where the words between a date and the name or date before it begin.
fn Parts.context_start(self, at: Int) -> Int {
  after_date = if at > 0 { @dates[at - 1].to } else { 0 }
  if @dates[at].from >= @name.to { max(after_date, @name.to) } else { after_date }
}

fn Parts.words_before(self, at: Int) -> List<Token> { @tokens[@context_start(at)..@dates[at].from] }

// The words before the name bear on the first date after it, as in "purchased by Roth in 1931".
fn Parts.context_of(self, at: Int, is_first: Bool, lead_in: Context, previous: Context) -> Context {
  if @dates[at].from < @name.to { return lead_in.with_cues_in(@words_before(at)) }

  var context = context_after_name(@words_before(at))
  if is_first { context.cues.extend(lead_in.cues) }
  if context.role == :unstated and is_first { context.role = lead_in.role }
  if context.role == :unstated and previous.role == :sighted { context.role = :sighted }

  // The owner still has the work when a loan ends, as in "lent from 1930 until 1940".
  if previous.is_loan and @words_before(at).is_empty() { context.is_loan = true }
  if context.is_loan and (@dates[at].has(:until) or context.cues.has(:until)) {
    context.cues.push(:at_least)
  }

  context
}

fn Parts.outcome_of(self, at: Int, is_first: Bool, context: Context) -> Outcome {
  claim keeps_by_rule(@dates, result)

  date = DatePhrase { ..@dates[at], cues: @dates[at].cues + context.cues }
  words = span_of(@tokens[date.from..date.to])
  if is_life_date(date) { return :life_date(words) }
  if context.role == :unclear or @is_in_anothers_parentheses(date) { return :unread(words) }
  if @is_after_departure(date, context) { return :unread(words) }
  if not date.is_directed() and @is_stray(at, is_first, context) { return :unread(words) }

  from = match context.first_word {
    some(word) => @context_start(at) + word
    none => if @follows_verb(date) { date.from - 1 } else { date.from }
  }

  :stated(Statement {
    meaning: meaning_of(date, context.role, @is_auction),
    words: span_of(@tokens[from..date.to]),
    is_hedged: @is_hedged(date, context),
  })
}

fn Parts.is_hedged(self, date: DatePhrase, context: Context) -> Bool {
  context.is_hedged or date.is_queried or @outlasts_loss(date)
}

// Once the work has left, the only date that's still this owner's is that of the handover.
fn Parts.is_after_departure(self, date: DatePhrase, context: Context) -> Bool {
  departure = @departures.first() else return false
  if @departures.get(1) is some(next) and next.words.from < @tokens[date.from].span.from {
    return true
  }

  is_handovers = match departure.cause {
    :handover => not date.has(:until) and not date.has(:from)
    :seizure(date_from) => date_from == date.from
    :descent | :loss => false
  }

  departure.to <= date.from and not (is_handovers and context.role == :lost)
}

// As the "50" of "Roth, 1920–50, missing 1939–45" does.
fn Parts.outlasts_loss(self, date: DatePhrase) -> Bool {
  @year_of_loss() is some(year) and year < date.years.first
}

pub fn Parts.year_of_loss(self) -> Year? {
  departure = try @departures.first()
  if departure.cause != :loss { return none }
  @dates.get(@dates.partition_point(other => other.from < departure.to))?.years.last
}

fn Parts.follows_verb(self, date: DatePhrase) -> Bool { is_transfer_at(@tokens, date.from - 1) }

// As in "d. 1942". A parenthesis that holds only life dates has been taken out by now.
fn is_life_date(date: DatePhrase) -> Bool {
  date.has(:life) and not date.has(:until) and not date.has(:after)
}

// As in "purchased from Adler (who had it since 1920) by Roth".
fn Parts.is_in_anothers_parentheses(self, date: DatePhrase) -> Bool {
  date.to <= @name.from
    and @name.from < @name.to
    and @tokens[date.to..@name.from].first_where(token => token.text is "(" | ")")?.text == ")"
}

const words_after_dates: List<Text> = [
  "by", "to", "from", "until", "till", "through", "via", "at", "for", "and", "as", "with", "in",
  "when", "lot",
]

// Whether a plain year is about something else, as in "a 1961 letter" or "1200 Fifth Avenue".
fn Parts.is_stray(self, at: Int, is_first: Bool, context: Context) -> Bool {
  date = @dates[at]
  if date.from < @name.to { return false }
  if @tokens.get(date.to) is some(next) and next.kind == :word {
    if not is_transfer_at(@tokens, date.to) and not words_after_dates.has(next.text) { return true }
  }

  if context.role != :unstated { return false }
  is_prose(@words_before(at)) or not (is_first or date.has(:within) or date.has(:between))
}

// Whether the words since the last comma are more than a place, such as "Frankfurt am Main".
fn is_prose(words: [Token]) -> Bool {
  var plain_count = 0
  for at in reverse 0..words.size {
    if words[at].text is "," | "(" { break }
    if words[at].kind != :word or is_capitalized_at(words, at) or is_doubt_at(words, at) {
      continue
    }

    plain_count += if at == words.size - 1 { 2 } else { 1 }
  }

  plain_count >= 2
}

// The second half of a range usually ends the ownership. But in "sold 1950–51", the range is the
// vague date of a single event.
fn Parts.close_range(self, at: Int, opening: Outcome, context: Context) -> List<Outcome> {
  proved require keeps_by_rule(@dates, opening)
  claim every outcome in result { keeps_by_rule(@dates, outcome) }

  date = @dates[at]
  closing_words = span_of(@tokens[date.from..date.to])
  first = match opening {
    :stated(statement) => statement
    :life_date(words) => return [:life_date(words.joined(closing_words))]
    :unread(words) => return [:unread(words.joined(closing_words))]
  }

  words = first.words.joined(closing_words)
  if @as_one_event(at, first.meaning) is some(meaning) {
    return [:stated(Statement { meaning, words, is_hedged: first.is_hedged or date.is_queried })]
  }

  meaning = if first.meaning is :seen(_) {
    :still_held(date.years)
  } else {
    meaning_of(date, :lost, false)
  }

  closing = Statement { meaning, words, is_hedged: @is_hedged(date, context) }
  [:stated(Statement { ..first, words }), :stated(closing)]
}

fn Parts.as_one_event(self, at: Int, opening: Meaning) -> Meaning? {
  closing = @dates[at]
  if closing.has(:by) and opening is :parted(opened) {
    return Years.in_order(opened.first, closing.years.last).map(both => Meaning.parted(both))
  }

  if closing.has(:at_least) or closing.has(:by) { return none }
  years = opening.years().joined(closing.years)
  match opening {
    :parted(_) => Meaning.parted(years)
    :auctioned(_) => Meaning.auctioned(years)
    :still_held(_) => Meaning.still_held(years)
    :acquired(_) if @follows_verb(@dates[at - 1]) => Meaning.acquired(years)
    else => none
  }
}
