// Finds the date phrases in a clause, and the years that each could stand for.
import ../../rules/years { Year, Years, distant_future }
import ../tokens/tokens { Token, end_of_phrase, has_by_in, says_by, text_at }
import ./cues { Cue, lead_before }
import ./numerals { Numeral, numeral_at }
import ./open_ranges { is_open_range }

// "c. 1931" may be this many years out, either way.
pub const circa_margin = 5

// A phrase covers the tokens `from..to`.
pub data DatePhrase {
  years: Years,
  cues: List<Cue>,
  from: Int,
  to: Int,
  // It's one decade or century with sharp ends, so "before" it means before all of it.
  is_era: Bool = false,
  // A question mark follows it, or it's too unclear to rely on.
  is_queried: Bool = false,
  // It's the second half of a range, such as "1931–35".
  ends_range: Bool = false,
}

pub fn DatePhrase.has(self, cue: Cue) -> Bool { @cues.has(cue) }

// Whether the phrase itself says how its year bears on the ownership.
pub fn DatePhrase.is_directed(self) -> Bool {
  @cues.any(cue => cue is :by | :at_least | :still | :until | :from | :before | :after)
}

// Whether the token at this position is part of one of these dates, which are in order.
pub fn is_dated(dates: [DatePhrase], at: Int) -> Bool {
  dates.get(dates.partition_point(date => date.to <= at)) is some(next) and next.from <= at
}

// Whether the phrase has the cue for any "by" among its words, and leaves none just ahead of it.
pub spec fn notices_by(tokens: [Token], date: DatePhrase) -> Bool {
  0 <= date.from < date.to <= tokens.size
    and (date.has(:by) or not has_by_in(tokens, date.from, date.to))
    and not has_by_in(tokens, date.from - 1, date.from)
}

spec fn is_next_phrase(tokens: [Token], floor: Int, date: DatePhrase) -> Bool {
  notices_by(tokens, date)
    and floor <= date.from
    and (not date.ends_range or date.from == floor)
    and not has_by_in(tokens, date.to - 1, date.to)
}

pub fn find_dates(tokens: [Token], this_year: Year) -> List<DatePhrase> {
  claim every date in result { notices_by(tokens, date) }

  var dates = List<DatePhrase>(), floor = 0
  for at in 0..tokens.size {
    // No phrase ends in a "by", so the next one can always look back at its own.
    invariant 0 <= floor and not has_by_in(tokens, floor - 1, floor)
    invariant if dates.last() is some(last) { last.to == floor }

    if at < floor { continue }
    date = phrase_at(tokens, at, floor) else present_at(tokens, at, floor, this_year) else continue
    floor = date.to
    if edit dates.last() is some(previous) and is_alternative(tokens, previous, date) {
      previous.allow_also(date)
    } else {
      dates.push(date)
    }
  }

  dates
}

// Finds the dates without knowing what year it is. Their positions, cues and order are the same in
// any year, and only "to the present" is put in the distant future.
pub fn locate_dates(tokens: [Token]) -> List<DatePhrase> { find_dates(tokens, distant_future) }

// As in "1931 or 1932" and "between 1931 and 1935".
fn is_alternative(tokens: [Token], first: DatePhrase, second: DatePhrase) -> Bool {
  if first.has(:between) and second.ends_range { return true }
  joiner = if first.to + 1 == second.from { text_at(tokens, first.to) } else { "" }
  joiner == "or" or (joiner == "and" and first.has(:between))
}

// Takes in an alternative. "1930 or after 1935" can't be put as one phrase, so it counts as
// queried.
fn DatePhrase.allow_also(edit self, other: DatePhrase) {
  is_opened = [Cue.before, :after, :not_before].any(cue => other.has(cue) and not @has(cue))
  @years = @years.joined(other.years)
  @to = other.to
  @is_era = false
  @is_queried = @is_queried or other.is_queried or is_opened
  if other.has(:by) { @cues.push(:by) }
}

fn phrase_at(tokens: [Token], at: Int, floor: Int) -> DatePhrase? {
  proved require 0 <= floor <= at < tokens.size, not has_by_in(tokens, floor - 1, floor)
  claim if result is some(date) { is_next_phrase(tokens, floor, date) }

  numeral = try numeral_at(tokens, at)
  var date = with_lead(tokens, at, floor, numeral)
  if numeral.precision == :day { date.cues.push(:moment) }
  if date.is_era { date.years = part_of_era(date) }
  if date.has(:about) {
    date.years = date.years.widened(circa_margin)
    date.is_era = false
  }

  if not date.is_era and (date.has(:early) or date.has(:middle) or date.has(:late)) {
    date.cues.push(:moment)
  }

  read_ending(tokens, edit date)
  date
}

// Reads "to the present" as "until at least this year".
fn present_at(tokens: [Token], at: Int, floor: Int, this_year: Year) -> DatePhrase? {
  proved require 0 <= floor <= at < tokens.size, not has_by_in(tokens, floor - 1, floor)
  claim if result is some(date) { is_next_phrase(tokens, floor, date) }

  if tokens[at].text is not "present" | "today" | "now" { return none }
  to = if text_at(tokens, at + 1) == "day" { at + 2 } else { at + 1 }
  if tokens.get(to)?.kind == :word { return none }
  numeral = Numeral { years: Years.only(this_year), precision: :year, to }
  var date = with_lead(tokens, at, floor, numeral)
  if not date.has(:until) { return none }
  date.cues.push(:at_least)
  date
}

fn with_lead(tokens: [Token], at: Int, floor: Int, numeral: Numeral) -> DatePhrase {
  proved require 0 <= floor <= at < tokens.size, not has_by_in(tokens, floor - 1, floor)
  proved require at < numeral.to <= tokens.size, not has_by_in(tokens, at, numeral.to)
  claim is_next_phrase(tokens, floor, result)

  lead = lead_before(tokens, at, floor)
  var date = DatePhrase {
    years: numeral.years,
    cues: lead.cues,
    from: lead.from,
    to: numeral.to,
    is_era: numeral.precision == :era,
  }

  // A dash means "until" after another date, or where one would be.
  dash = lead.from - 1
  if dash >= floor and text_at(tokens, dash) == "-" {
    date.ends_range = dash == floor and floor > 0
    if date.ends_range or is_open_range(tokens, dash) {
      date.cues.push(:until)
      date.from = dash
    }
  }

  date
}

// The early, middle and late parts each take four tenths of an era, so that they overlap a little.
fn part_of_era(date: DatePhrase) -> Years {
  var part: Years? = none
  tenth = date.years.count() / 10
  for (cue, tenths_before) in [(Cue.early, 0), (Cue.middle, 3), (Cue.late, 6)] {
    if not date.has(cue) { continue }
    first = date.years.first + tenths_before * tenth
    years = Years(first, first + 4 * tenth - 1)
    part = years.joined(part else years)
  }

  part else date.years
}

const endings: List<(Text, Cue)> = [
  ("or earlier", :by),
  ("or before", :by),
  ("at the latest", :by),
  ("or later", :not_before),
  ("or after", :not_before),
  ("at the earliest", :not_before),
  ("at least", :at_least),
]

// Whether the phrase can follow a year and change its meaning, as "or later" can.
pub fn is_trailing_cue(phrase: Str) -> Bool { endings.any(ending => ending.0 == phrase) }

// Whether the word after an ending goes on to something else. In "1931 or before 1935" and "1931 at
// least until 1950", those words belong to the next date.
fn closes_ending(next: Token?, cue: Cue, date: DatePhrase) -> Bool {
  word = next else return true
  word.kind is not :word | :number
    or (word.text is "by" | "to" | "from" | "until" | "in" | "at" | "with" | "through"
      and (cue != :at_least or date.has(:until)))
}

const queries: List<Text> = ["?", "( ? )"]

const no_ending_says_by: Bool =
  endings.all(ending => not says_by(ending.0)) and queries.all(query => not says_by(query))

// Takes in the words after the year that belong to it, as in "1931 or later" and "1931 (?)".
fn read_ending(tokens: [Token], edit date: DatePhrase) {
  proved require 0 <= date.to <= tokens.size
  claim date.from == old date.from and old date.to <= date.to <= tokens.size
  claim date.ends_range == old date.ends_range
  claim if (old date).has(:by) { date.has(:by) }
  claim not has_by_in(tokens, old date.to, date.to)

  from = if text_at(tokens, date.to) == "," { date.to + 1 } else { date.to }
  prove no_ending_says_by
  for (phrase, cue) in endings {
    invariant old date.to <= date.to and not has_by_in(tokens, old date.to, date.to)

    to = end_of_phrase(tokens, from, phrase) else continue
    if closes_ending(tokens.get(to), cue, date) {
      date.cues.push(cue)
      date.to = to
    }
  }

  for query in queries {
    invariant old date.to <= date.to and not has_by_in(tokens, old date.to, date.to)

    date.to = end_of_phrase(tokens, date.to, query) else continue
    date.is_queried = true
  }
}
