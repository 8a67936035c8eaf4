// Finds where an entry looks back on a loss that came before its owner got the work.
import ../../rules/entry { Span }
import ../../rules/years { Year, distant_future }
import ../dates/dates { DatePhrase, is_dated, locate_dates }
import ../dates/numerals { looks_like_year }
import ../losses/departures { find_departures }
import ../losses/look_backs { LookBack, look_back_in_entry }
import ../losses/seizures { date_of_loss, end_of_event, is_seizure_at }
import ../names/context { context_after_name, role_of_verb }
import ../names/names { Name, find_name }
import ../names/naming { is_circumstance }
import ../names/parties { Parties }
import ../parts/life_dates { split_life_dates }
import ../remark { Remark }
import ../tokens/rewording { blanked, comma_at }
import ../tokens/tokens { Token, phrase_of, span_of, text_at, with_asides_opened }
import ../words/regainings { is_restitution_or_recovery }
import ../words/vocabulary { senses_in }
import ./restitutions { brings_work_to_owner }

// `words` say that the owner got the work after a loss. In `tokens`, commas stand for any that
// would pass for the owner's own loss, and `remarks` has the notes on those.
pub data Hindsight { tokens: List<Token>, words: Span? = none, remarks: List<Remark> = [] }

// An entry's words, with its life dates taken out and its square brackets opened. `first_year` is
// that of its first date outside those brackets.
data Story { words: List<Token>, dates: List<DatePhrase>, name: Name, first_year: Year? }

// Only the first `own_count` tokens are the owner's, if a custody follows them. `unexplained` has
// the restitutions and recoveries that no earlier words explain.
pub fn find_hindsight(
  tokens: [Token],
  own_count: Int,
  unexplained: Set<Span>,
  is_first: Bool = false,
) -> Hindsight {
  var found = Hindsight { tokens }
  own = with_asides_opened(tokens[..own_count])
  if not own.any(word => unexplained.has(word.span)) and look_back_in_entry(own) is none {
    return found
  }

  story = story_of(tokens)
  end = own[own.size - 1].span.to
  words = story.words[..story.words.partition_point(word => word.span.to <= end)]
  if words.find_where(word => is_restitution_or_recovery(word) and unexplained.has(word.span))
        is some(at)
      and story.is_regained_by_owner(at) {
    found.words = words[at].span
  }

  back = look_back_in_entry(words) else return found
  leads_to_name = back.from <= story.name.from
  is_earlier = leads_to_name or not story.is_owners_loss(back, is_first)
  if is_earlier and not leads_to_name { found.take_out(story.words, story.positions_of(back)) }

  // In "Roth, restituted after its confiscation", the loss may have come before Roth or after.
  verb = senses_in(words[..back.from]).last_where(sense => sense.is_verb())
  if is_earlier or verb == :returning {
    found.words = found.words else span_of(words[back.from..back.to])
  }

  found
}

fn story_of(tokens: [Token]) -> Story {
  written = split_life_dates(tokens).0
  words = with_asides_opened(written)

  dates = locate_dates(written)
  name = find_name(written, dates) else Name { from: written.size, to: written.size }
  from = with_asides_opened(written[..name.from]).size
  Story {
    dates: locate_dates(words),
    name: Name { from, to: from + name.to - name.from },
    first_year: dates.first()?.years.last,
    words,
  }
}

// The first word of "found and recovered by the Allies" passes for the name.
fn Story.is_regained_by_owner(self, at: Int) -> Bool {
  at <= @name.from
    or is_circumstance(@words[@name.from..@name.to])
    or (not @has_gone_on(at) and brings_work_to_owner(@words, @dates, @name, at))
}

// Whether the words before this position have gone on from how the owner got the work.
fn Story.has_gone_on(self, at: Int) -> Bool {
  if at <= @name.to { return false }
  parties = Parties { owner: @words[@name.from..@name.to], previous: [] }
  context_after_name(@words[@name.to..at]).role is :lost | :sighted
    or not find_departures(@words[..at], @dates, @name.to, parties).is_empty()
}

// As in "sold after its confiscation" and "Roth, 1920, following its seizure in 1938".
fn Story.is_owners_loss(self, back: LookBack, is_first: Bool) -> Bool {
  is_later =
    @dates_of(back).first() is some(date) and (@first_year else distant_future) < date.years.first
  is_later
    or text_at(@words, back.from - 1) is "and" | "but" | "then" | "until" | "till"
    or @has_gone_on(back.from)
    or @leads_on(back, is_first)
}

// Whether the words lead to what befell the work next, as in "after its seizure sold to Weiss". A
// comma ends them, unless there's no earlier owner to have lost it.
fn Story.leads_on(self, back: LookBack, is_first: Bool) -> Bool {
  if text_at(@words, back.to) is "with" | "to" { return true }
  next = end_of_event(@words, back.to - 1)
  is_apart = @end_of_look_back_phrase(back) <= next and not is_first
  next < @words.size and not is_apart and role_of_verb(@words, next) != :gained
}

fn Story.end_of_look_back_phrase(self, back: LookBack) -> Int {
  back.to
    + (@words[back.to..].find_where(word => word.text is "," | ")" | ";")
      else @words.size - back.to)
}

// The loss's own date, or both ends of its range. After a comma, "by 1947" is the owner's.
fn Story.dates_of(self, back: LookBack) -> List<DatePhrase> {
  from = date_of_loss(@words, @dates, back.to) else return []
  at = @dates.partition_point(date => date.from < from)
  end = @end_of_look_back_phrase(back)
  is_owners = text_at(@words, end) == ")" or @dates[at].is_directed()
  if end < from and is_owners { return [] }
  @dates[at..if @dates.get(at + 1)?.ends_range == true { at + 2 } else { at + 1 }]
}

// The positions of the words that would be misread as the owner's: those that look back, their
// date, and the "by" of a taker, which would pass for a date's.
fn Story.positions_of(self, back: LookBack) -> List<Int> {
  (dates, end) = (@dates_of(back), @end_of_look_back_phrase(back))
  var positions = List<Int>()
  for at in back.from..max(end, dates.last()?.to else end) {
    is_takers = at < end and @words[at].text == "by" and not is_dated(@dates, at)
    if at < back.to or is_takers or is_dated(dates, at) { positions.push(at) }
  }

  positions
}

fn Hindsight.take_out(edit self, words: [Token], positions: [Int]) {
  for at in positions {
    span = words[at].span
    if is_seizure_at(words, at) { @remarks.push(Remark { concern: :seizure, words: span }) }
    if looks_like_year(words[at]) { @remarks.push(Remark { concern: :unread_year, words: span }) }
  }

  kept = blanked(words, positions)
  spans = Set.of(positions.map(at => words[at].span))
  for edit token in @tokens {
    if not spans.has(token.span) { continue }
    if token.kind == :aside {
      token.inside = phrase_of(kept.filter(word => word.span == token.span))
    } else {
      token = comma_at(token.span)
    }
  }
}
