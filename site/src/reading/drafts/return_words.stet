// Finds the "returned" that brings a work back to an entry's owner, and rewords the entry so that
// it reads as "returned to Roth" does.
import ../../rules/entry { Span }
import ../dates/dates { DatePhrase, is_dated, locate_dates }
import ../losses/departures { find_departures }
import ../names/context { role_of_verb }
import ../names/names { find_name, is_lead_in }
import ../names/naming { is_circumstance }
import ../names/parties { no_parties }
import ../tokens/rewording { blanked, comma_at, invented_word, read_as }
import ../tokens/tokens { Token, text_at }
import ../words/vocabulary { is_denial, is_transfer_at, sense_at }

// `verb` is the place of that word, if the entry has it. If it's bare, the name isn't the
// paragraph's.
pub data Reworded { tokens: List<Token>, verb: Span? = none, is_bare: Bool = false }

pub fn reword_return(tokens: [Token]) -> Reworded {
  dates = locate_dates(tokens)
  as_written = Reworded { tokens }
  at = tokens.find_where(token => token.text == "returned") else return as_written
  if tokens[..at].any(token => is_denial(token.text)) { return as_written }
  before = List.filled_by(at, position => position).filter(it => not is_dated(dates, it))
  var words: List<Token> = tokens
  if before.all(it => leaves_transfer_open(tokens, it)) {
    // These would pass for the name, as in "finally returned unsold".
    words = blanked(tokens, (before + [at + 1]).filter(it => paddings.has(text_at(tokens, it))))
    if is_bare(words, dates, at) {
      return Reworded { tokens: with_owner(words, dates, at), verb: tokens[at].span, is_bare: true }
    }
  } else if before.size < at or before.any(it => is_event_at(tokens, it)) {
    return as_written
  } else if role_of_verb(tokens, at) != :gained {
    // In "Roth, returned 1935", the work may have come or gone, and a sighting claims the least.
    has_more = tokens.get(at + 1)?.kind == :word and not is_dated(dates, at + 1)
    if has_more or not is_bare(tokens, dates, at) { return as_written }
    read_as(edit words[at], "received")
  }

  Reworded { tokens: words, verb: tokens[at].span }
}

const paddings: List<Text> = [
  "again", "back", "unsold", "it", "was", "finally", "eventually", "whence",
]

// Whether the word leaves it open how the owner came to have the work.
pub fn leaves_transfer_open(tokens: [Token], at: Int) -> Bool {
  (is_lead_in(tokens, at) and not is_transfer_at(tokens, at)) or paddings.has(tokens[at].text)
}

// Whether the word tells of something more that befell the work. "Returned from loan" doesn't.
pub fn is_event_at(tokens: [Token], at: Int) -> Bool {
  sense_at(tokens, at) is some(sense)
    and (sense.is_verb() or sense == :auction)
    and tokens[at].text != "loan"
}

// Whether the words name nobody for the work to go to, before they turn to what happened next.
fn is_bare(tokens: [Token], dates: [DatePhrase], verb: Int) -> Bool {
  loss =
    find_departures(tokens, dates, verb + 1, no_parties).first_where(it => it.cause == :loss)?.words
  var end = verb + 1
  while end < tokens.size and not is_event_at(tokens, end) and loss?.from != tokens[end].span.from {
    if tokens[end].text == "to" and not is_dated(dates, end) { return false }
    end += 1
  }

  name = find_name(tokens[..end], dates, from: verb) else return true
  is_circumstance(tokens[name.from..name.to].filter(word => word.text != "a"))
}

// Puts in "to owner" after the verb and its own date, so that no later name is taken for theirs.
fn with_owner(tokens: [Token], dates: [DatePhrase], verb: Int) -> List<Token> {
  var at = verb + 1
  while is_dated(dates, at) { at += 1 }
  span = tokens[at - 1].span
  tokens[..at]
    + [invented_word("to", span), invented_word("owner", span), comma_at(span)]
    + tokens[at..]
}
