// Reads words that say that the work was taken from its owner, and finds who took it, and when.
import ../../rules/entry { Span }
import ../dates/cues { loose_cue_at }
import ../dates/dates { DatePhrase, is_dated }
import ../names/context { is_agent }
import ../names/names { end_of_name }
import ../names/parties { Parties }
import ../names/surnames { known_by }
import ../tokens/tokens { Token, has_phrase_at, span_of, text_at }
import ../words/owner_words { kind_of }
import ../words/paperwork { is_paperwork_before_seizure }
import ../words/vocabulary { is_denial, is_doubt_at, is_possessive, sense_at }

// As in "looted" and "taken by the Gestapo", but not "taken by his son to New York".
pub fn is_seizure_at(tokens: [Token], at: Int) -> Bool {
  if not has_phrase_at(tokens, at, "taken by") { return sense_at(tokens, at) == :seizing }
  is_agent(tokens, at + 2) and not is_possessive(text_at(tokens, at + 2))
}

// `to` is the position after its words, and `date_from` that of its own date. `taker` has the words
// that the taker is known by.
pub data Seizure { words: Span, to: Int, date_from: Int?, taker: List<Text> }

// `verb` is the position of the latest verb before this one.
pub fn seizure_at(
  tokens: [Token],
  dates: [DatePhrase],
  at: Int,
  verb: Int?,
  parties: Parties,
) -> Seizure? {
  if not tells_of_seizure(tokens, at) or is_anothers_loss(tokens, at, verb) { return none }

  // "Looted and confiscated by the Gestapo" is one seizure.
  if text_at(tokens, at + 1) is "and" | "or" and is_seizure_at(tokens, at + 2) { return none }

  phrase = tokens[..end_of_event(tokens, at)]
  if is_owners_doing(phrase, dates, at, parties) { return none }
  taker = party_in_seizure("by", phrase, dates, at)
  to = taker?.1 else at + 1
  Seizure {
    words: span_of(tokens[at..to]),
    to,
    date_from: date_of_event(phrase, dates, to, taker is not none),
    taker: if taker is some((from, _)) { known_by(tokens[from..to]) } else { [] },
  }
}

// The position of the date of a loss whose words end before `from`.
pub fn date_of_loss(tokens: [Token], dates: [DatePhrase], from: Int) -> Int? {
  phrase = tokens[..end_of_event(tokens, from - 1)]
  taker = party_in_seizure("by", phrase, dates, from - 1)
  date_of_event(phrase, dates, taker?.1 else from, taker is not none)
}

// Whether the words say that the work was taken, from whomever.
pub fn tells_of_seizure(tokens: [Token], at: Int) -> Bool {
  if not is_seizure_at(tokens, at) { return false }
  before = word_before(tokens, at)
  is_averted = is_denial(before) or before is "avoid" | "escape" | "escaped"
  not is_averted and not is_paperwork_before_seizure(before)
}

fn word_before(tokens: [Token], at: Int) -> Text {
  text_at(tokens, if text_at(tokens, at - 1) is "was" | "were" | "been" { at - 2 } else { at - 1 })
}

// Any other word of seizure counts wherever it stands, as in "whose collection was looted".
fn is_anothers_loss(tokens: [Token], at: Int, verb: Int?) -> Bool {
  is_source = verb is some(latest)
    and sense_at(tokens, latest) == :getting
    and ["from the", "sale of", "auction of"].any(phrase => has_phrase_at(tokens, at - 2, phrase))
  is_source or word_before(tokens, at) is "previously" | "formerly"
}

// Where the words turn to what happened next, as they do in "looted, found by Weiss".
pub fn end_of_event(tokens: [Token], verb: Int) -> Int {
  for at in verb + 1..tokens.size {
    word = tokens[at]
    is_participle = word.casing == :lower
      and (word.text.ends_with("ed") or word.text is "found" | "held" | "kept" | "hidden" | "taken")
    is_event = sense_at(tokens, at) is some(sense) and (sense.is_verb() or sense == :auction)
    if is_participle or is_event or word.text == ";" { return at }
  }

  tokens.size
}

// As in "the Gestapo, seized from Roth", where Roth has the entry before.
fn is_owners_doing(phrase: [Token], dates: [DatePhrase], at: Int, parties: Parties) -> Bool {
  if has_phrase_at(phrase, at - 2, "by whom") { return true }
  if ["by him", "by them"].any(words => has_phrase_at(phrase, at + 1, words)) { return true }
  if party_in_seizure("by", phrase, dates, at) is some((from, to)) {
    return is_part_of(phrase[from..to], parties.owner)
  }

  if has_phrase_at(phrase, at + 1, "from the above") { return not parties.previous.is_empty() }
  (from, to) = party_in_seizure("from", phrase, dates, at) else return false
  is_part_of(phrase[from..to], parties.previous) and not is_part_of(phrase[from..to], parties.owner)
}

// Where the first party that this word brings in after the verb starts and ends.
fn party_in_seizure(word: Str, phrase: [Token], dates: [DatePhrase], verb: Int) -> (Int, Int)? {
  for at in verb + 1..phrase.size {
    if phrase[at].text != word or is_dated(dates, at) or not is_agent(phrase, at + 1) { continue }
    from = if phrase[at + 1].text == "(" { at + 2 } else { at + 1 }
    return (from, end_of_name(phrase, dates, from))
  }

  none
}

fn is_part_of(party: [Token], name: [Token]) -> Bool {
  party.all(word => word.text == "the" or name.any(other => other.text == word.text))
}

// The position of the seizure's own date. With no taker, only a place may stand between them after
// a comma, since "looted, in Switzerland in 1946" is about later on.
fn date_of_event(phrase: [Token], dates: [DatePhrase], from: Int, has_taker: Bool) -> Int? {
  date = try dates.get(dates.partition_point(date => date.from < from))
  if date.from >= phrase.size or date.has(:until) or date.has(:from) { return none }
  var follows_comma = false
  for at in from..date.from {
    if loose_cue_at(phrase, at) is some((:until, _)) { return none }
    is_detail = phrase[at].kind != :word or kind_of(phrase[at]) == :place or is_doubt_at(phrase, at)
    if follows_comma and not is_detail and not has_taker { return none }
    if phrase[at].text is "," | "(" { follows_comma = true }
  }

  date.from
}
