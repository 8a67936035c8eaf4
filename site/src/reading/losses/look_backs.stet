// Finds words that put a loss in the past, such as "after its confiscation" and "having been lost".
//
// That's asked in three places, each for its own decision and with its own words.
// 1. `look_back_in_entry` reads an owner's own words. Only this one makes a gap before an entry.
// 2. `may_look_back_in_return` reads an entry that would still be a return after that. It can only
//    make a second ownership of it.
// 3. `looks_back_after_custody` reads the words after a custody, in the same entry. It can only put
//    a loss ahead of that custody, which is then an unnamed owner's.
import ../../rules/years { Year }
import ../dates/cues { loose_cue_at }
import ../dates/dates { DatePhrase, find_dates, is_dated }
import ../names/names { is_lead_in }
import ../tokens/tokens { Token, text_at }
import ../words/loss_words { after_article, afterward, is_loss_word_at, is_work_at, leads_to_loss }
import ../words/paperwork { follows_paperwork }
import ../words/vocabulary { is_possessive }
import ./departures { opening_loss }
import ./seizures { end_of_event, is_seizure_at }

// A preposition leads to a noun or a verb, a helper only to a verb, and an adjective stands
// straight before its loss.
type Grammar = preposition | helper | adjective

// The words that open a look back. They all count in an owner's own words.
table Opener | grammar: Grammar | counts_in_return: Bool | counts_after_custody: Bool {
  after      | :preposition     | true                   | true
  following  | :preposition     | true                   | true
  having     | :helper          | true                   | true
  previously | :helper          | true                   | false
  formerly   | :helper          | true                   | false
  previous   | :adjective       | false                  | false
  prior      | :adjective       | false                  | false
  earlier    | :adjective       | false                  | false
}

fn grammar_at(tokens: [Token], at: Int) -> Grammar? {
  Opener.from_name((try tokens.get(at)).text)?.grammar
}

// The words are the tokens `from..to`.
pub data LookBack { from: Int, to: Int }

// The first one. It has to run straight to the loss, since "after his death confiscated" tells of a
// later one. Any word of loss or seizure will do, and so will "loss" and "disappearance".
pub fn look_back_in_entry(tokens: [Token]) -> LookBack? {
  // Most entries have no opener, and this is much quicker than trying each word.
  if not tokens.any(word => Opener.from_name(word.text) is not none) { return none }
  for at in 0..tokens.size {
    if start_of_look_back(tokens, at) is some(from) {
      return LookBack { from, to: end_of_look_back(tokens, at) }
    }
  }

  none
}

// Any words may stand between the opener and the loss, up to a comma, a parenthesis, a date or
// "which". But the loss has to be one word of seizure, or "lost", "loss" or "missing".
pub fn may_look_back_in_return(tokens: [Token], dates: [DatePhrase]) -> Bool {
  var is_open = false
  for at, token in tokens {
    if is_dated(dates, at) or token.text is "," | "(" | "which" { is_open = false }
    if is_dated(dates, at) { continue }
    for word in [token] + token.words_inside() {
      is_open = is_open or Opener.from_name(word.text)?.counts_in_return == true
      if is_open and (is_seizure_at([word], 0) or word.text is "lost" | "loss" | "missing") {
        return true
      }
    }
  }

  false
}

// The opener has to be the first word. The loss may come at any distance, but has to be one that
// would count with no opener. So "after its confiscation" looks back here, while "having been lost"
// and "after its loss" don't.
pub fn looks_back_after_custody(words: [Token], this_year: Year) -> Bool {
  at = words.find_where(word => word.kind == :word) else return false
  Opener.from_name(words[at].text)?.counts_after_custody == true
    and text_at(words, at + 1) != "which"
    and opening_loss(words, find_dates(words, this_year)) is not none
}

// If the word here is a loss that's looked back on, gives the position of the words' opening.
pub fn start_of_look_back(tokens: [Token], at: Int) -> Int? {
  word = tokens[at].text
  is_plain_loss = word is "loss" | "disappearance"
  if not (is_plain_loss or is_seizure_at(tokens, at) or is_loss_word_at(tokens, at)) { return none }

  // As in "the seizure of his firm", "the loss of a son" and "having lost it".
  next = text_at(tokens, at + 1)
  is_other = if next == "of" {
    is_possessive(text_at(tokens, at + 2))
      or (is_plain_loss and not is_work_at(tokens, after_article(tokens, at + 2)))
  } else {
    next is "it" | "the" or is_possessive(text_at(tokens, at + 1))
  }

  if is_other { return none }
  is_noun = is_plain_loss or word.ends_with("tion") or word is "seizure" | "theft" | "looting"
  from = if grammar_at(tokens, at - 1) == :adjective {
    at - 1
  } else if is_noun {
    try opening_of_noun(tokens, at)
  } else {
    try opening_of_verb(tokens, at)
  }

  is_denied = text_at(tokens, from - 1) is "not" | "never" | "no"
  if is_denied or follows_paperwork(tokens, from) { none } else { from }
}

// A few words may describe the noun, as in "after its wartime Nazi seizure".
fn opening_of_noun(tokens: [Token], noun: Int) -> Int? {
  for at in reverse max(noun - 4, 0)..noun {
    if grammar_at(tokens, at) == :preposition { return at }
    is_link = is_lead_in(tokens, at) or loose_cue_at(tokens, at) is not none
    if is_link or is_possessive(text_at(tokens, at)) { break }
  }

  none
}

// As in "after the painting had been looted" and "formerly believed lost".
fn opening_of_verb(tokens: [Token], verb: Int) -> Int? {
  for at in reverse 0..verb {
    word = tokens[at].text
    if word == "having" and text_at(tokens, at - 1) == "after" { return at - 1 }
    if grammar_at(tokens, at) is some(:preposition | :helper) { return at }
    is_on_way = word is "being" | "the" or is_work_at(tokens, at) or leads_to_loss(tokens, at)
    if not is_on_way or afterward.has(word) or word is "and" | "but" { break }
  }

  none
}

// Takes in the rest of "whereabouts unknown" and "looted and sold".
fn end_of_look_back(tokens: [Token], loss: Int) -> Int {
  match text_at(tokens, loss + 1) {
    "unknown" => loss + 2
    "and" if loss + 2 < tokens.size and end_of_event(tokens, loss) == loss + 2 => loss + 3
    else => loss + 1
  }
}
