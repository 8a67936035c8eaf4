// Finds words that put a loss in the past, such as "after its confiscation" and "having been lost".
// They have to run straight to the loss, since "after his death confiscated" tells of a later one.
import ./cues { loose_cue_at }
import ./loss_words { after_article, afterward, is_loss_word_at, is_work_at, leads_to_loss }
import ./names { is_lead_in }
import ./paperwork { follows_paperwork }
import ./seizures { end_of_event, is_seizure_at }
import ./tokens { Token, text_at }
import ./vocabulary { is_possessive }

// The words are the tokens `from..to`.
pub data LookBack { from: Int, to: Int }

pub fn first_look_back(tokens: [Token]) -> LookBack? {
  // Most entries have neither, and this is much quicker than trying each word.
  if not tokens.any(word => opens_verb(word.text) or is_adjective(word.text)) { return none }
  for at in 0..tokens.size {
    if start_of_look_back(tokens, at) is some(from) {
      return LookBack { from, to: end_of_look_back(tokens, at) }
    }
  }

  none
}

// If the word here is a loss that's looked back on, gives the position of the words' opening.
pub fn start_of_look_back(tokens: [Token], at: Int) -> Int? {
  word = tokens[at].text
  is_plain_loss = word is "loss" | "disappearance"
  if not (is_plain_loss or is_seizure_at(tokens, at) or is_loss_word_at(tokens, at)) { return none }

  // As in "the seizure of his firm", "the loss of a son" and "having lost it".
  next = text_at(tokens, at + 1)
  is_other = if next == "of" {
    is_possessive(text_at(tokens, at + 2))
      or (is_plain_loss and not is_work_at(tokens, after_article(tokens, at + 2)))
  } else {
    next is "it" | "the" or is_possessive(text_at(tokens, at + 1))
  }

  if is_other { return none }
  is_noun = is_plain_loss or word.ends_with("tion") or word is "seizure" | "theft" | "looting"
  from = if is_adjective(text_at(tokens, at - 1)) {
    at - 1
  } else if is_noun {
    try opening_of_noun(tokens, at)
  } else {
    try opening_of_verb(tokens, at)
  }

  is_denied = text_at(tokens, from - 1) is "not" | "never" | "no"
  if is_denied or follows_paperwork(tokens, from) { none } else { from }
}

fn is_adjective(word: Str) -> Bool { word is "previous" | "prior" | "earlier" }

fn opens_verb(word: Str) -> Bool {
  word is "after" | "following" | "having" | "previously" | "formerly"
}

// A few words may describe the noun, as in "after its wartime Nazi seizure".
fn opening_of_noun(tokens: [Token], noun: Int) -> Int? {
  for at in reverse max(noun - 4, 0)..noun {
    if tokens[at].text is "after" | "following" { return at }
    is_link = is_lead_in(tokens, at) or loose_cue_at(tokens, at) is not none
    if is_link or is_possessive(text_at(tokens, at)) { break }
  }

  none
}

// As in "after the painting had been looted" and "formerly believed lost".
fn opening_of_verb(tokens: [Token], verb: Int) -> Int? {
  for at in reverse 0..verb {
    word = tokens[at].text
    if word == "having" and text_at(tokens, at - 1) == "after" { return at - 1 }
    if opens_verb(word) { return at }
    is_helper = word is "being" | "the" or is_work_at(tokens, at) or leads_to_loss(tokens, at)
    if not is_helper or afterward.has(word) or word is "and" | "but" { break }
  }

  none
}

// Takes in the rest of "whereabouts unknown" and "looted and sold".
fn end_of_look_back(tokens: [Token], loss: Int) -> Int {
  match text_at(tokens, loss + 1) {
    "unknown" => loss + 2
    "and" if loss + 2 < tokens.size and end_of_event(tokens, loss) == loss + 2 => loss + 3
    else => loss + 1
  }
}
