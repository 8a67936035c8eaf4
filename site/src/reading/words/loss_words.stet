// Tells words which say that the work was lost from the same words about something else.
import ../dates/dates { DatePhrase, is_dated }
import ../tokens/tokens { Token, has_phrase_at, text_at }
import ./paperwork { follows_paperwork, is_paperwork_after_loss, is_paperwork_at }
import ./vocabulary { is_denial, is_doubt_at }

const phrases: List<Text> = [
  "lost", "missing", "untraced", "unlocated", "unaccounted", "disappeared", "vanished", "destroyed",
  "whereabouts", "location unknown",
]

pub fn is_loss_word_at(tokens: [Token], at: Int) -> Bool {
  phrases.any(loss => has_phrase_at(tokens, at, loss))
    and not is_paperwork_after_loss(text_at(tokens, at + 1))
}

// Goes past any words here that leave it to a later one to say what befell the work.
pub fn after_lead_to_loss(tokens: [Token], from: Int) -> Int {
  var at = from
  while at < tokens.size and leads_to_loss(tokens, at) { at += 1 }
  at
}

// Such a word counts only at the start of a phrase, or when it's said of the work, so "invoice
// missing" isn't a loss. A phrase starts at `floor`.
pub fn is_loss_at(tokens: [Token], dates: [DatePhrase], at: Int, floor: Int) -> Bool {
  if not is_loss_word_at(tokens, at) { return false }

  // As in "who lost the painting", but not "a copy of a lost painting".
  has_object = text_at(tokens, at + 1) is "it" | "the" | "this"
  if tokens[at].text == "lost"
      and has_object
      and is_work_at(tokens, after_article(tokens, at + 1)) {
    return not is_denial(text_at(tokens, at - 1))
  }

  var is_same_subject = true
  for before in reverse floor..at {
    if is_dated(dates, before) { continue }
    if is_same_subject and is_work_at(tokens, before) { return true }
    if not leads_to_loss(tokens, before) { return opens_phrase(tokens, before) }
    if tokens[before].text is "and" | "but" { is_same_subject = false }
  }

  true
}

// If the word here ends "never recovered" or "not yet returned", gives the position of the denial.
pub fn start_of_never_back(tokens: [Token], at: Int) -> Int? {
  if tokens[at].text is not "recovered" | "returned" | "restituted" | "repatriated" { return none }
  from = if text_at(tokens, at - 1) is "been" | "yet" | "again" { at - 2 } else { at - 1 }
  is_denied = is_denial(text_at(tokens, from)) and text_at(tokens, at + 1) != "until"
  if is_denied and not follows_paperwork(tokens, from) { from } else { none }
}

pub const afterward: List<Text> = [
  "then", "thence", "later", "subsequently", "thereafter", "afterwards",
]

const before_losses: List<Text> = afterward + [
  "and", "but", "whose", "its", "it", "is", "was", "has", "had", "have", "to", "be", "been", "as",
  "went", "now", "since", "still", "present", "current", "currently", "subsequent", "further",
  "exact", "wartime", "postwar", "presumed", "reported", "believed", "declared", "considered",
  "thought", "assumed", "deemed", "feared", "supposed", "rumored", "rumoured", "recorded",
  "registered", "listed", "noted", "officially", "eventually", "evidently",
]

pub fn leads_to_loss(tokens: [Token], at: Int) -> Bool {
  before_losses.has(tokens[at].text) or is_doubt_at(tokens, at)
}

// The marks of "long-lost" and "invoice: missing" don't, but that of "with invoice – lost" does.
fn opens_phrase(tokens: [Token], at: Int) -> Bool {
  if tokens[at].text is not "-" | ":" { return tokens[at].text is "," | "(" | ";" }
  is_heading = is_paperwork_at(tokens, at - 1)
    and [2, 3].all(back => text_at(tokens, at - back) is not "with" | "in" | "per")
  not is_heading and text_at(tokens, at - 1) != "long"
}

// The painting isn't what's spoken of in "the invoice for the painting".
pub fn is_work_at(tokens: [Token], at: Int) -> Bool {
  link = before_article(tokens, at - 1)
  text_at(tokens, at).trim_suffix("'s") is "it" | "work" | "painting" | "picture"
    and not is_paperwork_at(tokens, at + 1)
    and not (text_at(tokens, link) is "for" | "of" and is_paperwork_at(tokens, link - 1))
}

pub fn after_article(tokens: [Token], at: Int) -> Int {
  if text_at(tokens, at) is "the" | "this" { at + 1 } else { at }
}

fn before_article(tokens: [Token], at: Int) -> Int {
  if text_at(tokens, at) is "the" | "this" { at - 1 } else { at }
}
