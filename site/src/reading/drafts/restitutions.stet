// What's restituted or recovered had been lost. Finds the words that say so, where no earlier ones
// have told of that loss, and who got the work by them.
import ../../rules/entry { Span }
import ../clauses/clauses { Clause }
import ../dates/dates { DatePhrase, locate_dates }
import ../losses/look_backs { start_of_look_back }
import ../losses/seizures { tells_of_seizure }
import ../names/context { is_from_owner, role_of_verb }
import ../names/names { Name, find_name }
import ../names/same_party { is_same_party }
import ../parts/buyers { name_in, recipient_of }
import ../tokens/tokens { Token, has_phrase_at, text_at, with_asides_opened }
import ../words/loss_words { is_loss_at, start_of_never_back }
import ../words/owner_words { is_kin }
import ../words/paperwork { follows_paperwork }
import ../words/regainings { is_recovery, is_restitution_or_recovery }
import ../words/vocabulary { is_denial }

fn has_restitution_or_recovery(token: Token) -> Bool {
  if token.kind == :aside {
    token.words_inside().any(is_restitution_or_recovery)
  } else {
    is_restitution_or_recovery(token)
  }
}

// The restitutions before the paragraph's first loss, seizure or recovery, and that recovery too.
pub fn find_unexplained(clauses: [Clause]) -> List<Token> {
  var found = List<Token>()
  if not clauses.any(clause => clause.tokens.any(has_restitution_or_recovery)) { return found }
  for clause in clauses {
    words = with_asides_opened(clause.tokens)

    dates = locate_dates(words)
    for at, word in words {
      if tells_of_loss(words, dates, at) { return found }
      if not is_restitution_or_recovery(word) or is_other_matter(words, at) { continue }
      found.push(word)
      if is_recovery(word) { return found }
    }
  }

  found
}

fn tells_of_loss(words: [Token], dates: [DatePhrase], at: Int) -> Bool {
  is_loss_at(words, dates, at, 0)
    or start_of_never_back(words, at) is not none
    or start_of_look_back(words, at) is not none
    or tells_of_seizure(words, at)
}

// As in "invoice recovered" and "invoice never recovered".
fn is_other_matter(words: [Token], at: Int) -> Bool {
  follows_paperwork(words, if is_denial(text_at(words, at - 1)) { at - 1 } else { at })
}

// Whether the word here, which follows an owner's name, says how that owner got the work.
pub fn brings_work_to_owner(words: [Token], dates: [DatePhrase], name: Name, at: Int) -> Bool {
  lead = words[(words[..at].find_last_where(word => word.text is "," | "(") else 0)..at]
  if lead.size > 2 and has_phrase_at(lead, 1, "to whom") { return true }
  owner = words[name.from..name.to]
  if recipient_in(words, dates, at) is some(party) { return is_same_party(party, owner) }
  if words[at].text.ends_with("ed") {
    // In "the heirs of Roth, 1950, restituted", the one date is that of their getting it back.
    is_to_heirs = owner.any(is_kin) and dates.size <= 1
    return role_of_verb(words, at) == :gained or (is_to_heirs and not is_from_owner(words, at))
  }

  before = if text_at(words, at - 1) is "its" | "the" | "a" { at - 2 } else { at - 1 }
  match text_at(words, before) {
    "," | "(" => text_at(words, at + 1) is "," | ")" | ""
    "by" | "through" | "via" | "after" | "following" | "upon" | "on" | "in" | "as" | "under" => true
    else => false
  }
}

fn recipient_in(words: [Token], dates: [DatePhrase], at: Int) -> List<Token>? {
  recipient_of(words, dates, at, if is_recovery(words[at]) { "by" } else { "to" })
}

// The words of an entry which say that the next entry's owner got the work in such a way, as in
// "Adler, restituted to Roth; Roth".
pub fn handed_back(entry: [Token], next_entry: [Token], unexplained: Set<Span>) -> Span? {
  if not entry.any(token => unexplained.has(token.span)) { return none }
  name = try find_name(entry, locate_dates(entry))
  words = with_asides_opened(entry[name.to..])
  at = try words.find_last_where(
    word => is_restitution_or_recovery(word) and unexplained.has(word.span)
  )
  is_handed = match recipient_in(words, locate_dates(words), at) {
    some(party) => is_same_party(party, name_in(next_entry))
    none => is_from_owner(words, at)
  }

  if is_handed { words[at].span } else { none }
}
