// Tells who a word such as "by" or "to" brings in: someone with a name, an agent, or nobody.
import ../dates/cues { is_time_of_year }
import ../dates/dates { DatePhrase, is_dated }
import ../tokens/tokens { Token, is_capitalized_at, phrase_of }
import ../words/owner_words { is_kin, kind_of }
import ../words/vocabulary { is_doubt_at, is_possessive, senses_in }
import ./names { end_of_name }
import ./naming { is_definite }

// The names of an entry's owner, and of the one before.
pub data Parties { owner: List<Token>, previous: List<Token> }

// For words that are read without knowing whose entry they're in.
pub const no_parties = Parties { owner: [], previous: [] }

// The words after the "by" here, if a comma or "in" ends them. Otherwise there are none.
pub fn brought_in_by(tokens: [Token], by: Int) -> [Token] {
  for at in by + 1..tokens.size {
    if tokens[at].text is "," | "in" { return tokens[by + 1..at] }
    if tokens[at].kind == :number or tokens[at].text is "by" | "(" | ")" | ";" { break }
  }

  tokens[by..by]
}

// Of "the will of Roth", it counts "the will", which leaves Roth as the source.
pub fn length_of_manner(words: [Token]) -> Int? {
  head = words[..words.find_where(word => word.text == "of") else words.size]
  last = try head.last()
  is_will = last.text == "will" and (head.size == 1 or not last.is_capitalized)
  is_private =
    phrase_of(head).trim_prefix("a ") is "private treaty" | "private sale" | "private treaty sale"
  if is_will or is_private { head.size } else { none }
}

// As in "his agent" and "an agent, Karl Weiss", but not "Weiss's agent" or "the death of his
// agent".
pub fn acts_for_owner(words: [Token]) -> Bool {
  if phrase_of(words) is "the present owner" | "the current owner" | "the present owners" {
    return true
  }

  at = words.find_where(word => word.text is "agent" | "agents") else return false
  words[..at].all(word => word.text != "of" and kind_of(word) != :own)
    and (at == words.size - 1 or is_name(words[at + 1..]))
}

pub fn says_who_or_how(tokens: [Token], by: Int) -> Bool {
  words = brought_in_by(tokens, by)
  acts_for_owner(words) or length_of_manner(words) is not none
}

// These make a time of the capitals around them.
const events: List<Text> = [
  "day", "eve", "war", "anschluss", "kristallnacht", "armistice", "occupation", "liberation",
  "revolution", "fair", "exhibition", "exposition", "biennale", "salon", "olympics", "wwi", "wwii",
  "blitz", "invasion", "outbreak", "holocaust", "depression", "crisis", "agreement", "treaty",
  "pact", "death", "emigration", "time",
]

// These are times only by themselves, as a month is, since they can also be part of a name.
const days: List<Text> = [
  "monday", "tuesday", "wednesday", "thursday", "friday", "saturday", "sunday", "passover",
  "pentecost", "year", "year's",
]

// It has to be plainly someone's, or "by the Basel fair, 1936" would be a purchase in that year.
pub fn is_name(words: [Token]) -> Bool {
  is_time = words.any(word => events.has(word.text)) or not senses_in(words).is_empty()
  is_prose = words.any(
    word => word.casing == :lower
      and not is_possessive(word.text)
      and kind_of(word) is not :link | :title | :person | :group | :body | :generic
  )

  not (is_time or is_prose)
    and words.any(word => word.is_capitalized)
    and is_definite(
      words.filter(word => not is_time_of_year(word.text) and not days.has(word.text))
    )
}

// Whether the "by" or "to" at `link` brings in someone else who got the work, with just a date
// between it and the verb, as in "purchased in 1946 by Weiss" and "bequest, 1946, to his son".
pub fn names_recipient(tokens: [Token], dates: [DatePhrase], verb: Int, link: Int) -> Bool {
  var has_date = false
  for at in verb + 1..link {
    if is_dated(dates, at) {
      has_date = true
    } else if tokens[at].text != "," and not is_doubt_at(tokens, at) {
      return false
    }
  }

  if not has_date or link + 1 == tokens.size or is_dated(dates, link + 1) { return false }
  party = tokens[link + 1..end_of_name(tokens, dates, link + 1)]
  is_someone = is_name(party)
    or party.any(word => kind_of(word) == :generic)
    or (is_possessive(party[0].text) and party.any(is_kin))
  is_someone and not acts_for_owner(party)
}

// These would be part of an owner's name, but after a holder's they begin the details.
const details: List<Text> = ["with", "during", "under", "then", "later", "where", "which", "but"]

pub fn end_of_party(tokens: [Token], dates: [DatePhrase], from: Int) -> Int {
  to = end_of_name(tokens, dates, from)
  for at in from + 1..to {
    is_detail = details.has(tokens[at].text)
      or (tokens[at].text is "and" | "for" | "on" and not is_capitalized_at(tokens, at + 1))
    if is_detail and not tokens[at].is_capitalized { return at }
  }

  to
}
