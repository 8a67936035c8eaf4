// Tells a parenthesis that's about the entry's own owner from one that brings in another. Every
// word in it has to be accounted for, since a dealer who's lost can give a false all-clear.
import ../dates/dates { is_dated, locate_dates }
import ../names/context { is_manner }
import ../names/custody_words { opens_custody }
import ../names/names { is_lead_in }
import ../names/parties { says_who_or_how }
import ../tokens/tokens { Token, parenthesis_at, text_at }
import ../words/owner_words { kind_of }
import ../words/suffixes { is_maiden }
import ../words/vocabulary { Sense, is_possessive, sense_at }

// Goes past any parentheses here that hold only the owner's dates, transfers, custodies or
// stock numbers.
pub fn after_own_parentheses(tokens: [Token], from: Int) -> Int {
  var at = from
  while parenthesis_at(tokens, at) is some(inside)
      and (is_about_owner(inside) or opens_custody(inside)) {
    at += inside.size + 2
  }

  at
}

// Whether the owner's own parentheses start here, and no other comes straight after them.
pub fn has_only_own_parentheses(tokens: [Token], at: Int) -> Bool {
  next = after_own_parentheses(tokens, at)
  next > at and text_at(tokens, next) != "("
}

// As in "(art dealer, Paris)", "(with Knoedler)" and "(1950, Knoedler)".
pub fn has_dealer_at(tokens: [Token], at: Int) -> Bool {
  inside = parenthesis_at(tokens, at) else return false
  dates = locate_dates(inside)
  var is_opening = true
  for position, word in inside {
    if word.text is "dealer" | "dealers" { return true }
    if word.text == ";" { is_opening = true }
    if is_dated(dates, position) or is_lead_in(inside, position) { continue }
    if is_opening and word.is_capitalized { return true }
    is_opening = false
  }

  false
}

// What the words so far allow next. A `party` is the other side of a transfer, or a place.
type Allowing = dates | party | number

pub fn is_about_owner(words: [Token]) -> Bool {
  dates = locate_dates(words)
  var verb: Sense? = none, is_sale = false, allowing = Allowing.dates
  for at, word in words {
    if is_dated(dates, at) {
      allowing = :dates
    } else if word.text == ";" {
      verb = none
      allowing = :dates
    } else if sense_at(words, at) is some(sense) and sense.is_verb() {
      verb = sense
      is_sale = word.text is "sold" | "resold" | "consigned"
    } else if word.text == "by" and verb == :getting and says_who_or_how(words, at) {
      allowing = :party
    } else if word.text == "by" {
      // After "acquired by", "sold by" or "lent by", a name is someone else who has the work.
      if verb == :getting and not is_manner(words, at + 1) { return false }
      allowing = if verb is none or verb == :sighting or is_sale { :dates } else { :party }
    } else if word.text is "with" | "then" | "thence" | "later" | "subsequently" {
      allowing = :dates
    } else if leads_to_party(word.text, verb is not none) {
      allowing = :party
    } else if stock_words.has(word.text) {
      allowing = :number
    } else if not (fits(word, allowing)
        or brings_in_nobody(words, at)
        or (verb is not none and is_detail(word))) {
      return false
    }
  }

  words.any(word => word.kind is :word | :number)
}

fn leads_to_party(word: Str, follows_verb: Bool) -> Bool {
  word is "from" | "died"
    or is_maiden(word)
    or (follows_verb and word is "to" | "of" | "at" | "in" | "through" | "via")
}

const stock_words: List<Text> = [
  "stock", "book", "inv", "inventory", "acc", "no", "nos", "nr", "number",
]

fn fits(word: Token, allowing: Allowing) -> Bool {
  match allowing {
    :dates => false
    :party => true
    // As in "A123" and "CA 45".
    :number => word.kind == :number or (word.casing == :capitals and word.text.size <= 2)
  }
}

const date_words: List<Text> = [
  "until", "till", "before", "after", "since", "still", "there", "held", "his", "her", "their",
  "the", "death", "date", "dates", "undated", "as",
]

fn brings_in_nobody(words: [Token], at: Int) -> Bool {
  match words[at].text {
    "a" | "b" | "d" | "n" => not words[at].is_capitalized
    _ if words[at].kind == :number => text_at(words, at - 1) == "-"
    "unknown" => text_at(words, at - 1) is "date" | "dates"
    "collection" => is_possessive(text_at(words, at - 1))
    else => is_lead_in(words, at) or date_words.has(words[at].text)
  }
}

// Whether the word could tell more of a transfer, as in "for £500" or "lot 4", and is no owner.
fn is_detail(word: Token) -> Bool {
  kind = kind_of(word)
  kind == :place or (not word.is_capitalized and kind is not :generic | :holding | :body)
}
