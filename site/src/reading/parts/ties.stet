// Tells an owner who's given only by a tie to an earlier one, as "his son" is.
import ../dates/dates { is_dated }
import ../names/names { end_of_name, is_lead_in }
import ../names/naming { is_definite, is_full_name, is_place, mentions_present_owner }
import ../tokens/tokens { Token, parenthesis_at, text_at }
import ../words/owner_words { is_kin, kind_of }
import ../words/suffixes { is_suffix }
import ../words/vocabulary { is_possessive, senses_in }
import ./auctions { is_bare_lot }
import ./parts { Parts }

// These tie an owner to an earlier one, as the words for relatives do.
const words_of_ties: List<Text> = [
  "his", "her", "their", "whose", "same", "above", "latter", "latter's",
]

// These have a capital at the start of an entry, and still aren't a name.
const qualifiers: List<Text> = ["eldest", "youngest", "great", "grand", "step", "half", "late"]

pub fn is_only_tie(parts: Parts) -> Bool {
  name = parts.tokens[parts.name.from..parts.name.to]
  comma = name.find_where(token => token.text == ",") else name.size

  // The comma is part of the name in "his sale, Drouot" and "Paris, Galerie Morel".
  head = if senses_in(name).has(:auction) or is_place(name[..comma]) { name } else { name[..comma] }
  head.any(is_tie_word)
    and not is_definite(
      head.filter(word => not is_tie_word(word) and not qualifiers.has(word.text))
    )
    and not is_name_added(parts, parts.name.from + head.size)
}

// Whether the owner is given by a tie, alone or beside a name: "his son, Karl Weiss" and "Karl
// Weiss, his son" both are. A sale is nobody's heir.
pub fn is_tied(parts: Parts) -> Bool {
  (tokens, name) = (parts.tokens, parts.name)
  has_tie_after = text_at(tokens, name.to) is "," | "(" and is_relative_at(parts, name.to + 1)
  not parts.is_auction and (is_only_tie(parts) or is_relative_at(parts, name.from) or has_tie_after)
}

fn is_relative_at(parts: Parts, at: Int) -> Bool {
  is_possessive(text_at(parts.tokens, at))
    and parts.tokens[at..end_of_name(parts.tokens, parts.dates, at)].any(is_kin)
}

fn is_tie_word(word: Token) -> Bool { words_of_ties.has(word.text) or is_kin(word) }

// As in "his son, Karl Weiss" and "his son (Karl Weiss)", but not "his son (Galerie Paul Roth)".
pub fn is_name_added(parts: Parts, at: Int) -> Bool {
  (tokens, from) = (parts.tokens, at + 1)
  if text_at(tokens, at) is not "," | "(" or from >= tokens.size { return false }
  if is_dated(parts.dates, from) or is_lead_in(tokens, from) { return false }
  words = tokens[from..end_of_name(tokens, parts.dates, from)]
  if parenthesis_at(tokens, at) is some(inside)
      and (inside.size > words.size or words.any(word => kind_of(word) == :body)) {
    return false
  }

  opens_name = words[0].is_capitalized or words[0].text == "the" or is_suffix(words)
  opens_name and (is_full_name(words) or mentions_present_owner(words))
}

// Whether a later "his son" passes over this entry, as it does a dealer or a sale.
pub fn is_go_between(parts: Parts, is_dealer: Bool, has_name: Bool) -> Bool {
  is_lot = has_name and is_bare_lot(parts.tokens, parts.name)
  says_dealer = parts.tokens[parts.name.from..parts.name.to].any(is_dealers_word)
  is_dealer or says_dealer or parts.is_auction or is_lot
}

pub fn is_dealers_word(word: Token) -> Bool {
  word.text is "dealer" | "dealers" | "gallery" | "galleries" | "galerie" | "kunsthandel"
}
