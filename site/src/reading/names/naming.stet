// Decides whether the words that stand for an owner say who it was. They count only if something in
// them shows that they do, since a year that's wrongly called documented is never looked into.
import ../tokens/tokens { Token, has_phrase_at, text_at }
import ../words/owner_words { is_artist_or_sitter, is_kin, kind_of }
import ../words/vocabulary { senses_in }

// Whether the name stands for nobody in particular, as "private collection" and "Swiss dealer" do.
pub fn is_anonymous(name: [Token]) -> Bool {
  comma = name.find_where(token => token.text == ",") else name.size
  (head, rest) = (name[..comma], name[min(comma + 1, name.size)..])

  // What follows a comma is a place, except in "sale, Christie's" and "Paris, Galerie Morel".
  rest_counts = senses_in(head).has(:auction) or (is_place(head) and rest.size > 1)
  not says_who(head) and not (rest_counts and says_who(rest))
}

pub fn is_place(words: [Token]) -> Bool { words.all(word => kind_of(word) == :place) }

// Whether the words are a person's name even where a town could stand, as after "his son,".
pub fn is_full_name(words: [Token]) -> Bool {
  kinds = words.map(kind_of)
  is_introduced = kinds.has(:title) or kinds.first() == :letter
  has_own_name(words) and (is_introduced or kinds.count(kind => kind == :own) >= 2)
}

// Whether the words say who someone is without the help of any earlier entry.
pub fn is_definite(name: [Token]) -> Bool {
  words = before_vague_word(name)
  has_own_name(words)
    or names_body_by_place(words)
    or mentions_present_owner(name)
    or words.any(word => is_artist_or_sitter(word) or kind_of(word) == :state)
}

// Whether the words aren't even about an owner, like the "Paris" of "purchased in Paris by Roth".
pub fn is_circumstance(words: [Token]) -> Bool {
  senses_in(words).is_empty() and words.all(word => kind_of(word) is :place | :plain | :link)
}

// Whether the words are about one sale, which "auction house" and "no sale" aren't.
pub fn is_one_sale(name: [Token]) -> Bool {
  senses_in(name).has(:auction) and not name.any(word => word.text is "sales" | "house" | "no")
}

// Whether the words are for the present owner, and not for "the father of the present owner".
pub fn is_present_owner(name: [Token]) -> Bool {
  at = name.size - 2
  if at < 0 or not mentions_present_owner(name[at..]) { return false }
  link = name.find_last_where(word => word.text is "of" | "and") else return true
  if name[link].text == "and" { return true }
  not name.any(is_kin)
    and text_at(name, link - 1) is "collection" | "collections" | "property" | "possession"
      | "ownership" | "hands"
}

pub fn mentions_present_owner(words: [Token]) -> Bool {
  ["present owner", "present owner's", "current owner", "current owner's"].any(
    phrase => has_phrase(words, phrase)
  )
}

fn says_who(name: [Token]) -> Bool {
  if name.find_where(word => word.text is "named" | "called" | "certain") is some(at) {
    return has_own_name(name[at + 1..])
  }

  if senses_in(name).any(sense => sense.hides_owner()) { return false }

  // "An uncle of the present owner" is as definite as "the present owner's uncle".
  if name.any(is_kin) and mentions_present_owner(name) { return true }
  words = before_vague_word(name)
  has_own_name(words) or names_body_by_place(words) or points_to_someone(words)
}

// In "heirs of a Lugano family" and "collection near Lugano", the capital isn't the owner's.
fn before_vague_word(name: [Token]) -> [Token] {
  for at, word in name {
    is_article = word.text == "a"
      and text_at(name, at + 1) != "."
      and not (name.get(at + 1) is some(next) and kind_of(next) == :title)
    if is_article or kind_of(word) == :vague { return name[..at] }
  }

  name
}

// Words of an own name are counted up to the next common word, which may show that they only
// describe it. Compare "Roth collection" with "Lugano dealer" and "Details withheld".
fn has_own_name(words: [Token]) -> Bool {
  // A lone word beside "private collection" is usually its town, unlike one beside "Private Bank".
  is_private = has_phrase(words, "private") and not words.any(word => kind_of(word) == :body)
  var needed = if is_private { 2 } else { 1 }
  var count = 0, is_titled = false
  for at, word in words {
    match kind_of(word) {
      :own if word.text.ends_with("'s") => return true
      :own => count += 1
      :place | :nationality if is_titled => count += 1
      :place | :nationality | :quality | :title if is_surname(words, at) => count += 1
      :place | :nationality | :quality | :letter => {}
      :title => is_titled = true
      :generic => count = 0
      :plain => if count >= 2 { return true } else { count = 0 }
      else => if count >= needed { return true } else { count = 0 }
    }

    if word.text == "of" { needed = 1 }
  }

  count >= needed
}

// As in "J. King", "Lord North" and "French & Co.".
fn is_surname(words: [Token], at: Int) -> Bool {
  is_introduced = text_at(words, at - 1) == "." or words.get(at - 1).map(kind_of) == :title
  words[at].is_capitalized
    and (text_at(words, at + 1) == "&" or (is_introduced and at == words.size - 1))
}

// As in "Bank of England" and "the Jewish Museum", but not "London bank" or "Swiss Bank".
fn names_body_by_place(words: [Token]) -> Bool {
  kinds = words.filter(word => word.is_capitalized).map(kind_of)
  has_origin = kinds.has(:place) or (kinds.has(:nationality) and text_at(words, 0) == "the")
  is_body = kinds.has(:body) or (kinds.has(:state) and has_phrase(words, "of"))
  is_body and has_origin and not has_phrase(words, "private")
}

const definite_phrases: List<Text> = [
  "his", "her", "their", "whose", "the artist", "the artist's", "the sitter", "the sitter's",
  "the same", "the above", "british museum",
]

fn points_to_someone(words: [Token]) -> Bool {
  if definite_phrases.any(phrase => has_phrase(words, phrase)) { return true }
  if mentions_present_owner(words) { return true }

  // "The widow of a collector" is no more definite than the collector is.
  if has_phrase(words, "of") { return false }
  kinds = words.map(kind_of)
  if kinds.first() == :person or kinds.ends_with([:nationality, :state]) { return true }
  text_at(words, 0) == "the"
    and kinds.any(kind => kind is :person | :title | :group | :body | :state)
    and not kinds.any(kind => kind is :nationality | :place | :generic)
}

fn has_phrase(words: [Token], phrase: Str) -> Bool {
  for at in 0..words.size {
    if has_phrase_at(words, at, phrase) { return true }
  }

  false
}
