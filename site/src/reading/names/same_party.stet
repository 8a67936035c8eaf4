// Tells whether the words for a party, as in "returned to the above", are for someone who's known.
import ../tokens/tokens { Token, text_at }
import ../words/owner_words { kind_of }
import ./surnames { bare }

// "Roth" is Hugo Roth, while "Karl Roth" and "the heirs of Roth" aren't.
pub fn is_same_party(party: [Token], name: [Token]) -> Bool {
  (said, known) = (telling_words(party), telling_words(name))
  adds_only_names =
    said.all(word => is_among(word, known) or kind_of(word) is :own | :place | :letter)
  said.all(word => is_among(word, known))
    or (not known.is_empty() and known.all(word => is_among(word, said)) and adds_only_names)
}

fn is_among(word: Token, words: [Token]) -> Bool { words.any(other => bare(other) == bare(word)) }

// These only point back, so they tell no party from another.
const words_that_name_nobody: List<Text> = [
  "him", "her", "them", "it", "his", "their", "own", "above", "same", "latter", "whom", "owner",
  "lender", "consignor",
]

// The words that tell one party from another. There are none in "the collection of the above".
fn telling_words(name: [Token]) -> List<Token> {
  has_name = name.any(word => kind_of(word) == :own)
  var words = List<Token>()
  for at, word in name {
    is_telling = match kind_of(word) {
      :link | :holding => false
      :title => not has_name
      :letter => text_at(name, at + 1) != "."
      else => not words_that_name_nobody.has(bare(word))
    }

    if is_telling { words.push(word) }
  }

  words
}
