// Picks the words of a name that show whether two owners are the same, or of one family.
import ../tokens/tokens { Token }
import ../words/owner_words { kind_of }
import ./naming { is_anonymous }

pub fn bare(word: Token) -> Text { word.text.trim_suffix("'s") }

// A holder who has no surname, as "the Bank of England" hasn't, is known by all of their words.
pub fn known_by(holder: [Token]) -> List<Text> {
  if is_anonymous(holder) { return [] }
  if surname_of(holder) is some(surname) { return [surname] }
  holder.map(bare).filter(word => word != "the")
}

pub fn surname_of(name: [Token]) -> Text? { bare(try name.last_where(is_own_name)) }

// An owner's surname may also spell a common word, as in "Max Holland".
pub fn family_name_of(name: [Token]) -> Text? {
  last = try name.last()
  is_surname = last.is_capitalized
    and kind_of(last) is :place | :nationality | :title | :quality
    and name.get(name.size - 2).map(is_own_name) == true
  if is_surname { bare(last) } else { surname_of(name) }
}

// "Martin Weiss" hasn't the surname of "Hugo Martin".
pub fn has_surname(name: [Token], surname: Str) -> Bool {
  for at, word in name {
    if bare(word) == surname and name.get(at + 1).map(is_own_name) != true { return true }
  }

  false
}

fn is_own_name(word: Token) -> Bool {
  kind_of(word) == :own and word.text is not "jr" | "sr" | "esq" | "ii" | "iii" | "iv"
}
