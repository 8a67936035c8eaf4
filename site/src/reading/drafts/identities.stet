// Tells an owner who's named a second time from another with a like name. It asks more than
// same_party.stet does of a lender, since a mistake here would hide a change of hands.
import ../dates/dates { is_dated }
import ../names/naming { is_anonymous, is_place }
import ../names/surnames { bare, surname_of }
import ../parts/parts { Parts }
import ../parts/ties { is_only_tie }
import ../tokens/tokens { Token }
import ../words/owner_words { is_artist_or_sitter, is_kin, kind_of }
import ../words/suffixes { company_forms, is_suffix }
import ../words/vocabulary { is_possessive, is_verb_at }

pub type Identity {
  // The given names or initials, and then the surname.
  names: List<Text> = [],
  titles: List<Text> = [],
  // These make someone else of the same names, as "Mrs.", "Jr.", "heirs" and "Galerie" do.
  marks: Set<Text> = Set(),
  // Such as the "son" of "his son, Karl Roth" and "Karl Roth, his son".
  ties: Set<Text> = Set(),
  // The surname is someone else's, or only one partner's, as in "heirs of Roth" and "Adler & Roth".
  is_shared: Bool = false,
}

// It's none for an owner who has no name to repeat, such as "private collection" or "his son".
pub fn identity_of(parts: Parts) -> Identity? {
  whole = parts.name_words()
  if is_anonymous(whole) or is_only_tie(parts) { return none }
  from = start_of_own_name(whole)
  name = without_town(whole[from..])
  var identity = Identity {}
  for at, word in name { identity.add(word, is_last: at == name.size - 1) }
  if identity.names.is_empty() and not name.any(is_artist_or_sitter) { return none }

  after = words_after_name(parts)
  for at, word in after {
    is_ordinal = word.kind == :number and is_suffix(after[at..min(at + 2, after.size)])
    if is_ordinal or is_company_form(word) or generation_of(word.text) is not none {
      identity.add(word, is_last: false)
    }
  }

  identity.ties = Set.of((whole[..from] + after).filter(is_kin).map(bare))
  identity.is_shared = name.any(is_kin) or (identity.marks.has("&") and not name.any(is_firm_word))
  identity
}

// Whether `later`, which comes after this one in the paragraph, is the same owner.
pub fn Identity.is_repeated_by(self, later: Identity) -> Bool {
  is_bare_surname = later.names.size == 1 and later.titles.is_empty() and later.marks.is_empty()
  is_titled_alike =
    @titles.is_empty() or later.titles.is_empty() or @titles.any(title => later.titles.has(title))
  for at in 0..min(@names.size, later.names.size) - 1 {
    if not could_be_one_name(@names[at], later.names[at]) { return false }
  }

  @names.last() == later.names.last()
    and (@marks == later.marks or (is_bare_surname and not @is_shared))
    and is_titled_alike
    and later.ties.all(tie => @ties.has(tie))
}

// After "Roth" and then "Hugo Roth", Karl Roth is someone else.
pub fn Identity.learn_from(edit self, later: Identity) {
  if later.names.sum(name => name.size) > @names.sum(name => name.size) { @names = later.names }
}

fn could_be_one_name(one: Str, other: Str) -> Bool {
  one == other or one == other.first_chars(1) or other == one.first_chars(1)
}

fn Identity.add(edit self, word: Token, is_last: Bool) {
  (text, kind) = (bare(word), kind_of(word))
  if generation_of(text) is some(generation) {
    @marks.add(generation)
  } else if text is "&" | "and" | "und" | "et" {
    @marks.add("&")
  } else if kind == :title and not is_last {
    if womens_titles.has(text) { @marks.add(text) } else { @titles.push(text) }
  } else if word.kind == :number or is_kin(word) or kind == :person or is_firm_word(word) {
    @marks.add(text)
  } else if kind is not :link | :holding and not is_padding(word) {
    @names.push(text)
  }
}

table generation_of(word: Str) -> Text? {
  "jr" or "jun" or "jnr" or "junior" or "younger" or "fils" => "jr"
  "sr" or "sen" or "snr" or "senior" or "elder" or "père" => "sr"
  "ii" or "iii" or "iv" => Text(word)
  else                  => none
}

// A wife may go by her husband's names.
const womens_titles: List<Text> = [
  "mrs", "ms", "miss", "mme", "madame", "mlle", "frau", "lady", "baroness", "baronne", "countess",
  "comtesse", "duchess", "princess", "queen", "empress",
]

// As in "Roth Esq.", "Hugo Roth again" and "back with Roth".
fn is_padding(word: Token) -> Bool {
  word.text == "esq" or (word.text is "again" | "back" and word.casing == :lower)
}

fn is_firm_word(word: Token) -> Bool { kind_of(word) == :body or is_company_form(word) }

fn is_company_form(word: Token) -> Bool {
  word.text is "cie" | "inc" | "ltd" or company_forms.has(word.text)
}

// Goes past a tie or a place, as in "his son Karl Roth" and "Paris, Galerie Morel".
fn start_of_own_name(name: [Token]) -> Int {
  if name.find_where(word => word.text == ",") is some(comma) { return comma + 1 }
  if not is_possessive(name[0].text) { return 0 }
  1 + (name[1..].find_where(word => word.is_capitalized) else name.size - 1)
}

// As in "Hugo Roth of Berlin", but not "Duke of Bedford" or "National Bank of Belgium".
fn without_town(name: [Token]) -> [Token] {
  of = name.find_last_where(word => word.text == "of") else return name
  is_person = surname_of(name[..of]) is not none and not name.any(is_firm_word)
  if is_person and is_place(name[of + 1..]) { name[..of] } else { name }
}

// The words that may still say who the owner is, before any about the work.
fn words_after_name(parts: Parts) -> List<Token> {
  (tokens, from) = (parts.tokens, parts.name.to)
  for at in from..tokens.size {
    is_about_work = is_dated(parts.dates, at)
      or is_verb_at(tokens, at)
      or tokens[at].text is "to" | "from" | "by" | "until" | "who"
    if is_about_work { return tokens[from..at] }
  }

  tokens[from..]
}
