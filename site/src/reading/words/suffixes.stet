// The words that belong to a name though they follow a comma, such as "Jr." and "née Weiss".
import ../tokens/tokens { Token }
import ./owner_words { kind_of }
import ./places { places, state_codes }

pub fn is_maiden(word: Str) -> Bool { word is "née" | "ne\u{301}e" | "nee" | "né" | "born" }

const suffixes: List<Text> = [
  "jr", "jnr", "junior", "sr", "snr", "senior", "elder", "younger", "père", "fils", "esq",
  "esquire", "bt", "bart", "baronet", "kt", "knight",
]

// These add to the titles that can stand before a name.
const ranks: List<Text> = [
  "viscountess", "marchioness", "marquise", "marchese", "marchesa", "duchesse", "duca", "duque",
  "conte", "contessa", "conde", "vicomte", "vicomtesse", "barone", "principe", "princesse",
  "freiherr", "freifrau", "gräfin", "fürst", "fürstin", "herzog", "ritter", "archduke",
  "archduchess", "elector", "margrave", "landgrave", "bishop", "archbishop",
]

const before_ranks: List<Text> = [
  "the", "later", "afterwards", "dowager", "grand", "first", "second", "third", "fourth", "fifth",
  "sixth", "seventh", "eighth", "ninth", "tenth",
]

const streets: List<Text> = ["street", "square", "road", "avenue", "island", "county", "district"]

// As in "Jr.", "4th Bt.", "2nd Duke of Westminster" and "née Weiss", but not "Duke Street".
pub fn is_suffix(words: [Token]) -> Bool {
  first = words.first_where(word => word.kind != :number and not before_ranks.has(word.text))
    else return false
  is_ordinal = words[0].kind == :number and words[0].casing == :lower
  is_title = ranks.has(first.text)
    or (kind_of(first) == :title and not first.text.ends_with("'s"))
    or (is_ordinal and first.is_capitalized and first.text is not "st" | "ave")
  is_maiden(first.text)
    or suffixes.has(first.text)
    or (is_title and not words.any(word => streets.has(word.text)))
}

// These have more than one letter between their periods.
pub const long_degrees: List<Text> = [
  "phd", "lld", "llb", "llm", "dphil", "mphil", "dlitt", "littd", "dsc", "scd", "bsc", "msc",
]

// As in "M.D.", "C.B.E.", "FRS" and "III", but not "N.Y.", "USA" or "LLC".
pub fn is_honor(words: [Token]) -> Bool {
  parts = words.filter(word => word.text != ".")
  is_short = parts.all(
    word => long_degrees.has(word.text) or (word.casing == :capitals and word.text.size <= 4)
  )

  if not is_short { return false }
  letters = parts.map(word => word.text).join("")
  is_place = [state_codes, places].any(list => list.words().list().has(letters))
  letters is "md" | "ma" | "kg" or not (is_place or company_forms.has(letters) or letters == "ag")
}

// As in "Fischer S.A.", where any other letters would be middle initials.
pub const company_forms: List<Text> = [
  "sa", "nv", "bv", "kg", "spa", "srl", "sarl", "gmbh", "llc", "plc",
]
