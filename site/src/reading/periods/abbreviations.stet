// Tells a period that marks a gap from one that only ends an abbreviation.
import ../tokens/tokens { Token, has_phrase_at, is_capitalized_at, text_at }
import ../words/suffixes { long_degrees }
import ../words/vocabulary { sense_at }
import ./letters { follows_closing_letters, is_within_run }
import ./parentheses { after_own_parentheses, has_dealer_at, has_only_own_parentheses }

// A period is `both` when it ends an abbreviation and a new entry seems to follow, as in
// "Knoedler & Co. Max Adler".
pub type Period = abbreviation | full_stop | both

// These come before a name or a number, so they never end an entry.
const leading: List<Text> = [
  "mr", "mrs", "ms", "messrs", "mme", "mlle", "mm", "dr", "prof", "rev", "hon", "rt", "gen", "col",
  "capt", "lt", "maj", "sen", "gov", "st", "ste", "mt", "ft", "wm", "thos", "chas", "geo", "th",
  "no", "nos", "nr", "inv", "cat", "acc", "vol", "pp", "fig", "pl", "ca", "approx", "fl", "cf",
  "jan", "feb", "mar", "apr", "jun", "jul", "aug", "sep", "sept", "oct", "nov", "dec",
]

// These come after a name, and so may be the last word of an entry.
const trailing: List<Text> = [
  "co", "cie", "inc", "ltd", "corp", "bros", "jr", "jnr", "sr", "snr", "kt", "esq", "bt", "bart",
  "coll", "etc", "ave", "mass", "conn", "calif", "penn", "mich", "ill", "fla", "pa", "va", "md",
]

// These are places even where someone's initials could stand.
const trailing_letters: List<Text> = [
  ", d . c", ", n . y", ", n . j", ", r . i", ", u . k", "u . s . a", ", n . y . c",
  "washington d . c",
]

// The tokens begin where the entry does.
pub fn period_at(tokens: [Token], at: Int) -> Period {
  word = tokens.get(at - 1) else return :full_stop
  if word.kind != :word { return :full_stop }
  if text_at(tokens, at + 1) is "," | ";" | ":" or is_within_run(tokens, at) {
    return :abbreviation
  }

  could_end = text_at(tokens, at + 1) == "(" or starts_entry(tokens, at + 1)
  goes_on = has_only_own_parentheses(tokens, at + 1)
  if could_end and follows_closing_letters(tokens, at) {
    return if goes_on { :abbreviation } else { :both }
  }

  next = after_own_parentheses(tokens, at + 1)
  if trailing.has(word.text) or trailing_letters.any(letters => ends_at(tokens, at, letters)) {
    ends = not goes_on and (starts_entry(tokens, next) or has_dealer_at(tokens, next))
    return if ends { :both } else { :abbreviation }
  }

  if word.text.char_count() == 1 {
    ends = not goes_on and word.is_capitalized and is_no_surname(tokens, next)
    return if ends { :both } else { :abbreviation }
  }

  if leading.has(word.text) or long_degrees.has(word.text) { :abbreviation } else { :full_stop }
}

pub fn could_end_entry(tokens: [Token], at: Int) -> Bool {
  tokens[at].text == ";" or (tokens[at].text == "." and period_at(tokens, at) != :abbreviation)
}

// An initial leads to a name, so the period of "Charles I. Sold 1650" has to end an entry.
pub fn is_no_surname(tokens: [Token], at: Int) -> Bool {
  opens_entry = text_at(tokens, at) is "(" | "by" | "with" or sense_at(tokens, at) is not none
  (opens_entry and starts_entry(tokens, at)) or has_dealer_at(tokens, at)
}

fn ends_at(tokens: [Token], at: Int, phrase: Str) -> Bool {
  has_phrase_at(tokens, at - phrase.count(" ") - 1, phrase)
}

fn starts_entry(tokens: [Token], at: Int) -> Bool {
  first = if text_at(tokens, at) == "(" { at + 1 } else { at }
  is_capitalized_at(tokens, first) and not trailing.has(text_at(tokens, first))
}
