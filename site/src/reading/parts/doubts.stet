// Decides whether an entry casts doubt on its owner, or a custody on its holder.
import ../dates/dates { is_dated }
import ../names/naming { is_anonymous, is_full_name }
import ../tokens/tokens { text_at }
import ../words/suffixes { is_suffix }
import ../words/vocabulary { is_doubt_at, sense_at }
import ./parts { Parts }

pub fn has_doubt(parts: Parts) -> Bool {
  for at in 0..parts.tokens.size {
    if doubts_owner(parts, at) { return true }
  }

  false
}

// A hedge or a question mark is about the owner, unless it plainly belongs to a date.
fn doubts_owner(parts: Parts, at: Int) -> Bool {
  tokens = parts.tokens
  if tokens[at].text == "or" { return offers_other_owner(parts, at) }
  if tokens[at].text == "?" {
    stands_for_year = text_at(tokens, at - 1) == "-" or text_at(tokens, at + 1) == "-"
    return not stands_for_year and not is_dated(parts.dates, at)
  }

  // As in "Roth (unconfirmed)", but not "from an unconfirmed source".
  if sense_at(tokens, at) is some(:caveat | :ignorance) {
    return at >= parts.name.to
      and text_at(tokens, at - 1) is "," | "("
      and text_at(tokens, at + 1) is "," | ")" | ""
  }

  if not is_doubt_at(tokens, at) { return false }
  at < parts.name.to
    or text_at(tokens, at + 1) is "," | ")"
    or (parts.dates.last()?.from else 0) <= at
}

// As the "or" of "Adler or Weiss" and "Adler (or Weiss)" does, but not that of "his son, Basel or
// Zurich".
fn offers_other_owner(parts: Parts, at: Int) -> Bool {
  (tokens, name) = (parts.tokens, parts.name)
  if at <= name.from or is_dated(parts.dates, at + 1) { return false }
  if at >= name.to {
    return tokens[at].casing == :lower
      and tokens[name.to..at].all(token => token.kind is :mark | :aside or is_suffix([token]))
  }

  comma = tokens[name.from..at].find_where(token => token.text == ",") else return true
  not is_anonymous(tokens[name.from..name.to])
    and is_full_name(tokens[name.from + comma + 1..name.to])
}
