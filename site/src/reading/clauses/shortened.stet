// Writes out common abbreviations, so that the rest of the reader meets only their words.
import ../names/naming { is_anonymous }
import ../periods/abbreviations { is_no_surname }
import ../periods/parentheses { has_only_own_parentheses }
import ../tokens/tokens { Token, is_capitalized_at, span_of, text_at }
import ../words/owner_words { kind_of }
import ../words/suffixes { long_degrees }

table word_for(short: Str) -> Str? {
  "anon" => "anonymous"
  "priv" => "private"
  "acq"  => "acquired"
  "prob" => "probably"
  "poss" => "possibly"
  else   => none
}

// Each word takes in its period, unless that also ends the entry.
pub fn written_out(tokens: [Token]) -> List<Token> {
  var written = List<Token>(), from = 0
  while from < tokens.size {
    var token = tokens[from], to = from + 1
    if abbreviation_at(tokens, from) is some((word, period)) {
      to = if ends_entry(word, token.is_capitalized, tokens, period + 1) {
        period
      } else {
        period + 1
      }

      token = Token { ..token, text: word, span: span_of(tokens[from..to]) }
    }

    written.push(token)
    from = to
  }

  written
}

// The word that's shortened here, and the position of its last period.
fn abbreviation_at(tokens: [Token], at: Int) -> (Text, Int)? {
  has_period = text_at(tokens, at + 1) == "."
  if has_period and word_for(tokens[at].text) is some(word) { return (Text(word), at + 1) }

  letters = tokens[at].text + text_at(tokens, at + 2)
  if has_period and text_at(tokens, at + 3) == "." and long_degrees.has(letters) {
    return (letters, at + 3)
  }

  degree = if has_period { at + 2 } else { at + 1 }
  is_doctor = tokens[at].text == "dr"
    and text_at(tokens, degree) is "med" | "jur" | "phil"
    and text_at(tokens, degree + 1) == "."
  if is_doctor { (Text("doctor"), degree + 1) } else { none }
}

fn ends_entry(word: Str, is_capitalized: Bool, tokens: [Token], next: Int) -> Bool {
  // The last period of "Ph.D." is left to be judged as that of "M.D." is.
  if long_degrees.has(word) { return true }
  if has_only_own_parentheses(tokens, next) { return false }
  match word {
    // As in "Priv. Bank Coutts".
    "private" if is_capitalized and tokens.get(next).map(kind_of) == :body => false
    "anonymous" | "private" => starts_another_owner(tokens, next)
    "doctor" => is_no_surname(tokens, next)
    else => false
  }
}

// "Anon. Max Adler" is two entries, while "Anon. Sale" and "Anon. Swiss Collector" are one.
fn starts_another_owner(tokens: [Token], next: Int) -> Bool {
  var from = next
  while text_at(tokens, from) is "(" | ")" { from += 1 }
  var to = from
  while is_capitalized_at(tokens, to) { to += 1 }
  words = tokens[from..to]

  noun = words.first_where(word => kind_of(word) is not :nationality | :place | :quality)
    else return false
  match kind_of(noun) {
    :holding | :generic => false
    :body | :group => not is_anonymous(words)
    else => true
  }
}
