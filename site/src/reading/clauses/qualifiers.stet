// Takes the brackets off words that only qualify a date or an owner, as in "until (at least) 1950"
// and "[possibly] Roth". Passing those over would make the paragraph say more than it does.
import ../dates/cues { loosens_date }
import ../dates/dates { is_trailing_cue }
import ../tokens/tokens { Token, parenthesis_at, phrase_of, span_of, tokenize }
import ../words/vocabulary { is_doubt_at }

// Each word that's freed has the span of the whole bracket.
pub fn with_qualifiers_freed(tokens: [Token]) -> List<Token> {
  var freed = List<Token>(), at = 0
  while at < tokens.size {
    (words, to) = qualifier_at(tokens, at) else (List.filled(1, tokens[at]), at + 1)
    span = span_of(tokens[at..to])
    for word in words { freed.push(Token { ..word, span }) }
    at = to
  }

  freed
}

// The words in the brackets or parentheses here, and the position after those.
fn qualifier_at(tokens: [Token], at: Int) -> (List<Token>, Int)? {
  if tokens[at].kind == :aside {
    text = tokens[at].text
    words = tokenize(text[1..text.size - 1])
    is_hedge = words.size == 1 and is_doubt_at(words, 0)
    return if is_hedge or qualifies_date(words) { (words, at + 1) } else { none }
  }

  inside = try parenthesis_at(tokens, at)
  if qualifies_date(inside) { (inside, at + inside.size + 2) } else { none }
}

fn qualifies_date(words: [Token]) -> Bool {
  phrase = phrase_of(words)
  loosens_date(phrase) or is_trailing_cue(phrase) or phrase is "by" | "c ." | "ca" | "ca ."
}
