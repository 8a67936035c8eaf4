// The tools for overwriting a token, or inventing one. The reader rewords a paragraph as it goes,
// so that each stage meets fewer wordings than the one before. This is the order of that.
//
// For the whole paragraph, as it's split into clauses:
// 1. clauses.stet drops each bracket that has no partner.
// 2. qualifiers.stet takes the brackets off "(at least)" and "[possibly]".
// 3. shortened.stet writes out "acq." and the like.
// 4. agents.stet drops "by will" and the like, and then names.stet the "his" of "his bequest to".
//
// For each clause in turn, as it's sorted into drafts:
// 5. hindsight.stet puts commas for a loss that's looked back on.
// 6. return_words.stet puts commas for a return's padding. It adds "to owner" after a bare
//    "returned", or reads that word as "received".
// 7. holdings.stet puts commas for those of a custody's words that would pass for a transfer.
// 8. drafts.stet invents an owner called "unknown" for a custody that has none, and a comma before
//    the words that it hands from a custody to its owner.
// 9. purchases.stet reads the verb by which a holder gets the work as "acquired", and a giver's
//    "by" as "from". It puts commas for the holder's name.
//
// For each draft, as it's read into an owner:
// 10. life_dates.stet drops life dates.
// 11. agents.stet reads an agent's "by" as "through".
// 12. custodies.stet puts commas for the life dates of a holder or a lender.
//
// A stage that needs to look ahead does steps 10 and 11 on a copy. To look inside square brackets,
// it also uses a copy, in which departures.stet reads a full stop as a semicolon.
import ../../rules/entry { Span }
import ./tokens { Token }

// The token keeps its span and its casing, so it's still colored and quoted as it was written.
pub fn read_as(edit token: Token, text: Str) { token.text = text }

pub fn invented_word(text: Str, span: Span) -> Token {
  Token { kind: :word, text, span, is_capitalized: false, casing: :lower, inside: "" }
}

pub fn comma_at(span: Span) -> Token {
  Token { kind: :mark, text: ",", span, is_capitalized: false, casing: :capitals, inside: "" }
}

// Puts a comma for the token at each of these positions, so that no other token moves.
pub fn blanked(tokens: [Token], positions: [Int]) -> List<Token> {
  var words: List<Token> = tokens
  for at in positions { words[at] = comma_at(tokens[at].span) }
  words
}
