// A semicolon or a period inside parentheses ends no entry, so an owner who follows one is lost.
import ../../rules/entry { Span }
import ../periods/abbreviations { could_end_entry }
import ../periods/parentheses { is_about_owner }
import ../tokens/tokens { Token, text_at }
import ./clauses { Clause }

pub data InnerMark { words: Span, may_hide_owner: Bool }

// The marks that would have ended the entry, had they been outside its parentheses.
pub fn inner_marks(clause: Clause) -> List<InnerMark> {
  tokens = clause.tokens
  var positions = List<Int>(), depth = 0, start = 0
  for at, token in tokens {
    if token.text == "(" { depth += 1 }
    if token.text == ")" { depth -= 1 }
    if depth == 0 {
      start = at + 1
    } else if could_end_entry(tokens[start..], at - start) and clause.link.mark() != token.span {
      positions.push(at)
      start = at + 1
    }
  }

  List.filled_by(positions.size, index => {
    (at, next) = (positions[index], positions.get(index + 1) else tokens.size)
    InnerMark { words: tokens[at].span, may_hide_owner: may_bring_owner(tokens[at + 1..next]) }
  })
}

// In "(Roth, 1920.) sold to Adler", what follows the mark is outside the parenthesis.
fn may_bring_owner(following: [Token]) -> Bool {
  words = if text_at(following, 0) == ")" and text_at(following, 1) != "," {
    following[1..]
  } else {
    following
  }

  part = words[..words.find_where(word => word.text == ")") else words.size]
  if part.any(word => word.text == "to") { return true }
  part.any(word => word.kind is :word | :number) and not is_about_owner(part)
}
