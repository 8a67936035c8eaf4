// Splits a paragraph at its semicolons and periods, into a clause for each owner.
import ../../rules/entry { Link, Span }
import ../names/names { without_givers_pronoun }
import ../parts/agents { without_manners }
import ../parts/life_dates { split_life_dates }
import ../periods/abbreviations { could_end_entry, period_at }
import ../periods/parentheses { after_own_parentheses }
import ../remark { Remark }
import ../tokens/tokens { Token, is_capitalized_at, parenthesis_at, span_of, text_at }
import ../words/owner_words { kind_of }
import ./qualifiers { with_qualifiers_freed }
import ./shortened { written_out }

// The words from the byte `sequel_from` on came after a custody, so the owner's name isn't among
// them. The words of `hindsight` say that the owner got the work after a loss.
pub data Clause {
  tokens: List<Token>,
  link: Link,
  sequel_from: Size? = none,
  hindsight: Span? = none,
}

pub fn split_clauses(all_tokens: [Token], edit remarks: List<Remark>) -> List<Clause> {
  tokens = written_out(with_qualifiers_freed(without_unmatched(all_tokens, edit remarks)))
  var clauses = List<Clause>(), start = 0, depth = 0
  for at, token in tokens {
    if token.text == "(" { depth += 1 }
    if token.text == ")" { depth -= 1 }
    if depth > 0 or at < start { continue }
    (link, last) = ending_at(tokens[start..], at - start, edit remarks) else continue
    end = start + last
    add_clause(
      edit clauses,
      tokens[start..if tokens[end].text == ")" { end + 1 } else { end }],
      link,
    )
    start = end + 1
  }

  add_clause(edit clauses, tokens[start..], :last)
  if edit clauses.last() is some(clause) { clause.link = :last }
  clauses
}

// If this token ends the entry that the tokens begin with, gives the link that it makes, and the
// position of the mark that the next entry comes after.
fn ending_at(tokens: [Token], at: Int, edit remarks: List<Remark>) -> (Link, Int)? {
  mark = tokens[at].span
  match tokens[at].text {
    ";" => (Link.direct(mark), at)
    "." => match period_at(tokens, at) {
      :abbreviation => none
      :full_stop => (Link.gap(mark), at)
      :both if precedes_life_dates(tokens, at) => none
      :both => {
        remarks.push(Remark { concern: :guessed_gap, words: span_of(tokens[at - 1..at + 1]) })

        // In "D.C. (by 1938) (Knoedler)", the first parenthesis is still this owner's.
        (Link.gap(mark), after_own_parentheses(tokens, at + 1) - 1)
      }
    }
    ")" if closes_sentence(tokens, at) => (Link.gap(tokens[at - 1].span), at)
    else => none
  }
}

// As the period of "Adler, Jr. (American, 1902–1980), by 1936" does. A parenthesis that could name
// a dealer still begins an entry. Only an entry's first is tried, since each try reads all of it.
fn precedes_life_dates(tokens: [Token], period: Int) -> Bool {
  inside = parenthesis_at(tokens, period + 1) else return false
  after = period + inside.size + 3
  could_be_dealer = text_at(tokens, after) == "("
    or inside.any(word => kind_of(word) == :own or word.text is "dealer" | "dealers")
  if could_be_dealer or tokens[..period].any(token => token.text == "(") { return false }

  var end = after
  while end < tokens.size and not could_end_entry(tokens, end) { end += 1 }
  parenthesis = span_of(tokens[period + 1..after])
  split_life_dates(tokens[..end]).1.any(life => parenthesis.covers(life.words))
}

// The period may be inside a dealer's parenthesis, as in "(Roth, Paris, 1931.) Max Adler". So
// may an ellipsis, as in "(…)".
fn closes_sentence(tokens: [Token], at: Int) -> Bool {
  is_ellipsis = text_at(tokens, at - 2) is "(" | "."
  text_at(tokens, at - 1) == "."
    and (is_ellipsis or is_capitalized_at(tokens, at + 1) or text_at(tokens, at + 1) == "(")
}

// Marks with nothing between them make one link, which is a gap if any of them is a period. But the
// dash of "Roth; —; Adler" stands for an owner.
fn add_clause(edit clauses: List<Clause>, tokens: [Token], link: Link) {
  is_blank_owner = clauses.last()?.link is some(:direct(_))
    and link is :direct(_)
    and tokens.any(token => token.text is not "(" | ")" | "," | "." | ";")
  if is_blank_owner or tokens.any(token => token.kind != :mark or token.text == "?") {
    clauses.push(Clause { tokens: without_givers_pronoun(without_manners(tokens)), link })
  } else if edit clauses.last() is some(previous) and previous.link is :direct(_) {
    if tokens.first_where(token => token.text == ".") is some(period) {
      previous.link = :gap(period.span)
    }

    if link is :gap(_) { previous.link = link }
  }
}

// An unclosed parenthesis would otherwise swallow every owner after it.
fn without_unmatched(tokens: [Token], edit remarks: List<Remark>) -> List<Token> {
  var open = List<Int>(), unmatched = Set<Int>()
  for at, token in tokens {
    match token.text {
      "(" => open.push(at)
      ")" => if open.pop() is none { unmatched.add(at) }
      "[" | "]" => unmatched.add(at)
      else => {}
    }
  }

  for at in open { unmatched.add(at) }
  var kept = List<Token>()
  for at, token in tokens {
    if unmatched.has(at) {
      remarks.push(Remark { concern: :unmatched, words: token.span })
    } else {
      kept.push(token)
    }
  }

  kept
}
