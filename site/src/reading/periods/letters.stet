// Tells letters that close an entry, as in "Santa Fe, N.M.", from initials that lead into a name.
// The tokens begin where the entry does, and `at` is the position of a period.
import ../dates/dates { is_dated, locate_dates }
import ../names/names { is_lead_in }
import ../tokens/tokens { Token, is_capitalized_at, text_at }
import ../words/owner_words { kind_of }
import ../words/places { state_codes }
import ../words/suffixes { company_forms, long_degrees }
import ../words/vocabulary { is_possessive, sense_at }

// No abbreviation has more letters, and looking further back would make a long entry slow to read.
const longest_run = 8

pub fn follows_closing_letters(tokens: [Token], at: Int) -> Bool {
  if is_state_code(tokens, at - 1) or long_degrees.has(tokens[at - 1].text) { return true }
  from = start_of_run(tokens, at) else return false
  letters = tokens[from..at].filter(token => token.kind == :word).map(token => token.text).join("")
  if letters == "nd" and not tokens[at - 1].is_capitalized { return from > 0 }

  name_from = start_of_name(tokens, from)
  if follows_owner(tokens, name_from) { return true }
  match tokens[name_from..from].filter(token => token.kind == :word) {
    [] => text_at(tokens, at + 1) == "(" and from > 0 and not is_title_at(tokens, from - 1)
    [word] => text_at(tokens, at + 1) == "(" or is_company(word, letters, tokens[at + 1..])
    else => true
  }
}

// The "CO" of "ROTH & CO." and the "MS" of "SOLD TO MS. ROTH" aren't states.
fn is_state_code(tokens: [Token], at: Int) -> Bool {
  tokens[at].casing == :capitals
    and state_codes.words().list().has(tokens[at].text)
    and text_at(tokens, at - 1) is not "" | "&" | "and" | "by" | "to" | "from"
}

// The run goes on after the "U.S." of "U.S.A" and "U. S. A.", but not in "N.M. J. Roth".
pub fn is_within_run(tokens: [Token], at: Int) -> Bool {
  if not is_run_at(tokens, at) or not is_letter(tokens, at + 1) { return false }
  not has_space_before(tokens, at + 1)
    or (has_space_before(tokens, at - 1) and is_dotted_letter(tokens, at + 1))
}

fn is_run_at(tokens: [Token], at: Int) -> Bool {
  is_dotted_letter(tokens, at - 1) and is_dotted_letter(tokens, at - 3)
}

fn start_of_run(tokens: [Token], at: Int) -> Int? {
  if not is_run_at(tokens, at) { return none }
  var from = at - 3
  while is_dotted_letter(tokens, from - 2) and at - from < 2 * longest_run { from -= 2 }
  from
}

fn is_letter(tokens: [Token], at: Int) -> Bool {
  tokens.get(at) is some(token) and kind_of(token) == :letter
}

fn is_dotted_letter(tokens: [Token], at: Int) -> Bool {
  is_letter(tokens, at) and text_at(tokens, at + 1) == "."
}

fn has_space_before(tokens: [Token], at: Int) -> Bool {
  tokens[at - 1].span.to < tokens[at].span.from
}

// The title may have a period after it.
fn is_title_at(tokens: [Token], at: Int) -> Bool {
  tokens.get(if text_at(tokens, at) == "." { at - 1 } else { at }) is some(word)
    and kind_of(word) == :title
}

// Goes back over the name or the place that comes straight before this position, without its title.
fn start_of_name(tokens: [Token], to: Int) -> Int {
  var from = to
  while tokens.get(from - 1) is some(token) {
    stops =
      is_lead_in(tokens, from - 1) or kind_of(token) is :title | :person | :generic | :plain | :link
    if stops and token.text != "." { break }
    from -= 1
  }

  from
}

// Whether the words from here on can't be a name, since they come after the entry's owner.
fn follows_owner(tokens: [Token], at: Int) -> Bool {
  before = tokens.get(at - 1) else return false
  is_apart = before.text is "," | ")" | "in" or before.kind is :number | :aside
  is_apart and not announces_name(tokens[..at]) and mentions_anyone(tokens[..at])
}

// As "her son," and "sale," do.
fn announces_name(words: [Token]) -> Bool {
  if text_at(words, words.size - 1) != "," { return false }
  if sense_at(words, words.size - 2) == :auction { return true }
  for word in reverse words[..words.size - 1] {
    if is_possessive(word.text) { return true }
    if word.is_capitalized or word.text == "," { return false }
    if kind_of(word) == :person { return true }
  }

  false
}

fn mentions_anyone(words: [Token]) -> Bool {
  dates = locate_dates(words)
  for at in 0..words.size {
    if not is_dated(dates, at) and not is_lead_in(words, at) { return true }
  }

  false
}

// "A.G." is as likely to be someone's initials, so it takes a whole name after it to settle that.
fn is_company(word: Token, letters: Str, following: [Token]) -> Bool {
  is_name = kind_of(word) is not :body | :holding or word.text == "co"
  is_name and (company_forms.has(letters) or (letters == "ag" and is_capitalized_at(following, 1)))
}
