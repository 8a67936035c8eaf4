// Takes life dates out of a clause, so that nothing that's read from it can depend on them.
import ../../rules/entry { Span }
import ../dates/dates { DatePhrase, locate_dates }
import ../names/name_ends { Bearer, name_ends }
import ../names/names { Name, find_name }
import ../tokens/tokens {
  Token, is_capitalized_at, parenthesis_at, phrase_of, span_of, text_at, tokenize,
}
import ../words/suffixes { is_maiden }
import ../words/vocabulary { senses_in }
import ./shared_ranges { SharedRange, shared_range_at, years_of_getting }

pub data Life { words: Span, bearer: Bearer }

// Returns the tokens that are left, and the life dates in their order.
pub fn split_life_dates(tokens: [Token]) -> (List<Token>, List<Life>) {
  if not tokens.any(token => token.text == "(" or token.kind == :aside) { return (tokens, []) }

  dates = locate_dates(tokens)
  name = find_name(tokens, dates) else Name { from: tokens.size, to: tokens.size }
  ends = name_ends(tokens, dates, name)
  var shared = Map<Int, SharedRange>()
  for at, bearer in ends {
    if bearer == :owner
        and shared_range_at(tokens, at) is some(range)
        and life_dates_at(tokens, at, true) is none {
      shared[range.from] = range
    }
  }

  // An owner can't have got the work in a range's first year and again later in it.
  if not shared.is_empty() {
    years = Set.of(years_of_getting(split_at_lives(tokens, name, ends, shared).0))
    shared.retain((_, range) => years.any(year => range.surrounds(year)))
  }

  split_at_lives(tokens, name, ends, shared)
}

// Takes out the plain life dates, and these shared ranges.
fn split_at_lives(
  tokens: [Token],
  name: Name,
  ends: Map<Int, Bearer>,
  shared: Map<Int, SharedRange>,
) -> (List<Token>, List<Life>) {
  var kept = List<Token>(), lives = List<Life>(), at = 0
  while at < tokens.size {
    // The words before the owner's name can name someone too, as in "purchased from Adler".
    bearer = if 0 < at < name.from { some(Bearer.other) } else { ends.get(at) }
    if bearer is some(found) and life_dates_at(tokens, at, at >= name.to) is some((words, to)) {
      lives.push(Life { words, bearer: found })
      at = to
    } else if shared.get(at) is some(range) {
      lives.push(Life { words: range.words, bearer: :owner })
      at = range.to
    } else {
      kept.push(tokens[at])
      at += 1
    }
  }

  (kept, lives)
}

// The words of the life dates in the parentheses or brackets here, and the position after those.
pub fn life_dates_at(tokens: [Token], at: Int, follows_owner: Bool) -> (Span, Int)? {
  if tokens[at].kind == :aside {
    text = tokens[at].text
    is_life = are_life_dates(tokenize(text[1..text.size - 1]))
    return if is_life { (tokens[at].span, at + 1) } else { none }
  }

  inside = try parenthesis_at(tokens, at)
  is_life = are_life_dates(inside) or (follows_owner and has_place_at_each_end(inside))
  if is_life { (span_of(inside), at + inside.size + 2) } else { none }
}

fn are_life_dates(words: [Token]) -> Bool {
  dates = locate_dates(words)
  if dates.is_empty() or senses_in(words).any(sense => sense.is_verb()) { return false }
  is_lifespan(words, dates) or are_birth_and_death(words, dates)
}

// A plain range, which may be open at one end, and may have a maiden name beside it.
fn is_lifespan(words: [Token], dates: [DatePhrase]) -> Bool {
  opening = phrase_of(words[..dates[0].from])
  if opening is not "" | "?" and not is_maiden(words[0].text) { return false }

  closing = words[dates[dates.size - 1].to..]
  is_closed = closing.is_empty() or is_maiden(text_at(closing, 1))
  is_open =
    text_at(closing, 0) == "-" and closing.size <= 2 and closing.all(word => word.kind != :word)
  match dates {
    [death] if words[death.from].text == "-" =>
      opening != "" and is_closed and could_end_life(death)
    [birth] => is_open and not birth.is_directed()
    [birth, death] =>
      is_closed and not birth.is_directed() and death.ends_range and could_end_life(death)
    else => false
  }
}

// As in "Berlin 1902–1980 New York" and "Berlin, 1902 – New York, 1980". Before the owner's name,
// those could be a dealer's words.
fn has_place_at_each_end(words: [Token]) -> Bool {
  [birth, death] = locate_dates(words) else return false
  if birth.is_directed() or not is_place_name(words[..birth.from]) { return false }
  if death.ends_range { return is_place_name(words[death.to..]) }
  text_at(words, birth.to) == "-"
    and is_place_name(words[birth.to + 1..death.from])
    and death.to == words.size
}

fn is_place_name(words: [Token]) -> Bool {
  is_capitalized_at(words, 0) and senses_in(words).is_empty()
}

// "(1929–d. 1956)" is an ownership that ended with a death.
fn could_end_life(date: DatePhrase) -> Bool { not date.has(:life) and not date.has(:at_least) }

// As in "d. after 1942" and "born Berlin, 1902, died 1980", but not "d. 1942, until 1950".
fn are_birth_and_death(words: [Token], dates: [DatePhrase]) -> Bool {
  var from = 0
  for date in dates {
    says_so = (date.has(:life) and is_life_word(text_at(words, date.from)))
      or (not date.is_directed()
        and words[from..date.from].any(word => word.casing == :lower and is_life_word(word.text)))
    if not says_so and not date.ends_range { return false }
    from = date.to
  }

  words[from..].all(word => word.kind == :mark or is_life_word(word.text))
}

fn is_life_word(word: Str) -> Bool { word is "b" | "d" | "born" | "died" | "fl" | "*" | "†" }
