// Finds each point in a clause where a name ends, since that's where life dates can stand.
import ../dates/dates { DatePhrase, is_dated }
import ../tokens/tokens { Token, text_at }
import ../words/owner_words { is_relative, kind_of }
import ../words/suffixes { is_honor, is_maiden, is_suffix }
import ../words/vocabulary { senses_in }
import ./names { Name, end_of_name, is_lead_in }
import ./naming { is_full_name, is_place }

// Both of a couple are the `owner`. The Roth of "Adler, purchased from Roth" is an `other`.
pub type Bearer = owner | other

// Each key is the position after a name, with all that belongs to it.
pub fn name_ends(tokens: [Token], dates: [DatePhrase], name: Name) -> Map<Int, Bearer> {
  var ends = Map<Int, Bearer>(), bearer: Bearer? = none
  if not ends_in_place(tokens[name.from..name.to]) {
    bearer = Bearer.owner
    ends[name.to] = :owner
  }

  // `outside` is the bearer at the last parenthesis that opened, who carries on after it.
  var from = name.to, outside: Bearer? = none, has_maiden_name = false
  for at in name.to..tokens.size {
    token = tokens[at]
    if token.kind != :aside and token.text is not "," | "(" | ")" | "and" | "&" { continue }
    if from < at {
      bearer = bearer_of(tokens[..at], dates, from, bearer)
      if bearer is some(found) { ends[at] = found }
    }

    if token.text == "(" {
      outside = bearer
      has_maiden_name = is_maiden(text_at(tokens, at + 1))
    } else if token.text == ")" {
      bearer = outside
      if bearer is some(found) and has_maiden_name and tokens[at - 1].kind == :word {
        ends[at + 1] = found
      }
    }

    from = at + 1
  }

  ends
}

// Whose name the words from here to the end are part of. `before` is that of the words before them.
fn bearer_of(tokens: [Token], dates: [DatePhrase], from: Int, before: Bearer?) -> Bearer? {
  words = tokens[from..]
  if ends_in_other_party(tokens, dates, from) { return Bearer.other }
  if not runs_to_end(tokens, dates, from) { return none }

  belongs = is_suffix(words)
    or is_relative(words[words.size - 1])
    or is_occupation(words)
    or (before is not none and is_honor(words))
    or (could_be_name(words) and introduces_name(tokens, from, before))
  if belongs { before else Bearer.owner } else { none }
}

// As in "banker" and "a Swiss textile manufacturer".
fn is_occupation(words: [Token]) -> Bool {
  last = words[words.size - 1]
  last.casing == :lower
    and kind_of(last) is :plain | :generic
    and not is_lead_in(words, 0)
    and senses_in(words).all(sense => sense == :privacy)
}

// As the "and" of a couple and "his wife," do. After a place, "and" usually leads to another.
fn introduces_name(tokens: [Token], at: Int, before: Bearer?) -> Bool {
  match text_at(tokens, at - 1) {
    "and" | "&" =>
      before is not none or (text_at(tokens, at - 2) == "," and is_full_name(tokens[at..]))
    "," => tokens.get(at - 2) is some(word) and is_relative(word) and not word.is_capitalized
    else => false
  }
}

// As in "sold to Roth" and "widow of Roth", but not "lent to the Kunsthaus" or "Isle of Wight".
fn ends_in_other_party(tokens: [Token], dates: [DatePhrase], from: Int) -> Bool {
  words = tokens[from..]
  link = words.find_where(word => word.text is "from" | "to" | "of") else return false
  is_introduced = words[0].text == "from"
    or words[..link].any(is_relative)
    or senses_in(words[..link]).any(sense => sense.is_transfer())
  is_introduced and runs_to_end(tokens, dates, from + link + 1) and could_be_name(words[link + 1..])
}

// Whether no date or verb comes between this position and the end.
fn runs_to_end(tokens: [Token], dates: [DatePhrase], from: Int) -> Bool {
  from < tokens.size
    and not is_dated(dates, from)
    and end_of_name(tokens, dates, from) == tokens.size
}

fn could_be_name(words: [Token]) -> Bool {
  last = words.last_where(word => word.kind == :word) else return false
  (last.is_capitalized or is_relative(last)) and not is_only_place(words)
}

// A name takes in its place in "Private collection, Zurich" and "his son, Basel".
fn ends_in_place(name: [Token]) -> Bool {
  name.find_where(token => token.text == ",") is some(comma) and is_only_place(name[comma + 1..])
}

fn is_only_place(words: [Token]) -> Bool {
  is_place(words) and text_at(words, 0) is not "florence" | "georgia" | "carolina" | "sydney"
}
