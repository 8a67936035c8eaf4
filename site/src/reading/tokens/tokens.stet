// Cuts a paragraph into words, numbers and marks.
import unicode
import ../../rules/entry { Span }
import ./typesetting { as_typed }

// An aside is anything in square brackets, such as life dates.
pub type Kind = word | number | mark | aside

// "d'Orsay" is `mixed`. A word in a script that has no lower case counts as `capitals`.
pub type Casing = lower | mixed | capitals

// A token may not be a word of the paragraph, since later stages overwrite some and invent others,
// as rewording.stet lists. So `text` is how it's read, and only `span` leads to what was written.
// Several tokens may share a span, and an invented one's may be empty.
//
// `text` is in lower case, and has one spelling for each kind of dash and apostrophe. `inside` is
// what an aside has between its brackets, as it's written.
pub data Token {
  kind: Kind,
  text: Text,
  span: Span,
  is_capitalized: Bool,
  casing: Casing,
  inside: Text,
}

// The words of an aside, each with the span of the whole bracket. Other tokens have none.
pub fn Token.words_inside(self) -> List<Token> {
  if @kind != :aside { return [] }
  tokenize(@inside).map(word => Token { ..word, span: @span })
}

// The tokens, with each aside's words in parentheses in its place.
pub fn with_asides_opened(tokens: [Token]) -> List<Token> {
  var opened = List<Token>()
  for token in tokens {
    if token.kind != :aside {
      opened.push(token)
      continue
    }

    opened.push(Token { ..token, kind: :mark, text: "(", inside: "" })
    opened.append(token.words_inside())
    opened.push(Token { ..token, kind: :mark, text: ")", inside: "" })
  }

  opened
}

// The text of the token at a position, or "" past either end, which makes it easy to look around.
pub fn text_at(tokens: [Token], at: Int) -> Text { tokens.get(at)?.text else "" }

pub spec fn has_by_in(tokens: [Token], from: Int, to: Int) -> Bool {
  any at in 0..tokens.size { from <= at < to and tokens[at].text == "by" }
}

pub fn is_capitalized_at(tokens: [Token], at: Int) -> Bool {
  tokens.get(at)?.is_capitalized else false
}

// Whether the tokens from this position spell out the phrase, whose words are separated by spaces.
pub fn has_phrase_at(tokens: [Token], at: Int, phrase: Str) -> Bool {
  end_of_phrase(tokens, at, phrase) is not none
}

// The position after the phrase, if it's here.
pub fn end_of_phrase(tokens: [Token], at: Int, phrase: Str) -> Int? {
  claim if result is some(end) {
    at < end <= tokens.size and (not has_by_in(tokens, at, end) or says_by(phrase))
  }

  var next = at
  for word in phrase.split(' ') {
    if (try tokens.get(next)).text != word { return none }
    next += 1
  }

  next
}

// The tokens' texts, with a space between each and the next.
pub fn phrase_of(tokens: [Token]) -> Text { tokens.map(token => token.text).join(" ") }

pub fn says_by(phrase: Str) -> Bool { phrase.split(' ').any(word => word == "by") }

// What's inside the parenthesis that opens here. It's none if they nest more than two deep, since
// looking into each of those would make a long entry slow to read.
pub fn parenthesis_at(tokens: [Token], open: Int) -> [Token]? {
  if text_at(tokens, open) != "(" { return none }
  var depth = 0
  for at in open..tokens.size {
    if tokens[at].text == "(" { depth += 1 }
    if tokens[at].text == ")" { depth -= 1 }
    if depth == 0 { return tokens[open + 1..at] }
    if depth > 2 { break }
  }

  none
}

pub fn span_of(tokens: [Token]) -> Span {
  require not tokens.is_empty()

  tokens[0].span.joined(tokens[tokens.size - 1].span)
}

// The words are read as if they had been typed, and their spans are in the text as it was pasted.
pub fn tokenize(pasted: Str) -> List<Token> {
  typed = as_typed(pasted)
  text = typed.text
  var tokens = List<Token>(), at = 0
  while char_at(text, at) is some(first) {
    (kind, end) = scan(text, at, first)
    written = text[at..end]
    span = typed.as_pasted(at, end)
    at = end
    if first.is_space() or unicode.is_default_ignorable(first) { continue }

    spelling = respelled(written)
    if kind == :aside and is_footnote_mark(spelling) { continue }
    tokens.push(Token {
      kind: if spelling.size == 1 and kind == :aside { :mark } else { kind },
      text: spelling,
      span,
      is_capitalized: unicode.is_upper(first),
      casing: casing_of(written),
      inside: if kind == :aside { written[1..written.size - 1] } else { "" },
    })
  }

  tokens
}

fn casing_of(written: Str) -> Casing {
  if unicode.upper(written) == written { return :capitals }
  if unicode.lower(written) == written { :lower } else { :mixed }
}

fn char_at(text: Str, at: Int) -> Char? {
  var rest = try text.slice(at, text.size)
  rest.next_char()
}

fn after(text: Str, at: Int) -> Int { at + text[at..].first_chars(1).size }

// The kind of token that starts here, and where it ends.
fn scan(text: Str, from: Int, first: Char) -> (Kind, Int) {
  if first.is_digit() { return (:number, end_of_number(text, from)) }
  if unicode.is_letter(first) { return (:word, end_of_word(text, from)) }
  if first == '[' and text[from + 1..].cut(']') is (inside, some(_)) and not inside.has('[') {
    return (:aside, from + inside.size + 2)
  }

  (:mark, after(text, from))
}

fn end_of_word(text: Str, from: Int) -> Int {
  var at = from
  while char_at(text, at) is some(next) {
    is_joiner = next is '\'' | '’'
      and char_at(text, after(text, at)) is some(following)
      and unicode.is_letter(following)
    is_accent = unicode.category(next) == :nonspacing_mark
    if not (unicode.is_letter(next) or is_accent or is_joiner) { break }
    at = after(text, at)
  }

  at
}

// "1930s", "18th", "1931/32", "12.5.1931" and "1,500" are each one number.
fn end_of_number(text: Str, from: Int) -> Int {
  var at = text.bytes.skip(from, digits)
  loop {
    digit_count = if at < text.size { text.bytes.skip(at + 1, digits) - at - 1 } else { 0 }
    goes_on = match text.get(at) else ' ' {
      '.' | '/' => digit_count > 0
      ',' => digit_count == 3
      else => false
    }

    if not goes_on { return end_of_word(text, at) }
    at += 1 + digit_count
  }
}

const digits = ascii_set("0123456789")

table respelled(written: Str) -> Text {
  "–" or "—" or "‐" or "‑" or "‒" or "−" => "-"
  "…" or "[…]" or "[...]"                => "."
  "[?]"                                  => "?"
  else                                   => unicode.lower(written).replace("’", "'").replace("œ", "oe").replace("æ", "ae")
}

// Such as "[1]", "[a]" or "[ii]", but not "[by]", nor "[??]", which may stand for a missing owner.
fn is_footnote_mark(aside: Str) -> Bool {
  if not 3 <= aside.size <= 4 { return false }
  inside = aside.bytes[1..aside.size - 1]
  is_label = inside.size == 1 or inside.any(byte => byte.is_digit())
  inside.all(byte => byte is '0'..='9' | 'i' | 'v' | 'x' | '*' or (is_label and byte is 'a'..='z'))
}

fn texts(paragraph: Str) -> List<Text> { tokenize(paragraph).map(token => token.text) }

expect texts("Müller’s, Köln, 1931–35.") == ["müller's", ",", "köln", ",", "1931", "-", "35", "."]

expect texts("c.1930s 12.5.1931 1931/32 1,500")
  == ["c", ".", "1930s", "12.5.1931", "1931/32", "1,500"]

expect texts("Roth [1870-1942];[1] […] [open") == ["roth", "[1870-1942]", ";", ".", "[", "open"]
expect texts("by\u{a0}1931[?]") == ["by", "1931", "?"]

test "tokens come in order, and are cut between characters" (paragraph: Text) {
  var end = 0
  for token in tokenize(paragraph) {
    expect end <= token.span.from and paragraph.slice(token.span.from, token.span.to) is not none
    end = token.span.to
  }
}

pub fn is_in_parentheses(tokens: [Token], at: Int) -> Bool {
  tokens[..at].count(token => token.text == "(") > tokens[..at].count(token => token.text == ")")
}
