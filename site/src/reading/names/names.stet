// Finds who a clause is about, among words such as "purchased 1931 from Roth by".
import ../dates/cues { loose_cue_at }
import ../dates/dates { DatePhrase, is_dated, locate_dates }
import ../tokens/tokens { Token, has_phrase_at, is_capitalized_at, text_at }
import ../words/loss_words { after_lead_to_loss, is_loss_word_at }
import ../words/owner_words { is_kin, kind_of }
import ../words/vocabulary { Sense, is_possessive, sense_at, senses_in }
import ./context { is_agent }
import ./naming { is_anonymous, is_circumstance, is_place }

// The name covers the tokens `from..to`.
pub data Name { from: Int, to: Int }

const connectives: List<Text> = [
  "by", "to", "from", "through", "via", "at", "of", "with", "in", "on", "and", "then", "thence",
  "thereafter", "afterwards", "subsequently", "later", "whom", "which", "have", "been", "belonged",
  "owned", "directly", "ex",
]

// Returns none if the clause doesn't say who got the work, as with "by descent".
pub fn find_name(tokens: [Token], dates: [DatePhrase], from: Int = 0) -> Name? {
  var verb: Sense? = none, is_source = false, at = from
  while at < tokens.size {
    if is_dated(dates, at) {
      at += 1
    } else if is_lead_in(tokens, at) {
      if sense_at(tokens, at) is some(sense) and sense.is_transfer() { verb = sense }
      if verb is some(sense) {
        is_source = names_source(sense, tokens[at].text) else is_source
      }

      at += 1
    } else if is_source {
      at = try next_recipient(tokens, dates, at)
      is_source = false
    } else {
      name = Name { from: at, to: end_of_name(tokens, dates, at) }
      is_nobody = is_place_or_time(tokens, name, verb)
      if not is_nobody and not is_about_transfer(tokens, dates, name, verb) { return name }
      recipient = next_recipient(tokens, dates, name.to)
        else return if is_nobody { none } else { name }
      at = recipient - 1
    }
  }

  none
}

// The "his" of "his bequest to Aldgate Bank" is the owner before, and would pass for this one.
pub fn without_givers_pronoun(tokens: [Token]) -> List<Token> {
  if not tokens.any(is_gift) { return tokens }

  dates = locate_dates(tokens)
  at = find_name(tokens, dates)?.from else return tokens
  gift = at + (tokens[at..].find_where(is_gift) else return tokens)

  // As in "his partial gift", but not "his widow's gift".
  is_givers = is_possessive(tokens[at].text)
    and tokens[at + 1..gift].all(word => kind_of(word) == :plain and not is_kin(word))
  if not is_givers { return tokens }
  for link in gift + 1..tokens.size - 1 {
    if tokens[link].text == "to" and not is_dated(dates, link) {
      return tokens[..at] + tokens[at + 1..]
    }
  }

  tokens
}

fn is_gift(word: Token) -> Bool { word.text is "gift" | "bequest" | "donation" }

pub fn is_lead_in(tokens: [Token], at: Int) -> Bool {
  if tokens[at].kind is :mark | :aside or connectives.has(tokens[at].text) { return true }
  sense = sense_at(tokens, at) else return false
  sense.is_verb() or sense.is_doubt()
}

// As in "sold in Wiesbaden" and "looted during World War II", whose capitals aren't an owner's.
fn is_place_or_time(tokens: [Token], words: Name, verb: Sense?) -> Bool {
  is_town = verb is not none
    and text_at(tokens, words.from - 1) == "in"
    and tokens[words.from..words.to].all(word => kind_of(word) == :own)
  is_town
    or tokens[words.from].text is "during" | "upon"
    or (tokens[words.from].text == "under" and verb is not none)
    or loose_cue_at(tokens, words.from) is not none
}

// A name with no "to" after "sold" is the auction house, as in "sold, Christie's, 1935".
pub fn follows_sold(tokens: [Token], dates: [DatePhrase], from: Int) -> Bool {
  for at in reverse 0..from {
    if tokens[at].kind == :word and not is_dated(dates, at) { return tokens[at].text == "sold" }
  }

  false
}

// Whether the words only say how, when or where the work passed, as in "sold in Paris to".
fn is_about_transfer(tokens: [Token], dates: [DatePhrase], words: Name, verb: Sense?) -> Bool {
  if has_phrase_at(tokens, words.from - 1, "by the time") { return true }
  if follows_sold(tokens, dates, words.from) { return true }

  // As in "acquired by the outbreak of the war in 1939 by Roth".
  if text_at(tokens, words.from - 1) == "by" and not is_agent(tokens, words.from) {
    next = next_recipient(tokens, dates, words.to) else return false
    return verb != :getting or tokens[next - 1].text == "by"
  }

  is_circumstance(tokens[words.from..words.to])
    and text_at(tokens, words.from - 1) is not "to" | "by"
    and (verb is not none or text_at(tokens, words.to) is "to" | "by")
}

// Whether the name after this word is the one who gave the work up. It's none for other words.
table names_source(verb: Sense, word: Str) -> Bool? {
  _                     | "from" or "through" or "via" or "at" or "of" => true
  :giving or :returning | "by"         => true
  _                     | "by" or "to" => false
  _                     | _            => none
}

// The position after the next "to" or "by" that introduces someone.
fn next_recipient(tokens: [Token], dates: [DatePhrase], from: Int) -> Int? {
  for at in from..tokens.size {
    is_cue = is_dated(dates, at) or has_phrase_at(tokens, at - 1, "prior to")
    if tokens[at].text is "to" | "by" and not is_cue { return at + 1 }
  }

  none
}

pub fn end_of_name(tokens: [Token], dates: [DatePhrase], from: Int) -> Int {
  var to = from + 1
  while to < tokens.size and not is_dated(dates, to) {
    goes_on = if tokens[to].text == "," {
      is_incomplete(tokens[from..to])
        and is_capitalized_at(tokens, to + 1)
        and not is_dated(dates, to + 1)
    } else {
      is_part_of_name(tokens, to)
    }

    if not goes_on { break }
    to += 1
  }

  if to > from + 1 and tokens[to - 1].text == "and" { to - 1 } else { to }
}

fn is_part_of_name(tokens: [Token], at: Int) -> Bool {
  if joins_relative(tokens, at) { return true }
  token = tokens[at]
  match token.kind {
    :aside => false
    :number => true
    :mark if token.text == "-" => is_capitalized_at(tokens, at + 1)
      and not is_loss_word_at(tokens, after_lead_to_loss(tokens, at + 1))
    :mark => token.text is "." | "&" | "/"
    :word => token.is_capitalized or not ends_name(tokens, at)
  }
}

// As in "great-aunt" and "son-in-law".
fn joins_relative(tokens: [Token], at: Int) -> Bool {
  match tokens[at].text {
    "-" if text_at(tokens, at - 1) is "great" | "grand" | "step" | "half" => true
    "-" | "in" => [0, 1, 2].any(back => has_phrase_at(tokens, at - back, "- in - law"))
    else => false
  }
}

fn ends_name(tokens: [Token], at: Int) -> Bool {
  if sense_at(tokens, at) is some(sense) { return sense.is_verb() or sense.is_doubt() }

  loose_cue_at(tokens, at) is not none
    or tokens[at].text is "by" | "to" | "from" | "through" | "who" | "not" | "in" | "at" | "as"
    or tokens[at].text == "thence"
}

// "His son", "sale", "private collection" and "Paris" say little without the words after the comma.
fn is_incomplete(name: [Token]) -> Bool {
  if name.any(token => token.text == ",") { return false }
  is_relative = is_possessive(name[0].text) and not name[1..].any(token => token.is_capitalized)
  senses = senses_in(name)
  is_withheld = senses.any(sense => sense == :privacy or sense.hides_owner()) and is_anonymous(name)
  is_relative or is_withheld or senses.has(:auction) or is_place(name)
}
