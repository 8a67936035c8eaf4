// After a verb of getting, tells a "by" that says who helped or how it was done from one that may
// be a date's. It rewords those, so that the rest of the reader never meets them.
import ./buyers { names_recipient }
import ./context { is_from_owner }
import ./cues { is_time_of_year }
import ./dates { DatePhrase }
import ./naming { is_definite }
import ./owner_words { kind_of }
import ./rewording { read_as }
import ./seizures { is_seizure_at }
import ./tokens { Token, phrase_of }
import ./vocabulary { is_possessive, sense_at, senses_in }

// Takes out the "by will" or "by private treaty" of "acquired by private treaty, 1936".
pub fn without_manners(tokens: [Token]) -> List<Token> {
  var dropped = Set<Int>()
  for (_, by) in bys_of_getting(tokens) {
    length = length_of_manner(brought_in_by(tokens, by)) else continue
    for at in by..=by + length { dropped.add(at) }
  }

  var kept = List<Token>()
  for at, token in tokens {
    if not dropped.has(at) { kept.push(token) }
  }

  kept
}

// Reads "purchased for him by Agnew's" as "through Agnew's", from the end of the owner's name on.
pub fn with_agents_as_sources(tokens: [Token], dates: [DatePhrase], name_to: Int) -> List<Token> {
  var reworded: List<Token> = tokens
  for (verb, by) in bys_of_getting(tokens) {
    party = brought_in_by(tokens, by)

    // There a name is the next owner's, as in "purchased by Weiss".
    leads_to_buyer =
      verb == by - 1 or is_from_owner(tokens, verb) or names_recipient(tokens, dates, verb, by)
    if by >= name_to and (acts_for_owner(party) or (is_name(party) and not leads_to_buyer)) {
      read_as(edit reworded[by], "through")
    }
  }

  reworded
}

// The position of each "by" whose latest verb is one of getting, paired with that verb's.
fn bys_of_getting(tokens: [Token]) -> List<(Int, Int)> {
  var found = List<(Int, Int)>(), verb: Int? = none
  for at, token in tokens {
    sense = sense_at(tokens, at)
    if sense == :getting { verb = at }
    if sense is some(:giving | :returning | :sighting) or is_seizure_at(tokens, at) { verb = none }
    if token.text == "by" and verb is some(getting) { found.push((getting, at)) }
  }

  found
}

// The words after the "by" here, if a comma or "in" ends them. Otherwise there are none.
pub fn brought_in_by(tokens: [Token], by: Int) -> [Token] {
  for at in by + 1..tokens.size {
    if tokens[at].text is "," | "in" { return tokens[by + 1..at] }
    if tokens[at].kind == :number or tokens[at].text is "by" | "(" | ")" | ";" { break }
  }

  tokens[by..by]
}

// Of "the will of Roth", it counts "the will", which leaves Roth as the source.
fn length_of_manner(words: [Token]) -> Int? {
  head = words[..words.find_where(word => word.text == "of") else words.size]
  last = try head.last()
  is_will = last.text == "will" and (head.size == 1 or not last.is_capitalized)
  is_private =
    phrase_of(head).trim_prefix("a ") is "private treaty" | "private sale" | "private treaty sale"
  if is_will or is_private { head.size } else { none }
}

// As in "his agent" and "an agent, Karl Weiss", but not "Weiss's agent" or "the death of his
// agent".
pub fn acts_for_owner(words: [Token]) -> Bool {
  if phrase_of(words) is "the present owner" | "the current owner" | "the present owners" {
    return true
  }

  at = words.find_where(word => word.text is "agent" | "agents") else return false
  words[..at].all(word => word.text != "of" and kind_of(word) != :own)
    and (at == words.size - 1 or is_name(words[at + 1..]))
}

pub fn says_who_or_how(tokens: [Token], by: Int) -> Bool {
  words = brought_in_by(tokens, by)
  acts_for_owner(words) or length_of_manner(words) is not none
}

// These make a time of the capitals around them.
const events: List<Text> = [
  "day", "eve", "war", "anschluss", "kristallnacht", "armistice", "occupation", "liberation",
  "revolution", "fair", "exhibition", "exposition", "biennale", "salon", "olympics", "wwi", "wwii",
  "blitz", "invasion", "outbreak", "holocaust", "depression", "crisis", "agreement", "treaty",
  "pact", "death", "emigration", "time",
]

// These are times only by themselves, as a month is, since they can also be part of a name.
const days: List<Text> = [
  "monday", "tuesday", "wednesday", "thursday", "friday", "saturday", "sunday", "passover",
  "pentecost", "year", "year's",
]

// It has to be plainly someone's, or "by the Basel fair, 1936" would be a purchase in that year.
pub fn is_name(words: [Token]) -> Bool {
  is_time = words.any(word => events.has(word.text)) or not senses_in(words).is_empty()
  is_prose = words.any(
    word => word.casing == :lower
      and not is_possessive(word.text)
      and kind_of(word) is not :link | :title | :person | :group | :body | :generic
  )

  not (is_time or is_prose)
    and words.any(word => word.is_capitalized)
    and is_definite(
      words.filter(word => not is_time_of_year(word.text) and not days.has(word.text))
    )
}
