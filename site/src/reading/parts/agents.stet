// After a verb of getting, tells a "by" that says who helped or how it was done from one that may
// be a date's. It rewords those, so that the rest of the reader never meets them.
import ../dates/dates { DatePhrase }
import ../losses/seizures { is_seizure_at }
import ../names/context { is_from_owner }
import ../names/parties {
  acts_for_owner, brought_in_by, is_name, length_of_manner, names_recipient,
}
import ../tokens/rewording { read_as }
import ../tokens/tokens { Token }
import ../words/vocabulary { sense_at }

// Takes out the "by will" or "by private treaty" of "acquired by private treaty, 1936".
pub fn without_manners(tokens: [Token]) -> List<Token> {
  var dropped = Set<Int>()
  for (_, by) in bys_of_getting(tokens) {
    length = length_of_manner(brought_in_by(tokens, by)) else continue
    for at in by..=by + length { dropped.add(at) }
  }

  var kept = List<Token>()
  for at, token in tokens {
    if not dropped.has(at) { kept.push(token) }
  }

  kept
}

// Reads "purchased for him by Agnew's" as "through Agnew's", from the end of the owner's name on.
pub fn with_agents_as_sources(tokens: [Token], dates: [DatePhrase], name_to: Int) -> List<Token> {
  var reworded: List<Token> = tokens
  for (verb, by) in bys_of_getting(tokens) {
    party = brought_in_by(tokens, by)

    // There a name is the next owner's, as in "purchased by Weiss".
    leads_to_buyer =
      verb == by - 1 or is_from_owner(tokens, verb) or names_recipient(tokens, dates, verb, by)
    if by >= name_to and (acts_for_owner(party) or (is_name(party) and not leads_to_buyer)) {
      read_as(edit reworded[by], "through")
    }
  }

  reworded
}

// The position of each "by" whose latest verb is one of getting, paired with that verb's.
fn bys_of_getting(tokens: [Token]) -> List<(Int, Int)> {
  var found = List<(Int, Int)>(), verb: Int? = none
  for at, token in tokens {
    sense = sense_at(tokens, at)
    if sense == :getting { verb = at }
    if sense is some(:giving | :returning | :sighting) or is_seizure_at(tokens, at) { verb = none }
    if token.text == "by" and verb is some(getting) { found.push((getting, at)) }
  }

  found
}
