// The words for getting a work back. Two rules use them, and each has its own share of them.
import ../tokens/tokens { Token }

// A restitution or a recovery shows that the work had been lost, which can make a gap or a note.
//
// A word that rules out a return makes a second ownership of "Roth; lent to Weiss; Roth,
// reclaimed", even where there's no gap. "Recovered" needn't be marked for that, since it's a verb
// of getting.
table Regaining | is_restitution: Bool | is_recovery: Bool | rules_out_return: Bool {
  restituted    | true                 | false             | true
  repatriated   | true                 | false             | true
  restitution   | true                 | false             | false
  repatriation  | true                 | false             | false
  recovered     | false                | true              | false
  recovery      | false                | true              | false
  reacquired    | false                | false             | true
  repurchased   | false                | false             | true
  rebought      | false                | false             | true
  regained      | false                | false             | true
  reclaimed     | false                | false             | true
  redeemed      | false                | false             | true
}

// A capital makes a name of the noun, as in "Commission for Art Recovery".
fn regaining_of(word: Token) -> Regaining? {
  regaining = try Regaining.from_name(word.text)
  if regaining == :recovery and word.casing != :lower { none } else { regaining }
}

pub fn is_restitution(word: Token) -> Bool { regaining_of(word)?.is_restitution else false }

pub fn is_recovery(word: Token) -> Bool { regaining_of(word)?.is_recovery else false }

pub fn is_restitution_or_recovery(word: Token) -> Bool {
  regaining_of(word) is some(it) and (it.is_restitution or it.is_recovery)
}

pub fn rules_out_return(word: Token) -> Bool { regaining_of(word)?.rules_out_return else false }
