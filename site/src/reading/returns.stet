// Finds whether the entry after a custody names that custody's owner again.
import ../rules/years { Year }
import ./context { is_gain_at }
import ./dates { is_dated }
import ./departures { Parties, losses_before }
import ./identities { Identity, identity_of }
import ./life_dates { split_life_dates }
import ./names { is_lead_in }
import ./owner { has_doubt, parts_of }
import ./seizures { is_seizure_at }
import ./statements { Parts }
import ./tokens { Token }
import ./vocabulary { sense_at }

// `identity` is the one that the entry itself gives.
pub data Return { identity: Identity?, has_left: Bool }

// `owner` is the identity of the custody's owner, if they have one.
pub fn find_return(
  tokens: [Token],
  owner: Identity?,
  parties: Parties,
  this_year: Year,
) -> Return? {
  parts = parts_of(split_life_dates(tokens).0, parties.previous, this_year)
  identity = try identity_of(parts)
  if not (try owner).is_repeated_by(identity) { return none }
  if parts.is_auction or has_doubt(parts) or has_other_verb(parts) or follows_loss(parts) {
    return none
  }

  Return { identity, has_left: not parts.departures.is_empty() }
}

// These aren't among the verbs that date a purchase, but they do tell of one, or of a restitution.
const regainings: List<Text> = [
  "reacquired", "repurchased", "rebought", "regained", "reclaimed", "redeemed", "restituted",
  "repatriated",
]

// Whether the owner gets the work as in "bought back by Roth" or "Roth, by exchange".
fn has_other_verb(parts: Parts) -> Bool {
  (tokens, name) = (parts.tokens, parts.name)
  for at in 0..name.from {
    if not is_dated(parts.dates, at) and not is_filler(tokens, at) { return true }
  }

  for at in name.to..tokens.size {
    if parts.departures.first() is some(departure)
        and departure.words.from <= tokens[at].span.from {
      break
    }

    if regainings.has(tokens[at].text) { return true }
    if is_transfer_at(tokens, at) { return is_gain_at(tokens, at) }
  }

  false
}

fn is_transfer_at(tokens: [Token], at: Int) -> Bool {
  sense_at(tokens, at)?.is_transfer() else false
}

// As in "then back with Roth".
fn is_filler(tokens: [Token], at: Int) -> Bool {
  (is_lead_in(tokens, at) and not is_transfer_at(tokens, at)) or tokens[at].text is "again" | "back"
}

// Whether a loss came between the custody and this entry, as in "[looted] Roth" and "Roth, 1946,
// after its confiscation".
fn follows_loss(parts: Parts) -> Bool {
  var looks_back = false
  for at, token in parts.tokens {
    if is_dated(parts.dates, at) or token.text is "," | "(" | "which" { looks_back = false }
    if is_dated(parts.dates, at) { continue }
    for word in [token] + token.words_inside() {
      looks_back =
        looks_back or word.text is "after" | "following" | "having" | "previously" | "formerly"
      if looks_back and (is_seizure_at([word], 0) or word.text is "lost" | "loss" | "missing") {
        return true
      }
    }
  }

  not losses_before(parts.tokens, parts.dates, parts.name).is_empty()
}
