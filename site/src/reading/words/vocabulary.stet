// The words of a provenance that are neither names nor dates.
import ../tokens/tokens { Token, has_phrase_at, text_at }

pub table Sense | phrases: Str {
  getting       | "purchased, purchase, bought, acquired, inherited, commissioned, received, recovered"
  inheriting    | "descent, inheritance, gift, bequest, exchange, marriage"
  giving        | "sold, resold, given, donated, presented, bequeathed, consigned, transferred, exchanged"
  returning     | "returned, restituted, repatriated, passed"
  seizing       | seizures
  auction       | "sale, sales, auction, auctioned, vente"
  sighting      | "exhibited, lent, loan, recorded, seen, listed, published, inventoried, inventory"
  hedge         | "possibly, probably, perhaps, presumably, reportedly, reputedly, allegedly, supposedly"
  hearsay       | "apparently, likely, maybe, said to, thought to, believed to, may have, according to"
  privacy       | "private, collector, a lady"
  secrecy       | "unknown, unidentified, unnamed, undisclosed, anonymous, anon, withheld, confidential"
  absence       | "art market, art trade, the trade, whereabouts, lost, missing, untraced, no record, gap"
  ignorance     | "unrecorded, undocumented, unspecified, unclear, uncertain, unavailable, unaccounted, tbd"
  caveat        | "unconfirmed, unverified, unproven, unsubstantiated"
}

const seizures = "confiscated, seized, looted, stolen, expropriated, aryanized, aryanised, "
  + "plundered, pillaged, requisitioned, commandeered, sequestered, sequestrated, impounded, "
  + "forfeited, spoliated, appropriated, misappropriated, nationalized, nationalised, "
  + "confiscation, seizure, looting, theft, expropriation, spoliation, aryanization, aryanisation"

const senses = senses_by_phrase()

fn senses_by_phrase() -> Map<Text, Sense> {
  var found = Map<Text, Sense>()
  for sense in Sense.all {
    for phrase in sense.phrases.split_text(", ") { found[phrase] = sense }
  }

  found
}

// The sense of the phrase that starts here. None of them has more than two words.
pub fn sense_at(tokens: [Token], at: Int) -> Sense? {
  word = (try tokens.get(at)).text
  senses.get(word) else senses.get("{word} {text_at(tokens, at + 1)}")
}

pub fn senses_in(tokens: [Token]) -> List<Sense> {
  List.filled_by(tokens.size, at => sense_at(tokens, at)).filter_map(sense => sense)
}

const auction_houses: List<Text> = [
  "christie's", "sotheby's", "bonhams", "drouot", "hôtel drouot", "dorotheum", "parke - bernet",
]

pub fn is_auction_house_at(tokens: [Token], at: Int) -> Bool {
  auction_houses.any(house => has_phrase_at(tokens, at, house))
}

pub fn Sense.is_transfer(self) -> Bool {
  self is :getting | :inheriting | :giving | :returning | :seizing
}

pub fn Sense.is_verb(self) -> Bool { @is_transfer() or self == :sighting }

pub fn Sense.hides_owner(self) -> Bool { self is :secrecy | :absence | :ignorance | :caveat }

pub fn Sense.is_doubt(self) -> Bool { self is :hedge | :hearsay }

pub fn is_transfer_at(tokens: [Token], at: Int) -> Bool {
  sense_at(tokens, at)?.is_transfer() else false
}

pub fn is_verb_at(tokens: [Token], at: Int) -> Bool { sense_at(tokens, at)?.is_verb() else false }

pub fn is_doubt_at(tokens: [Token], at: Int) -> Bool { sense_at(tokens, at)?.is_doubt() else false }

pub fn is_possessive(word: Str) -> Bool { word is "his" | "her" | "their" }

pub fn is_denial(word: Str) -> Bool { word is "not" | "never" }
