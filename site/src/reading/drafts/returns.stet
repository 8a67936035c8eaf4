// Finds whether the entry after a custody names that custody's owner again.
import ../../rules/entry { Span }
import ../../rules/years { Year }
import ../dates/dates { is_dated }
import ../losses/departures { losses_before }
import ../losses/look_backs { may_look_back_in_return }
import ../names/context { role_of_verb }
import ../names/names { Name, end_of_name }
import ../names/parties { Parties }
import ../parts/bar_dates { BarDate, bar_date }
import ../parts/doubts { has_doubt }
import ../parts/life_dates { split_life_dates }
import ../parts/parts { Parts, parts_of }
import ../parts/roles { with_roles }
import ../parts/statements { read_dates }
import ../parts/ties { is_name_added }
import ../tokens/tokens { Token, span_of }
import ../words/regainings { rules_out_return }
import ../words/vocabulary { is_transfer_at, sense_at }
import ./identities { Identity, identity_of }
import ./return_words { Reworded, is_event_at, leaves_transfer_open, reword_return }

pub data Return {
  // The entry's words, which may have been reworded.
  tokens: List<Token>,
  // The identity that they give, if they do more than point to the owner.
  identity: Identity?,
  // The year of a "returned", which is also one of the custody's dates.
  date: BarDate?,
  // Where the entry has the name, and the words that say that the work came back.
  name: Span?,
  words: List<Span>,
  has_left: Bool,
}

// `owner` is the identity of the custody's owner, if they have one.
pub fn find_return(entry: [Token], owner: Identity?, parties: Parties, this_year: Year) -> Return? {
  Reworded { tokens, verb, is_bare } = reword_return(entry)
  written = split_life_dates(tokens).0
  found = parts_of(written, parties.previous, this_year, known_as: parties.owner)
  parts = with_roles(found, written, parties.previous, [])
  if parts.name.from == parts.name.to or parts.is_auction { return none }
  if has_doubt(parts) or has_other_verb(parts, verb) or may_follow_loss(parts) { return none }

  var named = some(parts.name)
  if verb is not none
      and points_to(parts.name_words(), if owner is none { [] } else { parties.owner }) {
    named = name_after_pointer(parts)
  }

  var identity: Identity? = none
  if named is some(name) {
    said = try identity_of(Parts { ..parts, name })
    if not (try owner).is_repeated_by(said) { return none }
    identity = said
  }

  shown = named else parts.name
  Return {
    tokens,
    identity,
    date: if verb is some(word) { date_of_return(parts, word, this_year) } else { none },
    name: if is_bare { none } else { span_of(parts.tokens[shown.from..shown.to]) },
    words: [verb].filter_map(word => word),
    has_left: not parts.departures.is_empty(),
  }
}

// After "returned to", any run of these stands for the custody's owner.
const words_for_owner: List<Text> = [
  "the", "its", "his", "her", "their", "him", "them", "owner", "owners", "lender", "consignor",
  "above", "same", "collection",
]

// As "the owner" does after "returned to", and "the Bank" if the owner is the Aldgate Bank. But
// "the artist" isn't the estate of the artist.
fn points_to(name: [Token], owner: [Token]) -> Bool {
  head = owner[..owner.find_where(word => word.text == "of") else owner.size]
  name.all(word => words_for_owner.has(word.text))
    or (name[0].text == "the" and name[1..].all(word => head.any(other => other.text == word.text)))
}

// As in "returned to the owner, Karl Weiss".
fn name_after_pointer(parts: Parts) -> Name? {
  from = parts.name.to + 1
  if not is_name_added(parts, parts.name.to) { return none }
  Name { from, to: end_of_name(parts.tokens, parts.dates, from) }
}

// The entry's first date, unless it's an ending or belongs to a later verb.
fn date_of_return(parts: Parts, verb: Span, this_year: Year) -> BarDate? {
  :stated(statement) = try read_dates(parts).first() else return none
  for at, token in parts.tokens {
    is_ahead = token.span.from < statement.words.to and token.span != verb
    if is_ahead and is_event_at(parts.tokens, at) { return none }
  }

  is_return_date = statement.meaning is :acquired(_) | :held_by(_) | :seen(_)
  if is_return_date and statement.meaning.years().first <= this_year {
    bar_date(parts, statement)
  } else {
    none
  }
}

// Whether the owner gets the work as in "bought back by Roth" or "Roth, by exchange".
fn has_other_verb(parts: Parts, returned: Span?) -> Bool {
  (tokens, name) = (parts.tokens, parts.name)
  var is_returned = false
  for at in 0..name.from {
    if tokens[at].span == returned {
      is_returned = true
    } else if is_transfer_at(tokens, at)
        or not (is_returned or is_dated(parts.dates, at) or leaves_transfer_open(tokens, at)) {
      return true
    }
  }

  for at in name.to..tokens.size {
    if parts.departures.first() is some(departure)
        and departure.words.from <= tokens[at].span.from {
      break
    }

    if rules_out_return(tokens[at]) { return true }
    if is_transfer_at(tokens, at) and tokens[at].span != returned {
      return role_of_verb(tokens, at) == :gained
    }
  }

  false
}

// Whether the words after a custody tell of a sale or a gift, even one that makes no gap.
pub fn tells_of_sale(words: [Token]) -> Bool {
  for at in 0..words.size {
    sense = sense_at(words, at) else continue
    if sense == :auction or (sense.is_transfer() and sense != :seizing) {
      return role_of_verb(words, at) != :gained
    }
  }

  false
}

// Whether a loss may have come between the custody and this entry, as in "[looted] Roth".
fn may_follow_loss(parts: Parts) -> Bool {
  may_look_back_in_return(parts.tokens, parts.dates)
    or not losses_before(parts.tokens, parts.dates, parts.name).is_empty()
}
