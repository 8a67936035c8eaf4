// Finds where a holder goes on to get the work, as in "on loan 1935–40, purchased 1940".
import ../dates/dates { DatePhrase, is_dated, locate_dates }
import ../losses/departures { find_departures }
import ../names/context { is_agent, is_from_owner }
import ../names/custody_words { is_auction_at, start_of_preamble }
import ../names/names { Name }
import ../names/parties { end_of_party, no_parties }
import ../names/same_party { is_same_party }
import ../tokens/rewording { blanked, read_as }
import ../tokens/tokens { Token, has_phrase_at }
import ../words/owner_words { kind_of }
import ../words/vocabulary { is_denial, is_transfer_at, is_verb_at, sense_at }
import ./holdings { Holding }

// The words from the position `from` on are about the buyer, and are reworded as `words`.
pub data Purchase { from: Int, buyer: List<Token>, words: List<Token> }

// `tokens` follow the `latest` custody. If the entry is a custody's and not an owner's, `first` is
// that custody. Otherwise only "who" or "which" can make a holder the buyer.
pub fn find_purchase(tokens: [Token], latest: Holding, first: read Holding?) -> Purchase? {
  dates = locate_dates(tokens)
  verb = try first_transfer(tokens)
  from = tokens[..verb].find_last_where(token => token.text is "," | "(") else 0
  is_relative = tokens[from..verb].any(token => token.text is "who" | "which")
    or has_phrase_at(tokens, verb - 2, "by whom")
  if not is_relative and first is none { return none }
  if tokens[from..verb].any(token => is_denial(token.text)) or is_from_owner(tokens, verb) {
    return none
  }

  buyer = if first is some(own) and own.is_leading() and not is_relative {
    words_for(own)
  } else {
    words_for(latest)
  }

  words = try as_acquisition(tokens, dates, verb, buyer)

  // "Thence by descent" is about the owner's heirs, and a loss comes between the two.
  departures = find_departures(tokens[..verb + 1], dates, 0, no_parties)
  if departures.is_empty() { Purchase { from, buyer, words: words[from..] } } else { none }
}

fn first_transfer(tokens: [Token]) -> Int? {
  for at in 0..tokens.size {
    if is_auction_at(tokens, at) { break }
    if is_transfer_at(tokens, at) { return at }
  }

  none
}

// Rewords the transfer as "acquired", if the work goes to the holder. A sale has to say that it
// does.
fn as_acquisition(
  tokens: [Token],
  dates: [DatePhrase],
  verb: Int,
  holder: [Token],
) -> List<Token>? {
  is_purchase = tokens[verb].text is "purchased" | "purchase" | "bought" | "acquired" | "inherited"
  is_gift = sense_at(tokens, verb) == :inheriting
    or tokens[verb].text is "given" | "donated" | "presented" | "bequeathed"
  var words: List<Token> = tokens
  if party_in_transfer(tokens, dates, verb, if is_purchase { "by" } else { "to" }) is some(party) {
    if not is_holder(tokens[party.from..party.to], holder) { return none }
    words = blanked(words, List.filled_by(party.to - party.from + 1, at => party.from - 1 + at))
  } else if not is_purchase and not is_gift {
    return none
  }

  read_as(edit words[verb], "acquired")
  if not is_purchase and party_in_transfer(tokens, dates, verb, "by") is some(giver) {
    read_as(edit words[giver.from - 1], "from")
  }

  words
}

// Whoever this word brings in after the verb, and before the next one.
fn party_in_transfer(tokens: [Token], dates: [DatePhrase], verb: Int, word: Str) -> Name? {
  for at in verb + 1..tokens.size - 1 {
    if is_verb_at(tokens, at) { break }
    if tokens[at].text == word
        and not is_dated(dates, at)
        and (word == "to" or is_agent(tokens, at + 1)) {
      return Name { from: at + 1, to: end_of_party(tokens, dates, at + 1) }
    }
  }

  none
}

// As "the Kunsthaus" and "the museum" are, after a loan to the Kunsthaus Zürich.
fn is_holder(party: [Token], holder: [Token]) -> Bool {
  is_same_party(party, holder)
    or (party.size == 2
      and party[0].text == "the"
      and kind_of(party[1]) == :body
      and not party[1].is_capitalized)
}

// The holder's name, with any parenthesis that marks a dealer, and any doubt about who it was.
fn words_for(holding: Holding) -> List<Token> {
  (tokens, dates, name) = (holding.parts.tokens, holding.parts.dates, holding.parts.name)
  if not holding.is_leading() {
    return tokens[..name.from].filter(token => token.text is "(" | ")") + holding.holder()
  }

  wording = tokens.partition_point(token => token.span.from < holding.words[0].from)
  var words = List<Token>()
  for at in 0..start_of_preamble(tokens, dates, wording, name.to) {
    if not is_dated(dates, at) { words.push(tokens[at]) }
  }

  words
}
