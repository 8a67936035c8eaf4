// Recognizes an entry that is an auction, and the auctions that an owner's entry only mentions.
import ../dates/dates { DatePhrase }
import ../names/context { role_of_verb }
import ../names/names { Name, follows_sold }
import ../tokens/tokens { Token, is_in_parentheses, parenthesis_at }
import ../words/vocabulary { is_auction_house_at, senses_in }

// An auction house has a work only for the sale, so its one date is both a start and an end.
pub fn is_auction_entry(tokens: [Token], dates: [DatePhrase], name: Name) -> Bool {
  words = tokens[name.from..name.to]
  is_lot = if is_in_parentheses(tokens, name.from) {
    tokens.any(token => token.text == "lot") and not has_other_house(tokens, name)
  } else {
    is_bare_lot(tokens, name) and senses_in(tokens[..name.from]).all(sense => sense.is_doubt())
  }

  (is_lot and dates.size == 1)
    or senses_in(words).has(:auction)
    or is_auction_house_at(words, 0)
    or follows_sold(tokens, dates, name.from)
}

// Whether the dealer who's named isn't the house, as in "(Knoedler) (Christie's, 1946, lot 4)".
fn has_other_house(tokens: [Token], name: Name) -> Bool {
  for at in name.to..tokens.size {
    if tokens[at].text == "(" and is_auction_house_at(tokens, at + 1) { return true }
  }

  false
}

// "Christie's, London, lot 4" is a sale, and "Roth, bought at Christie's, lot 4" isn't.
pub fn is_bare_lot(tokens: [Token], name: Name) -> Bool {
  rest = tokens[name.to..]
  rest.first_where(token => token.text is "lot" | "(")?.text == "lot" and senses_in(rest).is_empty()
}

// The positions of the dates of the auctions in parentheses after the name. The owner may have
// bought the work there or sold it, so a date is left out if a verb says which.
pub fn dates_of_auctions(tokens: [Token], dates: [DatePhrase], name: Name) -> List<Int> {
  var found = List<Int>()
  for open in name.to..tokens.size {
    inside = parenthesis_at(tokens, open) else continue
    close = open + inside.size + 1
    first = dates.partition_point(date => date.from < open)
    own = dates[first..dates.partition_point(date => date.from < close)]
    if own.is_empty() or not tells_of_auction(inside) { continue }

    // As in "(1930–46; his sale, Christie's, 1946)", where each date says what it is.
    if tokens[open..own[own.size - 1].from].any(is_word_of_selling) { continue }
    if not tells_of_purchase(tokens[..close], dates.get(first - 1)?.to else 0, name) {
      found.extend(own.map(date => date.from))
    }
  }

  found
}

fn tells_of_auction(words: [Token]) -> Bool {
  for at, word in words {
    if word.text is "lot" | "lots" | "auction" or is_auction_house_at(words, at) { return true }
  }

  false
}

fn is_word_of_selling(word: Token) -> Bool { word.text is "sale" | "sold" }

// As "sold to Adler" and "Adler, bought" do, but not "Adler, by descent" or "bought by Weiss".
fn tells_of_purchase(tokens: [Token], from: Int, name: Name) -> Bool {
  verb = tokens[from..].find_last_where(
    word => word.text is "purchased" | "purchase" | "bought" | "acquired" | "sold" | "resold"
  ) else return false
  from + verb < name.from or role_of_verb(tokens[from..], verb) == :gained
}
