// Finds the auction that words such as "bought in" are about.
import ../dates/dates { DatePhrase, is_dated }
import ../losses/departures { find_departures }
import ../names/custody_words { Opening, is_auction_at, start_of_custody, start_of_preamble }
import ../names/names { Name, find_name, is_lead_in }
import ../names/naming { is_definite }
import ../names/parties { end_of_party, no_parties }
import ../parts/ties { is_dealers_word }
import ../tokens/tokens { Token, is_capitalized_at, text_at }
import ../words/vocabulary { is_auction_house_at, is_transfer_at, sense_at }
import ./leading_holders { LeadingHolder, leading_holder }

// The words are the tokens `from..to`, and those before `floor` are another custody's.
pub fn unsold_at(tokens: [Token], dates: [DatePhrase], from: Int, to: Int, floor: Int) -> Opening? {
  is_doubly_read = tokens[from].text == "bought" and is_dated(dates, to - 1)
  if not is_doubly_read and not says_unsold(tokens, dates, from, to, floor) { return none }
  before = tokens[..from]
  house = if is_doubly_read {
    try house_of_entry(tokens, dates, from, floor)
  } else {
    try (auction_before(before, dates, floor)
      else auction_after(tokens, dates, from, to, floor)
      else house_of_lot(tokens, dates, from, floor))
  }

  if not find_departures(before, dates, house.from, no_parties).is_empty() { return none }

  var marks = List<Int>()
  for at in house.from..min(max(to, house.name.to + 2), tokens.size) {
    is_mark = from <= at < to or sense_at(tokens, at) == :auction
    if is_mark and not house.name.from <= at < house.name.to { marks.push(at) }
  }

  Opening { kind: :unsold, from: house.from, marks, holder: house.name }
}

// "Bought in Paris" and "attribution withdrawn" don't.
fn says_unsold(tokens: [Token], dates: [DatePhrase], from: Int, to: Int, floor: Int) -> Bool {
  match tokens[from].text {
    "bought" =>
      tokens.get(to)?.kind != :word or tokens[to].text is "at" | "by" | "for" | "and" | "but"
    "withdrawn" => {
      subject = tokens.get(start_of_preamble(tokens, dates, from, floor) - 1) else return true
      subject.casing != :lower or subject.text == "lot"
    }
    else => true
  }
}

// "Bought in 1936" is a purchase, unless the entry is an auction and no buyer or seller follows.
fn house_of_entry(tokens: [Token], dates: [DatePhrase], from: Int, floor: Int) -> LeadingHolder? {
  house = try auction_before(tokens[..from], dates, floor)
  date = try dates.get(dates.partition_point(date => date.to <= from))
  if house.from == 0 and tokens.get(date.to)?.kind != :word { house } else { none }
}

// An auction may also be written as "sold, Lempertz".
fn names_auction(tokens: [Token], at: Int) -> Bool {
  is_auction_at(tokens, at)
    or (tokens[at].text == "sold"
      and text_at(tokens, at + 1) is "," | "at"
      and is_capitalized_at(tokens, at + 2))
}

fn is_other_transfer(tokens: [Token], at: Int) -> Bool {
  is_transfer_at(tokens, at) and tokens[at].text != "consigned"
}

// The last auction in these words, unless the work was bought there or has passed on since.
fn auction_before(tokens: [Token], dates: [DatePhrase], floor: Int) -> LeadingHolder? {
  var word: Int? = none, has_date = false, is_complete = false
  for at in reverse floor..tokens.size {
    if names_auction(tokens, at) {
      word = at
      is_complete = has_date
    } else if is_dated(dates, at) {
      if is_complete { break }
      has_date = true
    } else if is_other_transfer(tokens, at) or (tokens[at].text == ";" and at + 1 < tokens.size) {
      break
    }
  }

  first = try word
  var start = first
  while start > floor and not ends_phrase(tokens, start - 1) {
    start -= 1
    if is_other_transfer(tokens, start) and tokens[start].text != "sold" { return none }
  }

  house = try house_from(tokens, dates, start)

  if floor == 0
      and find_name(tokens[..start], dates) is some(name)
      and holds_sale(tokens, dates, name, house) {
    return LeadingHolder { from: 0, name }
  }

  is_in_entrys_name =
    floor == 0 and find_name(tokens, dates) is some(name) and name.from < start < name.to
  LeadingHolder {
    from: if is_in_entrys_name { 0 } else { start_of_custody(tokens, dates, start, floor) },
    name: house,
  }
}

// Whether the entry's own name is the house, as in "Graupe, Berlin, sale, 1936" and "Galerie
// Fischer (sale, Lucerne, 1939)". It isn't in "Roth (sale, 1936)" or "Roth, 1920, sale, 1936".
fn holds_sale(tokens: [Token], dates: [DatePhrase], name: Name, sale: Name) -> Bool {
  is_dealer =
    text_at(tokens, name.from - 1) == "(" or tokens[name.from..name.to].any(is_dealers_word)
  is_plain =
    sale.to == sale.from + 1 and not tokens[name.to..sale.from].any(token => token.text == "(")
  (is_dealer or is_plain)
    and sense_at(tokens, sale.from) == :auction
    and not is_definite(tokens[sale.from..sale.to])
    and not dates.any(date => name.to <= date.from < sale.from)
}

fn ends_phrase(tokens: [Token], at: Int) -> Bool {
  tokens[at].text is "," | "(" | ")" | ";"
    or (tokens[at].text == "and" and not is_capitalized_at(tokens, at + 1))
}

// As in "unsold at Christie's".
fn auction_after(
  tokens: [Token],
  dates: [DatePhrase],
  from: Int,
  to: Int,
  floor: Int,
) -> LeadingHolder? {
  start = start_of_custody(tokens, dates, from, floor)
  for at in to..tokens.size {
    if is_other_transfer(tokens, at)
        or tokens[at].text == "for"
        or (start > 0 and ends_phrase(tokens, at)) {
      break
    }

    if is_auction_at(tokens, at) {
      return LeadingHolder { from: start, name: try house_from(tokens, dates, to) }
    }
  }

  none
}

// As in "Lempertz, 1938, lot 4".
fn house_of_lot(tokens: [Token], dates: [DatePhrase], from: Int, floor: Int) -> LeadingHolder? {
  if not tokens[floor..min(from + 5, tokens.size)].any(token => token.text == "lot") { return none }
  leading_holder(tokens[..from], dates, floor)
}

// The first name from here on that says which house it was, as the "Graupe" of "anonymous sale,
// Graupe" does. If none comes before the lot or the date, the first words have to do.
fn house_from(tokens: [Token], dates: [DatePhrase], start: Int) -> Name? {
  var first: Name? = none, at = start
  while at < tokens.size and tokens[at].text != "lot" {
    leads_to_house = is_lead_in(tokens, at) or tokens[at].text == "offered"
    if is_dated(dates, at) or leads_to_house {
      if first is not none and (is_dated(dates, at) or tokens[at].text is "by" | "from" | "of") {
        break
      }

      at += 1
      continue
    }

    name = Name { from: at, to: end_of_party(tokens, dates, at) }
    head = tokens[at..name.to].find_where(token => token.text == ",") else name.to - at
    if is_definite(tokens[at..at + head]) or is_auction_house_at(tokens, at) { return name }
    first = first else name
    at += head
  }

  first
}
