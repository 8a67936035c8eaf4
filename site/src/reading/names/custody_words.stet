// Finds the words that tell of a custody in a clause, and the holder that they bring in.
import ../../rules/custody { CustodyKind }
import ../dates/dates { DatePhrase, is_dated, locate_dates }
import ../tokens/tokens { Token, end_of_phrase, parenthesis_at, text_at }
import ../words/owner_words { kind_of }
import ../words/vocabulary { is_auction_house_at, is_denial, is_verb_at, sense_at }
import ./context { is_agent }
import ./names { Name, is_lead_in }
import ./parties { end_of_party }

// A link is a word that leads to the holder.
pub table Wording | phrase: Str      | kind: CustodyKind | links: Str {
  lent            | "lent"           | :loan             | "to"
  on_loan         | "on loan"        | :loan             | "to"
  deposited       | "deposited"      | :deposit          | "at with"
  on_deposit      | "on deposit"     | :deposit          | "at with"
  stored          | "stored"         | :deposit          | "at with"
  consigned       | "consigned"      | :consignment      | "to"
  on_consignment  | "on consignment" | :consignment      | "with"
  unsold          | "unsold"         | :unsold           | ""
  bought_in       | "bought in"      | :unsold           | ""
  withdrawn       | "withdrawn"      | :unsold           | ""
}

fn Wording.is_link(self, word: Str) -> Bool { @links.words().any(link => link == word) }

// The tokens `from..to` give a custody's kind.
pub data Marker { wording: Wording, from: Int, to: Int }

pub fn Marker.positions(self) -> List<Int> { List.filled_by(@to - @from, at => @from + at) }

// A custody's words begin at `from`. `marks` are the positions of those that give its kind.
pub data Opening { kind: CustodyKind, from: Int, marks: List<Int>, holder: Name }

// The position after both the holder and the words that give the kind.
pub fn Opening.to(self) -> Int { max(@holder.to, @marks[@marks.size - 1] + 1) }

pub fn may_have_custody(tokens: [Token]) -> Bool { not markers_in(tokens).is_empty() }

// Whether the words of a parenthesis are a custody, and so about the owner in whose entry it
// stands.
pub fn opens_custody(words: [Token]) -> Bool {
  marker = markers_in(words).first() else return false

  dates = locate_dates(words)
  names_nobody(words[..marker.from], dates)
    and (has_no_holder(words, dates, marker) or linked_opening(words, dates, marker, 0) is not none)
}

// The words count in square brackets too, if they're all that those hold.
pub fn markers_in(tokens: [Token]) -> List<Marker> {
  var found = List<Marker>()
  for from, token in tokens {
    if is_denial(text_at(tokens, from - 1)) { continue }
    for wording in Wording.all {
      if token.kind == :aside and token.text == "[{wording.phrase}]" {
        found.push(Marker { wording, from, to: from + 1 })
      } else if end_of_phrase(tokens, from, wording.phrase) is some(to) {
        found.push(Marker { wording, from, to })
      }
    }
  }

  found
}

// A link leads from the marker to the holder, as in "lent to Weiss". The words before `floor` are
// another custody's.
pub fn linked_opening(
  tokens: [Token],
  dates: [DatePhrase],
  marker: Marker,
  floor: Int,
) -> Opening? {
  link = place_of_link(tokens, dates, marker)
  if not marker.wording.is_link(text_at(tokens, link)) { return none }
  holder = try holder_after(tokens, dates, link)
  if is_auctioned(tokens, dates, marker, holder) { return none }
  Opening {
    kind: marker.wording.kind,
    from: start_of_custody(tokens, dates, marker.from, floor),
    marks: marker.positions() + [link],
    holder,
  }
}

// Whether the words are "on loan" or the like, and lead to nobody. "On loan at the Kunsthaus" isn't
// a wording that the page knows, but it does lead to someone.
pub fn has_no_holder(tokens: [Token], dates: [DatePhrase], marker: Marker) -> Bool {
  link = place_of_link(tokens, dates, marker)
  leads_on = marker.wording.is_link(text_at(tokens, link))
    or (text_at(tokens, link) is "to" | "at" | "with" | "in" and is_agent(tokens, link + 1))
  marker.wording is :on_loan | :on_deposit | :on_consignment and not leads_on
}

// Dates and a lender may come first, as in "lent in 1935 by Roth to the Kunsthaus".
fn place_of_link(tokens: [Token], dates: [DatePhrase], marker: Marker) -> Int {
  var at = marker.to
  while at < tokens.size {
    if is_dated(dates, at) and not leads_to_event(tokens, at) {
      at += 1
    } else if tokens[at].text is "from" | "by" and at + 1 < tokens.size {
      at = end_of_party(tokens, dates, at + 1)
    } else if parenthesis_at(tokens, at) is some(inside) {
      at += inside.size + 2
    } else if tokens[at].text == "," and tokens[marker.to].text == "," {
      at += 1
    } else {
      break
    }
  }

  at
}

// The "to" of "lent to the 1939 World's Fair" isn't the date's.
fn leads_to_event(tokens: [Token], at: Int) -> Bool {
  end_of_phrase(tokens, at, "to the") is some(year)
    and tokens.get(year)?.kind == :number
    and tokens.get(year + 1)?.kind == :word
}

fn holder_after(tokens: [Token], dates: [DatePhrase], link: Int) -> Name? {
  if leads_to_event(tokens, link) {
    return Name { from: link + 1, to: end_of_party(tokens, dates, link + 3) }
  }

  var from = link + 1
  while text_at(tokens, from) == "(" or sense_at(tokens, from) == :hedge { from += 1 }
  if tokens.get(from)?.kind != :word or is_dated(dates, from) { return none }
  Name { from, to: end_of_party(tokens, dates, from) }
}

// Whether the work was consigned to an auction, and not just left with a house that holds them.
pub fn is_auctioned(tokens: [Token], dates: [DatePhrase], marker: Marker, holder: Name) -> Bool {
  if marker.wording.kind != :consignment { return false }
  var follows_date = false
  for at in holder.from..tokens.size {
    if at >= holder.to and is_dated(dates, at) { follows_date = true }
    if tokens[at].text == "lot" { return true }
    if marker.wording == :on_consignment and at == holder.from and is_auction_house_at(tokens, at) {
      continue
    }

    if is_auction_at(tokens, at) { return not follows_date }
    if at >= marker.to and is_verb_at(tokens, at) { break }
  }

  false
}

pub fn is_auction_at(tokens: [Token], at: Int) -> Bool {
  (sense_at(tokens, at) == :auction and text_at(tokens, at - 1) is not "for" | "from")
    or is_auction_house_at(tokens, at)
}

// Takes in the words that lead up to the custody, as in "and possibly on loan". So too the dates of
// "Roth, from 1935 on loan", but not those of "Roth, 1920 and lent".
pub fn start_of_custody(tokens: [Token], dates: [DatePhrase], at: Int, floor: Int) -> Int {
  if floor == 0 and names_nobody(tokens[..at], dates) { return 0 }
  from = start_of_preamble(tokens, dates, at, floor)
  if from > floor + 1 and tokens[from - 1].text == "(" and is_preamble(tokens, from - 2) {
    return start_of_preamble(tokens, dates, from - 1, floor)
  }

  var start = from
  while start > floor and is_dated(dates, start - 1) { start -= 1 }
  if start == from or tokens[from].text == "and" { return from }
  start = start_of_preamble(tokens, dates, start, floor)
  if text_at(tokens, start - 1) is "," | "(" { start } else { from }
}

pub fn start_of_preamble(tokens: [Token], dates: [DatePhrase], to: Int, floor: Int) -> Int {
  var from = to
  while from > floor and not is_dated(dates, from - 1) and is_preamble(tokens, from - 1) {
    from -= 1
  }

  from
}

// The first mark of "?, on loan" and "—, on loan" stands for an owner.
pub fn names_nobody(words: [Token], dates: [DatePhrase]) -> Bool {
  for at, word in words {
    is_mark = word.text is "(" | ")" | "," or (word.text == "?" and text_at(words, at + 1) != ",")
    if not (is_mark or is_dated(dates, at) or is_preamble(words, at)) { return false }
  }

  true
}

const preambles: List<Text> = [
  "where", "when", "who", "it", "was", "had", "placed", "put", "left", "kept", "held", "remained",
  "be", "consigned", "offered", "went", "but", "again", "also", "still",
]

fn is_preamble(tokens: [Token], at: Int) -> Bool {
  word = tokens[at]
  is_adverb = word.casing == :lower and kind_of(word) == :plain and word.text.ends_with("ly")
  word.kind == :word
    and (is_adverb
      or preambles.has(word.text)
      or (is_lead_in(tokens, at) and not is_verb_at(tokens, at)))
}
