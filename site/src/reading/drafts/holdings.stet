// Cuts a custody's words from those that follow it, which are about the owner again.
import ../../rules/custody { CustodyKind }
import ../../rules/entry { Span }
import ../../rules/years { Year }
import ../clauses/clauses { Clause }
import ../dates/dates { DatePhrase, find_dates, is_dated }
import ../losses/departures { find_departures }
import ../names/context { is_agent, is_from_owner, is_from_whom_at }
import ../names/custody_words { Opening, is_auction_at, may_have_custody }
import ../names/names { Name }
import ../names/naming { is_circumstance, is_place }
import ../names/parties { Parties, end_of_party }
import ../names/same_party { is_same_party }
import ../parts/parts { Parts }
import ../tokens/rewording { blanked }
import ../tokens/tokens { Token, has_phrase_at, span_of, text_at }
import ../words/loss_words { start_of_never_back }
import ../words/vocabulary { sense_at }
import ./openings { find_openings }
import ./returns { Return }

// A custody whose dates have yet to be read. The name in its parts is the holder's, and a comma
// stands for each word that would pass for a transfer.
pub data Holding {
  kind: CustodyKind,
  parts: Parts,
  words: List<Span>,
  // Those whom the work is said to have come from.
  lenders: List<List<Token>>,
  // It ends the paragraph.
  is_final: Bool,
  // The next entry, if that's a return.
  back: Return? = none,
}

pub fn Holding.holder(self) -> List<Token> { @parts.name_words() }

// Whether the holder comes first, as in "Kunsthaus Zürich, on loan".
pub fn Holding.is_leading(self) -> Bool {
  @kind != :unsold and @parts.tokens[@parts.name.from].span.from < @words[0].from
}

// The holder's name, and the words that give the kind.
pub fn Holding.title(self) -> Span { span_of(@holder()).joined(@words[0]) }

// A clause's words from one custody's opening to the next. The opening's positions are the
// clause's.
pub data Stretch {
  tokens: [Token],
  opening: Opening,
  // The mark between these words and those before them. It's none if they begin the clause.
  joint: Span?,
  ends_paragraph: Bool,
}

pub fn stretches_in(clause: Clause, this_year: Year) -> List<Stretch> {
  tokens = clause.tokens[..]
  var stretches = List<Stretch>()
  if not may_have_custody(tokens) { return stretches }
  openings = find_openings(tokens, find_dates(tokens, this_year))
  for at, opening in openings {
    to = openings.get(at + 1)?.from else tokens.size
    stretches.push(Stretch {
      tokens: tokens[opening.from..to],
      opening,
      joint: tokens.get(opening.from - 1).map(joint_at),
      ends_paragraph: clause.link == :last and to == tokens.size,
    })
  }

  stretches
}

// Two parts of one entry are joined by the comma between them, or by the point where one would be.
pub fn joint_at(token: Token) -> Span {
  if token.text == "," { token.span } else { Span { from: token.span.from, to: token.span.from } }
}

// Whose entry a custody stands in. In "Roth, lent to Weiss" it's the owner's, and in "Roth; lent to
// Weiss" it's a custody's.
pub type Host = owner | custody

// Returns the custody and its sequel, which is the rest of the stretch.
pub fn cut_holding(
  stretch: Stretch,
  owner: [Token],
  host: Host,
  this_year: Year,
) -> (Holding, List<Token>) {
  (tokens, opening) = (stretch.tokens, stretch.opening)
  dates = find_dates(tokens, this_year)
  marks = opening.marks.map(at => at - opening.from)
  name = Name { from: opening.holder.from - opening.from, to: opening.holder.to - opening.from }
  start = opening.to() - opening.from
  words = blanked(tokens, marks + handings(tokens, dates, start, owner))
  end = end_of_custody(words, dates, start, owner, host)
  lenders = lenders_in(tokens[..end], dates, name)
  parts = Parts {
    tokens: blanked(words[..end], lenders.map(lender => lender.from - 1)),
    dates: dates.filter(date => date.to <= end),
    name,
    is_auction: false,
    is_custody: true,
  }

  holding = Holding {
    kind: opening.kind,
    parts,
    words: spans_of(tokens, marks),
    lenders: lenders.map(lender => tokens[lender.from..lender.to].list()),
    is_final: stretch.ends_paragraph and tokens[end..].all(token => token.kind == :mark),
  }

  (holding, tokens[end..])
}

// As in "on loan from Weiss" and "deposited by Weiss", but not "from Berlin" or "received by
// Weiss".
fn lenders_in(tokens: [Token], dates: [DatePhrase], holder: Name) -> List<Name> {
  var found = List<Name>(), floor = 0
  for at in 0..tokens.size - 1 {
    if at < floor or tokens[at].text is not "from" | "by" or is_dated(dates, at) { continue }
    if text_at(tokens, at - 1) is "returned" | "withdrawn" | "in" | "as" { continue }
    if tokens[at].text == "by"
        and (text_at(tokens, at - 1) == "received" or not is_agent(tokens, at + 1)) {
      continue
    }

    from = if tokens[at + 1].text == "(" { at + 2 } else { at + 1 }
    if from == tokens.size or from == holder.from or is_dated(dates, from) { continue }
    floor = end_of_party(tokens, dates, from)
    if not is_circumstance(tokens[from..floor]) { found.push(Name { from, to: floor }) }
  }

  found
}

// Words that stand together have one span.
fn spans_of(tokens: [Token], positions: [Int]) -> List<Span> {
  var spans = List<Span>()
  for at in positions {
    if positions.has(at - 1) and edit spans.last() is some(span) {
      span = span.joined(tokens[at].span)
    } else {
      spans.push(tokens[at].span)
    }
  }

  spans
}

// The positions of the words which say that the holder received the work, moved it or gave it back
// to its owner. No ownership changes then.
fn handings(tokens: [Token], dates: [DatePhrase], start: Int, owner: [Token]) -> List<Int> {
  var found = List<Int>()
  for at in start..tokens.size {
    is_bought_in = has_phrase_at(tokens, at, "bought in")
      and tokens.get(at + 2)?.kind != :word
      and not is_dated(dates, at + 1)
    is_moved = has_phrase_at(tokens, at, "transferred to")
      and at + 2 < tokens.size
      and is_place(tokens[at + 2..end_of_party(tokens, dates, at + 2)])
    if is_bought_in or is_moved or tokens[at].text is "received" | "withdrawn" | "unsold" {
      found.push(at)
    }

    if tokens[at].text != "returned" or start_of_never_back(tokens, at) is not none { continue }
    var link = at + 1
    while is_dated(dates, link) or text_at(tokens, link) == "unsold" { link += 1 }
    if text_at(tokens, link) != "to" or link + 1 == tokens.size {
      found.push(at)
      continue
    }

    to = end_of_party(tokens, dates, link + 1)
    if is_same_party(tokens[link + 1..to], owner) {
      found.push(at)
      for position in link..to { found.push(position) }
    }
  }

  found
}

// A custody ends with its parenthesis, or before the phrase that tells what else befell the work.
fn end_of_custody(
  tokens: [Token],
  dates: [DatePhrase],
  start: Int,
  owner: [Token],
  host: Host,
) -> Int {
  departure = find_departures(tokens, dates, start, Parties { owner, previous: [] }).first()?.words
  var phrase = start, last_source = start, depth = 0
  for at, token in tokens {
    if token.text == "(" { depth += 1 }
    if token.text == ")" { depth -= 1 }
    if at < start { continue }
    if depth < 0 or token.text == ";" { return at }
    if is_from_whom_at(tokens, at) { last_source = phrase }
    if is_dated(dates, at) {
      if host == :owner and is_second_end(tokens, dates, at) { return at }
      phrase = at + 1
    } else if departure?.from == token.span.from or turns_to_owner(tokens, at, host) {
      // A name or a comma ends no phrase in "from whom the Bank bought it".
      return if is_from_owner(tokens[start..], at - start) { last_source } else { phrase }
    } else if token.text is "," | "(" | "and" | "but" {
      phrase = at
    } else if token.is_capitalized or token.text == ")" {
      phrase = at + 1
    }
  }

  tokens.size
}

fn turns_to_owner(tokens: [Token], at: Int, host: Host) -> Bool {
  sense = sense_at(tokens, at) else return is_auction_at(tokens, at)

  // As in "with an option to purchase" and "as a promised gift".
  is_to_come = tokens[at].text is "purchase" | "gift" | "bequest"
    and text_at(tokens, at - 1) is "to" | "for" | "promised" | "intended"
  is_sighting = sense == :sighting and tokens[at].text is not "loan" | "inventory"
  (sense.is_transfer() and not is_to_come)
    or is_auction_at(tokens, at)
    or (is_sighting and host == :owner)
}

// The last date of "Roth, lent to the Kunsthaus, 1930–40, until 1950" can only be Roth's.
fn is_second_end(tokens: [Token], dates: [DatePhrase], at: Int) -> Bool {
  index = dates.partition_point(date => date.to <= at)
  previous = dates.get(index - 1) else return false
  dates[index].has(:until)
    and previous.has(:until)
    and previous.to == at - 1
    and tokens[at - 1].text == ","
}
