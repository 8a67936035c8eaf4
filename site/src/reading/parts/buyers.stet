// After an owner's name, tells their own purchase from the one that took the work from them.
import ../dates/dates { DatePhrase, is_dated, locate_dates }
import ../names/context { Role, is_from_owner }
import ../names/names { end_of_name, find_name }
import ../names/naming { mentions_present_owner }
import ../names/parties { is_name, names_recipient }
import ../names/same_party { is_same_party }
import ../tokens/tokens { Token, text_at }
import ../words/loss_words { afterward }
import ../words/owner_words { kind_of }
import ../words/vocabulary { is_doubt_at, is_possessive, is_verb_at, sense_at }
import ./life_dates { split_life_dates }
import ./parts { Parts }

// The names of an entry's owner, and of those before and after.
data Neighbors { previous: List<Token>, owner: List<Token>, next: List<Token> }

// One verb's words. They begin at `from`, and the tokens end where the next verb stands.
data Transfer { tokens: [Token], dates: [DatePhrase], from: Int, verb: Int }

// The positions of the dates that a verb gives to the next owner, or may give to either.
// `next_entry` is empty if this one is the last.
pub fn dates_of_buyers(parts: Parts, previous: [Token], next_entry: [Token]) -> List<(Int, Role)> {
  (tokens, dates) = (parts.tokens, parts.dates)
  var verbs = List<Int>()
  for at in parts.name.to..tokens.size {
    if is_verb_at(tokens, at) { verbs.push(at) }
  }

  if verbs.is_empty() or parts.is_auction { return [] }
  names = Neighbors { previous, owner: parts.name_words(), next: name_in(next_entry) }
  is_person = could_be_him(parts)
  var found = List<(Int, Role)>()
  for index, verb in verbs {
    (from, to) = (verbs.get(index - 1) else parts.name.to, verbs.get(index + 1) else tokens.size)
    transfer = Transfer { tokens: tokens[..to], dates, from, verb }
    if transfer.role(names, is_person) is some(role) and transfer.date() is some(date) {
      found.push((date.from, role))
    }
  }

  found
}

pub fn name_in(entry: [Token]) -> List<Token> {
  tokens = split_life_dates(entry).0

  name = find_name(tokens, locate_dates(tokens)) else return []
  tokens[name.from..name.to]
}

// Whoever this word brings in after the verb and before the next, unless it only points back.
pub fn recipient_of(tokens: [Token], dates: [DatePhrase], verb: Int, word: Str) -> List<Token>? {
  var to = verb + 1
  while to < tokens.size and not is_verb_at(tokens, to) { to += 1 }
  transfer = Transfer { tokens: tokens[..to], dates, from: verb, verb }
  party = transfer.party_at_link(try transfer.link(word))
  if is_same_party(party, []) { none } else { party }
}

// Whether "his estate" could be this owner's, as it can't be a gallery's or that of "his widow".
fn could_be_him(parts: Parts) -> Bool {
  name = parts.name_words()
  text_at(parts.tokens, parts.name.from - 1) != "("
    and text_at(name, 0) != "the"
    and not is_possessive(text_at(name, 0))
    and not name.any(word => kind_of(word) == :body or word.text == "&")
}

// The first date after the verb, or else one that opens its phrase, as in "1946 sold to Weiss".
fn Transfer.date(self) -> DatePhrase? {
  later = @dates.partition_point(date => date.from < @verb)
  if @dates.get(later) is some(date) and date.from < @tokens.size { return date }
  date = try @dates.get(later - 1)
  is_hedged = is_doubt_at(@tokens, date.from - 1)
  mark = text_at(@tokens, date.from - if is_hedged { 2 } else { 1 })
  if date.to == @verb and mark is "," | "(" { date } else { none }
}

// It's none where the verb is rightly read by itself.
fn Transfer.role(self, names: Neighbors, is_person: Bool) -> Role? {
  sense = try sense_at(@tokens, @verb)
  if sense is not :getting | :inheriting | :giving or @comes_after(["not", "never"]) { return none }
  if sense != :giving and is_from_owner(@tokens, @verb) { return Role.lost }
  if @role_by_recipient(if sense == :getting { "by" } else { "to" }, names) is some(role) {
    return role
  }

  if sense != :getting { return none }
  if (@link("from") else @link("at") else @leading_from()) is some(link) {
    role = @role_by_source(@party_at_link(link), names, is_person)
    if role is not none or @tokens[link].text == "from" { return role }
  }

  // As in "where acquired" and "from whom he bought it", but not "where he bought it".
  is_either = if @comes_after(["he", "she", "they"]) {
    @comes_after(["whom", "whose"])
  } else {
    @comes_after(["where"]) and not @tokens[@verb..].any(is_pronoun)
  }

  if is_either { Role.sighted } else { none }
}

fn Transfer.comes_after(self, words: [Text]) -> Bool {
  @tokens[@from..@verb].any(token => words.has(token.text))
}

fn is_pronoun(word: Token) -> Bool { word.text is "him" | "her" | "them" | "behalf" }

// The position of this word after the verb, unless the words have turned to something else, as they
// have in "with funds provided by" and "by descent, 1930–46, to".
fn Transfer.link(self, word: Str) -> Int? {
  second_date = @dates.get(@dates.partition_point(date => date.from < @verb) + 1)?.from
  for at in @verb + 1..@tokens.size - 1 {
    text = @tokens[at].text
    if is_dated(@dates, at) { continue }
    if text == word and not is_dated(@dates, at + 1) { return at }
    has_turned = text is "funds" | "who" | "which" | ";"
      or afterward.has(text)
      or (text == "for" and is_pronoun(@tokens[at + 1]))
      or (text == "," and (second_date else at) < at)
    if has_turned { break }
  }

  none
}

// As in "from his estate purchased".
fn Transfer.leading_from(self) -> Int? {
  @from + try @tokens[@from..@verb].find_last_where(word => word.text == "from")
}

fn Transfer.party_at_link(self, link: Int) -> List<Token> {
  from = if @tokens[link + 1].text == "(" and link + 2 < @tokens.size { link + 2 } else { link + 1 }
  @tokens[from..end_of_name(@tokens, @dates, from)]
}

fn Transfer.role_by_recipient(self, word: Str, names: Neighbors) -> Role? {
  link = try @link(word)
  party = @party_at_link(link)

  // As in "by Agnew's for him".
  if party[1..].any(is_pronoun) { return none }
  is_next = not names.next.is_empty() and is_same_party(party, names.next)
  if is_same_party(party, names.owner) {
    return if is_next and is_name(party) { Role.sighted } else { none }
  }

  // If another entry follows, the present owner isn't this one. Before the date, they'd be an
  // agent.
  is_later = mentions_present_owner(party) and is_dated(@dates, link - 1)
  if is_next or (is_later and not names.next.is_empty()) { return Role.lost }

  // "The museum" may be either.
  if party.size == 2 and kind_of(party[1]) == :body and not names.next.is_empty() {
    return Role.sighted
  }

  if not names_recipient(@tokens, @dates, @verb, link) { return none }

  // Whoever bought it may have been the owner's agent.
  if word == "by" { Role.sighted } else { Role.lost }
}

fn Transfer.role_by_source(self, source: [Token], names: Neighbors, is_person: Bool) -> Role? {
  party = source.filter(word => word.text is not "estate" | "heirs" | "executors" | "widow")
  if not is_same_party(party, names.owner) or party.any(word => word.text == "above") {
    return none
  }

  is_estate = party.size < source.size
  if party.any(word => word.is_capitalized) {
    return if is_estate and not is_same_party(party, names.previous) { Role.lost } else { none }
  }

  // "His estate" may also be that of the owner before.
  match source[0].text {
    "their" | "them" => {}
    "his" | "her" | "him" if is_person => {}
    else => return if is_estate and is_person { Role.sighted } else { none }
  }

  ends_entry = @date()?.from == @dates.last()?.from
  if is_estate and ends_entry and not names.next.is_empty() { Role.lost } else { Role.sighted }
}
