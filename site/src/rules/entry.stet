// One owner's part of a provenance, once it has been read.
import ./custody { Custody }
import ./meaning { Meaning }

// A place in the paragraph, in bytes.
pub data Span { from: Size, to: Size } where from <= to

pub fn Span.joined(self, other: Span) -> Span {
  Span { from: min(@from, other.from), to: max(@to, other.to) }
}

pub fn Span.covers(self, other: Span) -> Bool { @from <= other.from and other.to <= @to }

// A date, and the words that gave it. A hedged date, such as "probably 1931", narrows nothing.
pub data Statement { meaning: Meaning, words: Span, is_hedged: Bool = false }

// Only a named owner can document a year. "Private collection" is unnamed, and an owner who is
// introduced by "possibly" is doubtful.
pub type Standing = named | unnamed | doubtful

// What follows an entry: a semicolon, a period, or the end of the paragraph.
pub type Link = direct(Span) | gap(Span) | last

pub fn Link.mark(self) -> Span? {
  match self {
    :direct(mark) | :gap(mark) => mark
    :last => none
  }
}

pub data Entry {
  words: Span,
  name: Span,
  standing: Standing = :named,
  is_dealer: Bool = false,
  // The paragraph shows only by a custody that there was such an owner. `name` is that custody's.
  is_implied: Bool = false,
  // These include what the dates of the custodies say.
  statements: List<Statement> = [],
  custodies: List<Custody> = [],
  link: Link = :last,
}

// Whether a statement of this entry may be relied on.
pub fn Entry.trusts(self, statement: Statement) -> Bool {
  @standing != :doubtful and not statement.is_hedged
}

// A semicolon beside a doubtful owner proves nothing, since that owner may never have had the work.
pub fn passes_directly(giver: Entry, taker: Entry) -> Bool {
  giver.link is :direct(_) and giver.standing != :doubtful and taker.standing != :doubtful
}
