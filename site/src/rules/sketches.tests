// Builds entries for the rules' tests, without any text to read.
import ./entry { Entry, Link, Span, Standing, Statement }
import ./meaning { Meaning }
import ./years { Year, Years }

const nowhere = Span { from: 0, to: 0 }
pub const semicolon = Link.direct(nowhere)
pub const period = Link.gap(nowhere)

pub fn owner(meanings: [Meaning], link: Link = :last, standing: Standing = :named) -> Entry {
  statements = meanings.map(meaning => Statement { meaning, words: nowhere })
  Entry { words: nowhere, name: nowhere, standing, statements, link }
}

pub fn bought(year: Year) -> Meaning { :acquired(Years.only(year)) }

pub fn until(year: Year) -> Meaning { :parted(Years.only(year)) }

pub fn held_by(year: Year) -> Meaning { :held_by(Years.only(year)) }

pub fn until_at_least(year: Year) -> Meaning { :still_held(Years.only(year)) }

// A generated provenance has so few years to choose from that its dates often meet and clash.
pub type FewYears = Int where 1931 <= it <= 1934
pub type Kind = acquired | parted | held_by | still_held | seen | auctioned
pub data DateSketch { kind: Kind, one: FewYears, other: FewYears, is_hedged: Bool }
pub data Sketch { first: DateSketch?, second: DateSketch?, standing: Standing, is_direct: Bool }

// Every phrase and mark gets a span of its own, so that a test can tell which were quoted.
pub fn entries_of(sketches: [Sketch]) -> List<Entry> {
  var entries = List<Entry>()
  for at, sketch in sketches {
    from = at * 10
    var statements = List<Statement>()
    if sketch.first is some(date) { statements.push(statement_of(date, byte_at(from + 1))) }
    if sketch.second is some(date) { statements.push(statement_of(date, byte_at(from + 2))) }
    mark = byte_at(from + 3)
    link: Link = if sketch.is_direct { :direct(mark) } else { :gap(mark) }
    entries.push(Entry {
      words: Span { from, to: from + 3 },
      name: byte_at(from),
      standing: sketch.standing,
      statements,
      link: if at + 1 < sketches.size { link } else { :last },
    })
  }

  entries
}

fn byte_at(from: Size) -> Span { Span { from, to: from + 1 } }

fn statement_of(date: DateSketch, words: Span) -> Statement {
  years = Years(date.one, date.other)
  meaning: Meaning = match date.kind {
    :acquired => :acquired(years)
    :parted => :parted(years)
    :held_by => :held_by(years)
    :still_held => :still_held(years)
    :seen => :seen(years)
    :auctioned => :auctioned(years)
  }

  Statement { meaning, words, is_hedged: date.is_hedged }
}
