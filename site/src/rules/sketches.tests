// Builds entries for the rules' tests, without any text to read.
import ./entry { Entry, Link, Span, Standing, Statement }
import ./meaning { Meaning }
import ./years { Year, Years }

const nowhere = Span { from: 0, to: 0 }
pub const semicolon = Link.direct(nowhere)
pub const period = Link.gap(nowhere)

pub fn owner(meanings: [Meaning], link: Link = :last, standing: Standing = :named) -> Entry {
  statements = meanings.map(meaning => Statement { meaning, words: nowhere })
  Entry { words: nowhere, name: nowhere, standing, statements, link }
}

pub fn bought(year: Year) -> Meaning { :acquired(Years.only(year)) }

pub fn until(year: Year) -> Meaning { :parted(Years.only(year)) }

pub fn held_by(year: Year) -> Meaning { :held_by(Years.only(year)) }

pub fn until_at_least(year: Year) -> Meaning { :still_held(Years.only(year)) }
