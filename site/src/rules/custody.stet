// A time when someone held the work for its owner, without owning it.
import ./entry { Entry, Span }
import ./years { Year, Years }

// The phrase leads up to the holder's name.
pub table CustodyKind | phrase: Str {
  loan                | "on loan to"
  deposit             | "on deposit with"
  consignment         | "on consignment with"
  unsold              | "unsold at"
}

// What its dates say of the owner is among the owner's statements, so nothing here bears on a
// verdict.
pub data Custody {
  kind: CustodyKind,
  holder: Span,
  // The words that give its kind or its return, and any semicolons that tie it to its owner.
  words: List<Span> = [],
  // Where the next entry names its owner again.
  returned_to: Span? = none,
  is_hedged: Bool = false,
  // From its first stated year to its last.
  stated: Years? = none,
  // The same, without any date that has a hedge of its own.
  unhedged: Years? = none,
}

// The years in which the holder is plainly said to have had the work.
pub fn Custody.sure_years(self) -> Years? {
  if @is_hedged { none } else { @unhedged }
}

pub fn Custody.covers(self, year: Year) -> Bool { @sure_years() is some(years) and years.has(year) }

// `owner` is a position in the timeline's entries.
pub data OwnersCustody { owner: Int, custody: Custody }

// The custodies that cover the year, in the paragraph's order.
pub fn custodies_in(entries: [Entry], year: Year) -> List<OwnersCustody> {
  claim every held in result {
    0 <= held.owner < entries.size
      and entries[held.owner].custodies.has(held.custody)
      and not held.custody.is_hedged
      and held.custody.unhedged is some(years)
      and years.has(year)
  }

  claim every owner, entry in entries {
    every custody in entry.custodies {
      if not custody.is_hedged and custody.unhedged is some(years) and years.has(year) {
        result.has(OwnersCustody { owner, custody })
      }
    }
  }

  var found = List<OwnersCustody>()
  for owner, entry in entries {
    for custody in entry.custodies {
      if custody.covers(year) { found.push(OwnersCustody { owner, custody }) }
    }
  }

  found
}
