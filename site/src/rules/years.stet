// Years, and runs of them. The page reasons in whole years, as a provenance mostly does.

pub type Year = Int where 0 <= it <= 9999

// These stand for "no limit" at either end. No date that the page reads comes near them.
pub const distant_past: Year = 0
pub const distant_future: Year = 9999

// A run of years, which includes both of its ends.
pub data Years { first: Year, last: Year } where first <= last

pub const all_time = Years { first: distant_past, last: distant_future }

// The run between two years, whichever of them comes first.
pub fn Years.new(one: Year, other: Year) -> Years {
  Years { first: min(one, other), last: max(one, other) }
}

pub fn Years.only(year: Year) -> Years { Years(year, year) }

pub fn Years.up_to(last: Year) -> Years { Years(distant_past, last) }

pub fn Years.onward(first: Year) -> Years { Years(first, distant_future) }

// Returns none if `last` comes before `first`.
pub fn Years.in_order(first: Year, last: Year) -> Years? {
  if first <= last { Years { first, last } } else { none }
}

pub fn Years.has(self, year: Int) -> Bool { @first <= year <= @last }

pub fn Years.count(self) -> Int { @last - @first + 1 }

// The shortest run that covers both.
pub fn Years.joined(self, other: Years) -> Years {
  Years(min(@first, other.first), max(@last, other.last))
}

pub fn Years.overlap(self, other: Years) -> Years? {
  claim every year: Year {
    (@has(year) and other.has(year)) == (result is some(both) and both.has(year))
  }

  Years.in_order(max(@first, other.first), min(@last, other.last))
}

// Moves each end outward, and stops at the ends of time.
pub fn Years.widened(self, margin: Year) -> Years {
  Years(max(@first - margin, distant_past), min(@last + margin, distant_future))
}

pub fn Years.label(self) -> Text {
  if @first == @last { "{@first}" } else { "{@first}–{@last}" }
}

expect Years(1945, 1933).label() == "1933–1945" and Years.only(1938).label() == "1938"
expect Years(1933, 1945).count() == 13
expect Years(1933, 1945).overlap(Years(1945, 1950)) == Years.only(1945)
expect Years(1933, 1945).overlap(Years(1946, 1950)) is none
expect Years(1933, 1935).joined(Years.only(1950)).widened(2) == Years(1931, 1952)
