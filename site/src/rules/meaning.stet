// What a date phrase says about the year that an owner got the work, and the year that it left.
import ./years { Year, Years, all_time }

// Each case holds the years in which the thing may have happened. That's one year for "1931", and
// several for "c. 1931" or "after 1931".
pub type Meaning =
  | acquired(Years)    // "purchased 1931"
  | parted(Years)      // "until 1950"
  | held_by(Years)     // "by 1931"
  | still_held(Years)  // "until at least 1950"
  | seen(Years)        // "exhibited 1938"
  | auctioned(Years)   // "(sale, Paris, 1938)"

pub fn Meaning.years(self) -> Years {
  match self {
    :acquired(years) | :parted(years) | :auctioned(years) => years
    :held_by(years) | :still_held(years) | :seen(years) => years
  }
}

// The same years, but said only to be a time when the owner had the work.
pub fn Meaning.as_sighting(self) -> Meaning {
  claim is_sighting(result) and result.years() == @years()

  match self {
    :acquired(years) | :auctioned(years) => :seen(years)
    :parted(years) => :still_held(years)
    :held_by(_) | :still_held(_) | :seen(_) => self
  }
}

// Whether the phrase says just what "exhibited" would of its years.
pub spec fn is_sighting(meaning: Meaning) -> Bool {
  meaning is :held_by(_) | :still_held(_) | :seen(_)
}

// Whether the phrase would be true of an owner who had the work from `start` to `end`.
pub spec fn is_true_of(meaning: Meaning, start: Year, end: Year) -> Bool {
  match meaning {
    :acquired(years) => years.first <= start <= years.last
    :parted(years) => years.first <= end <= years.last
    :auctioned(years) => years.first <= start <= years.last and years.first <= end <= years.last
    :held_by(years) | :still_held(years) | :seen(years) =>
      start <= years.last and years.first <= end
  }
}

// The years that a phrase leaves open for each end of an ownership.
pub data Allowed { start: Years, end: Years }

pub fn Meaning.allowed(self) -> Allowed {
  claim every start: Year, end: Year {
    is_true_of(self, start, end) == (result.start.has(start) and result.end.has(end))
  }

  // "By 1931" leaves open every earlier year for the purchase.
  claim if self is :held_by(years) {
    every start: Year {
      if start <= years.last { result.start.has(start) }
    }
  }

  match self {
    :acquired(years) => Allowed { start: years, end: all_time }
    :parted(years) => Allowed { start: all_time, end: years }
    :auctioned(years) => Allowed { start: years, end: years }
    :held_by(years) | :still_held(years) | :seen(years) => Allowed {
      start: Years.up_to(years.last),
      end: Years.onward(years.first),
    }
  }
}

expect Meaning.held_by(Years.only(1931)).allowed()
  == Allowed { start: Years(0, 1931), end: Years(1931, 9999) }

expect Meaning.parted(Years(1945, 1955)).allowed()
  == Allowed { start: all_time, end: Years(1945, 1955) }
