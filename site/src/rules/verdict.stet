// Classes a year as documented, uncertain or contradictory.
import ./tenure { Window }
import ./timeline { Timeline }
import ./years { Year }

pub table Verdict | label: Str {
  documented      | "Documented"
  uncertain       | "Uncertain"
  contradictory   | "Contradictory"
}

pub fn verdict_on(timeline: Timeline, year: Year) -> Verdict {
  if dispute_over(timeline, year) is not none { return :contradictory }
  if gap_over(timeline, year) is not none { return :uncertain }
  if unproven_owner_in(timeline, year) is not none { return :uncertain }
  if certain_owners(timeline, year).is_empty() { :uncertain } else { :documented }
}

// The first window whose crossed limits take in the year.
pub fn dispute_over(timeline: Timeline, year: Year) -> Window? {
  claim (result is none) == every tenure in timeline.tenures {
    not tenure.start.disputes(year) and not tenure.end.disputes(year)
  }

  claim if result is some(window) {
    window.disputes(year)
      and any tenure in timeline.tenures { window == tenure.start or window == tenure.end }
  }

  for tenure in timeline.tenures {
    if tenure.start.disputes(year) { return tenure.start }
    if tenure.end.disputes(year) { return tenure.end }
  }

  none
}

// The positions of the named owners who certainly had the work at some time in the year.
pub fn certain_owners(timeline: Timeline, year: Year) -> List<Int> {
  claim every at in result {
    0 <= at < timeline.entries.size and is_witness(timeline, at, year)
  }

  claim every at in 0..timeline.entries.size {
    if is_witness(timeline, at, year) { not result.is_empty() }
  }

  var found = List<Int>()
  for at in 0..timeline.entries.size {
    if is_witness(timeline, at, year) { found.push(at) }
  }

  found
}

pub fn is_witness(timeline: Timeline, at: Int, year: Year) -> Bool {
  timeline.entries[at].standing == :named and timeline.tenures[at].is_certain(year)
}

// The longest that the possible gap after this owner could be, if a period follows the entry.
pub fn gap_after(timeline: Timeline, at: Size) -> Window? {
  claim never panics

  if at + 1 >= timeline.entries.size or timeline.entries[at].link is not :gap(_) { return none }
  Window {
    earliest: timeline.tenures[at].end.earliest,
    latest: timeline.tenures[at + 1].start.latest,
  }
}

// The position of the first owner whose following gap leaves the year open.
pub fn gap_over(timeline: Timeline, year: Year) -> Int? {
  claim if result is some(at) {
    0 <= at < timeline.entries.size and is_in_gap(timeline, at, year)
  }

  claim (result is none)
    == every at in 0..timeline.entries.size { not is_in_gap(timeline, at, year) }

  for at in 0..timeline.entries.size {
    if is_in_gap(timeline, at, year) { return at }
  }

  none
}

fn is_in_gap(timeline: Timeline, at: Int, year: Year) -> Bool {
  gap_after(timeline, at) is some(gap) and leaves_open(gap, year)
}

// The position of the first unnamed or doubtful owner who leaves the year open.
pub fn unproven_owner_in(timeline: Timeline, year: Year) -> Int? {
  claim if result is some(at) {
    0 <= at < timeline.entries.size and is_with_unproven(timeline, at, year)
  }

  claim (result is none)
    == every at in 0..timeline.entries.size { not is_with_unproven(timeline, at, year) }

  for at in 0..timeline.entries.size {
    if is_with_unproven(timeline, at, year) { return at }
  }

  none
}

fn is_with_unproven(timeline: Timeline, at: Int, year: Year) -> Bool {
  timeline.entries[at].standing != :named and leaves_open(timeline.tenures[at].longest(), year)
}

// A stretch with no named owner leaves open the years inside it, while its first and last years
// belong to the owners on either side. One that's too short to have a year inside it would then
// pass unseen, so it leaves open the years that it touches.
fn leaves_open(stretch: Window, year: Year) -> Bool {
  (first, last) = (stretch.earliest.year, stretch.latest.year)
  if last - first >= 2 { first < year < last } else { first <= year <= last }
}
