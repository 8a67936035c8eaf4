// Explains the verdict on a year: why it was given, who had the work, and which words say so.
import ./entry { Span }
import ./tenure { Window }
import ./timeline { Timeline }
import ./verdict {
  Verdict, certain_owners, dispute_over, gap_after, gap_over, unproven_owner_in, verdict_on,
}
import ./years { Year }

// The numbers are positions in the timeline's entries.
pub type Reason =
  | held
  | held_beside_gap
  | held_on_disputed_date
  | clash(Window)
  | gap(after: Int)
  | unproven(owner: Int)
  | undated_transfer(giver: Int, taker: Int)
  | before_first_date
  | after_last_date
  | no_owners

pub data Finding {
  verdict: Verdict,
  reason: Reason,
  // Those who had the work, if the year is documented.
  owners: List<Int>,
  // The supporting words, in the paragraph's order.
  words: List<Span>,
}

pub fn finding_on(timeline: Timeline, year: Year) -> Finding {
  claim result.verdict == verdict_on(timeline, year)
  claim if result.verdict == :documented { result.owners == certain_owners(timeline, year) }

  verdict = verdict_on(timeline, year)
  (reason, owners) = match verdict {
    :documented => (why_documented(timeline, year), certain_owners(timeline, year))
    :uncertain => (why_uncertain(timeline, year), List<Int>())
    :contradictory => {
      window = dispute_over(timeline, year) else panic("a contradictory year has a dispute")
      (Reason.clash(window), List<Int>())
    }
  }

  Finding { verdict, reason, words: supporting_words(timeline, reason, owners), owners }
}

fn positions(timeline: Timeline) -> List<Int> { List.filled_by(timeline.entries.size, at => at) }

fn why_documented(timeline: Timeline, year: Year) -> Reason {
  tenures = certain_owners(timeline, year).map(at => timeline.tenures[at])
  if tenures.all(tenure => tenure.start.is_crossed() or tenure.end.is_crossed()) {
    return :held_on_disputed_date
  }

  if gap_touching(timeline, year) is none { :held } else { :held_beside_gap }
}

// A year can be uncertain for several reasons, and this gives the one to look into first.
fn why_uncertain(timeline: Timeline, year: Year) -> Reason {
  first = timeline.tenures.first() else return :no_owners
  last = timeline.tenures.last() else return :no_owners
  possible = positions(timeline).filter(at => timeline.tenures[at].longest().has(year))
  unproven = possible.filter(at => timeline.entries[at].standing != :named)
  if unproven.first_where(at => timeline.tenures[at].is_certain(year)) is some(at) {
    return :unproven(at)
  }

  if gap_over(timeline, year) is some(at) { return :gap(at) }
  if unproven_owner_in(timeline, year) is some(at) { return :unproven(at) }
  if year < first.start.latest.year { return :before_first_date }
  if year > last.end.earliest.year { return :after_last_date }

  // What's left is the first or last year of such a stretch, or a year between named owners.
  if gap_touching(timeline, year) is some(at) { return :gap(at) }
  if unproven.first() is some(at) { return :unproven(at) }
  :undated_transfer(possible[0], possible[possible.size - 1])
}

fn gap_touching(timeline: Timeline, year: Year) -> Int? {
  positions(timeline).first_where(at => gap_after(timeline, at) is some(gap) and gap.has(year))
}

fn supporting_words(timeline: Timeline, reason: Reason, owners: [Int]) -> List<Span> {
  tenures = timeline.tenures
  last = tenures.size - 1
  match reason {
    :held | :held_beside_gap | :held_on_disputed_date =>
      quote(timeline, owners, owners.flat_map(at => tenures[at].shortest().dates()))
    :clash(window) => quote(timeline, [], window.dates())
    :gap(at) => quote(timeline, [at, at + 1], gap_after(timeline, at)?.dates() else [])
    :unproven(at) => quote(timeline, [at], tenures[at].longest().dates())
    :undated_transfer(giver, taker) => {
      window = Window { earliest: tenures[giver].end.earliest, latest: tenures[taker].start.latest }
      quote(timeline, [giver, taker], window.dates())
    }
    :before_first_date => quote(timeline, [0], tenures[0].start.dates())
    :after_last_date => quote(timeline, [last], tenures[last].end.dates())
    :no_owners => []
  }
}

// A date from one entry bears on another through the names and marks between them, so those are
// quoted too.
fn quote(timeline: Timeline, owners: [Int], dates: [Span]) -> List<Span> {
  involved = owners + dates.filter_map(date => timeline.entry_with(date))
  (first, last) = (involved.min() else return [], involved.max() else return [])
  var words = List<Span>()
  for at in first..=last {
    entry = timeline.entries[at]
    words.push(if entry.standing == :doubtful { entry.words } else { entry.name })
    if at < last and entry.link.mark() is some(mark) { words.push(mark) }
  }

  for date in dates {
    if not words.has(date) { words.push(date) }
  }

  words.sorted_by(span => span.from)
}
