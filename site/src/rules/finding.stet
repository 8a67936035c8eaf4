// Explains the verdict on a year: why it was given, who had the work, and which words say so.
import ./custody { OwnersCustody, custodies_in }
import ./entry { Span }
import ./grounds {
  are_grounds_between, are_its_grounds, involves, is_about, is_finding_on, is_laid_out,
  is_name_or_mark, is_quoted_at, is_true_reason, is_with_someone_or_in_gap, rests_on,
}
import ./sources { a_contradiction_is_a_clash }
import ./tenure { Window }
import ./timeline { Timeline }
import ./verdict {
  Verdict, certain_owners, dispute_over, gap_after, gap_over, unproven_owner_in, verdict_on,
}
import ./years { Year }

// The numbers are positions in the timeline's entries.
pub type Reason =
  | held
  | held_beside_gap
  | held_on_disputed_date
  | clash(Window)
  | gap(after: Int)
  | unproven(owner: Int)
  | undated_transfer(giver: Int, taker: Int)
  | before_first_date
  | after_last_date
  | no_owners

pub data Finding {
  verdict: Verdict,
  reason: Reason,
  // Those who had the work, if the year is documented.
  owners: List<Int>,
  // The supporting words, in the paragraph's order.
  words: List<Span>,
  custodies: List<OwnersCustody>,
}

pub fn finding_on(timeline: Timeline, year: Year) -> Finding {
  claim result.verdict == verdict_on(timeline, year)
  claim if result.verdict == :documented { result.owners == certain_owners(timeline, year) }
  claim if is_laid_out(timeline) { is_finding_on(timeline, year, result) }
  claim result.custodies == custodies_in(timeline.entries, year)
  claim every at in 1..result.words.size { result.words[at - 1].from <= result.words[at].from }

  verdict = verdict_on(timeline, year)
  (reason, owners) = match verdict {
    :documented => (why_documented(timeline, year), certain_owners(timeline, year))
    :uncertain => (why_uncertain(timeline, year), List<Int>())
    :contradictory => {
      window = dispute_over(timeline, year) else panic("a contradictory year has a dispute")
      (Reason.clash(window), List<Int>())
    }
  }

  words = supporting_words(timeline, year, reason, owners)
  Finding { verdict, reason, owners, words, custodies: custodies_in(timeline.entries, year) }
}

fn positions(timeline: Timeline) -> List<Int> { List.filled_by(timeline.entries.size, at => at) }

fn why_documented(timeline: Timeline, year: Year) -> Reason {
  proved require verdict_on(timeline, year) == :documented
  claim is_true_reason(timeline, year, result)

  tenures = certain_owners(timeline, year).map(at => timeline.tenures[at])
  if tenures.all(tenure => tenure.start.is_crossed() or tenure.end.is_crossed()) {
    return :held_on_disputed_date
  }

  if gap_touching(timeline, year) is none { :held } else { :held_beside_gap }
}

// A year can be uncertain for several reasons, and this gives the one to look into first.
fn why_uncertain(timeline: Timeline, year: Year) -> Reason {
  proved require verdict_on(timeline, year) == :uncertain
  claim is_true_reason(timeline, year, result)

  first = timeline.tenures.first() else return :no_owners
  last = timeline.tenures.last() else return :no_owners
  possible = positions(timeline).filter(at => timeline.tenures[at].longest().has(year))
  unproven = possible.filter(at => timeline.entries[at].standing != :named)
  if unproven.first_where(at => timeline.tenures[at].is_certain(year)) is some(at) {
    return :unproven(at)
  }

  if gap_over(timeline, year) is some(at) { return :gap(at) }
  if unproven_owner_in(timeline, year) is some(at) { return :unproven(at) }
  if year < first.start.latest.year { return :before_first_date }
  if year > last.end.earliest.year { return :after_last_date }

  // What's left is the first or last year of such a stretch, or a year between named owners.
  if gap_touching(timeline, year) is some(at) { return :gap(at) }
  if unproven.first() is some(at) { return :unproven(at) }

  // So the index below can't fail.
  prove if is_laid_out(timeline) { not possible.is_empty() } by {
    is_with_someone_or_in_gap(timeline, year, timeline.entries.size - 1)
  }

  :undated_transfer(possible[0], possible[possible.size - 1])
}

fn gap_touching(timeline: Timeline, year: Year) -> Int? {
  positions(timeline).first_where(at => gap_after(timeline, at) is some(gap) and gap.has(year))
}

fn supporting_words(timeline: Timeline, year: Year, reason: Reason, owners: [Int]) -> List<Span> {
  proved require is_true_reason(timeline, year, reason)
  proved require if reason is :held | :held_beside_gap | :held_on_disputed_date {
    owners == certain_owners(timeline, year)
  }

  claim if is_laid_out(timeline) and not timeline.entries.is_empty() {
    are_its_grounds(timeline, reason, owners, result)
  }

  claim every at in 1..result.size { result[at - 1].from <= result[at].from }

  (subjects, dates) = grounds_of(timeline, reason, owners)
  words = quote(timeline, subjects, dates)
  spec cited = subjects + dates.filter_map(date => timeline.entry_with(date))
  prove every at: Int { cited.has(at) == involves(timeline, reason, owners, at) }
  prove every at in cited { 0 <= at < timeline.entries.size }
  prove if is_laid_out(timeline) and not timeline.entries.is_empty() { not cited.is_empty() } by {
    if reason is :clash(window) {
      a_contradiction_is_a_clash(timeline, year)
      prove window.earliest.words is some(date)
        and dates.has(date)
        and timeline.entry_with(date) is some(at)
        and cited.has(at)
    }
  }

  prove if cited.min() is some(first) and cited.max() is some(last) {
    are_grounds_between(timeline, reason, owners, words, first, last)
  }

  words
}

// The owners that a reason is about, and the dates that it rests on.
fn grounds_of(timeline: Timeline, reason: Reason, owners: [Int]) -> (List<Int>, List<Span>) {
  claim every at: Int { result.0.has(at) == is_about(timeline, reason, owners, at) }
  claim every date: Span {
    result.1.has(date) == rests_on(timeline, reason, owners, date)
  }

  tenures = timeline.tenures
  last = tenures.size - 1
  match reason {
    :held | :held_beside_gap | :held_on_disputed_date =>
      (owners, owners.flat_map(at => tenures[at].shortest().dates()))
    :clash(window) => ([], window.dates())
    :gap(at) => ([at, at + 1], (gap_after(timeline, at) else panic("a gap has a period")).dates())
    :unproven(at) => ([at], tenures[at].longest().dates())
    :undated_transfer(giver, taker) => {
      window = Window { earliest: tenures[giver].end.earliest, latest: tenures[taker].start.latest }
      ([giver, taker], window.dates())
    }
    :before_first_date => ([0], tenures[0].start.dates())
    :after_last_date => ([last], tenures[last].end.dates())
    :no_owners => ([], [])
  }
}

// A date from one entry bears on another through the names and marks between them, so those are
// quoted too.
fn quote(timeline: Timeline, owners: [Int], dates: [Span]) -> List<Span> {
  spec cited = owners + dates.filter_map(date => timeline.entry_with(date))
  claim if cited.min() is some(first) and cited.max() is some(last) {
    every span: Span {
      result.has(span) == (dates.has(span) or is_name_or_mark(timeline.entries, first, last, span))
    }
  }

  claim every at in 1..result.size { result[at - 1].from <= result[at].from }

  involved = owners + dates.filter_map(date => timeline.entry_with(date))
  (first, last) = (involved.min() else return [], involved.max() else return [])
  var words = List<Span>()
  for at in first..last + 1 {
    invariant every span: Span {
      words.has(span) == any done in first..at { is_quoted_at(timeline.entries, done, last, span) }
    }

    entry = timeline.entries[at]
    words.push(if entry.standing == :doubtful { entry.words } else { entry.name })
    if at < last and entry.link.mark() is some(mark) { words.push(mark) }
  }

  spec names_and_marks = words
  prove every span: Span {
    words.has(span) == is_name_or_mark(timeline.entries, first, last, span)
  }

  for at, date in dates {
    invariant every span: Span {
      words.has(span) == (names_and_marks.has(span) or dates[..at].has(span))
    }

    if not words.has(date) { words.push(date) }
  }

  words.sorted_by(span => span.from)
}
