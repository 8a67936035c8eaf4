// The brief's rule: every year has its supporting words. This file says what a finding has to rest
// on, which `finding_on` is proved to keep. evidence.stet proves that those words are enough.
import ./entry { Entry, Span }
import ./finding { Finding, Reason }
import ./tenure { Limit, Tenure }
import ./timeline { Timeline }
import ./verdict { certain_owners, dispute_over, gap_after, verdict_on }
import ./years { Year }

// Whether each date leads back to its own owner, and only the last entry has no mark after it. The
// reader is tested to give nothing else.
pub spec fn is_laid_out(timeline: Timeline) -> Bool {
  every at, entry in timeline.entries {
    (entry.link != :last or at == timeline.entries.size - 1)
      and every statement in entry.statements { timeline.entry_with(statement.words) == at }
  }
}

pub spec fn is_finding_on(timeline: Timeline, year: Year, finding: Finding) -> Bool {
  is_laid_out(timeline)
    and finding.verdict == verdict_on(timeline, year)
    and (finding.verdict != :documented or finding.owners == certain_owners(timeline, year))
    and is_true_reason(timeline, year, finding.reason)
    and (timeline.entries.is_empty()
      or are_its_grounds(timeline, finding.reason, finding.owners, finding.words))
}

pub spec fn is_true_reason(timeline: Timeline, year: Year, reason: Reason) -> Bool {
  (entries, tenures, verdict) = (timeline.entries, timeline.tenures, verdict_on(timeline, year))
  match reason {
    :held => verdict == :documented
      and every at in 0..entries.size { not touches_gap(timeline, at, year) }
    :held_beside_gap => verdict == :documented
      and any at in 0..entries.size { touches_gap(timeline, at, year) }
    :held_on_disputed_date => verdict == :documented and any tenure in tenures {
      tenure.is_certain(year) and (tenure.start.is_crossed() or tenure.end.is_crossed())
    }
    :clash(window) => verdict == :contradictory and dispute_over(timeline, year) == window
    :gap(at) => verdict == :uncertain and 0 <= at and touches_gap(timeline, at, year)
    :unproven(at) =>
      verdict == :uncertain and may_have_it(timeline, at, year) and entries[at].standing != :named
    :undated_transfer(giver, taker) => verdict == :uncertain
      and giver <= taker
      and may_have_it(timeline, giver, year)
      and may_have_it(timeline, taker, year)
      and entries[giver].standing == :named
      and entries[taker].standing == :named
    :before_first_date =>
      verdict == :uncertain and tenures.first() is some(first) and year < first.start.latest.year
    :after_last_date =>
      verdict == :uncertain and tenures.last() is some(last) and last.end.earliest.year < year
    :no_owners => verdict == :uncertain and entries.is_empty()
  }
}

spec fn touches_gap(timeline: Timeline, at: Int, year: Year) -> Bool {
  require 0 <= at

  at < timeline.entries.size and gap_after(timeline, at) is some(gap) and gap.has(year)
}

spec fn may_have_it(timeline: Timeline, at: Int, year: Year) -> Bool {
  0 <= at < timeline.entries.size and timeline.tenures[at].longest().has(year)
}

// The owners and the gaps leave no hole between them, except where dates clash.
pub proof fn is_with_someone_or_in_gap(timeline: Timeline, year: Year, last: Int) {
  require is_laid_out(timeline), 0 <= last < timeline.entries.size
  require verdict_on(timeline, year) != :contradictory
  require timeline.tenures[0].start.earliest.year <= year <= timeline.tenures[last].end.latest.year
  claim any at in 0..=last {
    may_have_it(timeline, at, year) or touches_gap(timeline, at, year)
  }

  if last > 0 and year <= timeline.tenures[last - 1].end.latest.year {
    is_with_someone_or_in_gap(timeline, year, last - 1)
  }
}

// Whether the reason is about the owner at this position. `owners` are those who had the work.
pub spec fn is_about(timeline: Timeline, reason: Reason, owners: [Int], at: Int) -> Bool {
  match reason {
    :held | :held_beside_gap | :held_on_disputed_date => owners.has(at)
    :gap(before) => at == before or at == before + 1
    :unproven(owner) => at == owner
    :undated_transfer(giver, taker) => at == giver or at == taker
    :before_first_date => at == 0
    :after_last_date => at == timeline.entries.size - 1
    :clash(_) | :no_owners => false
  }
}

// Whether these are the words of a date that bounds the years which the reason is about.
pub spec fn rests_on(timeline: Timeline, reason: Reason, owners: [Int], date: Span) -> Bool {
  last = timeline.entries.size - 1
  match reason {
    :held | :held_beside_gap | :held_on_disputed_date => any at in owners {
      is_either(date, tenure_of(timeline, at).start.latest, tenure_of(timeline, at).end.earliest)
    }
    :clash(window) => is_either(date, window.earliest, window.latest)
    :gap(at) => is_either(
      date,
      tenure_of(timeline, at).end.earliest,
      tenure_of(timeline, at + 1).start.latest,
    )
    :unproven(at) =>
      is_either(date, tenure_of(timeline, at).start.earliest, tenure_of(timeline, at).end.latest)
    :undated_transfer(giver, taker) => is_either(
      date,
      tenure_of(timeline, giver).end.earliest,
      tenure_of(timeline, taker).start.latest,
    )
    :before_first_date =>
      is_either(date, tenure_of(timeline, 0).start.earliest, tenure_of(timeline, 0).start.latest)
    :after_last_date =>
      is_either(date, tenure_of(timeline, last).end.earliest, tenure_of(timeline, last).end.latest)
    :no_owners => false
  }
}

spec fn tenure_of(timeline: Timeline, at: Int) -> Tenure {
  if 0 <= at < timeline.tenures.size { timeline.tenures[at] } else { Tenure {} }
}

spec fn is_either(date: Span, one: Limit, other: Limit) -> Bool {
  one.words == date or other.words == date
}

// Whether the reason is about this owner, or rests on one of their dates.
pub spec fn involves(timeline: Timeline, reason: Reason, owners: [Int], at: Int) -> Bool {
  is_about(timeline, reason, owners, at) or any date: Span {
    rests_on(timeline, reason, owners, date) and timeline.entry_with(date) == at
  }
}

// Whether the words are just the dates that the reason rests on, and the names and marks from the
// first owner that it involves to the last.
pub spec fn are_its_grounds(
  timeline: Timeline,
  reason: Reason,
  owners: [Int],
  words: [Span],
) -> Bool {
  any first in 0..timeline.entries.size {
    any last in first..timeline.entries.size {
      are_grounds_between(timeline, reason, owners, words, first, last)
    }
  }
}

pub spec fn are_grounds_between(
  timeline: Timeline,
  reason: Reason,
  owners: [Int],
  words: [Span],
  first: Int,
  last: Int,
) -> Bool {
  spans_all = every at in 0..timeline.entries.size {
    if involves(timeline, reason, owners, at) { first <= at <= last }
  }

  spans_no_more =
    involves(timeline, reason, owners, first) and involves(timeline, reason, owners, last)
  spans_all and spans_no_more and every span: Span {
    words.has(span)
      == (rests_on(timeline, reason, owners, span)
        or is_name_or_mark(timeline.entries, first, last, span))
  }
}

pub spec fn is_name_or_mark(entries: [Entry], first: Int, last: Int, span: Span) -> Bool {
  any at in first..=last { is_quoted_at(entries, at, last, span) }
}

pub spec fn is_quoted_at(entries: [Entry], at: Int, last: Int, span: Span) -> Bool {
  0 <= at < entries.size
    and (span == naming_words(entries[at]) or (at < last and entries[at].link.mark() == span))
}

// A doubtful owner's entry is quoted whole, so that the doubt is too.
pub spec fn naming_words(entry: Entry) -> Span {
  if entry.standing == :doubtful { entry.words } else { entry.name }
}
