// What each verdict promises the curator, in terms of what could really have happened.
import ./histories {
  Ownership, admits, history_near, is_consistent, keeps_every_history, offers_only_real_years,
}
import ./timeline { Timeline }
import ./verdict { certain_owners, gap_after, gap_over, unproven_owner_in, verdict_on }
import ./years { Year, distant_future, distant_past }

spec fn has_it_in(owned: Ownership, year: Year) -> Bool { owned.start <= year <= owned.end }

// In a documented year, each owner who is shown is named, and had the work in every history.
pub proof fn documented_is_certain(timeline: Timeline, history: [Ownership], year: Year) {
  require admits(timeline.entries, history), verdict_on(timeline, year) == :documented
  claim not certain_owners(timeline, year).is_empty()
  claim every at in certain_owners(timeline, year) {
    timeline.entries[at].standing == :named and has_it_in(history[at], year)
  }

  prove every at in certain_owners(timeline, year) { has_it_in(history[at], year) } by {
    keeps_every_history(timeline, history, at)
  }
}

// A provenance that could be true is never called contradictory.
pub proof fn no_false_alarm(timeline: Timeline, history: [Ownership], year: Year) {
  require admits(timeline.entries, history)
  claim verdict_on(timeline, year) != :contradictory

  prove every at in 0..history.size {
    not timeline.tenures[at].start.disputes(year) and not timeline.tenures[at].end.disputes(year)
  } by {
    keeps_every_history(timeline, history, at)
  }
}

// A provenance with no contradictory year could be true.
pub proof fn no_contradiction_is_missed(timeline: Timeline) {
  require every year: Year { verdict_on(timeline, year) != :contradictory }
  claim admits(timeline.entries, history_near(timeline, distant_past))

  // A crossed window would make its own latest year contradictory, so there is none.
  prove every tenure in timeline.tenures {
    verdict_on(timeline, tenure.start.latest.year) != :contradictory
      and verdict_on(timeline, tenure.end.latest.year) != :contradictory
  }

  // So the history that has everything as early as it can be is admitted.
  offers_only_real_years(timeline, distant_past)
}

// An uncertain year that no gap or unproven owner leaves open isn't certain for any named owner.
pub proof fn uncertain_has_a_cause(timeline: Timeline, year: Year, at: Int) {
  require is_consistent(timeline), distant_past < year < distant_future
  require verdict_on(timeline, year) == :uncertain
  require gap_over(timeline, year) is none and unproven_owner_in(timeline, year) is none
  require 0 <= at < timeline.entries.size and timeline.entries[at].standing == :named
  claim not has_it_in(history_near(timeline, distant_past)[at], year)
    or not has_it_in(history_near(timeline, distant_future)[at], year)
}

// The harm to rule out: a year that the work could have spent in unknown hands is passed as
// documented.
pub proof fn no_lost_year_is_passed(timeline: Timeline, history: [Ownership], at: Int, year: Year) {
  require admits(timeline.entries, history), 0 <= at < history.size

  spec is_lost_after = at + 1 < history.size and history[at].end < year < history[at + 1].start
  spec is_unproven =
    timeline.entries[at].standing != :named and history[at].start < year < history[at].end
  claim if is_lost_after or is_unproven { verdict_on(timeline, year) != :documented }

  // A documented year has an owner in every history, who comes wholly before or after the stretch.
  if verdict_on(timeline, year) == :documented {
    witness = certain_owners(timeline, year)[0]
    keeps_every_history(timeline, history, witness)
    if witness < at { keeps_order(timeline, history, witness, at) }
  }
}

proof fn keeps_order(timeline: Timeline, history: [Ownership], before: Int, after: Int) {
  require admits(timeline.entries, history), 0 <= before < after < history.size
  decreases after
  claim history[before].end <= history[after].start

  if before < after - 1 { keeps_order(timeline, history, before, after - 1) }
}

// However short a possible gap is, some year in it needs documents.
pub proof fn no_gap_is_hidden(timeline: Timeline, at: Int) {
  require 0 <= at < timeline.entries.size - 1 and timeline.entries[at].link is :gap(_)

  spec first = timeline.tenures[at].end.earliest.year
  spec last = timeline.tenures[at + 1].start.latest.year
  claim any year: Year {
    min(first, last) <= year <= max(first, last) and verdict_on(timeline, year) != :documented
  }

  if last - first >= 2 { prove verdict_on(timeline, first + 1) != :documented }
}
