// The brief's rule: dates narrow each other only as the stated order and transfers allow.
//
// A history gives every owner an exact first and last year. This file says which histories a
// provenance admits, without any mention of windows, and proves that the timeline matches them.
import ./entry { Entry }
import ./meaning { is_true_of }
import ./tenure { Window }
import ./timeline { Timeline }
import ./years { Year, distant_past }

pub data Ownership { start: Year, end: Year }

pub spec fn has_it_in(owned: Ownership, year: Year) -> Bool { owned.start <= year <= owned.end }

pub spec fn admits(entries: [Entry], history: [Ownership]) -> Bool {
  history.size == entries.size and every at in 0..entries.size {
    suits_entry(entries[at], history[at]) and suits_link(entries, history, at)
  }
}

spec fn suits_entry(entry: Entry, owned: Ownership) -> Bool {
  owned.start <= owned.end and every statement in entry.statements {
    entry.standing == :doubtful
      or statement.is_hedged
      or is_true_of(statement.meaning, owned.start, owned.end)
  }
}

pub spec fn suits_link(entries: [Entry], history: [Ownership], at: Int) -> Bool {
  if at + 1 >= entries.size { return true }
  is_doubted = entries[at].standing == :doubtful or entries[at + 1].standing == :doubtful
  if entries[at].link is :direct(_) and not is_doubted {
    return history[at].end == history[at + 1].start
  }

  history[at].end <= history[at + 1].start
}

// No narrowing goes too far: whatever really happened lies inside every window.
pub proof fn keeps_every_history(timeline: Timeline, history: [Ownership], at: Int) {
  require admits(timeline.entries, history), 0 <= at < history.size
  claim timeline.tenures[at].start.has(history[at].start)
  claim timeline.tenures[at].end.has(history[at].end)

  is_not_too_early(timeline, history, at)
  is_not_too_late(timeline, history, at)
}

proof fn is_not_too_early(timeline: Timeline, history: [Ownership], at: Int) {
  require admits(timeline.entries, history), 0 <= at < history.size
  claim timeline.tenures[at].start.earliest.year <= history[at].start
  claim timeline.tenures[at].end.earliest.year <= history[at].end

  if at > 0 { is_not_too_early(timeline, history, at - 1) }
}

proof fn is_not_too_late(timeline: Timeline, history: [Ownership], at: Int) {
  require admits(timeline.entries, history), 0 <= at < history.size
  decreases history.size - at
  claim history[at].start <= timeline.tenures[at].start.latest.year
  claim history[at].end <= timeline.tenures[at].end.latest.year

  if at + 1 < history.size { is_not_too_late(timeline, history, at + 1) }
}

// No window's limits have crossed.
pub spec fn is_consistent(timeline: Timeline) -> Bool {
  every tenure in timeline.tenures {
    tenure.start.earliest.year <= tenure.start.latest.year
      and tenure.end.earliest.year <= tenure.end.latest.year
  }
}

spec fn nearest(window: Window, year: Year) -> Year {
  max(window.earliest.year, min(year, window.latest.year))
}

// The history in which every change of hands falls as near to `year` as its window lets it.
pub spec fn history_near(timeline: Timeline, year: Year) -> List<Ownership> {
  timeline.tenures.map(tenure => Ownership {
    start: nearest(tenure.start, year),
    end: nearest(tenure.end, year),
  })
}

// No narrowing is missed: each year that's left in a window is the true one in some history.
pub proof fn offers_only_real_years(timeline: Timeline, year: Year) {
  require is_consistent(timeline)
  claim admits(timeline.entries, history_near(timeline, year))
  claim every at, tenure in timeline.tenures {
    if tenure.start.has(year) { history_near(timeline, year)[at].start == year }
  }

  claim every at, tenure in timeline.tenures {
    if tenure.end.has(year) { history_near(timeline, year)[at].end == year }
  }
}

// The brief's rule: "by 1931" is never a purchase in 1931. Unless one of an owner's dates is a
// purchase or an auction, the only thing that puts a floor under the purchase is the owner before.
pub proof fn by_is_never_a_purchase(timeline: Timeline, at: Int) {
  require 0 <= at < timeline.entries.size
  require every statement in timeline.entries[at].statements {
    statement.meaning is not :acquired(_) | :auctioned(_)
  }

  claim timeline.tenures[at].start.earliest.year
    == if at == 0 { distant_past } else { timeline.tenures[at - 1].end.earliest.year }
}
