// What each verdict promises the curator, in terms of what could really have happened.
import ./accounts { is_account_of, keeps_every_account, keeps_order, offers_only_real_accounts }
import ./histories {
  Ownership, admits, has_it_in, history_near, keeps_every_history, offers_only_real_years,
}
import ./timeline { Timeline }
import ./verdict { certain_owners, gap_after, gap_over, unproven_owner_in, verdict_on }
import ./years { Year, distant_future, distant_past }

// In a documented year, each owner who is shown is named, and had the work in every account of it.
pub proof fn documented_is_certain(timeline: Timeline, account: [Ownership], year: Year) {
  require is_account_of(year, timeline.entries, account), verdict_on(timeline, year) == :documented
  claim not certain_owners(timeline, year).is_empty()
  claim every at in certain_owners(timeline, year) {
    timeline.entries[at].standing == :named and has_it_in(account[at], year)
  }

  prove every at in certain_owners(timeline, year) { has_it_in(account[at], year) } by {
    keeps_every_account(timeline, account, at, year)
  }
}

// A year that has an account is never called contradictory, whatever is wrong with other years.
pub proof fn no_year_is_falsely_disputed(timeline: Timeline, account: [Ownership], year: Year) {
  require is_account_of(year, timeline.entries, account)
  claim verdict_on(timeline, year) != :contradictory

  prove every at in 0..account.size {
    not timeline.tenures[at].start.disputes(year) and not timeline.tenures[at].end.disputes(year)
  } by {
    keeps_every_account(timeline, account, at, year)
  }
}

// A provenance that could be true is never called contradictory.
pub proof fn no_false_alarm(timeline: Timeline, history: [Ownership], year: Year) {
  require admits(timeline.entries, history)
  claim verdict_on(timeline, year) != :contradictory

  prove every at in 0..history.size {
    not timeline.tenures[at].start.disputes(year) and not timeline.tenures[at].end.disputes(year)
  } by {
    keeps_every_history(timeline, history, at)
  }
}

// A provenance with no contradictory year could be true.
pub proof fn no_contradiction_is_missed(timeline: Timeline) {
  require every year: Year { verdict_on(timeline, year) != :contradictory }
  claim admits(timeline.entries, history_near(timeline, distant_past))

  // A crossed window would make its own latest year contradictory, so there is none.
  prove every tenure in timeline.tenures {
    verdict_on(timeline, tenure.start.latest.year) != :contradictory
      and verdict_on(timeline, tenure.end.latest.year) != :contradictory
  }

  // So the history that has everything as early as it can be is admitted.
  offers_only_real_years(timeline, distant_past)
}

// An uncertain year that no gap or unproven owner leaves open isn't certain for any named owner.
pub proof fn uncertain_has_a_cause(timeline: Timeline, year: Year, at: Int) {
  require verdict_on(timeline, year) == :uncertain
  require gap_over(timeline, year) is none and unproven_owner_in(timeline, year) is none
  require 0 <= at < timeline.entries.size and timeline.entries[at].standing == :named

  spec earliest = history_near(timeline, distant_past)
  spec latest = history_near(timeline, distant_future)
  claim is_account_of(year, timeline.entries, earliest)
  claim is_account_of(year, timeline.entries, latest)
  claim not has_it_in(earliest[at], year) or not has_it_in(latest[at], year)

  // Everything happens as early as it can in one account, and as late as it can in the other.
  offers_only_real_accounts(timeline, year, distant_past)
  offers_only_real_accounts(timeline, year, distant_future)
}

// The harm to rule out: a year that the work could have spent in unknown hands is passed as
// documented.
pub proof fn no_lost_year_is_passed(timeline: Timeline, account: [Ownership], at: Int, year: Year) {
  require is_account_of(year, timeline.entries, account), 0 <= at < account.size

  spec is_lost_after = at + 1 < account.size and account[at].end < year < account[at + 1].start
  spec is_unproven =
    timeline.entries[at].standing != :named and account[at].start < year < account[at].end
  spec is_outside = year < account[0].start or account[account.size - 1].end < year
  claim if is_lost_after or is_unproven or is_outside { verdict_on(timeline, year) != :documented }

  // A documented year has an owner in every account, who comes wholly before or after the stretch.
  if verdict_on(timeline, year) == :documented {
    witness = certain_owners(timeline, year)[0]
    keeps_every_account(timeline, account, witness, year)
    keeps_order(timeline.entries, account)
  }
}

// However short a possible gap is, some year in it needs documents.
pub proof fn no_gap_is_hidden(timeline: Timeline, at: Int) {
  require 0 <= at < timeline.entries.size - 1 and timeline.entries[at].link is :gap(_)

  spec first = timeline.tenures[at].end.earliest.year
  spec last = timeline.tenures[at + 1].start.latest.year
  claim any year: Year {
    min(first, last) <= year <= max(first, last) and verdict_on(timeline, year) != :documented
  }

  if last - first >= 2 { prove verdict_on(timeline, first + 1) != :documented }
}
