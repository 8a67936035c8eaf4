// A paragraph that contradicts itself anywhere has no history, so a promise about every history
// would say nothing of its other years. This file asks less, of one year at a time.
//
// An account of a year keeps the order and the transfers, and agrees with every unhedged date about
// what happened before that year, in it and after it. How long before or after doesn't matter.
import ./entry { Entry }
import ./histories { Ownership, admits, history_near, suits_link }
import ./meaning { Meaning }
import ./tenure { stated_tenure }
import ./timeline { Timeline }
import ./verdict { verdict_on }
import ./years { Year, Years }

pub spec fn is_account_of(year: Year, entries: [Entry], account: [Ownership]) -> Bool {
  is_in_order(entries, account)
    and every at in 0..entries.size { suits_dates(year, entries[at], account[at]) }
}

// Whether these years keep the order and the transfers, whatever the dates say.
pub spec fn is_in_order(entries: [Entry], account: [Ownership]) -> Bool {
  account.size == entries.size and every at in 0..entries.size {
    account[at].start <= account[at].end and suits_link(entries, account, at)
  }
}

spec fn suits_dates(year: Year, entry: Entry, owned: Ownership) -> Bool {
  every statement in entry.statements {
    entry.standing == :doubtful or statement.is_hedged or agrees(year, statement.meaning, owned)
  }
}

pub spec fn agrees(year: Year, meaning: Meaning, owned: Ownership) -> Bool {
  (start, end) = (side_of(year, owned.start), side_of(year, owned.end))
  (first, last) = (side_of(year, meaning.years().first), side_of(year, meaning.years().last))
  match meaning {
    :acquired(_) => first <= start <= last
    :parted(_) => first <= end <= last
    :auctioned(_) => first <= start <= last and first <= end <= last
    :held_by(_) | :still_held(_) | :seen(_) => start <= last and first <= end
  }
}

// It's -1 for a time before the year, 0 for one in it, and 1 for one after it.
pub spec fn side_of(year: Year, time: Year) -> Int {
  if time < year { -1 } else if time == year { 0 } else { 1 }
}

// So whatever is promised of every account is promised of every history too.
pub proof fn a_history_is_an_account(entries: [Entry], history: [Ownership], year: Year) {
  require admits(entries, history)
  claim is_account_of(year, entries, history)
}

// No account puts a change of hands on a side of the year that its window rules out.
pub proof fn keeps_every_account(timeline: Timeline, account: [Ownership], at: Int, year: Year) {
  require is_account_of(year, timeline.entries, account), 0 <= at < account.size
  claim side_of(year, timeline.tenures[at].start.earliest.year)
    <= side_of(year, account[at].start)
    <= side_of(year, timeline.tenures[at].start.latest.year)
  claim side_of(year, timeline.tenures[at].end.earliest.year)
    <= side_of(year, account[at].end)
    <= side_of(year, timeline.tenures[at].end.latest.year)

  is_not_too_early(timeline, account, at, year)
  is_not_too_late(timeline, account, at, year)
}

proof fn is_not_too_early(timeline: Timeline, account: [Ownership], at: Int, year: Year) {
  require is_account_of(year, timeline.entries, account), 0 <= at < account.size
  claim side_of(year, timeline.tenures[at].start.earliest.year) <= side_of(year, account[at].start)
  claim side_of(year, timeline.tenures[at].end.earliest.year) <= side_of(year, account[at].end)

  own_limits_say_it_all(timeline.entries[at], account[at], year)
  if at + 1 < account.size {
    own_limits_say_it_all(timeline.entries[at + 1], account[at + 1], year)
  }

  if at > 0 { is_not_too_early(timeline, account, at - 1, year) }
}

proof fn is_not_too_late(timeline: Timeline, account: [Ownership], at: Int, year: Year) {
  require is_account_of(year, timeline.entries, account), 0 <= at < account.size
  decreases account.size - at
  claim side_of(year, account[at].start) <= side_of(year, timeline.tenures[at].start.latest.year)
  claim side_of(year, account[at].end) <= side_of(year, timeline.tenures[at].end.latest.year)

  own_limits_say_it_all(timeline.entries[at], account[at], year)
  if at > 0 {
    own_limits_say_it_all(timeline.entries[at - 1], account[at - 1], year)
  }

  if at + 1 < account.size { is_not_too_late(timeline, account, at + 1, year) }
}

proof fn own_limits_say_it_all(entry: Entry, owned: Ownership, year: Year) {
  spec own = stated_tenure(entry)
  claim suits_dates(year, entry, owned)
    == (side_of(year, own.start.earliest.year) <= side_of(year, owned.start)
      and side_of(year, owned.start) <= side_of(year, own.start.latest.year)
      and side_of(year, own.end.earliest.year) <= side_of(year, owned.end)
      and side_of(year, owned.end) <= side_of(year, own.end.latest.year))
}

// Every year that isn't contradictory has an account, so no promise about it is an empty one.
pub proof fn offers_only_real_accounts(timeline: Timeline, year: Year, near: Year) {
  require verdict_on(timeline, year) != :contradictory
  claim is_account_of(year, timeline.entries, history_near(timeline, near))

  prove every at in 0..timeline.entries.size {
    suits_dates(year, timeline.entries[at], history_near(timeline, near)[at])
  } by {
    own_limits_say_it_all(timeline.entries[at], history_near(timeline, near)[at], year)
  }
}

pub proof fn keeps_order(entries: [Entry], account: [Ownership]) {
  require is_in_order(entries, account)
  claim every after in 0..account.size {
    every before in 0..after { account[before].end <= account[after].start }
  }
}
