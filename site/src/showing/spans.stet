// The brief's rule: the chart draws certain and possible spans. This file ties a row's bars to the
// timeline, and then proves what each kind of bar promises about what could have happened.
import ../rules/accounts { is_account_of, keeps_every_account, offers_only_real_accounts }
import ../rules/histories { Ownership, has_it_in, history_near }
import ../rules/timeline { Timeline, is_direct }
import ../rules/verdict { verdict_on }
import ../rules/years { Year, Years, distant_future, distant_past }
import ./rows { Bar, Fill, OwnerRow }

pub spec fn is_drawn(bars: [Bar], fill: Fill, year: Year) -> Bool {
  any bar in bars { bar.fill == fill and bar.years.has(year) }
}

spec fn covers(drawn: Years?, year: Year) -> Bool { drawn is some(years) and years.has(year) }

pub spec fn are_bars_for(timeline: Timeline, at: Int, bars: [Bar]) -> Bool {
  if not 0 <= at < timeline.entries.size { return false }
  (start, end) = (timeline.tenures[at].start, timeline.tenures[at].end)
  standing = timeline.entries[at].standing
  is_layered = every position in 1..bars.size {
    layer_of(bars[position - 1].fill) <= layer_of(bars[position].fill)
  }

  is_layered and every year: Year {
    is_sure = start.latest.year <= year <= end.earliest.year
    is_drawn(bars, :possible, year) == (start.earliest.year <= year <= end.latest.year)
      and is_drawn(bars, :certain, year) == (is_sure and standing == :named)
      and is_drawn(bars, :unnamed, year) == (is_sure and standing == :unnamed)
      and is_drawn(bars, :disputed, year) == (start.disputes(year) or end.disputes(year))
      and not is_drawn(bars, :gap, year)
  }
}

// A later bar hides an earlier one, so a certain span must never be drawn over a dispute.
spec fn layer_of(fill: Fill) -> Int {
  match fill {
    :possible | :gap => 0
    :certain | :unnamed => 1
    :disputed => 2
  }
}

pub spec fn is_row_for(timeline: Timeline, at: Int, row: OwnerRow) -> Bool {
  if not are_bars_for(timeline, at, row.bars) { return false }
  (entries, tenures) = (timeline.entries, timeline.tenures)
  has_gap = at + 1 < entries.size and entries[at].link is :gap(_)
  row.standing == entries[at].standing
    and row.is_dealer == entries[at].is_dealer
    and (row.gap_after is not none) == has_gap
    and every year: Year {
      covers(row.handover, year) == (is_direct(entries, at - 1) and tenures[at].start.has(year))
        and (row.gap_after is some(gap) and covers(gap.years, year))
          == (has_gap
            and tenures[at].end.earliest.year <= year <= tenures[at + 1].start.latest.year)
    }
}

// No bar claims too much. An owner has the work throughout a certain span, and never outside a
// possible one. A direct transfer falls within its mark, and a year in a gap within the gap's bar.
pub proof fn spans_hold_in_every_account(
  timeline: Timeline,
  at: Int,
  row: OwnerRow,
  year: Year,
  account: [Ownership],
) {
  require is_row_for(timeline, at, row), is_account_of(year, timeline.entries, account)
  claim if is_drawn(row.bars, :certain, year) {
    timeline.entries[at].standing == :named and has_it_in(account[at], year)
  }

  claim if has_it_in(account[at], year) { is_drawn(row.bars, :possible, year) }
  claim if is_direct(timeline.entries, at - 1) and account[at].start == year {
    covers(row.handover, year)
  }

  claim if row.gap_after is some(gap) and account[at].end <= year <= account[at + 1].start {
    covers(gap.years, year)
  }

  keeps_every_account(timeline, account, at, year)
  if at + 1 < account.size { keeps_every_account(timeline, account, at + 1, year) }
}

// Nor does any claim too little. Each year of a possible span really could be this owner's, and
// each of a named owner's years outside the certain span really could not be.
pub proof fn spans_are_tight(timeline: Timeline, at: Int, row: OwnerRow, year: Year) {
  require is_row_for(timeline, at, row), verdict_on(timeline, year) != :contradictory

  spec earliest = history_near(timeline, distant_past)
  spec nearest = history_near(timeline, year)
  spec latest = history_near(timeline, distant_future)
  claim every account in [earliest, nearest, latest] {
    is_account_of(year, timeline.entries, account)
  }

  claim if is_drawn(row.bars, :possible, year) { has_it_in(nearest[at], year) }
  claim if row.standing == :named and not is_drawn(row.bars, :certain, year) {
    not has_it_in(earliest[at], year) or not has_it_in(latest[at], year)
  }

  offers_only_real_accounts(timeline, year, distant_past)
  offers_only_real_accounts(timeline, year, year)
  offers_only_real_accounts(timeline, year, distant_future)
}

// The rows never disagree with the strip above them.
pub proof fn rows_match_the_verdicts(timeline: Timeline, rows: [OwnerRow], year: Year) {
  require rows.size == timeline.entries.size,
    every at, row in rows { is_row_for(timeline, at, row) }
  claim (verdict_on(timeline, year) == :contradictory)
    == any row in rows { is_drawn(row.bars, :disputed, year) }
  claim if verdict_on(timeline, year) == :documented {
    any row in rows { is_drawn(row.bars, :certain, year) }
  }
}
