// Traces each limit in the timeline back to the date that set it, and so says just which years a
// contradiction covers.
import ./entry { Entry, Statement }
import ./tenure { Edge, Limit, Window, allowed_for, stated_tenure }
import ./timeline { Timeline, is_direct }
import ./verdict { dispute_over, verdict_on }
import ./years { Year, Years, distant_future, distant_past }

// The time when the owner at this position got the work, or parted with it.
pub data Change { owner: Size, edge: Edge }

// Whether the order and the transfers alone say that `one` can't have come after `other`.
pub spec fn is_no_later(entries: [Entry], one: Change, other: Change) -> Bool {
  is_same_transfer = one.owner == other.owner + 1
    and one.edge == :start
    and other.edge == :end
    and is_direct(entries, other.owner)
  one.owner < other.owner
    or (one.owner == other.owner and (one.edge == :start or other.edge == :end))
    or is_same_transfer
}

// What one date says of one end of its own owner's time.
pub data Dating { change: Change, statement: Statement }

pub spec fn years_of(dating: Dating) -> Years {
  allowed_for(dating.change.edge, dating.statement.meaning)
}

// Whether the paragraph has this date, and neither it nor its owner is hedged.
pub spec fn is_given(entries: [Entry], dating: Dating) -> Bool {
  dating.change.owner < entries.size
    and entries[dating.change.owner].statements.has(dating.statement)
    and entries[dating.change.owner].standing != :doubtful
    and not dating.statement.is_hedged
}

pub spec fn window_of(timeline: Timeline, change: Change) -> Window {
  require change.owner < timeline.tenures.size

  tenure = timeline.tenures[change.owner]
  if change.edge == :start { tenure.start } else { tenure.end }
}

// Whether this date says that the change came no sooner than the limit, and has the limit's words.
pub spec fn sets_floor(entries: [Entry], dating: Dating, change: Change, limit: Limit) -> Bool {
  is_given(entries, dating)
    and is_no_later(entries, dating.change, change)
    and limit == Limit { year: years_of(dating).first, words: dating.statement.words }
}

pub spec fn sets_ceiling(entries: [Entry], dating: Dating, change: Change, limit: Limit) -> Bool {
  is_given(entries, dating)
    and is_no_later(entries, change, dating.change)
    and limit == Limit { year: years_of(dating).last, words: dating.statement.words }
}

// The date behind the earliest year for a change. It's none if nothing sets one.
pub spec fn floor_of(timeline: Timeline, change: Change) -> Dating? {
  require change.owner < timeline.entries.size
  decreases 2 * change.owner + if change.edge == :end { 1 } else { 0 }
  claim match result {
    some(dating) =>
      sets_floor(timeline.entries, dating, change, window_of(timeline, change).earliest)
    none => window_of(timeline, change).earliest == Limit { year: distant_past }
  }

  (entries, at, limit) = (timeline.entries, change.owner, window_of(timeline, change).earliest)
  own = stated_tenure(entries[at])
  if change.edge == :start {
    if limit == own.start.earliest { return own_floor(entries, change, limit) }
    return floor_of(timeline, Change { owner: at - 1, edge: :end })
  }

  if limit == own.end.earliest { return own_floor(entries, change, limit) }
  start = Change { owner: at, edge: :start }
  if limit == window_of(timeline, start).earliest { return floor_of(timeline, start) }
  own_floor(entries, Change { owner: at + 1, edge: :start }, limit)
}

spec fn own_floor(entries: [Entry], change: Change, limit: Limit) -> Dating? {
  statement = try entries[change.owner].statements.first_where(
    statement => sets_floor(entries, Dating { change, statement }, change, limit)
  )
  Dating { change, statement }
}

// The mirror image of `floor_of`.
pub spec fn ceiling_of(timeline: Timeline, change: Change) -> Dating? {
  require change.owner < timeline.entries.size
  decreases 2 * (timeline.entries.size - change.owner) + if change.edge == :start { 1 } else { 0 }
  claim match result {
    some(dating) =>
      sets_ceiling(timeline.entries, dating, change, window_of(timeline, change).latest)
    none => window_of(timeline, change).latest == Limit { year: distant_future }
  }

  (entries, at, limit) = (timeline.entries, change.owner, window_of(timeline, change).latest)
  own = stated_tenure(entries[at])
  if change.edge == :end {
    if limit == own.end.latest { return own_ceiling(entries, change, limit) }
    return ceiling_of(timeline, Change { owner: at + 1, edge: :start })
  }

  if limit == own.start.latest { return own_ceiling(entries, change, limit) }
  end = Change { owner: at, edge: :end }
  if limit == window_of(timeline, end).latest { return ceiling_of(timeline, end) }
  own_ceiling(entries, Change { owner: at - 1, edge: :end }, limit)
}

spec fn own_ceiling(entries: [Entry], change: Change, limit: Limit) -> Dating? {
  statement = try entries[change.owner].statements.first_where(
    statement => sets_ceiling(entries, Dating { change, statement }, change, limit)
  )
  Dating { change, statement }
}

// Whether two dates can't both be true, and the year lies between them or is one of them. `one` is
// about something that came no later than what `other` is about, yet gives it a later year.
pub spec fn clash_over(entries: [Entry], one: Dating, other: Dating, year: Year) -> Bool {
  is_given(entries, one)
    and is_given(entries, other)
    and is_no_later(entries, one.change, other.change)
    and years_of(other).last < years_of(one).first
    and years_of(other).last <= year <= years_of(one).first
}

// Every year between two clashing dates is contradictory, however many owners lie between them.
pub proof fn a_clash_covers_its_years(timeline: Timeline, one: Dating, other: Dating, year: Year) {
  require clash_over(timeline.entries, one, other, year)
  claim verdict_on(timeline, year) == :contradictory

  if one.change.owner < other.change.owner {
    floors_rise(timeline, one.change.owner, other.change.owner)
  }

  prove window_of(timeline, other.change).disputes(year)
}

proof fn floors_rise(timeline: Timeline, before: Int, after: Int) {
  require 0 <= before < after < timeline.entries.size
  decreases after
  claim timeline.tenures[before].end.earliest.year <= timeline.tenures[after].start.earliest.year

  if before < after - 1 { floors_rise(timeline, before, after - 1) }
}

// No other year is. The two dates are those whose words the disputed window holds.
pub proof fn a_contradiction_is_a_clash(timeline: Timeline, year: Year) {
  require verdict_on(timeline, year) == :contradictory
  claim dispute_over(timeline, year) is some(window) and any one: Dating, other: Dating {
    clash_over(timeline.entries, one, other, year)
      and window.earliest.words == one.statement.words
      and window.latest.words == other.statement.words
  }

  window = dispute_over(timeline, year) else return
  at = timeline.tenures.find_where(tenure => tenure.start == window or tenure.end == window)
    else return
  change = Change {
    owner: at,
    edge: if timeline.tenures[at].start == window { :start } else { :end },
  }

  one = floor_of(timeline, change) else return
  other = ceiling_of(timeline, change) else return
  prove clash_over(timeline.entries, one, other, year)
}
