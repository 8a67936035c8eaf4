// Narrows each owner's dates by those of the others. histories.stet proves that this draws every
// conclusion that the order and the transfers allow, and no other.
import ./entry { Entry, Span, passes_directly }
import ./tenure { Tenure, earlier, later, stated_tenure }
import ./years { distant_future, distant_past }

pub type Timeline { pub readonly entries: List<Entry>, pub readonly tenures: List<Tenure> }
  claim @tenures.size == @entries.size
  claim every at in 0..@entries.size { has_earliest_years(@entries, @tenures, at) }
  claim every at in 0..@entries.size { has_latest_years(@entries, @tenures, at) }

pub fn Timeline.new(take entries: List<Entry>) -> Timeline {
  claim result.entries == entries

  tenures = carried_back(entries, carried_forward(entries))
  Timeline { entries, tenures }
}

// The position of the owner who has this date. A custody's may stand in the next owner's entry.
pub fn Timeline.entry_with(self, words: Span) -> Int? {
  @entries.find_where(entry => entry.statements.any(statement => statement.words == words))
}

// Whether the owner at this position handed the work straight to the next one.
pub fn is_direct(entries: [Entry], at: Int) -> Bool {
  0 <= at < entries.size - 1 and passes_directly(entries[at], entries[at + 1])
}

// Nothing happens before what's listed ahead of it, and a direct transfer is a single event.
fn carried_forward(entries: [Entry]) -> List<Tenure> {
  claim result.size == entries.size
  claim every at in 0..entries.size { has_earliest_years(entries, result, at) }

  var tenures = List<Tenure>()
  for at, entry in entries {
    var tenure = stated_tenure(entry)
    if at > 0 {
      tenure.start.earliest = later(tenure.start.earliest, tenures[at - 1].end.earliest)
    }

    if is_direct(entries, at) {
      taker = stated_tenure(entries[at + 1])
      tenure.end.earliest = later(tenure.end.earliest, taker.start.earliest)
    }

    tenure.end.earliest = later(tenure.end.earliest, tenure.start.earliest)
    tenures.push(tenure)
  }

  tenures
}

// The mirror image of `carried_forward`: nothing happens after what's listed behind it.
fn carried_back(entries: [Entry], take tenures: List<Tenure>) -> List<Tenure> {
  proved require tenures.size == entries.size
  proved require every at in 0..entries.size { has_earliest_years(entries, tenures, at) }
  claim result.size == entries.size
  claim every at in 0..entries.size { has_earliest_years(entries, result, at) }
  claim every at in 0..entries.size { has_latest_years(entries, result, at) }

  for at in reverse 0..entries.size {
    own = stated_tenure(entries[at])
    var start = own.start.latest, end = own.end.latest
    if at + 1 < entries.size { end = earlier(end, tenures[at + 1].start.latest) }
    if is_direct(entries, at - 1) {
      giver = stated_tenure(entries[at - 1])
      start = earlier(start, giver.end.latest)
    }

    tenures[at].start.latest = earlier(start, end)
    tenures[at].end.latest = end
  }

  tenures
}

spec fn has_earliest_years(entries: [Entry], tenures: [Tenure], at: Int) -> Bool {
  (own, tenure) = (stated_tenure(entries[at]), tenures[at])
  previous = if at > 0 { tenures[at - 1].end.earliest.year } else { distant_past }
  taker = if is_direct(entries, at) {
    stated_tenure(entries[at + 1]).start.earliest.year
  } else {
    distant_past
  }

  tenure.start.earliest.year == max(own.start.earliest.year, previous)
    and tenure.end.earliest.year
      == max(max(own.end.earliest.year, taker), tenure.start.earliest.year)
    and keeps_earliest_words(entries, tenures, at)
}

// A limit is carried whole, so its words are never those of another year.
spec fn keeps_earliest_words(entries: [Entry], tenures: [Tenure], at: Int) -> Bool {
  (own, start, end) = (stated_tenure(entries[at]), tenures[at].start, tenures[at].end)
  is_previous = at > 0 and start.earliest == tenures[at - 1].end.earliest
  is_takers =
    is_direct(entries, at) and end.earliest == stated_tenure(entries[at + 1]).start.earliest
  (start.earliest == own.start.earliest or is_previous)
    and (end.earliest == own.end.earliest or end.earliest == start.earliest or is_takers)
}

spec fn has_latest_years(entries: [Entry], tenures: [Tenure], at: Int) -> Bool {
  (own, tenure) = (stated_tenure(entries[at]), tenures[at])
  next = if at + 1 < entries.size { tenures[at + 1].start.latest.year } else { distant_future }
  giver = if is_direct(entries, at - 1) {
    stated_tenure(entries[at - 1]).end.latest.year
  } else {
    distant_future
  }

  tenure.end.latest.year == min(own.end.latest.year, next)
    and tenure.start.latest.year == min(min(own.start.latest.year, giver), tenure.end.latest.year)
    and keeps_latest_words(entries, tenures, at)
}

spec fn keeps_latest_words(entries: [Entry], tenures: [Tenure], at: Int) -> Bool {
  (own, start, end) = (stated_tenure(entries[at]), tenures[at].start, tenures[at].end)
  is_next = at + 1 < entries.size and end.latest == tenures[at + 1].start.latest
  is_givers =
    is_direct(entries, at - 1) and start.latest == stated_tenure(entries[at - 1]).end.latest
  (end.latest == own.end.latest or is_next)
    and (start.latest == own.start.latest or start.latest == end.latest or is_givers)
}
