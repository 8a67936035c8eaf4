// Decides what a date phrase means, from its cues and the verb before it.
import ../../rules/meaning { Meaning }
import ../../rules/years { Year, Years, distant_future, distant_past }
import ../dates/dates { DatePhrase }
import ../names/context { Role }

pub fn meaning_of(date: DatePhrase, role: Role, is_auction: Bool) -> Meaning {
  // The brief's rule: whatever else the phrase says, a "by" is never read as a purchase.
  claim if date.has(:by) { result is :held_by(_) | :still_held(_) | :parted(_) }
  claim if date.has(:by) and not date.has(:until) and not date.has(:still) and role != :lost {
    result == :held_by(date.years)
  }

  // Nor is "sold by 1931" a sale in 1931, which would date the next owner's purchase.
  claim if date.has(:by) and result is :parted(years) { years == Years.up_to(date.years.last) }
  claim if date.has(:by) and not date.has(:until) and not date.has(:still) and role == :lost {
    result is :parted(_)
  }

  claim if result is :acquired(years) | :auctioned(years) {
    could_set(date.years, years.first, years) and could_set(date.years, years.last, years)
  }

  is_parting = date.has(:until) or role == :lost
  is_gone_by = date.has(:by) and not date.has(:until)  // As in "sold by at least 1931".
  if date.has(:still) or (is_parting and date.has(:at_least) and not is_gone_by) {
    return :still_held(date.years)
  }

  if date.has(:by) and is_parting { return :parted(Years.up_to(date.years.last)) }
  if date.has(:by) or date.has(:at_least) { return :held_by(date.years) }

  years = open_ended(date) else date.years
  if is_parting { return :parted(years) }
  if is_auction { return :auctioned(years) }

  // With no verb, "in 1931" says where the work was, and not that it changed hands.
  is_sighting = role == :unstated
    and (date.has(:within) or date.has(:between))
    and years == date.years
    and not date.has(:from)
  if role == :sighted or is_sighting { :seen(years) } else { :acquired(years) }
}

// Whether a phrase's years could be what sets this limit of a span. The ends of time are no limit
// at all, and "before" and "after" put the other end of their span one year outside the phrase's.
pub spec fn could_set(years: Years, limit: Year, span: Years) -> Bool {
  slack = if span.first == distant_past or span.last == distant_future { 1 } else { 0 }
  limit == distant_past
    or limit == distant_future
    or years.first - slack <= limit <= years.last + slack
}

// "After 1931" leaves that year out, but "after May 1931" doesn't.
fn open_ended(date: DatePhrase) -> Years? {
  (first, last) = (date.years.first, date.years.last)
  step = if date.has(:moment) { 0 } else { 1 }
  if date.has(:not_before) { return Years.onward(first) }
  if date.has(:before) {
    return Years.up_to(if date.is_era { first - 1 } else { last - step })
  }

  if date.has(:after) {
    return Years.onward(if date.is_era { last + 1 } else { first + step })
  }

  none
}
