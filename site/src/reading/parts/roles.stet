// Marks the dates that would pass for the owner's purchase, and are or may be someone else's.
import ../names/context { Role }
import ../tokens/tokens { Token }
import ./auctions { dates_of_auctions }
import ./buyers { dates_of_buyers }
import ./parts { Parts }

// `written` are the words that the parts were found in. They're used as they were, since a buyer
// can pass for an agent. `next_entry` is empty if this one is the last.
pub fn with_roles(
  take parts: Parts,
  written: [Token],
  previous_name: [Token],
  next_entry: [Token],
) -> Parts {
  as_written = Parts {
    tokens: written,
    dates: parts.dates,
    name: parts.name,
    is_auction: parts.is_auction,
  }

  var roles = Map<Int, Role>()
  for at in dates_of_auctions(written, parts.dates, parts.name) { roles[at] = :sighted }
  for (at, role) in dates_of_buyers(as_written, previous_name, next_entry) { roles[at] = role }
  Parts { ..parts, roles }
}
