// Reads all that's said of one ownership: its first entry, its returns and its custodies.
import ../rules/years { Year }
import ./drafts { Draft }
import ./owner { Owner, read_owner }
import ./tokens { Token }

// Each list has an owner's first draft, and then any returns.
pub fn by_ownership(drafts: [Draft]) -> List<List<Draft>> {
  var groups = List<List<Draft>>()
  for draft in drafts {
    if not draft.is_return { groups.push([]) }
    groups[groups.size - 1].push(draft)
  }

  groups
}

// `previous` is the owner before this one. `next_entry` is empty if this one is the last.
pub fn read_ownership(
  drafts: [Draft],
  previous: read Owner?,
  next_entry: [Token],
  this_year: Year,
) -> Owner {
  // No return or custody hides from `pass_to` that the owner got the work after a loss.
  claim result.hindsight == drafts[0].clause.hindsight

  var owner = read_owner(drafts[0].clause, previous, next_entry, this_year)
  owner.entry.is_implied = drafts[0].is_implied
  owner.notes.remarks.extend(drafts[0].remarks)
  for draft in drafts[1..] {
    owner.add_return(
      read_owner(draft.clause, previous, next_entry, this_year, known_as: owner.name),
      this_year,
    )
  }

  // These come last, since a loss after a return bears on the custodies before it too.
  for draft in drafts {
    for holding in draft.holdings { owner.add_custody(holding, this_year) }
  }

  owner
}
