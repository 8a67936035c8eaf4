// Reads all that's said of one ownership: its first entry, its returns and its custodies.
import ../rules/years { Year }
import ./drafts { Draft }
import ./owner { Owner, read_owner }

// Each list has an owner's first draft, and then any returns.
pub fn by_ownership(drafts: [Draft]) -> List<List<Draft>> {
  var groups = List<List<Draft>>()
  for draft in drafts {
    if not draft.is_return { groups.push([]) }
    groups[groups.size - 1].push(draft)
  }

  groups
}

// `previous` is the owner before this one.
pub fn read_ownership(drafts: [Draft], previous: read Owner?, this_year: Year) -> Owner {
  var owner = read_owner(drafts[0].clause, previous, this_year)
  owner.entry.is_implied = drafts[0].is_implied
  owner.remarks.extend(drafts[0].remarks)
  for draft in drafts[1..] {
    owner.add_return(read_owner(draft.clause, previous, this_year, known_as: owner.name), this_year)
  }

  // These come last, since a loss after a return bears on the custodies before it too.
  for draft in drafts {
    for holding in draft.holdings { owner.add_custody(holding, this_year) }
  }

  owner
}
