// Reads all that's said of one ownership: its first entry, its returns and its custodies.
import ../../rules/entry { Entry, Statement }
import ../../rules/meaning { is_sighting }
import ../../rules/tenure { stated_tenure }
import ../../rules/years { Year }
import ../drafts/drafts { Draft }
import ../drafts/holdings { Holding }
import ../parts/departure_years { outlasts }
import ../parts/statements { held_today, is_start }
import ../tokens/tokens { Token }
import ./custodies { read_custody }
import ./owner { Owner, read_owner }

pub fn read_owners(drafts: [Draft], this_year: Year) -> List<Owner> {
  var owners = List<Owner>()
  ownerships = by_ownership(drafts)
  for at, ownership in ownerships {
    next_entry = if ownerships.get(at + 1) is some(next) { next[0].clause.tokens[..] } else { [] }
    owner = read_ownership(ownership, owners.last(), next_entry, this_year)
    if edit owners.last() is some(previous) { previous.pass_to(owner) }
    owners.push(owner)
  }

  owners
}

// Each list has an owner's first draft, and then any returns.
fn by_ownership(drafts: [Draft]) -> List<List<Draft>> {
  var groups = List<List<Draft>>()
  for draft in drafts {
    if not draft.is_return { groups.push([]) }
    groups[groups.size - 1].push(draft)
  }

  groups
}

// `previous` is the owner before this one. `next_entry` is empty if this one is the last.
fn read_ownership(
  drafts: [Draft],
  previous: read Owner?,
  next_entry: [Token],
  this_year: Year,
) -> Owner {
  // No return or custody hides from `pass_to` that the owner got the work after a loss.
  claim result.hindsight == drafts[0].clause.hindsight

  var owner = read_owner(drafts[0].clause, previous, next_entry, this_year)
  owner.entry.is_implied = drafts[0].is_implied
  owner.notes.remarks.extend(drafts[0].remarks)
  for draft in drafts[1..] {
    add_return(
      edit owner,
      read_owner(draft.clause, previous, next_entry, this_year, known_as: owner.name),
      this_year,
    )
  }

  // These come last, since a loss after a return bears on the custodies before it too.
  for draft in drafts {
    for holding in draft.holdings { add_custody(edit owner, holding, this_year) }
  }

  owner
}

// Goes on with this ownership. `again` is the return's entry, read as if it were an owner's.
fn add_return(edit owner: Owner, again: Owner, this_year: Year) {
  // It's still the owner as first given, who's named no more surely than before.
  claim owner.entry.name == old owner.entry.name and owner.names_heirs == old owner.names_heirs
  claim owner.entry.standing == old owner.entry.standing or owner.entry.standing == :doubtful

  // Each date keeps its years. It's a parting if it was one, and otherwise only a sighting.
  spec earlier_count = old owner.entry.statements.size
  claim every at, said in again.entry.statements {
    owner.entry.statements.get(earlier_count + at) is some(kept)
      and kept.meaning.years() == said.meaning.years()
      and if said.meaning is :parted(_) {
        kept.meaning == said.meaning
      } else {
        is_sighting(kept.meaning)
      }
  }

  // The harm to rule out: a return's date is taken for a purchase.
  claim stated_tenure(owner.entry).start.earliest.year
    <= stated_tenure(old owner.entry).start.earliest.year

  // So `pass_to` will see each loss.
  claim owner.departures == old owner.departures + again.departures

  if again.missing_year is not none {
    for edit statement in owner.entry.statements {
      if outlasts(statement.meaning.years(), again.missing_year) { statement.is_hedged = true }
    }
  }

  // As in "Roth, by 1946, until 1950 [looted 1941]", where the loss came before the return.
  said = again.entry.statements
  is_late =
    said.any(it => is_start(it.meaning) and outlasts(it.meaning.years(), again.departure_year))
  for statement in said {
    is_parting = statement.meaning is :parted(_)
    owner.entry.statements.push(Statement {
      meaning: if is_parting { statement.meaning } else { statement.meaning.as_sighting() },
      words: statement.words,
      is_hedged: statement.is_hedged
        or (is_late and outlasts(statement.meaning.years(), again.departure_year)),
    })
  }

  if again.tells_of_later or again.since is not none { owner.since = again.since }
  if again.entry.link == :last and again.since is none and owner.since is some(words) {
    owner.entry.statements.push(held_today(words, this_year))
  }

  // A hedge that follows a later custody casts doubt as it would in the first entry.
  if again.entry.standing == :doubtful { owner.entry.standing = :doubtful }
  owner.entry.link = again.entry.link
  owner.departures.extend(again.departures)
  owner.lives.extend(again.lives)
  owner.notes.extend(again.notes)
  if again.departure_year is some(year) and year < stated_tenure(owner.entry).end.latest.year {
    owner.departure_year = year
  }
}

fn add_custody(edit owner: Owner, holding: Holding, this_year: Year) {
  // The holder changes nothing of who the owner is, how they pass the work on, or who their heirs
  // are.
  claim identical(owner.entry, Entry {
    ..old owner.entry,
    statements: owner.entry.statements,
    custodies: owner.entry.custodies,
  })

  claim owner.names_heirs == old owner.names_heirs

  // The harm to rule out: a custody's date is taken for a purchase or a parting.
  claim stated_tenure(owner.entry).start.earliest.year
    == stated_tenure(old owner.entry).start.earliest.year
  claim stated_tenure(owner.entry).end.latest.year == stated_tenure(old owner.entry).end.latest.year

  held = read_custody(holding, owner.departure_year, this_year)
  owner.entry.custodies.push(held.custody)
  owner.entry.statements.extend(held.statements)
  owner.notes.extend(held.notes)
}
