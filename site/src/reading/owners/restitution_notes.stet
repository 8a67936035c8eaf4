// Points out the restitutions and recoveries that no earlier words explain, and that made no gap.
import ../remark { Remark }
import ../tokens/tokens { Token }
import ../words/regainings { is_restitution }
import ./owner { Owner }

pub fn remarks_on_restitutions(unexplained: [Token], owners: [Owner]) -> List<Remark> {
  gaps =
    owners.flat_map(owner => owner.notes.remarks.filter(remark => remark.concern == :lost_earlier))
  noted = Set.of(gaps.map(remark => remark.words))
  unexplained
    .filter(word => not noted.has(word.span))
    .filter(word => is_restitution(word) or not owners.any(owner => is_at_edge_of(owner, word)))
    .map(word => Remark { concern: :restitution, words: word.span })
}

// A recovery that brings in an owner, or takes the work from one, has no ownership running through
// it.
fn is_at_edge_of(owner: Owner, word: Token) -> Bool {
  owner.entry.words.from <= word.span.from < owner.entry.name.from
    or owner.departures.any(departure => departure.words.covers(word.span))
}
