// Finds where each of a clause's custodies opens, whichever way its holder is brought in.
import ../dates/dates { DatePhrase }
import ../names/custody_words {
  Marker, Opening, has_no_holder, is_auctioned, linked_opening, markers_in, names_nobody,
  start_of_custody,
}
import ../names/digressions { about_other_party }
import ../names/names { Name, find_name }
import ../names/parties { end_of_party }
import ../tokens/tokens { Token, text_at }
import ./leading_holders { leading_holder }
import ./unsold { unsold_at }

pub fn find_openings(tokens: [Token], dates: [DatePhrase]) -> List<Opening> {
  name = find_name(tokens, dates) else Name { from: tokens.size, to: tokens.size }
  digressions = Set.of(about_other_party(tokens, dates, name))
  markers = markers_in(tokens)
  var found = List<Opening>(), floor = 0, auction_floor = 0
  for index, marker in markers {
    // Each looks no further than the markers beside it, so that a long entry is quick to read.
    words = tokens[..markers.get(index + 1)?.from else tokens.size]
    opening = if digressions.has(marker.from) {
      none
    } else if marker.wording.kind == :unsold {
      unsold_at(words, dates, marker.from, marker.to, auction_floor)
    } else if has_no_holder(words, dates, marker) {
      leading_opening(words, dates, marker, floor)
    } else {
      linked_opening(words, dates, marker, floor)
    }

    floor = opening?.to() else marker.to

    // An auction that the work was consigned to may yet say that it went unsold.
    if opening is not none or marker.wording.kind != :consignment { auction_floor = floor }
    if opening is some(it) { found.push(it) }
  }

  found
}

// The holder comes before the marker, as in "Kunsthaus Zürich, on loan".
fn leading_opening(tokens: [Token], dates: [DatePhrase], marker: Marker, floor: Int) -> Opening? {
  if floor == 0 and names_nobody(tokens[..marker.from], dates) { return none }
  holder = try leading_holder(tokens[..marker.from], dates, floor)
  name = Name { ..holder.name, to: end_of_party(tokens[..holder.name.to], dates, holder.name.from) }
  if is_auctioned(tokens, dates, marker, name) { return none }

  is_enclosed = text_at(tokens, holder.from - 1) == "("
  Opening {
    kind: marker.wording.kind,
    from: if is_enclosed {
      start_of_custody(tokens, dates, holder.from, floor)
    } else {
      holder.from
    },
    marks: marker.positions(),
    holder: name,
  }
}
