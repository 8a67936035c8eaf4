// Finds a holder whose name comes ahead of the custody's words, as in "Kunsthaus Zürich, on loan".
import ../dates/dates { DatePhrase, is_dated }
import ../losses/departures { find_departures }
import ../names/names { Name, find_name }
import ../names/naming { is_definite }
import ../names/parties { no_parties }
import ../tokens/tokens { Token, text_at }
import ../words/vocabulary { is_transfer_at }

// The holder's own words begin at `from`.
pub data LeadingHolder { from: Int, name: Name }

// The tokens end where the custody's words begin, and those before `floor` are another custody's.
pub fn leading_holder(tokens: [Token], dates: [DatePhrase], floor: Int) -> LeadingHolder? {
  first = if floor == 0 { find_name(tokens, dates) } else { none }
  holder = match inner_holder(tokens, dates, first?.to else floor) {
    some(inner) => inner
    none => LeadingHolder { from: 0, name: try first }
  }

  if only_holds(tokens, dates, holder) { holder } else { none }
}

// A second name in the entry, as in "Roth (Fischer", "Roth, 1920, Fischer" and "Roth, with
// Fischer".
fn inner_holder(tokens: [Token], dates: [DatePhrase], floor: Int) -> LeadingHolder? {
  var depth = 0, phrase_end = tokens.size
  for at in reverse floor..tokens.size {
    if tokens[at].text == ")" { depth += 1 }
    if tokens[at].text is not "," | "(" { continue }
    is_open = tokens[at].text == "(" and depth == 0
    if tokens[at].text == "(" and not is_open { depth -= 1 }
    follows_date = is_dated(dates, if text_at(tokens, at - 1) == "," { at - 2 } else { at - 1 })
    phrase = tokens[..phrase_end]
    phrase_end = at
    name = find_name(phrase, dates, from: at + 1) else continue
    is_set_apart = match tokens[name.from - 1].text {
      "from" | "by" => false
      "with" | "to" => text_at(tokens, name.from - 2) is not "according" | "attributed"
      else => is_open or follows_date
    }

    if is_set_apart and is_definite(tokens[name.from..name.to]) {
      return LeadingHolder { from: if is_open { at + 1 } else { at }, name }
    }
  }

  none
}

// A work can be given on loan too.
const handing_verbs: List<Text> = ["given", "transferred", "passed", "received", "consigned"]

// Whoever bought or lost the work is an owner, even in "Roth, purchased 1920, on loan 1935".
fn only_holds(tokens: [Token], dates: [DatePhrase], holder: LeadingHolder) -> Bool {
  for at in holder.from..tokens.size {
    is_in_name = holder.name.from <= at < holder.name.to
    if is_transfer_at(tokens, at) and not is_in_name and not handing_verbs.has(tokens[at].text) {
      return false
    }
  }

  departures = find_departures(tokens, dates, holder.from, no_parties)
  departures.all(departure => departure.cause == :handover and departure.to == holder.name.to)
}
