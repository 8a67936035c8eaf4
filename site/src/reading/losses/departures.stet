// Finds where an entry goes on to say that the work was lost, or passed to someone else.
import ../../rules/entry { Span }
import ../dates/dates { DatePhrase, is_dated, locate_dates }
import ../names/context { is_agent, is_from_owner }
import ../names/names { Name, end_of_name }
import ../names/naming { is_anonymous, is_circumstance, is_definite }
import ../names/parties { Parties, brought_in_by, is_name, names_recipient, no_parties }
import ../names/surnames { bare, family_name_of, has_surname, known_by, surname_of }
import ../periods/abbreviations { period_at }
import ../tokens/rewording { read_as }
import ../tokens/tokens { Token, span_of, text_at }
import ../words/loss_words { afterward, is_loss_at, start_of_never_back }
import ../words/owner_words { kind_of }
import ../words/vocabulary { is_transfer_at, is_verb_at, sense_at, senses_in }
import ./seizures { Seizure, is_seizure_at, seizure_at }

// A `descent` is to heirs who aren't given. A seizure has the position of its own date, if any.
pub type Cause = handover | descent | loss | seizure(date_from: Int?)

// `to` is the position after its words. `holder` has the words that the new holder is known by,
// which is usually just a surname. It's empty if the work was lost or the holder is unnamed.
pub data Departure { cause: Cause, words: Span, to: Int, holder: List<Text> = [] }

// Whether the next owner, who has this name, is the one who got the work.
pub fn Departure.leads_to(self, name: [Token], is_tied: Bool = false) -> Bool {
  if @cause == :descent {
    return is_tied or @holder.any(surname => has_surname(name, surname))
  }

  not @holder.is_empty() and @holder.all(known => name.any(word => known == bare(word)))
}

// Reads the words from this position on. Once the work has left, only a loss or a seizure counts.
// A handover to a tie such as "his son", or to anyone who shares the owner's surname, keeps the
// work in the entry.
pub fn find_departures(
  tokens: [Token],
  dates: [DatePhrase],
  start: Int,
  parties: Parties,
) -> List<Departure> {
  var found = List<Departure>(), verb: Int? = none
  for at in start..tokens.size {
    if is_dated(dates, at) { continue }
    if tokens[at].kind == :aside {
      found.append(losses_in_brackets(tokens, at, parties))
    } else if is_loss_at(tokens, dates, at, start) {
      to = end_of_name(tokens, dates, at)
      found.push(Departure { cause: :loss, words: span_of(tokens[at..to]), to })
    } else if start_of_never_back(tokens, at) is some(from) {
      found.push(Departure { cause: :loss, words: span_of(tokens[from..at + 1]), to: at + 1 })
    } else if seizure_at(tokens, dates, at, verb, parties) is some(seizure) {
      Seizure { words, to, date_from, taker } = take seizure
      found.push(Departure { cause: :seizure(date_from), words, to, holder: taker })
    } else if found.is_empty()
        and start_of_handover(tokens, dates, at, verb) is some(from)
        and handover_to(tokens, dates, from, at + 1) is some(handover)
        and not handover.leads_to(parties.owner) {
      found.push(handover)
    } else if found.is_empty()
        and is_onward_descent(tokens, at)
        and not has_heir(tokens, dates, at) {
      holder = [family_name_of(parties.owner)].filter_map(surname => surname)
      found.push(Departure {
        cause: :descent,
        words: span_of(tokens[start_of_descent(tokens, at)..at + 1]),
        to: at + 1,
        holder,
      })
    }

    if is_verb_at(tokens, at) { verb = at }
  }

  found
}

// The losses that an entry tells of before its name, which are those of the owner before. That's so
// in "looted and sold to Adler" and "looted, Adler", while "looted by Adler" only brings Adler in.
pub fn losses_before(tokens: [Token], dates: [DatePhrase], name: Name) -> List<Departure> {
  if name.from == name.to { return [] }
  words = tokens[..name.from]
  last_transfer = words.find_last_where(word => is_transfer_at([word], 0))
  is_set_apart = words.last_where(word => word.kind == :word)?.text is not some("by" | "to")
    and is_definite(tokens[name.from..name.to])
  find_departures(words, dates, 0, no_parties).filter(departure => {
    is_bracketed = words[departure.to - 1].kind == :aside and text_at(words, departure.to) != "by"
    is_followed = last_transfer is some(at) and departure.to <= at and not is_seizure_at(words, at)
    departure.cause is :loss | :seizure(_) and (is_bracketed or is_followed or is_set_apart)
  })
}

// The words of the first departure, if that's a loss or a seizure.
pub fn opening_loss(words: [Token], dates: [DatePhrase]) -> Span? {
  departure = try find_departures(words, dates, 0, no_parties).first()
  if departure.cause is :loss | :seizure(_) { departure.words } else { none }
}

// Their dates stay set aside, so a seizure in brackets dates no more than a loss does.
fn losses_in_brackets(tokens: [Token], at: Int, parties: Parties) -> List<Departure> {
  var words = tokens[at].words_inside()

  // Outside brackets, the words after a full stop would start afresh too.
  for position in 0..words.size {
    if words[position].text == "." and period_at(words, position) == :full_stop {
      read_as(edit words[position], ";")
    }
  }

  find_departures(words, locate_dates(words), 0, parties)
    .filter(departure => departure.cause is :loss | :seizure(_))
    .map(departure => Departure { ..departure, cause: :loss, to: at + 1 })
}

// If the word at this position leads to the work's next holder, gives the first word that says so.
// `verb` is the position of the latest verb.
fn start_of_handover(tokens: [Token], dates: [DatePhrase], at: Int, verb: Int?) -> Int? {
  (previous, word) = (text_at(tokens, at - 1), tokens[at].text)
  if afterward.has(previous) and word is "with" | "to" { return at - 1 }
  if afterward.has(word) and is_withheld_at(tokens, at + 1) { return at }

  // As in "Christie's, 1935, lot 4, to Weiss".
  follows_detail = previous == "," or tokens.get(at - 1)?.kind == :number
  if word == "to" and verb is none and follows_detail { return at }

  from = try verb
  is_handover = match (try sense_at(tokens, from), word) {
    (:giving | :returning, "to") =>
      tokens[from].text != "consigned" and previous is not "according" | "attributed" | "prior"
    (:inheriting, "to") | (:getting, "by") if names_recipient(tokens, dates, from, at) => true
    (:inheriting, "to") =>
      from == at - 1 or (is_onward_descent(tokens, from) and previous != "prior")
    (:getting, "by") => (from == at - 1 or is_from_owner(tokens, from))
      and (is_agent(tokens, at + 1) or is_name(brought_in_by(tokens, at)))
    else => false
  }

  if is_handover { from } else { none }
}

// Whether this is the last word of "thence by descent". A plain "by descent" is how the owner got
// it.
fn is_onward_descent(tokens: [Token], at: Int) -> Bool {
  tokens[at].text is "descent" | "inheritance"
    and text_at(tokens, at - 1) == "by"
    and afterward.has(text_at(tokens, start_of_descent(tokens, at)))
}

fn start_of_descent(tokens: [Token], at: Int) -> Int {
  if text_at(tokens, at - 2) == "," { at - 3 } else { at - 2 }
}

fn has_heir(tokens: [Token], dates: [DatePhrase], descent: Int) -> Bool {
  for at in descent + 1..tokens.size {
    if is_verb_at(tokens, at) { break }
    if not is_dated(dates, at) and start_of_handover(tokens, dates, at, descent) == descent {
      return true
    }
  }

  false
}

// As in "in a Swiss private collection".
fn is_withheld_at(tokens: [Token], from: Int) -> Bool {
  for at in from..tokens.size {
    if sense_at(tokens, at) is some(:privacy | :secrecy) { return true }
    is_opener = tokens[at].text is "in" | "a" | "an" or kind_of(tokens[at]) == :nationality
    if not is_opener { break }
  }

  false
}

fn handover_to(tokens: [Token], dates: [DatePhrase], from: Int, after: Int) -> Departure? {
  start = if text_at(tokens, after) == "(" { after + 1 } else { after }
  if start >= tokens.size or is_dated(dates, start) { return none }
  to = end_of_name(tokens, dates, start)
  holder = tokens[start..to]
  if is_circumstance(holder) or senses_in(holder[..1]).any(sense => sense.is_verb()) { return none }

  words = span_of(tokens[from..to])
  is_elsewhere = is_anonymous(holder) or surname_of(holder) is not none or is_name(holder)
  if is_elsewhere {
    Departure { cause: :handover, words, to, holder: known_by(holder) }
  } else {
    none
  }
}
