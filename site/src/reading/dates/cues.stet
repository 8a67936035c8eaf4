// The words that stand before a year and change what it means, such as "by" and "until at least".
import ../tokens/tokens { Token, has_by_in, is_capitalized_at, phrase_of, text_at }

// A `moment` is a time within the year, such as a month or a death. A `life` date is a birth or a
// death by itself.
pub table Cue | phrases: Str {
  by          | deadlines
  at_least    | "at least"
  still       | "still, as late as, through"
  until       | "until, till, til, to, up to"
  from        | "from, since"
  before      | "before, prior to, earlier than, pre -, pre, <"
  after       | "after, later than, post -, following, >"
  not_before  | floors
  within      | "in, on, during, as of"
  between     | "between"
  about       | estimates
  early       | "early"
  middle      | "mid -, mid"
  late        | "late"
  moment      | moments
  life        | "b ., d ., born, died, fl ., *, †"
  filler      | "the, the year, sometime, some time"
}

const deadlines = "by, no later than, not later than, in or before, on or before, in or prior to, "
  + "before or in, at the latest, as early as, already, ≤"

const floors =
  "not before, no earlier than, not earlier than, in or after, on or after, " + "at the earliest, ≥"

const estimates = "c ., c, ca ., ca, circa, about, around, approx ., approximately, roughly, "
  + "toward, towards, ~, ±"

const moments = "his death, her death, their deaths, the end of, the beginning of, the start of, "
  + "the middle of, the close of, outbreak of war, christmas, easter, whitsun, michaelmas"

const seasons: List<Text> = ["spring", "summer", "autumn", "fall", "winter"]

const months: List<Text> = [
  "january", "february", "march", "april", "may", "june", "july", "august", "september", "october",
  "november", "december", "jan", "feb", "mar", "apr", "jun", "jul", "aug", "sep", "sept", "oct",
  "nov", "dec",
]

// The cues that run up to a position, and where the first of them starts.
pub data Lead { cues: List<Cue>, from: Int }

// Reads backward from a year, no further than `floor`, for as long as the words are cues.
pub fn lead_before(tokens: [Token], year_at: Int, floor: Int) -> Lead {
  proved require 0 <= floor <= year_at <= tokens.size
  claim floor <= result.from <= year_at
  claim if has_by_in(tokens, result.from, year_at) { result.cues.has(:by) }
  claim result.from == floor or tokens[result.from - 1].text != "by"

  var lead = Lead { cues: [], from: year_at }
  while cue_ending_at(tokens, lead.from) is some((cue, length)) and lead.from - length >= floor {
    lead.cues.push(cue)
    lead.from -= length
  }

  lead
}

const cues = cues_by_phrase()
const longest_phrase = 4

fn cues_by_phrase() -> Map<Text, Cue> {
  var found = Map<Text, Cue>()
  for cue in Cue.all {
    for phrase in cue.phrases.split_text(", ") { found[phrase] = cue }
  }

  found
}

expect cues.keys().all(phrase => phrase.count(" ") < longest_phrase)

// The longest cue that ends just before this position, and how many tokens it has.
fn cue_ending_at(tokens: [Token], end: Int) -> (Cue, Int)? {
  claim if result is some((cue, length)) {
    length >= 1 and (cue == :by or not has_by_in(tokens, end - length, end))
  }

  claim if has_by_in(tokens, end - 1, end) { result == some((Cue.by, 1)) }

  // "By" always counts by itself, so no phrase that's added to the table can swallow it.
  if text_at(tokens, end - 1) == "by" { return (Cue.by, 1) }
  if is_inner_to(tokens, end - 1) { return (Cue.moment, 1) }
  for length in reverse 1..=min(longest_phrase, end) {
    words = tokens[end - length..end]
    if words.any(word => word.text == "by") { continue }
    if cues.get(phrase_of(words)) is some(cue) and not is_later_capital(tokens, end - length) {
      return (cue, length)
    }
  }

  if is_calendar_at(tokens, end - 1) { (Cue.moment, 1) } else { none }
}

// The "to" of "early to mid 1930s" and "May to June 1931" doesn't mean "until".
fn is_inner_to(tokens: [Token], at: Int) -> Bool {
  text_at(tokens, at) == "to"
    and [at - 1, at + 1].all(
      side => text_at(tokens, side) is "early" | "mid" | "late" or is_day_or_month_at(tokens, side)
    )
}

// Whether the phrase bears on a year even with other words between them, as in "until at least his
// emigration in 1935". Those that are left out have other meanings too.
pub fn loosens_date(phrase: Str) -> Bool {
  cues.get(phrase)
      is some(:by | :at_least | :still | :until | :before | :after | :not_before | :about)
    and phrase is not "by" | "to" | "through" | "c" | "c ." | "ca" | "ca ."
}

// The longest such cue that starts here, and the position after it.
pub fn loose_cue_at(tokens: [Token], at: Int) -> (Cue, Int)? {
  // These are names, as in "Clyfford Still" and "Till Roth".
  if is_capitalized_at(tokens, at) and text_at(tokens, at) is "still" | "till" { return none }
  for to in reverse at + 1..=min(at + longest_phrase, tokens.size) {
    phrase = phrase_of(tokens[at..to])
    if loosens_date(phrase) { return (try cues.get(phrase), to) }
  }

  none
}

// The "D." of "M.D." doesn't mean "died", nor the "C." of "D.C." "circa".
fn is_later_capital(tokens: [Token], at: Int) -> Bool {
  text_at(tokens, at - 1) == "."
    and [at - 2, at].all(it => is_capitalized_at(tokens, it) and text_at(tokens, it).size == 1)
}

// Whether this token is part of a day or a month, as in "May 12, 1931" or "30 June–2 July 1939".
fn is_calendar_at(tokens: [Token], at: Int) -> Bool {
  word = text_at(tokens, at)
  match word {
    "." => is_month(text_at(tokens, at - 1))
    "of" => seasons.has(text_at(tokens, at - 1)) or is_day_or_month_at(tokens, at - 1)
    "," => is_day_or_month_at(tokens, at - 1) and not is_surname_at(tokens, at - 1)
    "-" => is_day_or_month_at(tokens, at - 1) and is_day_or_month_at(tokens, at + 1)
    else => seasons.has(word) or is_day_or_month_at(tokens, at)
  }
}

pub fn is_month(word: Str) -> Bool { months.has(word) }

// As "March", "spring" and "Easter" are.
pub fn is_time_of_year(word: Str) -> Bool {
  is_month(word) or seasons.has(word) or cues.get(word) is some(:moment | :early | :middle | :late)
}

// A small number is a day only if a month is close by, so the 12 of "lot 12, 1950" isn't one.
fn is_day_or_month_at(tokens: [Token], at: Int) -> Bool {
  if is_month(text_at(tokens, at)) { return true }
  day = text_at(tokens, at).trim_end_chars(ordinal_letters).to_int() else return false
  day <= 31
    and text_at(tokens, at - 1) != "lot"
    and [-3, -2, -1, 1, 2, 3].any(step => is_month(text_at(tokens, at + step)))
}

const ordinal_letters = ascii_set("stndrh")

// As in "Saidie May, 1931".
fn is_surname_at(tokens: [Token], at: Int) -> Bool {
  is_month(text_at(tokens, at))
    and is_capitalized_at(tokens, at - 1)
    and cue_ending_at(tokens, at) is none
}
