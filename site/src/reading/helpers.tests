// Short accounts of how a whole paragraph is read.
import ../rules/years { Years, all_time }
import ../showing/rows { owner_rows, verdict_runs }
import ./paragraph { read_paragraph }
import ./remark { Concern }

// The owners, with " > " for a direct transfer and " // " for a possible gap.
pub fn owners_in(paragraph: Str) -> Text {
  reading = read_paragraph(paragraph, 2027)
  var shown = ""
  for entry in reading.timeline.entries {
    shown.add(if entry.is_implied { "someone" } else { reading.words(entry.name) })
    if entry.is_dealer { shown.add(" [dealer]") }
    if entry.standing != :named { shown.add(" [{entry.standing.name}]") }
    shown.add(match entry.link {
      :direct(_) => " > "
      :gap(_) => " // "
      :last => ""
    })
  }

  shown
}

// The class of each year from 1933 to 1945.
pub fn classes_in(paragraph: Str) -> Text { classes_over(paragraph, Years(1933, 1945)) }

pub fn classes_over(paragraph: Str, period: Years) -> Text {
  runs = verdict_runs(read_paragraph(paragraph, 2027).timeline, period)
  runs.map(run => "{run.years.label()} {run.verdict.name}").join(", ")
}

pub fn concerns_in(paragraph: Str) -> List<Concern> {
  read_paragraph(paragraph, 2027).remarks.map(remark => remark.concern)
}

// When each owner got the work, and when it left.
pub fn dates_in(paragraph: Str) -> List<Text> {
  owner_rows(read_paragraph(paragraph, 2027), 2027).map(row => row.dates)
}

// Each owner's custodies, with the years of their bars. A "?" marks a bar that's only possible.
pub fn custodies_of(paragraph: Str) -> List<Text> {
  reading = read_paragraph(paragraph, 2027)
  reading.timeline.entries.map(
    entry => entry.custodies
      .map(custody => {
        years = custody.stated.map(it => " {it.label()}") else ""
        is_hedged = custody.is_hedged or custody.sure_years() != custody.stated
        "{custody.kind.name} {reading.words(custody.holder)}{years}{if is_hedged { "?" } else { "" }}"
      })
      .join(", ")
  )
}

// Whether any year at all is contradictory.
pub fn has_contradiction(paragraph: Str) -> Bool {
  runs = verdict_runs(read_paragraph(paragraph, 2027).timeline, all_time)
  runs.any(run => run.verdict == :contradictory)
}

// Random text is seldom like a provenance, so some tests string together pieces of one.
const pieces: List<Text> = [
  "Roth", "Köln", "private collection", "sale", "lot", "(", ")", "[", "]", ";", ".", ",", "–", "?",
  "by", "to", "from", "until", "at least", "before", "after", "c.", "between", "and", "or", "in",
  "possibly", "purchased", "sold", "descent", "his", "d.", "May", "12", "35", "1931", "1950",
  "1930s", "late", "since", "owner", "present", "Co.", "\n", "CA.", "N.M.", "n.d.", "Mrs.", "Paris",
  "a",
]

pub fn jumble(choices: [u8]) -> Text { choices.map(choice => pick(pieces, choice)).join(" ") }

pub fn pick(wordings: [Text], choice: u8) -> Text { wordings[Int(choice) % wordings.size] }
