// What the reader's tests share: short accounts of how a whole paragraph is read, the checks that
// several of them make, and ways to make up paragraphs.
import ../rules/entry { Standing }
import ../rules/timeline { Timeline }
import ../rules/years { Years, all_time }
import ../showing/rows { owner_rows, verdict_runs }
import ./paragraph { read_paragraph }
import ./remark { Concern }

// The owners, with " > " for a direct transfer and " // " for a possible gap.
pub fn owners_in(paragraph: Str) -> Text {
  reading = read_paragraph(paragraph, 2027)
  var shown = ""
  for entry in reading.timeline.entries {
    shown.add(if entry.is_implied { "someone" } else { reading.words(entry.name) })
    if entry.is_dealer { shown.add(" [dealer]") }
    if entry.standing != :named { shown.add(" [{entry.standing.name}]") }
    shown.add(match entry.link {
      :direct(_) => " > "
      :gap(_) => " // "
      :last => ""
    })
  }

  shown
}

// The class of each year from 1933 to 1945.
pub fn classes_in(paragraph: Str) -> Text { classes_over(paragraph, Years(1933, 1945)) }

pub fn classes_over(paragraph: Str, period: Years) -> Text {
  runs = verdict_runs(read_paragraph(paragraph, 2027).timeline, period)
  runs.map(run => "{run.years.label()} {run.verdict.name}").join(", ")
}

pub fn concerns_in(paragraph: Str) -> List<Concern> {
  read_paragraph(paragraph, 2027).remarks.map(remark => remark.concern)
}

// When each owner got the work, and when it left.
pub fn dates_in(paragraph: Str) -> List<Text> {
  owner_rows(read_paragraph(paragraph, 2027), 2027).map(row => row.dates)
}

// Each owner's custodies, with the years of their bars. A "?" marks a bar that's only possible.
pub fn custodies_of(paragraph: Str) -> List<Text> {
  reading = read_paragraph(paragraph, 2027)
  reading.timeline.entries.map(
    entry => entry.custodies
      .map(custody => {
        years = custody.stated.map(it => " {it.label()}") else ""
        is_hedged = custody.is_hedged or custody.sure_years() != custody.stated
        "{custody.kind.name} {reading.words(custody.holder)}{years}{if is_hedged { "?" } else { "" }}"
      })
      .join(", ")
  )
}

// Whether any year at all is contradictory.
pub fn has_contradiction(paragraph: Str) -> Bool {
  runs = verdict_runs(read_paragraph(paragraph, 2027).timeline, all_time)
  runs.any(run => run.verdict == :contradictory)
}

pub fn standings_in(paragraph: Str) -> List<Standing> {
  read_paragraph(paragraph, 2027).timeline.entries.map(entry => entry.standing)
}

// The paragraph is on both sides, so that a failure shows it.
pub fn expect_same_owners_and_dates(worded: Str, plain: Str) {
  expect (worded, owners_in(worded), dates_in(worded))
    == (worded, owners_in(plain), dates_in(plain))
}

// The two have the same owners, dates and notes.
pub fn expect_alike(worded: Str, plain: Str) {
  expect_same_owners_and_dates(worded, plain)
  expect (worded, concerns_in(worded)) == (worded, concerns_in(plain))
}

// They have the same classes too, in these years.
pub fn expect_alike_over(worded: Str, plain: Str, period: Years) {
  expect_alike(worded, plain)
  expect (worded, classes_over(worded, period)) == (worded, classes_over(plain, period))
}

// This checks `is_laid_out`, which the proofs about supporting words take for granted.
pub fn expect_laid_out(timeline: Timeline) {
  for at, entry in timeline.entries {
    expect entry.statements.all(statement => timeline.entry_with(statement.words) == at)
    expect (entry.link == :last) == (at == timeline.entries.size - 1)
  }
}

// Roth gets the work in 1920, and the bank in its year, if it's given one.
pub fn between_roth_and_bank(entry: Str, bank_year: Int?) -> Text {
  "Hugo Roth, 1920; {entry}; Aldgate Bank{bank_year.map(year => ", {year}") else ""}."
}

// Two or more of these make a word that's on none of the reader's lists.
pub type Syllable = bor | lam | quin | zet

// Random text is seldom like a provenance, so some tests string together pieces of one.
const pieces: List<Text> = [
  "Roth", "Köln", "private collection", "sale", "lot", "(", ")", "[", "]", ";", ".", ",", "–", "?",
  "by", "to", "from", "until", "at least", "before", "after", "c.", "between", "and", "or", "in",
  "possibly", "purchased", "sold", "descent", "his", "d.", "May", "12", "35", "1931", "1950",
  "1930s", "late", "since", "owner", "present", "Co.", "\n", "CA.", "N.M.", "n.d.", "Mrs.", "Paris",
  "a",
]

pub fn jumble(choices: [u8]) -> Text { jumble_of(pieces, choices) }

pub fn jumble_of(wordings: [Text], choices: [u8]) -> Text {
  choices.map(choice => pick(wordings, choice)).join(" ")
}

pub fn pick(wordings: [Text], choice: u8) -> Text { wordings[Int(choice) % wordings.size] }
