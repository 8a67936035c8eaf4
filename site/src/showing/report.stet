// The findings in forms that can leave the page: a note for a researcher, and a spreadsheet.
import csv
import ../reading/paragraph { Reading }
import ../reading/remark { advice }
import ../rules/review { passages, review, years_needing_documents }
import ../rules/years { Years }
import ./explanation { excerpt, headline, list_runs, summary_of, task_of }
import ./ledger { ledger_lines }

pub fn report_text(title: Str, reading: Reading, period: Years) -> Text {
  open_runs = years_needing_documents(reading.timeline, period)
  listed = if open_runs.is_empty() { "" } else { ": {list_runs(open_runs)}" }
  var sections: List<Text> = [
    "{title}\n{reading.text.trim()}",
    "Period of concern: {period.label()}\n{headline(period, open_runs, reading.remarks.size)}{listed}.",
  ]

  for passage in passages(review(reading.timeline, period)) {
    finding = passage.finding
    lines: List<Text> = [
      "{passage.years.label()}, {finding.verdict.name}. {summary_of(reading, finding)}.",
      "Supporting words: “{excerpt(reading, finding.words)}”",
      task_of(reading, finding),
    ]

    sections.push(lines.filter(line => not line.is_empty()).join("\n"))
  }

  sections.append(notes_of(reading))
  sections.join("\n\n") + "\n"
}

fn notes_of(reading: Reading) -> List<Text> {
  reading.remarks.map(
    remark => "Note: “{excerpt(reading, [remark.words])}” {advice(remark.concern)}"
  )
}

pub fn report_csv(title: Str, reading: Reading, period: Years) -> Text {
  var writer =
    csv.Writer.for_people(',', [:words, :general, :words, :words, :words, :words, :words])
  writer.write_row(["Work", "Year", "Class", "Reading", "Supporting words", "Held by", "Notes"])

  // Every row has them all, so that they're still there if the rows are sorted or filtered.
  notes = notes_of(reading).join(" ")
  for line in ledger_lines(reading, review(reading.timeline, period)) {
    writer.write_row([
      title,
      "{line.year}",
      line.verdict.label,
      line.summary,
      line.words,
      line.held_by,
      notes,
    ])
  }

  // Excel needs the byte order mark to read the accents.
  "\u{feff}{writer.take_text()}"
}
