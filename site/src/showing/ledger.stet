// The period as a table, with a line for each year.
import fields
import ../reading/paragraph { Reading }
import ../rules/review { ReviewedYear }
import ../rules/verdict { Verdict }
import ../rules/years { Year }
import ./explanation { excerpt, holders_in, summary_of }

pub data LedgerLine { year: Year, verdict: Verdict, summary: Text, words: Text, held_by: Text }
pub LedgerLine is fields.Fields

pub fn ledger_lines(reading: Reading, reviewed: [ReviewedYear]) -> List<LedgerLine> {
  claim result.size == reviewed.size
  claim every at, line in result {
    line.year == reviewed[at].year and line.verdict == reviewed[at].finding.verdict
  }

  reviewed.map(row => LedgerLine {
    year: row.year,
    verdict: row.finding.verdict,
    summary: summary_of(reading, row.finding),
    words: excerpt(reading, row.finding.words),
    held_by: holders_in(reading, row.finding).join("; "),
  })
}
