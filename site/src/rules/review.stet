// Goes through a period of concern, year by year.
import ./finding { Finding, finding_on }
import ./grounds { is_finding_on, is_laid_out }
import ./timeline { Timeline }
import ./verdict { Verdict, verdict_on }
import ./years { Year, Years }

pub data ReviewedYear { key year: Year, finding: Finding }

// The brief's rule: every year in the period is classed, once and in order.
pub fn review(timeline: Timeline, period: Years) -> List<ReviewedYear> {
  claim result.size == period.count()
  claim every at, row in result {
    row.year == period.first + at and row.finding.verdict == verdict_on(timeline, row.year)
  }

  claim if is_laid_out(timeline) {
    every row in result { is_finding_on(timeline, row.year, row.finding) }
  }

  var rows = List<ReviewedYear>()
  for year in period.first..=period.last {
    rows.push(ReviewedYear { year, finding: finding_on(timeline, year) })
  }

  rows
}

pub fn count_of(rows: [ReviewedYear], verdict: Verdict) -> Int {
  rows.count(row => row.finding.verdict == verdict)
}

// The years of the period that still need documents, as runs that are as long as they can be.
pub fn years_needing_documents(timeline: Timeline, period: Years) -> List<Years> {
  claim every year: Year {
    result.any(run => run.has(year))
      == (period.has(year) and verdict_on(timeline, year) != :documented)
  }

  claim every at in 1..result.size { result[at - 1].last + 1 < result[at].first }

  var runs = List<Years>()
  for year in period.first..=period.last {
    if verdict_on(timeline, year) == :documented { continue }
    if runs.last() is some(run) and run.last + 1 == year {
      runs[runs.size - 1] = Years(run.first, year)
    } else {
      runs.push(Years.only(year))
    }
  }

  runs
}

// Neighboring years that have the same finding.
pub data Passage { years: Years, finding: Finding }

pub fn passages(rows: [ReviewedYear]) -> List<Passage> {
  var found = List<Passage>()
  for row in rows {
    if edit found.last() is some(passage) and passage.finding == row.finding {
      passage.years = passage.years.joined(Years.only(row.year))
    } else {
      found.push(Passage { years: Years.only(row.year), finding: row.finding })
    }
  }

  found
}
