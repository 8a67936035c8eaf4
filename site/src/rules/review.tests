import ./custody { Custody }
import ./entry { Entry, Span }
import ./finding { Reason }
import ./sketches { Sketch, bought, entries_of, held_by, owner, period, semicolon, until }

fn reasons(entries: [Entry], years: Years) -> List<(Text, Reason)> {
  passages(review(Timeline(entries), years)).map(it => (it.years.label(), it.finding.reason))
}

test "each run of years has its own reason" {
  entries = [
    owner([held_by(1920)], link: semicolon),
    owner([held_by(1925), until(1930)], link: period),
    owner([bought(1935)], link: semicolon, standing: :unnamed),
    owner([bought(1940)]),
  ]

  expect reasons(entries, Years(1918, 1942)) == [
    ("1918–1919", :before_first_date),
    ("1920", :held),
    ("1921–1924", :undated_transfer(0, 1)),
    ("1925–1929", :held),
    ("1930", :held_beside_gap),
    ("1931–1934", :gap(1)),
    ("1935–1939", :unproven(2)),
    ("1940", :held),
    ("1941–1942", :after_last_date),
  ]
  expect years_needing_documents(Timeline(entries), Years(1918, 1942)).map(run => run.label())
    == ["1918–1919", "1921–1924", "1931–1939", "1941–1942"]
}

test "an unnamed owner's years are one passage, even where a gap meets them" {
  entries = [
    owner([bought(1930)], link: period),
    owner([bought(1941), until(1945)], standing: :unnamed),
  ]
  expect reasons(entries, Years(1940, 1944)) == [("1940", :gap(0)), ("1941–1944", :unproven(1))]
}

expect reasons([], Years(1933, 1945)) == [("1933–1945", :no_owners)]

test "every year has supporting words" (first: Sketch, others: List<Sketch>) {
  for row in review(Timeline(entries_of([first] + others)), Years(1929, 1936)) {
    expect not row.finding.words.is_empty()
  }
}

test "the quoted dates are enough to document a year, or to contradict it" (
  sketches: List<Sketch>,
) {
  entries = entries_of(sketches)
  for row in review(Timeline(entries), Years(1930, 1935)) {
    quoted = Timeline(entries.map(entry => Entry {
      ..entry,
      statements: entry.statements.filter(statement => row.finding.words.has(statement.words)),
    }))

    match row.finding.verdict {
      :documented => expect row.finding.owners.all(at => quoted.tenures[at].is_certain(row.year))
      :contradictory => expect verdict_on(quoted, row.year) == :contradictory
      :uncertain => {}
    }
  }
}

test "the passages hold each year once, with its own finding" (sketches: List<Sketch>) {
  rows = review(Timeline(entries_of(sketches)), Years(1929, 1936))
  var unrolled = List<ReviewedYear>()
  for passage in passages(rows) {
    for year in passage.years.first..=passage.years.last {
      unrolled.push(ReviewedYear { year, finding: passage.finding })
    }
  }

  expect unrolled == rows
}

fn loan(first: Year, last: Year, is_hedged: Bool = false) -> Custody {
  years = Years(first, last)
  Custody {
    kind: :loan,
    holder: Span { from: 0, to: 0 },
    is_hedged,
    stated: years,
    unhedged: years,
  }
}

test "a passage ends where its holders change, and a hedged custody has none" {
  custodies = [loan(1934, 1936), loan(1936, 1937), loan(1933, 1945, is_hedged: true)]
  timeline = Timeline([Entry { ..owner([bought(1920), until(1950)]), custodies }])
  found = passages(review(timeline, Years(1933, 1945)))
  expect found.map(passage => "{passage.years.label()}: {passage.finding.custodies.size}")
    == ["1933: 0", "1934–1935: 1", "1936: 2", "1937: 1", "1938–1945: 0"]
}
