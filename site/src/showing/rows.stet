// What the chart draws: a row for each owner and each possible gap, and a strip of verdicts.
import ../reading/paragraph { Reading }
import ../rules/custody { Custody, CustodyKind }
import ../rules/entry { Standing }
import ../rules/tenure { Window }
import ../rules/timeline { Timeline, is_direct }
import ../rules/verdict { Verdict, gap_after, verdict_on }
import ../rules/years { Year, Years }
import ./spans { are_bars_for, is_row_for }
import ./wording { capitalized, describe_tenure, describe_years_held, holder_of, name_of }

pub table Fill | label: Str {
  certain      | "Certain"
  possible     | "Possible"
  unnamed      | "Owner not named"
  gap          | "Possible gap"
  disputed     | "Disputed"
}

pub data Bar { fill: Fill, years: Years }

pub data OwnerRow {
  name: Text,
  dates: Text,
  standing: Standing,
  is_dealer: Bool,
  // These are drawn in order, each over the ones before it.
  bars: List<Bar>,
  // The years of the direct transfer that brought the work to this owner.
  handover: Years?,
  gap_after: Gap?,
  custodies: List<CustodyRow>,
}

// The bar over `sure` is drawn on top of the one over `possible`. An undated custody has neither.
pub data CustodyRow { holder: Text, kind: CustodyKind, dates: Text, possible: Years?, sure: Years? }

// A gap has no years if the dates around it are out of order.
pub data Gap { years: Years? }

pub fn owner_rows(reading: Reading, this_year: Year) -> List<OwnerRow> {
  claim result.size == reading.timeline.entries.size
  claim every at, row in result { is_row_for(reading.timeline, at, row) }

  timeline = reading.timeline
  List.filled_by(timeline.entries.size, at => OwnerRow {
    name: capitalized(name_of(reading, at)),
    dates: describe_tenure(timeline.tenures[at], this_year),
    standing: timeline.entries[at].standing,
    is_dealer: timeline.entries[at].is_dealer,
    bars: bars_of(timeline, at),
    handover: if is_direct(timeline.entries, at - 1) {
      open_years(timeline.tenures[at].start)
    } else {
      none
    },
    gap_after: gap_after(timeline, at).map(gap => Gap { years: open_years(gap) }),
    custodies: timeline.entries[at].custodies.map(custody => custody_row(reading, custody)),
  })
}

fn custody_row(reading: Reading, custody: Custody) -> CustodyRow {
  sure = custody.sure_years()
  CustodyRow {
    holder: capitalized(holder_of(reading, custody)),
    kind: custody.kind,
    dates: describe_years_held(custody),
    possible: if custody.stated == sure { none } else { custody.stated },
    sure,
  }
}

// `earlier` and `later` stand for that many owners who are out of view, and the gaps among them.
pub type Row = owner(OwnerRow) | gap(Gap) | earlier(Int) | later(Int)

pub fn chart_rows(reading: Reading, this_year: Year, in_view: Years) -> List<Row> {
  var rows = List<Row>(), earlier = 0, later = 0
  for at, row in owner_rows(reading, this_year) {
    tenure = reading.timeline.tenures[at]
    var reach = reach_of(tenure.start).joined(reach_of(tenure.end))

    // A hedged custody narrows nothing, so it can lie outside its owner's years.
    for custody in reading.timeline.entries[at].custodies {
      reach = reach.joined(custody.stated else reach)
    }

    if reach.last < in_view.first {
      earlier += 1
    } else if reach.first > in_view.last {
      later += 1
    } else {
      rows.push(:owner(row))
    }

    if row.gap_after is some(gap)
        and gap_after(reading.timeline, at) is some(window)
        and reach_of(window).overlap(in_view) is not none {
      rows.push(:gap(gap))
    }
  }

  if earlier > 0 { rows.insert(0, :earlier(earlier)) }
  if later > 0 { rows.push(:later(later)) }
  rows
}

// The years between a window's limits, even if those have crossed.
fn reach_of(window: Window) -> Years { Years(window.earliest.year, window.latest.year) }

fn open_years(window: Window) -> Years? { Years.in_order(window.earliest.year, window.latest.year) }

fn bars_of(timeline: Timeline, at: Int) -> List<Bar> {
  claim are_bars_for(timeline, at, result)

  tenure = timeline.tenures[at]
  var bars = List<Bar>()
  if open_years(tenure.longest()) is some(years) { bars.push(Bar { fill: :possible, years }) }
  if open_years(tenure.shortest()) is some(years) {
    match timeline.entries[at].standing {
      :named => bars.push(Bar { fill: :certain, years })
      :unnamed => bars.push(Bar { fill: :unnamed, years })
      :doubtful => {}
    }
  }

  for window in [tenure.start, tenure.end] {
    if window.is_crossed() { bars.push(Bar { fill: :disputed, years: reach_of(window) }) }
  }

  bars
}

pub data VerdictRun { verdict: Verdict, years: Years }

pub fn verdict_runs(timeline: Timeline, years: Years) -> List<VerdictRun> {
  claim result.first()?.years.first == years.first and result.last()?.years.last == years.last
  claim every at in 1..result.size { result[at].years.first == result[at - 1].years.last + 1 }
  claim every run in result {
    every year: Year {
      if run.years.has(year) { run.verdict == verdict_on(timeline, year) }
    }
  }

  var runs = List<VerdictRun>()
  for year in years.first..=years.last {
    invariant if runs.last() is some(run) {
      run.years.last == year - 1
    } else {
      year == years.first
    }

    verdict = verdict_on(timeline, year)
    if edit runs.last() is some(run) and run.verdict == verdict {
      run.years = Years(run.years.first, year)
    } else {
      runs.push(VerdictRun { verdict, years: Years.only(year) })
    }
  }

  runs
}
