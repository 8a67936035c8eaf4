// The stretch of years across the chart, and where each year falls on it.
import ../rules/timeline { Timeline }
import ../rules/years { Year, Years, distant_past }

pub data Axis { years: Years, step: Int }

// The chart's left edge is at 0 and its right edge at 100.
pub data Extent { left: F64, width: F64 }

const most_ticks = 10

// An axis with a little room around these years, which ends on round numbers or at this year.
pub fn Axis.around(years: Years, this_year: Year) -> Axis {
  roomy = years.widened(2)
  step = [2, 5, 10, 20, 50, 100].first_where(it => roomy.count() <= it * most_ticks) else 200
  unit = min(step, 10)
  last = min(roomy.last.ceil_div(unit) * unit, max(this_year, years.last))
  Axis { years: Years(roomy.first / unit * unit, last), step }
}

pub fn Axis.ticks(self) -> List<Year> {
  var ticks = List<Year>()
  for year in @years.first..=@years.last {
    if year % @step == 0 { ticks.push(year) }
  }

  ticks
}

// Each year is a column, so even a single one has a width. Returns none if they're off the chart.
pub fn Axis.extent(self, years: Years) -> Extent? {
  shown = try @years.overlap(years)
  Extent { left: @left_of(shown.first), width: @percent(shown.count()) }
}

pub fn Axis.left_of(self, year: Year) -> F64 {
  @percent(year.clamp(@years.first, @years.last) - @years.first)
}

pub fn Axis.middle_of(self, year: Year) -> F64 { @left_of(year) + @percent(1) / 2.0 }

fn Axis.percent(self, year_count: Int) -> F64 { 100.0 * F64(year_count) / F64(@years.count()) }

// The year under the pointer, or the nearest one if the pointer has left the chart.
pub fn Axis.year_at(self, x: F64, width: F64) -> Year {
  column = (x / width * F64(@years.count())).floor().to_int_clamped(0, @years.count() - 1)
  @years.first + column
}

// From the first date that the paragraph gives to the last. "To the present" is left out, so that
// decades with the current owner don't squeeze the part that's of interest.
pub fn dated_years(timeline: Timeline, this_year: Year) -> Years? {
  ends = timeline.entries
    .flat_map(entry => entry.statements)
    .map(statement => statement.meaning.years())
    .flat_map(years => [years.first, years.last])
    .filter(year => distant_past < year < this_year)
  Years(try ends.min(), try ends.max())
}

expect Axis.around(Years(1908, 1974), 2027) == Axis { years: Years(1900, 1980), step: 10 }
expect Axis.around(Years(1933, 1945), 2027) == Axis { years: Years(1930, 1948), step: 2 }
expect Axis.around(Years(1990, 2026), 2027).years == Years(1985, 2027)
expect Axis.around(Years(1650, 1974), 2027).ticks() == [1650, 1700, 1750, 1800, 1850, 1900, 1950]

test "years are placed in columns of equal width, and cut off at the edges" {
  axis = Axis { years: Years(1930, 1949), step: 5 }
  expect axis.extent(Years(1935, 1939)) == Extent { left: 25.0, width: 25.0 }
  expect axis.extent(Years(0, 1930)) == Extent { left: 0.0, width: 5.0 }
  expect axis.extent(Years(1950, 1960)) is none
  expect [-30.0, 49.0, 51.0, 1500.0].map(x => axis.year_at(x, 1000.0)) == [1930, 1930, 1931, 1949]
}

test "pointing at the middle of a year finds that year" (one: Year, other: Year) {
  axis = Axis { years: Years(one, other), step: 10 }
  expect axis.year_at(axis.middle_of(one), 100.0) == one
}
