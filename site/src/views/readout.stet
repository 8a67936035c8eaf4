// A line under the chart that explains the year being pointed at, or else says what to do.
import ../desk
import ../showing/explanation { summary_of }
import ../spotlight

pub view Readout() {
  <p class="readout">
    if spotlight.year is some(year) and spotlight.finding is some(finding) {
      <strong class={finding.verdict.name}>"{year} is {finding.verdict.name}."</strong>
      " {summary_of(desk.reading, finding)}."
    } else {
      "Drag across the timeline to choose a period. Point at a year to light up its words."
    }
  </p>
}
