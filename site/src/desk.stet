// What follows from the open work and the period of concern.
import ./period
import ./reading/paragraph { read_paragraph }
import ./rules/review { review, years_needing_documents }
import ./showing/axis { Axis, dated_years }
import ./today
import ./works

pub var is_zoomed = false

pub live reading = read_paragraph(works.current.paragraph, today.year)
pub live reviewed = review(@reading.timeline, period.years)
pub live open_runs = years_needing_documents(@reading.timeline, period.years)

pub live dated = dated_years(@reading.timeline, today.year)
live charted = if @is_zoomed { period.frame } else { period.frame.joined(@dated else period.frame) }
pub live axis = Axis.around(@charted, today.year)

pub fn toggle_zoom() {
  @is_zoomed = not @is_zoomed
  period.reframe()
}
