// What the curator is working on, and all that follows from it.
import ./period
import ./reading/paragraph { read_paragraph }
import ./rules/review { review, years_needing_documents }
import ./showing/axis { Axis, dated_years }
import ./today

pub var paragraph = "The artist, Paris, 1908; sold c. 1914 to (Galerie Morel, Paris); Dr. Hugo Lindauer [1869–1941], Frankfurt, by 1931, until at least 1935. (Kunsthandel Brandt, Lucerne, by 1940, until 1944); purchased 1942 by Clara Oberlin, Basel, until at least 1950; by descent to her son, Peter Oberlin; purchased 1974 by Aldgate Bank, London, to the present."
pub var is_zoomed = false

pub live reading = read_paragraph(@paragraph, today.year)
pub live reviewed = review(@reading.timeline, period.years)
pub live open_runs = years_needing_documents(@reading.timeline, period.years)

pub live dated = dated_years(@reading.timeline, today.year)
live charted = if @is_zoomed { period.frame } else { period.frame.joined(@dated else period.frame) }
pub live axis = Axis.around(@charted, today.year)

pub fn set_paragraph(text: Str) {
  @paragraph = text
  period.reframe()
}

pub fn toggle_zoom() {
  @is_zoomed = not @is_zoomed
  period.reframe()
}
