// What the curator is working on, and all that follows from it.
import locale
import ./reading/paragraph { read_paragraph }
import ./rules/review { review, years_needing_documents }
import ./rules/years { Year, Years }
import ./showing/axis { Axis, dated_years }

pub var this_year: Year = current_year()

pub var paragraph = "The artist, Paris, 1908; sold c. 1914 to (Galerie Morel, Paris); Dr. Hugo Lindauer [1869–1941], Frankfurt, by 1931, until at least 1935. (Kunsthandel Brandt, Lucerne, by 1940, until 1944); purchased 1942 by Clara Oberlin, Basel, until at least 1950; by descent to her son, Peter Oberlin; purchased 1974 by Aldgate Bank, London, to the present."

pub var period = Years(1933, 1945)

pub live reading = read_paragraph(@paragraph, @this_year)

pub live axis =
  Axis.around(dated_years(@reading.timeline, @this_year) else Years(1933, 1945), @this_year)

pub live reviewed = review(@reading.timeline, @period)
pub live open_runs = years_needing_documents(@reading.timeline, @period)

fn current_year() -> Year {
  today = locale.local_date(Clock.now()) else panic("the device's clock gives a date")
  today.year
}

pub fn set_paragraph(text: Str) { @paragraph = text }
