// Puts owners and their dates into words.
import unicode
import ../reading/paragraph { Reading }
import ../rules/tenure { Tenure, Window }
import ../rules/years { distant_future, distant_past }

// An owner's name as it's written, on one line.
pub fn name_of(reading: Reading, at: Int) -> Text {
  on_one_line(reading.words(reading.timeline.entries[at].name))
}

pub fn on_one_line(text: Str) -> Text { text.words().list().join(" ") }

pub fn capitalized(text: Str) -> Text {
  first = text.first_chars(1)
  unicode.upper(first) + text[first.size..]
}

pub fn describe_tenure(tenure: Tenure, this_year: Int) -> Text {
  start = "acquired {when(tenure.start)}"
  is_current = tenure.end.earliest.year == this_year and tenure.end.latest.year == distant_future
  if is_current { "{start}, still held" } else { "{start}, left {when(tenure.end)}" }
}

fn when(window: Window) -> Text {
  (first, last) = (window.earliest.year, window.latest.year)
  if first > last { return "at a disputed date" }
  if first == last { return "in {first}" }
  if first == distant_past and last == distant_future { return "at an unknown date" }
  if first == distant_past { return "in {last} or earlier" }
  if last == distant_future { "in {first} or later" } else { "between {first} and {last}" }
}

expect capitalized("état français") == "État français" and capitalized("") == ""
