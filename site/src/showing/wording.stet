// Puts owners and their dates into words.
import unicode
import ../reading/paragraph { Reading }
import ../reading/tokens/typesetting { as_typed }
import ../rules/custody { Custody }
import ../rules/tenure { Tenure, Window }
import ../rules/years { distant_future, distant_past }

pub fn name_of(reading: Reading, at: Int) -> Text {
  entry = reading.timeline.entries[at]
  if entry.is_implied { "an unnamed owner" } else { shown_name(reading.words(entry.name)) }
}

pub fn holder_of(reading: Reading, custody: Custody) -> Text {
  shown_name(reading.words(custody.holder))
}

// A name as it would be typed, on one line. Only quotations keep what was pasted.
fn shown_name(words: Str) -> Text { on_one_line(as_typed(words).text) }

// As in "on loan to the Kunsthaus".
pub fn describe_custody(reading: Reading, custody: Custody) -> Text {
  "{custody.kind.phrase} {holder_of(reading, custody)}"
}

pub fn describe_years_held(custody: Custody) -> Text {
  stated = custody.stated
    else return if custody.is_hedged { "possibly, undated" } else { "undated" }
  sure = custody.sure_years() else return "possibly {stated.label()}"
  if sure == stated { sure.label() } else { "{sure.label()}, possibly {stated.label()}" }
}

pub fn on_one_line(text: Str) -> Text { text.words().list().join(" ") }

pub fn capitalized(text: Str) -> Text {
  first = text.first_chars(1)
  unicode.upper(first) + text[first.size..]
}

pub fn describe_tenure(tenure: Tenure, this_year: Int) -> Text {
  start = "acquired {when(tenure.start)}"
  is_current = tenure.end.earliest.year == this_year and tenure.end.latest.year == distant_future
  if is_current { "{start}, still held" } else { "{start}, left {when(tenure.end)}" }
}

fn when(window: Window) -> Text {
  (first, last) = (window.earliest.year, window.latest.year)
  if first > last { return "at a disputed date" }
  if first == last { return "in {first}" }
  if first == distant_past and last == distant_future { return "at an unknown date" }
  if first == distant_past { return "in {last} or earlier" }
  if last == distant_future { "in {first} or later" } else { "between {first} and {last}" }
}

expect capitalized("état français") == "État français" and capitalized("") == ""
