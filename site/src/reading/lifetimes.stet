// Life dates narrow nothing, since an estate can keep a work. They can still raise a doubt.
import ../rules/entry { Entry, Span }
import ../rules/tenure { Tenure }
import ../rules/years { Year }
import ./dates { find_dates }
import ./remark { Remark }
import ./tokens { tokenize }

// A shorter range in parentheses may well have been meant as the years of ownership.
const shortest_likely_life = 35

// Looks at the life dates that come straight after the owner's name, if there are any.
pub fn remark_on_life(
  text: Str,
  entry: Entry,
  tenure: Tenure,
  asides: [Span],
  this_year: Year,
) -> Remark? {
  words = try asides.first_where(aside => follows(text, entry.name, aside))
  written = text[words.from..words.to].trim_chars(brackets)
  dates = find_dates(tokenize(written), this_year)
  if dates is [birth, death] and death.years.last - birth.years.first < shortest_likely_life {
    return Remark { concern: :short_life, words }
  }

  is_death = dates.size == 2 or written.starts_with("d")
  if is_death and (try dates.last()).years.last < tenure.end.earliest.year {
    return Remark { concern: :held_after_death, words }
  }

  none
}

const brackets = ascii_set("[]")

fn follows(text: Str, name: Span, aside: Span) -> Bool {
  name.to <= aside.from and text[name.to..aside.from].trim() is "" | "(" | ","
}
