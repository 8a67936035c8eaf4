// Life dates narrow nothing, since an estate can keep a work. They can still raise a doubt.
import ../../rules/entry { Span }
import ../../rules/tenure { Tenure }
import ../../rules/years { Year }
import ../dates/dates { find_dates }
import ../parts/life_dates { Life }
import ../remark { Remark }
import ../tokens/tokens { Token, text_at, tokenize }
import ../tokens/typesetting { as_typed }
import ./owner { Owner }

// A shorter range in parentheses may well have been meant as the years of ownership.
pub const shortest_likely_life = 35

// Looks at the life dates that come after the owner's name, if there are any.
pub fn remark_on_life(text: Str, owner: Owner, tenure: Tenure, this_year: Year) -> Remark? {
  lives = lives_of(text, owner)
  if lives.first_where(life => may_be_ownership(tokens_in(text, life), this_year)) is some(life) {
    return Remark { concern: :short_life, words: life.words }
  }

  // A couple can hold the work until the second of them dies.
  var deaths = List<(Year, Span)>()
  for life in lives.filter(life => life.bearer == :owner) {
    deaths.push((try year_of_death(tokens_in(text, life), this_year), life.words))
  }

  (year, words) = try deaths.max_by(death => death.0)
  if year < tenure.end.earliest.year { Remark { concern: :held_after_death, words } } else { none }
}

// Other words that were set aside straight after the name count too, as in "Roth, d. 1942".
fn lives_of(text: Str, owner: Owner) -> List<Life> {
  name = owner.entry.name
  lives = owner.lives.filter(life => name.to <= life.words.from)
  if not lives.is_empty() { return lives }
  words =
    owner.notes.asides.first_where(aside => is_straight_after(text, name, aside)) else return []
  [Life { words, bearer: :owner }]
}

fn is_straight_after(text: Str, name: Span, aside: Span) -> Bool {
  name.to <= aside.from and as_typed(text[name.to..aside.from]).text.trim() is "" | "(" | ","
}

const brackets = ascii_set("[]")

fn tokens_in(text: Str, life: Life) -> List<Token> {
  tokenize(as_typed(text[life.words.from..life.words.to]).text.trim_chars(brackets))
}

// Whether the range is short, or open at one end.
fn may_be_ownership(words: [Token], this_year: Year) -> Bool {
  match find_dates(words, this_year) {
    [date] => text_at(words, date.from) == "-" or text_at(words, date.to) == "-"
    [birth, death] =>
      death.ends_range and death.years.last - birth.years.first < shortest_likely_life
    else => false
  }
}

fn year_of_death(words: [Token], this_year: Year) -> Year? {
  dates = find_dates(words, this_year)
  last = try dates.last()
  is_death = dates.size == 2 or text_at(words, 0).starts_with("d") or text_at(words, 0) == "†"
  if is_death and not last.has(:after) { last.years.last } else { none }
}
