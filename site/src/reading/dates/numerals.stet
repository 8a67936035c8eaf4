// Reads the number at the heart of a date: a year, a decade or a century.
import ../../rules/years { Year, Years }
import ../tokens/tokens { Token, has_by_in, text_at }
import ./cues { is_month }

// An `era` is a decade or a century, and a `day` is written in figures, as in "12.5.1931".
pub type Precision = day | year | era

// `to` is the position after its last token.
pub data Numeral { years: Years, precision: Precision, to: Int }

// A number outside this range is taken to be something else, such as a price.
const plausible_years = Years { first: 1000, last: 2199 }

const before_other_numbers: List<Text> = [
  "no", "nos", "nr", "number", "lot", "lots", "inv", "cat", "acc", "stock", "lugt", "for", "#",
]

// These may stand on either side of a sum.
const currency_signs: List<Text> = [
  "$", "£", "€", "rm", "dm", "chf", "sfr", "frs", "ff", "usd", "gbp", "eur", "nlg",
]

const currencies: List<Text> = [
  "francs", "fr", "marks", "reichsmarks", "guilders", "guineas", "gns", "pounds", "dollars",
  "livres",
]

pub fn numeral_at(tokens: [Token], at: Int) -> Numeral? {
  claim if result is some(numeral) {
    at < numeral.to <= tokens.size and not has_by_in(tokens, at, numeral.to)
  }

  if tokens[at].kind != :number or is_other_number(tokens, at) { return none }
  (text, to) = (tokens[at].text, at + 1)
  if year_of(text) is some(year) {
    if is_iso_day(tokens, at) {
      return Numeral { years: Years.only(year), precision: :day, to: at + 5 }
    }

    return Numeral { years: Years.only(year), precision: :year, to }
  }

  if either_year(text) is some(years) { return Numeral { years, precision: :year, to } }
  if day_in_figures(text) is some(years) { return Numeral { years, precision: :day, to } }
  if decade(with_century(tokens, at)) is some(years) {
    return Numeral { years, precision: :era, to }
  }

  if text_at(tokens, to) == "century" and century(text) is some(years) {
    return Numeral { years, precision: :era, to: to + 1 }
  }

  Numeral { years: Years.only(try end_of_range(tokens, at)), precision: :year, to }
}

// Whether this is a number with something like a year in it, as "1950.1" is.
pub fn looks_like_year(token: Token) -> Bool {
  token.kind == :number and token.text.split_in(not_digits).any(part => year_of(part) is not none)
}

const not_digits = ascii_set_where(byte => byte is not '0'..='9')

// Whether the number is a price, a lot or the like.
pub fn is_other_number(tokens: [Token], at: Int) -> Bool {
  next = text_at(tokens, at + 1)
  is_sum =
    currencies.has(next) or (currency_signs.has(next) and tokens.get(at + 2)?.kind != :number)

  // As in "lots 1929–1930", but not "lot 4 – 1930".
  ends_range = text_at(tokens, at - 1) == "-" and year_of(text_at(tokens, at - 2)) is not none
  is_sum or is_labeled(tokens, at) or (ends_range and is_labeled(tokens, at - 2))
}

fn is_labeled(tokens: [Token], at: Int) -> Bool {
  previous = text_at(tokens, if text_at(tokens, at - 1) == "." { at - 2 } else { at - 1 })
  before_other_numbers.has(previous) or currency_signs.has(previous)
}

fn year_of(digits: Str) -> Year? {
  year = try Year.of(try digits.to_int())
  if digits.size == 4 and plausible_years.has(year) { year } else { none }
}

// Reads the "35" of "1931–35". The "02" of "1898–02" is in the next century.
fn later_year(first: Year, digits: Str) -> Year? {
  if digits.size is not 1 | 2 { return year_of(digits) }
  unit = if digits.size == 1 { 10 } else { 100 }
  year = first - first % unit + try digits.to_int()
  if year > first { return year_of("{year}") }
  if year + unit - first < 25 and year < first { year_of("{year + unit}") } else { none }
}

fn end_of_range(tokens: [Token], at: Int) -> Year? {
  is_linked = text_at(tokens, at - 1) is "-" | "and" | "or"
  if not is_linked or is_month(text_at(tokens, at + 1)) { return none }
  opening = text_at(tokens, if text_at(tokens, at - 2) == "?" { at - 3 } else { at - 2 })
  later_year(try (year_of(opening) else last_year_inside(tokens, at - 2)), tokens[at].text)
}

// As in "[c. 1935]".
fn last_year_inside(tokens: [Token], at: Int) -> Year? {
  (try tokens.get(at)).words_inside().filter_map(word => year_of(word.text)).last()
}

// As in "1931/32".
fn either_year(text: Str) -> Years? {
  (first_digits, last_digits) = text.cut('/')
  first = try year_of(first_digits)
  Years(first, try later_year(first, try last_digits))
}

fn day_in_figures(text: Str) -> Years? {
  [day, month, year] = text.split_in(not_digits) else return none
  if day.size <= 2 and month.size <= 2 { Years.only(try year_of(year)) } else { none }
}

// As in "1931-05-12".
fn is_iso_day(tokens: [Token], at: Int) -> Bool {
  [1, 3].all(step => {
    part = text_at(tokens, at + step + 1)
    text_at(tokens, at + step) == "-" and part.size == 2 and part.to_int() is not none
  })
}

// Spells out the "60s" of "1950s–60s".
fn with_century(tokens: [Token], at: Int) -> Text {
  (opening, text) = (text_at(tokens, at - 2), tokens[at].text)
  is_short = text.size == 3 and text_at(tokens, at - 1) == "-" and decade(opening) is not none
  if is_short { opening.first_bytes(2) + text } else { text }
}

// "The 1800s" may be a decade or a century, so it gets the wider reading.
fn decade(text: Str) -> Years? {
  first = try year_of((try text.strip_suffix("s")).trim_suffix("'"))
  if first % 10 != 0 { return none }
  Years(first, first + if first % 100 == 0 { 99 } else { 9 })
}

fn century(ordinal: Str) -> Years? {
  number = try ordinal.first_bytes(2).to_int()
  if ordinal.size != 4 or number is not 11..=21 { return none }
  Years((number - 1) * 100, number * 100 - 1)
}
