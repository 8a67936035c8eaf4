// Nothing that could be a year or a link may be dropped unseen. These tests look at the bytes of
// the text, so that they share no mistake with the tokens.
import ../rules/entry { Span }
import ../rules/years { Year, Years }
import ./dates/dates { circa_margin }
import ./helpers { classes_in, concerns_in, dates_in, jumble, jumble_of, owners_in }
import ./paragraph { Reading, read_paragraph }

fn is_passed_over_openly(reading: Reading, words: Span) -> Bool {
  reading.asides.any(aside => aside.covers(words))
    or reading.remarks.any(
      remark => remark.concern is :unread_year | :future_year | :guessed_gap | :inner_mark
        and remark.words.covers(words)
    )
}

// A date that only has the year among its words hasn't read it.
fn is_year_read(reading: Reading, words: Span, year: Year) -> Bool {
  is_decade = reading.text[words.to..].starts_with("s")
  meant = Years(year, if is_decade { year + 9 } else { year }).widened(circa_margin + 1)
  reading.timeline.entries
    .flat_map(entry => entry.statements)
    .any(
      statement => statement.words.covers(words)
        and statement.meaning.years().overlap(meant) is not none
    )
}

// Marks between two entries make one link, which a period turns into a gap.
fn is_mark_read(reading: Reading, mark: Span) -> Bool {
  entries = reading.timeline.entries
  if entries.any(entry => entry.link.mark() == mark) { return true }
  if entries.any(entry => entry.custodies.any(custody => custody.words.has(mark))) { return true }
  before = entries.last_where(entry => entry.words.from <= mark.from) else return true
  is_period = reading.words(mark) == "."
  if is_period and is_within_word(reading.text, mark) { return true }
  if before.words.covers(mark) { return false }
  not is_period or before.link is not :direct(_)
}

const letters = ascii_set_where(byte => byte is 'a'..='z' | 'A'..='Z' or byte >= 128)

// Whether the period is a decimal point, or ends one of the jumbles' abbreviations. After any other
// word, it takes a comma or a semicolon to show that the word is one.
fn is_within_word(text: Str, period: Span) -> Bool {
  (before, after) = (text[..period.from], text[period.to..])
  if before.bytes.last()?.is_digit() == true and after.bytes.first()?.is_digit() == true {
    return true
  }

  ending = before.trim_chars(passed_over)
  word = ending[ending.trim_end_chars(letters).size..]
  word is "c" | "d" | "n" | "a" | "N" | "M" | "CA" | "Co" | "Mrs" | "no"
    or (not word.is_empty() and after.trim_chars(passed_over).bytes.first() is some(',' | ';'))
}

// A bracket or a parenthesis that has no partner is passed over, with a note of its own.
const passed_over = ascii_set(" \n()[]")

fn dropped_from(text: Str) -> List<Text> {
  reading = read_paragraph(text, 2027)
  var dropped = List<Text>()
  for at, byte in text.bytes {
    year = text.slice(at, at + 4)?.parse_digits(10) else 0
    is_year = year is 1931 | 1930 | 1950
    if not is_year and byte is not '.' | ';' { continue }
    words = Span { from: at, to: at + if is_year { 4 } else { 1 } }
    is_read = if is_year {
      is_year_read(reading, words, year)
    } else {
      is_mark_read(reading, words)
    }

    if not is_read and not is_passed_over_openly(reading, words) {
      dropped.push("{text[..at]}«{reading.words(words)}»{text[words.to..]}")
    }
  }

  dropped
}

// Parentheses seldom pair up around a mark in a plain jumble, so these pieces are mostly those.
const marked_pieces: List<Text> = [
  "(", ")", "(Roth", "1950)", ";", ".", ",", "Adler", "1931", "sold", "by", "Co.", "N.M.", "...",
  "(…)", "[;]", "[..]", "[1870–1931]", "no.", "for", "francs", "1950.1", "d.", "–", "?",
]

fn tightened(text: Str) -> Text {
  var tight = Text(text)
  for mark in [";", ".", ",", ")", "]", "–"] { tight = tight.replace(" {mark}", mark) }
  for mark in ["(", "[", "–"] { tight = tight.replace("{mark} ", mark) }
  tight
}

test "each year, semicolon and period of a jumble is read, set aside or pointed out" (
  choices: List<u8>,
) {
  for text in [jumble(choices), jumble_of(marked_pieces, choices)] {
    expect dropped_from(text) == [] and dropped_from(tightened(text)) == []
  }
}

// Each semicolon follows a word, since two in a row are one link before any custody is looked for.
const custody_pieces: List<Text> = [
  "Roth", "lent to Weiss", "on loan", "(sale, Drouot", "unsold)", "purchased", "looted", "from",
  "(", ")", "Six;", "1931;", ",", "1931", "1950", "until", "(1870–1931)", "Adler.",
]

test "each year, semicolon and period in a jumble of custodies is read, set aside or pointed out" (
  choices: List<u8>,
) {
  expect dropped_from(tightened(jumble_of(custody_pieces, choices))) == []
}

test "each year and mark in any three pieces between two owners is read, set aside or pointed out" {
  for first in marked_pieces {
    for second in marked_pieces {
      for third in marked_pieces {
        expect dropped_from(tightened("Weiss, 1930; {first} {second} {third}; Six")) == []
      }
    }
  }
}

test "an ellipsis in parentheses or brackets is a gap" {
  paragraph = "Roth, 1920{each("; (...);", "; (…);", " (…);", "; (. . .);")} Adler, 1950."
  expect owners_in(paragraph) == "Roth // Adler" and classes_in(paragraph) == "1933–1945 uncertain"
}

test "a bracket that stands for an unknown owner isn't a footnote" {
  expect classes_in("Roth, 1920; {each("[..]", "[??]")}; Adler, 1950.") == "1933–1945 uncertain"
}

fn asides_in(paragraph: Str) -> List<Text> {
  reading = read_paragraph(paragraph, 2027)
  reading.asides.map(words => Text(reading.words(words)))
}

test "a mark in parentheses is pointed out if an owner may follow it" {
  paragraph = each(
    "(Roth, 1920–50; Adler); Weiss",
    "(Roth, Paris. whereabouts unknown); Weiss",
    "(Roth & Co. Max Adler)",
    "(Roth, 1920.) sold 1950 to Adler",
  )

  expect concerns_in(paragraph) == [:inner_mark] and asides_in(paragraph).is_empty()
}

test "a mark in parentheses that hides no owner is set aside, as is a lot or a price like a year" {
  (paragraph, aside) = each(
    ("(Roth, by 1920; sold 1950); Weiss", ";"),
    ("(Roth, Paris, 1920.); Weiss", "."),
    ("Roth (Cambridge, Engl.), by 1931", "."),
    ("(Drouot, 1950, lot 1931)", "1931"),
    ("Roth, purchased 1920 for 1500 francs", "1500"),
  )

  expect asides_in(paragraph) == [aside] and concerns_in(paragraph).is_empty()
}

test "the periods of a dealer's abbreviations are neither set aside nor pointed out" {
  paragraph = "(M. Knoedler & Co., Inc., New York, N.Y., c. 1931, stock no. 4.) Mrs. J.R. Ashby"
  expect asides_in(paragraph).is_empty() and concerns_in(paragraph).is_empty()
}

test "a price or a collector's mark isn't a year of purchase" {
  words = each("Adler, bought for RM 1930", "Adler (Lugt 1920)")
  expect classes_in("Roth, 1900. {words}; Stein, 1950.") == "1933–1945 uncertain"
}

test "no sum is a year, whichever side its currency is on" {
  currency = each("RM", "DM", "CHF", "SFr", "Frs", "FF", "USD", "GBP", "EUR", "NLG", "£", "$", "€")
  for sum in ["{currency} 1930", "1930 {currency}"] {
    for words in ["bought for {sum}", "bought in Paris ({sum})", "{sum}"] {
      expect dates_in("Adler, {words}") == ["acquired at an unknown date, left at an unknown date"]
      expect asides_in("Adler, {words}") == ["1930"]
    }
  }
}

test "neither end of a range of lots or other numbers is a year" {
  label = each("lots", "nos.", "inv. nos.", "Lugt")
  expect asides_in("Adler, {label} 1929–1930") == ["1929", "1930"]
}

test "a year beside a sum is still read" {
  words = each(
    "bought 1930 for RM 1800",
    "bought 1930 (£1800)",
    "bought 1930 £1800",
    "bought for 1800 RM in 1930",
  )
  expect dates_in("Adler, {words}") == ["acquired in 1930, left in 1930 or later"]
}
