// Compares what follows a return with the same words in the owner's first entry.
import ../../rules/years { Years, distant_past }
import ../helpers {
  classes_over, concerns_in, custodies_of, dates_in, expect_alike_over, expect_laid_out, jumble_of,
  owners_in, pick,
}
import ../paragraph { read_paragraph }

const openings: List<Text> = [
  "Hugo Roth",
  "Hugo Roth, 1925",
  "Hugo Roth, by 1925",
  "Hugo Roth, 1925–50",
  "Hugo Roth, since 1925",
  "Max Six; seized by Hugo Roth, 1925",
  "Hugo Roth (1870–1942), 1925",
  "(Hugo Roth, 1925)",
  "possibly Hugo Roth, 1925",
  "Max Six; his son, Hugo Roth, 1925",
]

const returns: List<Text> = [
  "Hugo Roth",
  "H. Roth, London",
  "returned to Roth",
  "returned to the owner",
  "returned",
]

const rests: List<Text> = [
  "",
  ", until 1950",
  ", until at least 1950",
  ", until 1931",
  ", to the present",
  ", sold 1940",
  ", sold by 1940",
  ", sold to Max Adler, 1940",
  ", sold to Karl Roth, 1940",
  ", from whom purchased by Max Adler, 1940",
  ", his sale, Drouot, 1940",
  ", exhibited 1938",
  ", looted 1941",
  ", seized 1938 by the Gestapo",
  ", lost 1941",
  ", missing 1933–45",
  " [confiscated 1933]",
  ", whereabouts unknown",
  ", thence by descent",
  ", seized from Six",
  ", stored with Schenker, 1939",
  ", stored with Schenker, 1939–45, lost 1941",
  ", a 1961 letter",
  ", until 2099",
]

const sequels: List<Text> = [
  ".", "; Max Adler, 1950.", ". Max Adler, by 1950.", "; his son, 1950.", "; Karl Roth.",
  "; the Gestapo.", "; on deposit at the Kunsthaus, 1944.", "; lent by Roth to Stein, 1944; Adler.",
]

fn expect_return_changes_nothing(opening: Str, back: Str, rest: Str, sequel: Str) {
  returned = "{opening}; lent to Weiss, 1930–35; {back}{rest}{sequel}"
  kept = "{opening} (lent to Weiss, 1930–35){rest}{sequel}"
  expect_alike_over(returned, kept, Years(1920, 1960))
  expect custodies_of(returned) == custodies_of(kept)
}

test "the rest of a return, and what follows, reads as it would after the first entry" (
  opening: u8,
  back: u8,
  sequel: u8,
) {
  set_time_limit(120s)
  for rest in rests {
    expect_return_changes_nothing(
      pick(openings, opening),
      pick(returns, back),
      rest,
      pick(sequels, sequel),
    )
  }
}

test "a loss after a return cuts short the years that were stated before it" {
  paragraph = "Roth, 1920–50; stored with Schenker, 1939–45; Roth, lost 1941; Adler, 1950."
  expect classes_over(paragraph, Years(1933, 1945)) == "1933–1939 documented, 1940–1945 uncertain"
}

test "a return's own date doesn't keep the work with the owner after a loss" {
  entry = "{each("Roth, by", "returned")} 1946{each("", ", until 1950")}{each(", lost 1941", " [looted 1941]")}"
  paragraph = "Roth, 1920; stored with Schenker, 1939; {entry}; Adler, 1950."
  expect classes_over(paragraph, Years(1933, 1945)) == "1933–1939 documented, 1940–1945 uncertain"
  expect not custodies_of(paragraph)[0].ends_with("1946")
}

test "a since reaches today if the ownership is the last, and no return ends it" {
  (entries, left) = each(
    ("since 1925; lent to Weiss; returned 1935", "still held"),
    ("1925; lent to Weiss; Roth, since 1935", "still held"),
    ("1925; lent to Weiss; Roth, since 1935; lent to Six; returned 1960", "still held"),
    ("since 1925; lent to Weiss; Roth, 1935–50", "left in 1950"),
    ("since 1925; lent to Weiss; returned 1935, sold", "left in 1935 or later"),
    ("since 1925; lent to Weiss; Roth, until 1950; lent to Six; returned", "left in 1950"),
  )

  expect dates_in("Roth, {entries}.") == ["acquired in 1925, {left}"]
}

test "life dates that come with a return raise the doubt that they would in the first entry" {
  expect concerns_in("Roth, 1925; lent to Weiss; Roth (1870–1942), until 1950")
    == [:held_after_death]
}

test "a loss that comes after the return leaves it a return" {
  expect owners_in("Roth; lent to Weiss; Roth, 1938, after which it was confiscated; Adler")
    == "Roth // Adler"
}

const pieces: List<Text> = [
  "Roth", "Hugo", "H.", "Mrs.", "Jr.", "his son", "the owner", "the", "of", "Berlin", "(", ")", "[",
  "]", ",", ";", ".", "by", "to", "and", "1936", "1935–40", "(1870–1950)", "until", "since", "c.",
  "after", "returned", "returned to", "unsold", "back", "lent to Weiss", "on loan", "sale", "lot",
  "sold", "bought", "looted", "lost", "possibly", "?", "who", "the present owner",
]

test "any jumble of returns can be read, and none of them dates a purchase" (choices: List<u8>) {
  text = jumble_of(pieces, choices)
  for entry in [text, "Roth {text}", "returned {text}", "returned to {text}"] {
    timeline = read_paragraph("Hugo Roth; lent to Weiss; {entry}", 2027).timeline

    // The loan's own words are "lent to" and the semicolon before them.
    is_returned = timeline.entries[0].custodies[0].words.size > 2
    if is_returned {
      expect timeline.tenures[0].start.earliest.year == distant_past
    }

    expect_laid_out(timeline)
  }
}

test "thousands of returns don't hang the page" {
  (piece, count) = each(
    ("lent to Weiss, 1935; Hugo Roth, 1940; ", 1),
    ("lent to Weiss, 1935; returned 1940; ", 1),
    ("Roth, until 1950, lent to Weiss; ", 1),
    ("Roth, lost 1940; lent to Weiss; returned; ", 6000),
    ("returned ", 1),
    ("Roth, ", 1),
    ("by 1930s ", 2),
  )

  expect read_paragraph("Roth; lent to Six; {piece.repeat(3000)}", 2027).timeline.entries.size
    == count
}
