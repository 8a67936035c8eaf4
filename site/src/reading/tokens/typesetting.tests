// Text that's pasted from a PDF reads as it would if it had been typed.
import ../../rules/review { review }
import ../../rules/years { Years }
import ../../showing/markup { pieces_of }
import ../../showing/rows { owner_rows }
import ../helpers { classes_in, concerns_in, dates_in, jumble, owners_in }
import ../paragraph { read_paragraph }

test "a confiscation that's pasted from a PDF counts" {
  word = each("con\u{fb01}scated", "con\u{ad}fiscated", "con-\nfiscated")
  paragraph = "Hugo Roth, 1920, {word} 1938; Aldgate Bank, 1950."
  expect owners_in(paragraph) == "Hugo Roth // Aldgate Bank"
  expect dates_in(paragraph)[0] == "acquired in 1920, left in 1938"
  expect concerns_in(paragraph) == [:seizure, :went_elsewhere]
  expect classes_in(paragraph) == "1933–1938 documented, 1939–1945 uncertain"
  expect classes_in("Hugo Roth, 1920, {word} by the Gestapo; Aldgate Bank, 1950")
    == "1933–1945 uncertain"
}

test "a doubt that's pasted from a PDF counts" {
  paragraph = "Hugo Roth, 1920–50 (uncon\u{fb01}rmed)."
  expect owners_in(paragraph) == "Hugo Roth [doubtful]"
  expect classes_in(paragraph) == "1933–1945 uncertain"
}

expect dates_in("Hugo Roth, 1920-\n38") == ["acquired in 1920, left in 1938"]

const ligatures: List<(Text, Text)> = [
  ("ffi", "\u{fb03}"), ("ffl", "\u{fb04}"), ("ff", "\u{fb00}"), ("fi", "\u{fb01}"),
  ("fl", "\u{fb02}"), ("st", "\u{fb06}"), ("ij", "\u{133}"),
]

const line_breaks: List<Text> = ["-\n", "- \r\n  ", "\u{2010}\n", "\u{ad}\n"]

fn retyped(words: Str) -> Text {
  var typed = Text(words)
  for line_break in line_breaks + ["\u{ad}"] { typed = typed.replace(line_break, "") }
  for (letters, ligature) in ligatures { typed = typed.replace(ligature, letters) }
  typed
}

// The owners, dates, classes and notes, and the words under each color and each year's light.
fn all_read_in(paragraph: Str) -> List<Text> {
  reading = read_paragraph(paragraph, 2027)
  expect pieces_of(reading, []).map(piece => piece.text).join("") == paragraph
  lit_words = review(reading.timeline, Years(1938, 1939)).flat_map(year => year.finding.words)
  owner_rows(reading, 2027).map(row => "{row.name}: {row.dates}")
    + [classes_in(paragraph)]
    + reading.remarks.map(it => "{it.concern.name}: {retyped(reading.words(it.words))}")
    + pieces_of(reading, lit_words)
      .filter(piece => piece.ink != :plain and not retyped(piece.text).is_empty())
      .map(piece => "{piece.ink.name} {piece.is_lit}: {retyped(piece.text)}")
}

// Each has one ligature, soft hyphen or broken word, and between them they have all that could be.
fn typesettings_of(typed: Str) -> List<Text> {
  var found = List<Text>()
  for at in 0..=typed.size {
    before = typed.slice(0, at) else continue
    after = typed[at..]
    found.push("{before}\u{ad}{after}")
    if before.bytes.last() is some('a'..='z') and after.bytes.first() is some('a'..='z') {
      found.push(before + line_breaks[at % line_breaks.size] + after)
    }

    for (letters, ligature) in ligatures {
      if after.strip_prefix(letters) is some(rest) { found.push(before + ligature + rest) }
    }
  }

  found
}

fn expect_same_however_set(typed: Str) {
  expected = all_read_in(typed)
  for pasted in typesettings_of(typed) {
    expect (pasted, all_read_in(pasted)) == (pasted, expected)
  }
}

test "no ligature, soft hyphen or broken word changes how any word is read or colored" {
  set_time_limit(120s)
  expect_same_however_set(
    each(
      "Provenance: Griffin, 1920 [confiscated 1938];[1] Stoffler, until at least 1950.",
      "Roth (1870–1942), 1920, sold to Mr. Rijn; Rijn (unconfirmed); his son-in-law, 1950",
      "Müller, d. 1942, N.M. J. Swift, 1925–50; stored with Schenker, 1939; returned [possibly]",
      "Unidentified firm, c. 1930s, lost; (Christie's, 12 May 1946, lot 4)\n\nNotes: see file.",
    )
  )
}

test "no ligature, soft hyphen or broken word changes how any jumble is read or colored" (
  choices: [u8; 6],
) {
  set_time_limit(120s)
  expect_same_however_set(jumble(choices).replace("\n", ""))
}

test "a line may also end at a word's own hyphen" {
  owner = each("his son-in-law", "his great-aunt", "his half-brother", "Karl Weiss-Adler")
  typed = "Roth, 1920; {owner}, mid-1930s; Aldgate Bank, 1950"
  pasted = typed.replace("-", "-\n")
  expect (dates_in(pasted), classes_in(pasted)) == (dates_in(typed), classes_in(typed))
  expect owners_in(pasted).replace("\n", "") == owners_in(typed)
}

test "a dash at a line's end joins no words" {
  expect owners_in("Roth, 1920, Berlin{each("—", " -")}\nconfiscated; Adler") == "Roth // Adler"
}

expect owners_in("Roth, sold to Kn\u{153}dler; Knoedler") == "Roth > Knoedler"
