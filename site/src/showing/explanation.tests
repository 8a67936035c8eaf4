import ../reading/paragraph { read_paragraph }
import ../rules/finding { finding_on }

// What's said about 1938, and the words that are quoted for it.
fn explain(text: Str) -> (Text, Text) {
  reading = read_paragraph(text, 2027)
  finding = finding_on(reading.timeline, 1938)
  (summary_of(reading, finding), excerpt(reading, finding.words))
}

test "each kind of finding is explained, and quotes its words" {
  (text, summary, quoted) = each(
    (
      "Roth, Paris, by 1931, until at least 1950",
      "With Roth",
      "Roth, Paris, by 1931, until at least 1950",
    ),
    ("Roth, 1920; (Adler, Basel, 1950)", "With Roth", "Roth, 1920; Adler, Basel, 1950"),
    ("Roth, 1920–38; Adler", "With Roth, then Adler", "Roth, 1920–38; Adler"),
    (
      "Roth, 1920–38. Adler, 1950",
      "With Roth, though a possible gap touches this year",
      "Roth, 1920–38",
    ),
    (
      "Roth, 1920–30. Adler, by 1950",
      "Possible gap between Roth and Adler",
      "Roth, 1920–30. Adler, by 1950",
    ),
    (
      "Roth, by 1920; Adler, by 1950",
      "Passed from Roth to Adler, but no year is given",
      "Roth, by 1920; Adler, by 1950",
    ),
    (
      "private collection, 1930–50",
      "“Private collection” names no owner",
      "private collection, 1930–50",
    ),
    ("Possibly Roth, 1930–50", "Ownership by Roth is in doubt", "Possibly Roth, 1930–50"),
    (
      "Roth, 1920–50; Adler, 1945",
      "With Roth, though one of the dates is disputed",
      "Roth, 1920–50",
    ),
    ("Roth, Frankfurt am Main, 1930–50", "With Roth", "Roth … 1930–50"),
    ("Roth, by 1939", "Nothing places the work with anyone this early", "Roth, by 1939"),
    (
      "Roth, until at least 1937",
      "Nothing places the work with anyone this late",
      "Roth, until at least 1937",
    ),
    (
      "Roth, until 1940. Adler, by 1935",
      "“until 1940” and “by 1935” can’t both be true",
      "Roth, until 1940. Adler, by 1935",
    ),
    ("Roth, 1950–1930", "“1950–1930” ends before it starts", "Roth, 1950–1930"),
  )

  expect explain(text) == (summary, quoted)
}

test "the headline counts the years in every run" {
  war = Years(1933, 1945)
  expect headline(war, [Years(1933, 1935), Years.only(1940)], 0)
    == "4 of 13 years still need documents"
  expect headline(war, [Years.only(1940)], 0) == "1 of 13 years still needs documents"
  expect headline(war, [], 0) == "All 13 years are documented"
  expect headline(Years.only(1940), [], 0) == "1940 is documented"
  expect headline(Years.only(1940), [Years.only(1940)], 0) == "1940 still needs documents"
}

test "only an all-clear counts the notes" {
  war = Years(1933, 1945)
  expect headline(war, [], 2) == "All 13 years are documented, with 2 notes to check"
  expect headline(war, [Years.only(1940)], 2) == "1 of 13 years still needs documents"
  expect status([], 2) == "documented, 2 notes" and status([Years.only(1940)], 2) == "1 year open"
}

test "a year in a custody names the holder and the kind, whatever its class" {
  (text, summary, quoted) = each(
    (
      "Hugo Roth, 1925; on consignment with (Galerie Fischer, Lucerne), 1936–39. Max Adler, 1950.",
      "With Hugo Roth, on consignment with Galerie Fischer",
      "Hugo Roth, 1925 … 1936–39",
    ),
    (
      "Hugo Roth, 1925–1938; lent to the Kunsthaus Zürich, 1933–1941; Max Adler, until 1960.",
      "“1925–1938” and “1933–1941” can’t both be true (on loan to the Kunsthaus Zürich)",
      "Hugo Roth, 1925–1938 … 1933–1941",
    ),
    (
      "Roth, 1920; (sale, Graupe, 1938, unsold); stored with Schenker, 1938; Adler, 1938",
      "With Roth, unsold at Graupe and on deposit with Schenker, then Adler",
      "Roth, 1920; sale, Graupe, 1938 … ; Adler, 1938",
    ),
    (
      "Stored with Schenker, 1930–50",
      "No owner is named (on deposit with Schenker)",
      "Stored with Schenker",
    ),
  )

  expect explain(text) == (summary, quoted)
}

test "a holder is asked only about an uncertain year" {
  reading = read_paragraph("Roth, 1925–38; lent to Weiss, 1933–41", 2027)
  for year in 1933..=1945 {
    expect not task_of(reading, finding_on(reading.timeline, year)).contains("Weiss")
  }
}
