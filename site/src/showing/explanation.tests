import ../reading/paragraph { read_paragraph }
import ../rules/finding { finding_on }

// What's said about 1938, and the words that are quoted for it.
fn explain(text: Str) -> (Text, Text) {
  reading = read_paragraph(text, 2027)
  finding = finding_on(reading.timeline, 1938)
  (summary_of(reading, finding), excerpt(reading, finding.words))
}

test "each kind of finding is explained, and quotes its words" {
  (text, summary, quoted) = each(
    (
      "Roth, Paris, by 1931, until at least 1950",
      "With Roth",
      "Roth, Paris, by 1931, until at least 1950",
    ),
    ("Roth, 1920; (Adler, Basel, 1950)", "With Roth", "Roth, 1920; Adler, Basel, 1950"),
    ("Roth, 1920–38; Adler", "With Roth, then Adler", "Roth, 1920–38; Adler"),
    (
      "Roth, 1920–38. Adler, 1950",
      "With Roth, though a possible gap touches this year",
      "Roth, 1920–38",
    ),
    (
      "Roth, 1920–30. Adler, by 1950",
      "Possible gap between Roth and Adler",
      "Roth, 1920–30. Adler, by 1950",
    ),
    (
      "Roth, by 1920; Adler, by 1950",
      "Passed from Roth to Adler, but no year is given",
      "Roth, by 1920; Adler, by 1950",
    ),
    (
      "private collection, 1930–50",
      "“Private collection” names no owner",
      "private collection, 1930–50",
    ),
    ("Possibly Roth, 1930–50", "Ownership by Roth is in doubt", "Possibly Roth, 1930–50"),
    (
      "Roth, 1920–50; Adler, 1945",
      "With Roth, though one of the dates is disputed",
      "Roth, 1920–50",
    ),
    ("Roth, Frankfurt am Main, 1930–50", "With Roth", "Roth … 1930–50"),
    ("Roth, by 1939", "Nothing places the work with anyone this early", "Roth, by 1939"),
    (
      "Roth, until at least 1937",
      "Nothing places the work with anyone this late",
      "Roth, until at least 1937",
    ),
    (
      "Roth, until 1940. Adler, by 1935",
      "“until 1940” and “by 1935” can’t both be true",
      "Roth, until 1940. Adler, by 1935",
    ),
    ("Roth, 1950–1930", "“1950–1930” ends before it starts", "Roth, 1950–1930"),
  )

  expect explain(text) == (summary, quoted)
}

test "the headline counts the years in every run" {
  war = Years(1933, 1945)
  expect headline(war, [Years(1933, 1935), Years.only(1940)], 0)
    == "4 of 13 years still need documents"
  expect headline(war, [Years.only(1940)], 0) == "1 of 13 years still needs documents"
  expect headline(war, [], 0) == "All 13 years are documented"
  expect headline(Years.only(1940), [], 0) == "1940 is documented"
  expect headline(Years.only(1940), [Years.only(1940)], 0) == "1940 still needs documents"
}

test "only an all-clear counts the notes" {
  war = Years(1933, 1945)
  expect headline(war, [], 2) == "All 13 years are documented, with 2 notes to check"
  expect headline(war, [Years.only(1940)], 2) == "1 of 13 years still needs documents"
  expect status([], 2) == "documented, 2 notes" and status([Years.only(1940)], 2) == "1 year open"
}
