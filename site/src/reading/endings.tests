// The end of an ownership is never read as its start.
import ./helpers { classes_in, concerns_in, dates_in, owners_in }

fn between_roth_and_bank(entry: Str) -> Text { "Hugo Roth, 1920; {entry}; Aldgate Bank, 1946." }

test "an auction in a parenthesis, or a range with no start, dates no purchase" {
  paragraph = between_roth_and_bank(
    each(
      "Max Adler, London (Christie's, London, 1946, lot 4)",
      "Max Adler, Berlin (–1946)",
      "Max Adler, Berlin, unknown–1946",
      "Max Adler, Berlin, [1935]–1946",
    )
  )

  expect dates_in(paragraph)[1] == "acquired between 1920 and 1946, left in 1946"
  expect classes_in(paragraph) == "1933–1945 uncertain" and concerns_in(paragraph).is_empty()
  expect owners_in(paragraph) == "Hugo Roth > Max Adler > Aldgate Bank"
}

test "nor a parting" {
  expect classes_in(
    "Hugo Roth, 1920; Max Adler, London (Christie's, London, 1936, lot 4), until 1950; Aldgate Bank, 1950."
  ) == "1933–1935 uncertain, 1936–1945 documented"
}

test "a word of buying still does, and so does a year after a spaced dash" {
  entry =
    each("Max Adler, London (purchased at Christie's, 1946, lot 4)", "Max Adler, Berlin – 1946")
  expect classes_in(between_roth_and_bank(entry)) == "1933–1945 documented"
}
