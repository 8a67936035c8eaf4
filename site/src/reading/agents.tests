// After a verb of getting, a "by" may say who helped or how it was done, and not when.
import ./helpers { classes_in, concerns_in, dates_in, owners_in }

fn with_adler(words: Str) -> Text { "Hugo Roth, 1920; Max Adler, {words}; Aldgate Bank, 1960." }

test "an agent doesn't cost the year of purchase" {
  paragraph = with_adler(
    each(
      "purchased for him by Agnew's, 1936",
      "purchased with funds provided by Karl Weiss, 1936",
      "acquired in Paris by his agent in 1936",
      "inherited from his uncle by will, 1936",
      "acquired by private treaty, 1936",
    )
  )

  expect dates_in(paragraph)[1] == "acquired in 1936, left in 1960"
  expect owners_in(paragraph) == "Hugo Roth > Max Adler > Aldgate Bank"
  expect classes_in(paragraph) == "1933–1945 documented" and concerns_in(paragraph).is_empty()
}

test "nor does the present owner" {
  paragraph =
    "Hugo Roth, 1920; Aldgate Bank, London, acquired from the above by the present owner in 1950."
  expect dates_in(paragraph)[1] == "acquired in 1950, left in 1950 or later"
  expect classes_in(paragraph) == "1933–1945 documented"
}

test "a by that brings in a time is still the date's" {
  paragraph = with_adler(
    each(
      "acquired by his marriage in 1936",
      "acquired in Paris by March 3, 1936",
      "acquired from Roth by Easter, 1936",
      "acquired by the time of the Basel fair, 1936",
    )
  )

  expect dates_in(paragraph)[1] == "acquired between 1920 and 1936, left in 1960"
  expect classes_in(paragraph) == "1933–1935 uncertain, 1936–1945 documented"
}

test "a name straight after the verb is still another owner" {
  verb = each("purchased", "bought", "from whom purchased", "from whom acquired in Paris")
  expect owners_in("Hugo Roth, 1920, {verb} by Karl Weiss, 1936; Aldgate Bank, 1960.")
    == "Hugo Roth // Aldgate Bank"
}
