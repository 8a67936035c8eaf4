// A purchase by the next owner is never read as this one's.
import ./helpers { classes_in, concerns_in, dates_in, owners_in }

fn between_roth_and_bank(entry: Str) -> Text { "Hugo Roth, 1920; {entry}; Aldgate Bank." }

test "the buyer's year is the one in which the work left the seller" {
  words = each(
    "from whom it was purchased in 1946",
    "from whose estate purchased in 1946",
    "purchased in 1946 by Aldgate Bank",
    "bequest 1946 to Aldgate Bank",
  )

  paragraph = between_roth_and_bank("Max Adler, {words}")
  expect dates_in(paragraph)[1] == "acquired between 1920 and 1946, left in 1946"
  expect dates_in(paragraph)[2] == "acquired in 1946, left in 1946 or later"
  expect owners_in(paragraph) == "Hugo Roth > Max Adler > Aldgate Bank"
  expect classes_in(paragraph) == "1933–1945 uncertain" and concerns_in(paragraph).is_empty()
}

test "a purchase that could be either's says only that this owner had the work then" {
  paragraph = between_roth_and_bank("(Galerie Fischer, Lucerne), where acquired in 1946")
  expect dates_in(paragraph)[1] == "acquired between 1920 and 1946, left in 1946 or later"
  expect classes_in(paragraph) == "1933–1945 uncertain"
}

expect classes_in(between_roth_and_bank("Max Adler, purchased from Roth in 1946"))
  == "1933–1945 documented"
