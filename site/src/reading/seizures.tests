// A semicolon is never a direct transfer from an owner who's said to have lost the work, unless it
// leads to the taker who is named.
import ./helpers { classes_in, concerns_in, has_contradiction, owners_in }

fn after_roth(words: Str) -> Text { "Hugo Roth, 1920, {words}; Max Adler, 1950." }

test "a looted work doesn't stay with its owner" {
  paragraph = after_roth(each("looted during the war", "stolen", "confiscated"))
  expect owners_in(paragraph) == "Hugo Roth // Max Adler"
  expect concerns_in(paragraph) == [:seizure, :went_elsewhere]
  expect classes_in(paragraph) == "1933–1945 uncertain"
}

test "the year of a seizure ends the ownership, and doesn't start the next" {
  paragraph = after_roth("confiscated 1938")
  expect classes_in(paragraph) == "1933–1938 documented, 1939–1945 uncertain"
  expect not has_contradiction(paragraph)
}

test "a taker who is the next owner still gets it directly" {
  paragraph = after_roth("seized by the Gestapo, 1938; the Gestapo, 1938")
  expect owners_in(paragraph) == "Hugo Roth > the Gestapo > Max Adler"
  expect classes_in(paragraph) == "1933–1945 documented"
}
