// Text that's pasted from a PDF reads as it would if it had been typed.
import ./helpers { classes_in, concerns_in, dates_in, owners_in }

test "a confiscation that's pasted from a PDF counts" {
  word = each("con\u{fb01}scated", "con\u{ad}fiscated", "con-\nfiscated")
  paragraph = "Hugo Roth, 1920, {word} 1938; Aldgate Bank, 1950."
  expect owners_in(paragraph) == "Hugo Roth // Aldgate Bank"
  expect dates_in(paragraph)[0] == "acquired in 1920, left in 1938"
  expect concerns_in(paragraph) == [:seizure, :went_elsewhere]
  expect classes_in(paragraph) == "1933–1938 documented, 1939–1945 uncertain"
  expect classes_in("Hugo Roth, 1920, {word} by the Gestapo; Aldgate Bank, 1950")
    == "1933–1945 uncertain"
}

test "so does a doubt" {
  paragraph = "Hugo Roth, 1920–50 (uncon\u{fb01}rmed)."
  expect owners_in(paragraph) == "Hugo Roth [doubtful]"
  expect classes_in(paragraph) == "1933–1945 uncertain"
}

expect dates_in("Hugo Roth, 1920-\n38") == ["acquired in 1920, left in 1938"]
