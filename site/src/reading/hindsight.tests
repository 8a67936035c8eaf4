// When an entry is the first to look back on a loss, its owner never gets the work by a direct
// transfer.
import ./helpers { classes_in, concerns_in, dates_in, owners_in }

test "a restituted work had been lost" {
  entry = each(
    "restituted to the heirs of Hugo Roth, 1950",
    "the heirs of Hugo Roth, 1950, by restitution",
  )

  paragraph = "Hugo Roth, 1920; {entry}."
  expect owners_in(paragraph) == "Hugo Roth // the heirs of Hugo Roth"
  expect classes_in(paragraph) == "1933–1945 uncertain" and concerns_in(paragraph).size == 1
}

test "so had one that was recovered, which explains its restitution" {
  paragraph =
    "Hugo Roth, 1920; recovered by the Allies, 1946; restituted to the heirs of Hugo Roth, 1947."
  expect owners_in(paragraph) == "Hugo Roth // the Allies > the heirs of Hugo Roth"
  expect classes_in(paragraph) == "1933–1945 uncertain" and concerns_in(paragraph).size == 1
}

test "a confiscation that's looked back on comes before the entry, and not after it" {
  paragraph = "Hugo Roth, 1925; Max Adler, 1947, after its confiscation; Aldgate Bank, 1950."
  expect owners_in(paragraph) == "Hugo Roth // Max Adler > Aldgate Bank"
  expect dates_in(paragraph)[1] == "acquired in 1947, left in 1950"
  expect classes_in(paragraph) == "1933–1945 uncertain"
}

test "a stored work that was restituted, or never returned, didn't stay with its owner" {
  (words, owners) = each(
    ("; restituted to Hugo Roth, 1947", "Hugo Roth // Hugo Roth > Aldgate Bank"),
    (", never returned", "Hugo Roth // Aldgate Bank"),
    (", never recovered", "Hugo Roth // Aldgate Bank"),
  )

  paragraph = "Hugo Roth, 1925; stored with Schenker, 1939{words}; Aldgate Bank, 1950."
  expect owners_in(paragraph) == owners and concerns_in(paragraph).size == 1
  expect classes_in(paragraph) == "1933–1939 documented, 1940–1945 uncertain"
}

test "a loss that has been told of makes no second gap or note" {
  paragraph = "Hugo Roth, 1920; confiscated by the ERR, 1941; recovered by the Allies, 1945; "
    + "restituted to the heirs of Hugo Roth, 1947."
  expect owners_in(paragraph) == "Hugo Roth > the ERR > the Allies > the heirs of Hugo Roth"
  expect classes_in(paragraph) == "1933–1945 documented" and concerns_in(paragraph) == [:seizure]
}

test "the years that an owner is said to have had stay documented" {
  paragraph = "Hugo Roth, 1920; Max Adler, 1936–99; restituted to the heirs of Hugo Roth, 1999."
  expect owners_in(paragraph) == "Hugo Roth > Max Adler // the heirs of Hugo Roth"
  expect classes_in(paragraph) == "1933–1945 documented" and concerns_in(paragraph).size == 1
}
