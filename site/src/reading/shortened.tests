import ./helpers { classes_in, concerns_in, dates_in, owners_in }

test "an anon. sale is one entry, which came and went in its year" {
  paragraph =
    "Hugo Roth, 1925; Anon. sale, Christie's, London, 12 June 1936, lot 14; Max Adler, until 1960."
  expect owners_in(paragraph) == "Hugo Roth > Anon. sale, Christie's > Max Adler"
  expect dates_in(paragraph)[1] == "acquired in 1936, left in 1936"
  expect classes_in(paragraph) == "1933–1945 documented"
}

test "anon. and priv. name nobody" {
  owner = each("Anon., Zurich", "Priv. coll., Zurich")
  paragraph = "Hugo Roth, 1925; {owner}, 1936; Aldgate Bank, 1990."
  expect owners_in(paragraph) == "Hugo Roth > {owner} [unnamed] > Aldgate Bank"
  expect classes_in(paragraph) == "1933–1936 documented, 1937–1945 uncertain"
}

test "Dr. med. is a title, and acq. is a purchase" {
  (date, when, classes) = each(
    ("1938", "in 1938", "1933–1945 documented"),
    ("by 1938", "between 1925 and 1938", "1933–1937 uncertain, 1938–1945 documented"),
  )

  paragraph = "Hugo Roth, 1925; Dr. med. Max Adler, Basel, acq. {date}, until 1960."
  expect owners_in(paragraph) == "Hugo Roth > Dr. med. Max Adler"
  expect dates_in(paragraph)[1] == "acquired {when}, left in 1960"
  expect classes_in(paragraph) == classes and concerns_in(paragraph).is_empty()
}

test "prob. and poss. put an owner in doubt" {
  paragraph = "Hugo Roth, 1925; {each("prob.", "poss.")} Max Adler, Basel, 1938–60."
  expect owners_in(paragraph) == "Hugo Roth > Max Adler [doubtful]"
  expect classes_in(paragraph) == "1933–1945 uncertain"
}
