import ../helpers { classes_in, concerns_in, dates_in, owners_in }

test "an anon. sale is one entry, which came and went in its year" {
  paragraph =
    "Hugo Roth, 1925; Anon. sale, Christie's, London, 12 June 1936, lot 14; Max Adler, until 1960."
  expect owners_in(paragraph) == "Hugo Roth > Anon. sale, Christie's > Max Adler"
  expect dates_in(paragraph)[1] == "acquired in 1936, left in 1936"
  expect classes_in(paragraph) == "1933–1945 documented"
}

test "anon. and priv. name nobody" {
  owner = each("Anon., Zurich", "Priv. coll., Zurich")
  paragraph = "Hugo Roth, 1925; {owner}, 1936; Aldgate Bank, 1990."
  expect owners_in(paragraph) == "Hugo Roth > {owner} [unnamed] > Aldgate Bank"
  expect classes_in(paragraph) == "1933–1936 documented, 1937–1945 uncertain"
}

test "Dr. med. is a title, and acq. is a purchase" {
  (date, when, classes) = each(
    ("1938", "in 1938", "1933–1945 documented"),
    ("by 1938", "between 1925 and 1938", "1933–1937 uncertain, 1938–1945 documented"),
  )

  paragraph = "Hugo Roth, 1925; Dr. med. Max Adler, Basel, acq. {date}, until 1960."
  expect owners_in(paragraph) == "Hugo Roth > Dr. med. Max Adler"
  expect dates_in(paragraph)[1] == "acquired {when}, left in 1960"
  expect classes_in(paragraph) == classes and concerns_in(paragraph).is_empty()
}

test "prob. and poss. put an owner in doubt" {
  paragraph = "Hugo Roth, 1925; {each("prob.", "poss.")} Max Adler, Basel, 1938–60."
  expect owners_in(paragraph) == "Hugo Roth > Max Adler [doubtful]"
  expect classes_in(paragraph) == "1933–1945 uncertain"
}

expect owners_in("Anon. Swiss Collector Roth") == "Anon. Swiss Collector Roth [unnamed]"
expect owners_in("Priv. Bank Coutts") == "Priv. Bank Coutts"

const short_and_long: List<(Text, Text)> = [
  ("Anon.,", "Anonymous,"),
  ("anon. sale", "anonymous sale"),
  ("Anon. Sale", "Anonymous Sale"),
  ("Anon. Swiss Collector", "Anonymous Swiss Collector"),
  ("Anon. (Zurich)", "Anonymous (Zurich)"),
  ("Priv. coll.,", "Private collection,"),
  ("Priv. Collection", "Private Collection"),
  ("Coutts Priv. Bank", "Coutts Private Bank"),
  ("acq.", "acquired"),
  ("Acq.", "Acquired"),
  ("prob.", "probably"),
  ("Prob.", "Probably"),
  ("(prob.)", "(probably)"),
  ("poss.", "possibly"),
  ("POSS.", "POSSIBLY"),
  ("Dr. med. Adler", "Doctor Adler"),
  ("Dr. jur. A.G. Roth", "Doctor A.G. Roth"),
  ("Dr. Phil. Weiss", "Doctor Weiss"),
]

const unshortened: List<Text> = [
  "Roth", "Basel", ";", ";", ".", ",", ",", "(Knoedler)", "by", "from", "to", "until", "1925",
  "1936", "1940", "1938–60",
]

test "in any paragraph, an abbreviation gives the dates and classes that its word does" (
  choices: List<u8>,
) {
  pairs = short_and_long + unshortened.map(word => (word, word))
  chosen = choices.map(choice => pairs[Int(choice) % pairs.size])
  (short, long) = (chosen.map(pair => pair.0).join(" "), chosen.map(pair => pair.1).join(" "))
  expect dates_in(short) == dates_in(long) and classes_in(short) == classes_in(long)
}

test "an abbreviation that ends an entry still makes a gap, and the next owner is kept" {
  entry = each("Anon.", "Zurich, coll. priv.", "(dealer, anon.)")
  next = each(
    "Knoedler",
    "M. Knoedler",
    "(Knoedler)",
    "Galerie Fischer",
    "Sold to Knoedler",
    "Dr. Adler",
  )
  paragraph = "Hugo Roth, 1925; {entry} {next}, 1960."
  expect owners_in(paragraph).cut_text(" // ").1 == owners_in(next)
  expect classes_in(paragraph) == "1933–1945 uncertain"
}

test "the period of a degree that leads into no name ends the entry" {
  expect owners_in("Max Adler, Dr. {each("med", "jur", "phil")}. (Knoedler), 1960")
    == "Max Adler // Knoedler [dealer]"
}
