import ./helpers { classes_in, concerns_in, owners_in }

test "the period after a state, a company's form or n.d. ends the entry" {
  (entry, owner) = each(
    ("Max Adler, Los Angeles, CA.", "Max Adler"),
    ("Max Adler, Palm Beach, FL.", "Max Adler"),
    ("Max Adler, Santa Fe, N.M.", "Max Adler"),
    ("Max Adler, Basel, n.d.", "Max Adler"),
    ("Galerie Fischer S.A.", "Galerie Fischer S.A"),
  )

  (next, shown) = each(("(Knoedler, New York)", "Knoedler [dealer]"), ("Knoedler", "Knoedler"))
  paragraph = "Hugo Roth, 1925; {entry} {next}, 1960."
  expect owners_in(paragraph) == "Hugo Roth > {owner} // {shown}"
  expect concerns_in(paragraph) == [:guessed_gap]
  expect classes_in(paragraph) == "1933–1945 uncertain"
}

test "initials and titles that lead into a name end nothing" {
  paragraph = "Mrs. J.R. Ashby, St. Gallen, 1925; her son, A.G. Ashby, 1936; "
    + "Max J. Adler, purchased from A.G. Ashby, 1940, until 1950."
  expect owners_in(paragraph) == "Mrs. J.R. Ashby > her son, A.G. Ashby > Max J. Adler"
  expect concerns_in(paragraph).is_empty()
  expect classes_in(paragraph) == "1933–1945 documented"
}

test "ca. 1930 is a date, even in capitals" {
  paragraph = "Max Adler, Los Angeles, {each("ca.", "Ca.", "CA.")} 1930, until 1960."
  expect owners_in(paragraph) == "Max Adler"
  expect classes_in(paragraph) == "1933–1934 uncertain, 1935–1945 documented"
}
