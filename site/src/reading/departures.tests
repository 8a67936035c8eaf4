// An entry can go on to say that the work left its owner for hands that have no entry of their own.
import ./helpers { classes_in, dates_in }

test "a work that went missing isn't still with its last owner" {
  paragraph = each(
    "Roth, missing since 1930.",
    "Roth, Berlin, whereabouts unknown since 1930.",
    "Roth, since 1930, whereabouts unknown.",
    "Roth, since 1930, sold.",
  )

  expect classes_in(paragraph) == "1933–1945 uncertain"
}

test "nor did it pass straight to the next one" {
  paragraph = each(
    "Roth, 1920, whereabouts unknown until 1960; Adler.",
    "Roth, 1920, lost 1940; Adler, 1950.",
    "Roth, 1920, then a private collection, Switzerland; Adler, 1960.",
    "Roth, 1920, by whom sold to Weiss; from whom acquired by Adler, 1950.",
  )

  expect classes_in(paragraph) == "1933–1945 uncertain"
}

test "an unnamed buyer's years aren't the next owner's" {
  paragraph = "Roth, 1920, sold 1935 to a private collector; Adler, until 1960."
  expect classes_in(paragraph) == "1933–1935 documented, 1936–1945 uncertain"
  expect dates_in(paragraph)[1] == "acquired between 1935 and 1960, left in 1960"
}
