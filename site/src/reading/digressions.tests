// A date in an owner's entry may be about someone else, or about something other than the work.
import ./helpers { classes_in, concerns_in }

test "the seller's purchase isn't the buyer's" {
  entry = each(
    "Adler, purchased from Weiss, who had bought it in 1925",
    "Adler, from Weiss, who had owned it since 1925",
    "purchased from Weiss, who acquired it in 1925, by Adler",
  )

  expect classes_in("{entry}; Stein, 1950.") == "1933–1945 uncertain"
  expect concerns_in("{entry}; Stein, 1950.") == [:unread_year]
}

test "the years of a career or an address aren't years of ownership" {
  words =
    each("director of the Kunsthalle from 1925 until 1950", "who lived in Paris from 1925 to 1950")
  expect classes_in("Adler, {words}.") == "1933–1945 uncertain"
}

test "the end of a loan isn't a sale" {
  expect classes_in("Roth, 1920, lent to the Kunsthaus until 1940; Adler, until 1960.")
    == "1933–1940 documented, 1941–1945 uncertain"
}
