// A word that loosens a year has to count wherever it stands, or the year is taken to be exact.
import ./helpers { classes_in, dates_in }

test "until at least isn't a sale, even with words before its year" {
  ending = each(
    "until at least his emigration in 1935",
    "until (at least) 1935",
    "until 1935 (at least)",
    "until 1935 at least in Berlin",
  )

  expect classes_in("Roth, 1920, {ending}; Adler, until 1960")
    == "1933–1935 documented, 1936–1945 uncertain"
}

test "a latest year isn't the year of a purchase" {
  entry = each(
    "Adler, [by] 1939",
    "Adler, acquired 1939 (or earlier)",
    "Adler, acquired at the latest in 1939",
    "sold 1939 at the latest to Adler",
    "sold by the first half of 1939 to Adler",
    "acquired by the outbreak of the war in 1939 by Adler",
    "acquired before the Basel exhibition of 1939 by Adler",
  )

  expect classes_in("Roth, 1920; {entry}, until 1960")
    == "1933–1938 uncertain, 1939–1945 documented"
}

test "nor of a sale" {
  expect dates_in("Roth, 1920, sold by end of 1939")
    == ["acquired in 1920, left between 1920 and 1939"]
  expect dates_in("Roth, 1920, sold 1930–by 1939")
    == ["acquired in 1920, left between 1930 and 1939"]
}

test "a hedge in brackets is still a hedge" {
  expect classes_in("Roth, 1920; [possibly] Adler, 1930; Weiss, 1960") == "1933–1945 uncertain"
}
