import ./helpers { classes_in, concerns_in, dates_in, has_contradiction }

test "life dates after what belongs to a name aren't a purchase" {
  owner = each(
    "Max Adler, Jr.",
    "Max Adler, Esq.",
    "Max Adler, M.D.",
    "Sir Francis Cook, 4th Bt.",
    "John Spencer, 7th Earl Spencer",
    "Robert Grosvenor, 2nd Duke of Westminster",
    "Anna Roth, née Weiss",
  )

  paragraph = "{owner} (1902–1980), New York, by 1950; Aldgate Bank, 1980."
  expect dates_in(paragraph)
    == ["acquired in 1950 or earlier, left in 1980", "acquired in 1980, left in 1980 or later"]
  expect classes_in(paragraph) == "1933–1945 uncertain" and concerns_in(paragraph).is_empty()
}

test "nor are those beside a maiden name, or after each name of a couple" {
  owner =
    each("Anna Roth (née Weiss, 1900–1975)", "Hugo Roth (1890–1972) and Anna Roth (1900–1975)")
  paragraph = "{owner}, Basel, by 1950; Aldgate Bank, 1970."
  expect dates_in(paragraph).size == 2 and classes_in(paragraph) == "1933–1945 uncertain"
  expect not has_contradiction(paragraph)
}

test "life dates don't contradict the years of ownership" {
  paragraph = "Hugo Roth, 1925; Max Adler, Jr. (1872–1952), New York, 1938; Aldgate Bank, 1950."
  expect dates_in(paragraph)[1] == "acquired in 1938, left in 1950"
  expect classes_in(paragraph) == "1933–1945 documented" and not has_contradiction(paragraph)
}

test "a range after a place is years of ownership" {
  paragraph = "Hugo Roth, Berlin (1925–1938); Max Adler, Jr., Basel (1938–1960)."
  expect dates_in(paragraph) == ["acquired in 1925, left in 1938", "acquired in 1938, left in 1960"]
  expect classes_in(paragraph) == "1933–1945 documented"
}
