import ../helpers { classes_in, concerns_in, custodies_of, dates_in, owners_in }

test "a holder who goes on to get the work is the next owner from then" {
  paragraph = "Hugo Roth, 1920; consigned to (Galerie Fischer), 1933–35; Aldgate Bank, on loan 1935–40, purchased 1940."
  expect owners_in(paragraph) == "Hugo Roth > Aldgate Bank" and concerns_in(paragraph).is_empty()
  expect custodies_of(paragraph)
    == ["consignment Galerie Fischer 1933–1935, loan Aldgate Bank 1935–1940", ""]
  expect dates_in(paragraph)
    == ["acquired in 1920, left in 1940", "acquired in 1940, left in 1940 or later"]
  expect classes_in(paragraph) == "1933–1940 documented, 1941–1945 uncertain"
}

test "a holder becomes the next owner however they get the work" {
  custody = each(
    "Weiss, on loan 1935–38",
    "Weiss (on deposit, 1935–38)",
    "lent to Weiss, 1935–38",
    "Weiss, on loan 1935, stored with Schenker 1938",
  )
  for getting in [
    ", purchased 1940", " and bought in 1940", ", acquired from Roth, 1940", ", gift of Roth, 1940",
    ", bequeathed by Roth, 1940", ", his bequest, 1940", ", purchased by Weiss, 1940",
    ", sold 1940 to Weiss", ", given to the museum in 1940", ", exhibited 1939, purchased 1940",
  ] {
    paragraph = "Roth, 1920; {custody}{getting}, until 1950; Adler"
    expect owners_in(paragraph) == "Roth > Weiss > Adler" and concerns_in(paragraph).is_empty()
    expect dates_in(paragraph)[..2]
      == ["acquired in 1920, left in 1940", "acquired in 1940, left in 1950"]
  }
}

test "a holder's acquired by 1940 is no purchase in 1940" {
  expect dates_in("Roth, 1920; Weiss, on loan 1935, acquired by 1940")[0]
    == "acquired in 1920, left between 1935 and 1940"
}

test "a holder who buys is still a dealer, or in doubt, and the lender still unnamed" {
  (paragraph, owners) = each(
    ("Roth; consigned to (Fischer), 1935, purchased 1940", "Roth > Fischer [dealer]"),
    ("Roth; (Fischer, on consignment, 1935, purchased 1940)", "Roth > Fischer [dealer]"),
    ("Roth; Weiss (?), on loan 1935, purchased 1940", "Roth > Weiss [doubtful]"),
    ("Roth; Weiss, possibly on loan 1935, purchased 1940", "Roth > Weiss"),
    ("Roth. Weiss, on loan 1935, purchased 1940", "Roth // someone [unnamed] > Weiss"),
  )

  expect owners_in(paragraph) == owners
}

test "in the owner's entry, a holder's purchase takes a who or a which" {
  expect owners_in("Roth, 1920, lent to Weiss, 1935, who bought it in 1940") == "Roth > Weiss"
  expect dates_in("Roth, lent to Weiss, 1935, purchased 1920")
    == ["acquired in 1920, left in 1935 or later"]
}

test "a transfer that isn't to the holder makes no owner of them" {
  sequel = each(
    "purchased by Adler, 1940",
    "from whom purchased, 1940",
    "sold 1940",
    "given to Adler, 1940",
    "never purchased",
    "recovered 1945",
    "lost, acquired 1946",
    "thence by descent",
  )

  expect owners_in("Roth, 1920; Weiss, on loan 1935, {sequel}") == "Roth"
}
