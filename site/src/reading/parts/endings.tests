// The end of an ownership is never read as its start.
import ../helpers {
  between_roth_and_bank, classes_in, concerns_in, dates_in, expect_alike, owners_in,
}

test "an auction in a parenthesis, or a range with no start, dates no purchase" {
  entry = each(
    "Max Adler, London (Christie's, London, 1946, lot 4)",
    "Max Adler, Berlin (–1946)",
    "Max Adler, Berlin, unknown–1946",
    "Max Adler, Berlin, [1935]–1946",
  )

  paragraph = between_roth_and_bank(entry, 1946)
  expect dates_in(paragraph)[1] == "acquired between 1920 and 1946, left in 1946"
  expect classes_in(paragraph) == "1933–1945 uncertain" and concerns_in(paragraph).is_empty()
  expect owners_in(paragraph) == "Hugo Roth > Max Adler > Aldgate Bank"
}

test "an auction in a parenthesis dates no parting" {
  expect classes_in(
    "Hugo Roth, 1920; Max Adler, London (Christie's, London, 1936, lot 4), until 1950; Aldgate Bank, 1950."
  ) == "1933–1935 uncertain, 1936–1945 documented"
}

test "a word of buying at an auction dates a purchase, and so does a year after a spaced dash" {
  entry =
    each("Max Adler, London (purchased at Christie's, 1946, lot 4)", "Max Adler, Berlin – 1946")
  expect classes_in(between_roth_and_bank(entry, 1946)) == "1933–1945 documented"
}

const sequels: List<Text> = [".", "; Aldgate Bank.", ", until 1950; Aldgate Bank, 1950."]

// `pattern` has a "#" for the words.
fn expect_alike_before_any_sequel(pattern: Str, words: Str, plain_words: Str) {
  for sequel in sequels {
    paragraph = "Hugo Roth, 1920; {pattern}{sequel}"
    expect_alike(paragraph.replace("#", words), paragraph.replace("#", plain_words))
  }
}

// Each "@" is the place for the date.
const auctions: List<Text> = [
  "Christie's, London, @, lot 4", "Sotheby's, @", "at Christie's, @", "Paris, Hôtel Drouot, @",
  "Lempertz, Cologne, @, lot 4", "Graupe, @, lots 4–5", "@, Christie's, lot 4", "lot 4, @",
  "Christie's, @, sale 12, lot 4", "Christie's, @, lot 4, sold for £500",
]

test "any auction in a parenthesis says what an exhibition would, wherever the owner has it" {
  set_time_limit(120s)
  owner = each(
    "Max Adler (#)",
    "Max Adler (1902–1980), London (#)",
    "Max Adler, 1930 (#)",
    "by descent to Max Adler (#)",
    "Max Adler, by descent (#)",
    "(Galerie Fischer, Lucerne) (#)",
  )

  for auction in auctions {
    // A dealer's lot may be the dealer's own sale, unless it's that of a known house.
    if owner.starts_with("(") and not auction.starts_with("Christie's") { continue }
    for date in ["1936", "12 May 1936", "c. 1936", "1936–37"] {
      expect_alike_before_any_sequel(owner, auction.replace("@", date), "exhibited {date}")
    }
  }
}

test "a word of buying or selling settles whether an auction was a purchase or a parting" {
  (entry, dates) = each(
    ("purchased by Adler (Christie's, 1946, lot 4)", "in 1946, left in 1946 or later"),
    ("Adler, bought (Christie's, 1946, lot 4)", "in 1946, left in 1946 or later"),
    ("Adler (Christie's, 1946, lot 4, bought by him)", "in 1946, left in 1946 or later"),
    ("Adler (sale, Christie's, 1946, lot 4)", "in 1946 or earlier, left in 1946"),
    ("Adler, sold (Christie's, 1946, lot 4)", "in 1946 or earlier, left in 1946"),
    ("Adler, bought 1930 (Christie's, 1946, lot 4)", "in 1930, left in 1946 or later"),
    ("Adler, Basel (1930, his sale, Christie's, 1946, lot 4)", "in 1930, left in 1946"),
    ("Christie's, London (1946, lot 4)", "in 1946, left in 1946"),
    ("(Lempertz, Cologne) (1946, lot 4)", "in 1946, left in 1946"),
  )

  expect dates_in(entry) == ["acquired {dates}"]
}

test "an auction's year still shows that a range is life dates" {
  expect dates_in("Adler (American, 1902–1980), London (Christie's, 1946, lot 4)")
    == ["acquired in 1946 or earlier, left in 1946 or later"]
}

test "however a range's start is left open, its end says what until does" {
  set_time_limit(120s)
  owner = each("Max Adler, Berlin, #", "Max Adler, Berlin (#)", "(Galerie Fischer, Lucerne, #)")
  for start in [
    "", "?", "unknown", "date unknown", "unknown date", "n.d.", "19xx", "193?", "[1935]",
    "[c. 1935]", "[1935?]", "[1930–35]", "[date unknown]",
  ] {
    for dash in ["–", " – ", "-"] {
      for end in ["1946", "c. 1946", "May 1946", "at least 1946"] {
        expect_alike_before_any_sequel(owner, start + dash + end, "until {end}")
      }
    }
  }
}

test "a dash that touches its year, or a short year after square brackets, says what until does" {
  expect_alike_before_any_sequel(
    "Max Adler#",
    each(" (–1946)", ", Berlin –1946", ", Berlin–1946", ", N.Y.–1946"),
    ", until 1946",
  )
  expect_alike_before_any_sequel("Max Adler, #", "[1935]–46", "until 1946")
}

test "a spaced dash with no start before it, or one after a month, ends no range" {
  words = each(
    " – 1946",
    " [1880–1950] – 1946",
    ", Basel [Switzerland] – 1946",
    ", Dec-1946",
    ", bought for a sum unknown – 1946",
  )
  expect dates_in("Max Adler{words}") == ["acquired in 1946, left in 1946 or later"]
}

expect dates_in("Max Adler, by –1946") == ["acquired in 1946 or earlier, left in 1946 or later"]
