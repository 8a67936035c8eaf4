// A purchase by the next owner is never read as this one's.
import ../helpers {
  between_roth_and_bank, classes_in, concerns_in, dates_in, expect_same_owners_and_dates, owners_in,
}

test "the buyer's year is the one in which the work left the seller" {
  words = each(
    "from whom it was purchased in 1946",
    "from whose estate purchased in 1946",
    "purchased in 1946 by Aldgate Bank",
    "bequest 1946 to Aldgate Bank",
  )

  paragraph = between_roth_and_bank("Max Adler, {words}", none)
  expect dates_in(paragraph)[1] == "acquired between 1920 and 1946, left in 1946"
  expect dates_in(paragraph)[2] == "acquired in 1946, left in 1946 or later"
  expect owners_in(paragraph) == "Hugo Roth > Max Adler > Aldgate Bank"
  expect classes_in(paragraph) == "1933–1945 uncertain" and concerns_in(paragraph).is_empty()
}

test "a purchase that could be either's says only that this owner had the work then" {
  paragraph = between_roth_and_bank("(Galerie Fischer, Lucerne), where acquired in 1946", none)
  expect dates_in(paragraph)[1] == "acquired between 1920 and 1946, left in 1946 or later"
  expect classes_in(paragraph) == "1933–1945 uncertain"
}

expect classes_in(between_roth_and_bank("Max Adler, purchased from Roth in 1946", none))
  == "1933–1945 documented"

const owners: List<Text> = [
  "Max Adler, #",
  "Max Adler, Basel, 1930 (#)",
  "purchased by Max Adler (1902–1980), #",
  "Max Adler; lent to the Kunsthaus, 1930, #",
  "Max Adler; lent to the Kunsthaus, 1930; Adler, #",
]

// Each "@" is the place for a date, which may have "in" before it.
fn expect_same_for_any_date(owner: Str, words: Str, plain_words: Str) {
  for date in ["1946", "in May 1946", "c. 1946", "by 1946", "probably 1946"] {
    for next in ["; Aldgate Bank.", "; the Aldgate Bank, London, 1950.", ". Aldgate Bank."] {
      paragraph = "Hugo Roth, 1920; {owner}{next}"
      worded = paragraph.replace("#", words.replace("@", date))
      plain = paragraph.replace("#", plain_words.replace("@", date))
      expect_same_owners_and_dates(worded, plain)
    }
  }
}

test "however the work is got from the owner, it reads as their sale does" {
  set_time_limit(120s)
  words = each(
    "from whom it was purchased @",
    "from whom the painting was later acquired @",
    "from whom, in Paris, it was bought @",
    "from whom the Bank bought it @",
    "from whose estate purchased @",
    "from whose heirs the work was acquired @",
  )

  expect_same_for_any_date(each(owners), words, "sold @")
}

test "a transfer from the owner reads as a sale to whoever is said to have got the work" {
  set_time_limit(120s)
  words = each(
    "from whom it was purchased @ by %",
    "from whom it was purchased by % @",
    "from whose estate acquired in Paris by % @",
    "bequest @ to %",
    "by gift @ to %",
  )

  buyer = each("Aldgate Bank", "Karl Weiss")
  expect_same_for_any_date(each(owners), words.replace("%", buyer), "sold to {buyer} @")
}

test "a purchase by the next owner, or from this one's estate, reads as this one's sale does" {
  set_time_limit(120s)
  words = each(
    "purchased @ by Aldgate Bank",
    "acquired @ by the Bank",
    "acquired @ by the present owner",
    "purchased by Aldgate Bank @",
    "bought in Paris @ by Aldgate Bank, London",
    "purchased for £500 @ by Aldgate Bank",
    "acquired from him @ by Aldgate Bank",
    "@ purchased by Aldgate Bank",
    "@ sold to Aldgate Bank",
    "purchased from his estate @",
    "purchased @ from his estate",
    "from his estate purchased @",
    "bought from the estate of Max Adler @",
    "acquired from Adler's heirs @",
  )

  expect_same_for_any_date(each(owners[..3]), words, "sold @")
}

test "a purchase that could be either owner's reads as an exhibition does" {
  set_time_limit(120s)
  words = each(
    "where acquired @",
    "where the painting was purchased @",
    "bought from them @",
    "purchased at their sale @",
    "purchased @ by the museum",
  )
  expect_same_for_any_date(
    each(owners[..3] + ["(Galerie Fischer, Lucerne), #"]),
    words,
    "exhibited @",
  )
}

test "a buyer who has no entry makes a gap, wherever the date stands" {
  buyer = each("Karl Weiss", "Karl Weiss, Basel", "a private collector")
  paragraph = "Hugo Roth, 1920, purchased in 1936 by {buyer}; Aldgate Bank, 1950."
  expect owners_in(paragraph) == "Hugo Roth // Aldgate Bank"
  expect classes_in(paragraph) == "1933–1936 documented, 1937–1945 uncertain"
}

test "the owner's own purchase keeps its year" {
  entry = each(
    "Max Adler, purchased from Roth's estate in 1946",
    "Max Adler, purchased from the estate of Karl Adler in 1946",
    "Max Adler, inherited from his father's estate in 1946",
    "Max Adler, Paris, where he bought it in 1946",
    "Max Adler, Paris, where acquired from Roth in 1946",
    "Max Adler, purchased in 1946 by Adler",
    "Max Adler, purchased in 1946 by him",
    "Max Adler, purchased in 1946 by private treaty",
    "Max Adler, purchased in 1946 by an agent",
    "Max Adler, purchased in 1946 by Aldgate Bank for him",
    "Max Adler, purchased with funds provided by Aldgate Bank, 1946",
    "Max Adler, purchased for him by Aldgate Bank, 1946",
    "Max Adler, purchased at auction in 1946",
    "Max Adler, purchased from the same in 1946",
    "Max Adler, gift 1946 to him",
    "Max Adler, by descent, 1946, then to Aldgate Bank",
    "Max Adler, by descent, 1946–50, to Aldgate Bank",
    "the Kunsthaus, purchased in 1946 by the Trustees",
    "Max Adler, 1946, sold to Aldgate Bank",
    "the Kunsthaus, purchased from his estate in 1946",
    "(Galerie Fischer), bought from him in 1946",
    "his widow, acquired from his estate in 1946",
    "(Knoedler), purchased from his estate in 1946",
    "purchased from Roth, from whom Weiss had bought it, by Max Adler, 1946",
  )

  paragraph = between_roth_and_bank(entry, none)
  expect dates_in(paragraph)[1].starts_with("acquired in 1946,")
  expect not owners_in(paragraph).contains(" // ")
}

test "his estate may be the earlier owner's, if nobody follows or the entry goes on" {
  entry = "Hugo Roth, 1920; Max Adler, purchased from his estate in 1946"
  expect dates_in(entry)[1] == "acquired between 1920 and 1946, left in 1946 or later"
  expect dates_in("{entry}, until 1960; Weiss")[1] == "acquired between 1920 and 1946, left in 1960"
}
