// A date in an owner's entry may be about someone else, or about something other than the work.
import ../helpers { Syllable, classes_in, concerns_in, dates_in }

test "the seller's purchase isn't the buyer's" {
  entry = each(
    "Adler, purchased from Weiss, who had bought it in 1925",
    "Adler, from Weiss, who had owned it since 1925",
    "purchased from Weiss, who acquired it in 1925, by Adler",
  )

  expect classes_in("{entry}; Stein, 1950.") == "1933–1945 uncertain"
  expect concerns_in("{entry}; Stein, 1950.") == [:unread_year]
}

test "the years of a career or an address aren't years of ownership" {
  words =
    each("director of the Kunsthalle from 1925 until 1950", "who lived in Paris from 1925 to 1950")
  expect classes_in("Adler, {words}.") == "1933–1945 uncertain"
}

test "the end of a loan isn't a sale" {
  expect classes_in("Roth, 1920, lent to the Kunsthaus until 1940; Adler, until 1960.")
    == "1933–1940 documented, 1941–1945 uncertain"
}

const datings: List<Text> = [
  "in 1925", "by 1925", "since 1925", "before 1925", "from 1925 to 1950", "from 1925 until 1950",
  "by 1925 and until at least 1950", "1925–50",
]

// Each "#" is the place for what's said of the other person.
const with_other_party: List<Text> = [
  "Adler, purchased from Weiss, #",
  "Adler, Basel, by descent from his father, #",
  "Adler, gift of Weiss (#)",
  "Adler, widow of Weiss, #",
  "(Adler, through the Galerie Weiss, Paris, #)",
  "purchased from Weiss, Paris, #, by Adler",
]

fn expect_no_date_used(entry: Str) {
  for dating in datings {
    paragraph = entry.replace("@", dating)
    expect dates_in(paragraph) == ["acquired at an unknown date, left at an unknown date"]
    expect concerns_in(paragraph).has(:unread_year)
  }
}

test "nothing that's said of another party dates the owner" {
  words = each("who bought it @", "who had acquired it @", "who owned it @", "which had it @")
  expect_no_date_used(each(with_other_party).replace("#", words))
}

test "no phrase that opens with a word which the page has never met dates the owner" (
  one: Syllable,
  other: Syllable,
) {
  word = "{one.name}{other.name}"
  for phrase in ["{word} @", "who {word} in Paris @", "a {word} of the Kunsthalle @"] {
    for entry in ["Adler, #", "Adler, Berlin (#)", "purchased by Adler, #"] {
      expect_no_date_used(entry.replace("#", phrase))
    }
  }
}

test "what's said of the owner and the work dates the owner" {
  entry = each(
    "Adler, who owned it @",
    "Adler, who had it @",
    "Adler, where it remained @",
    "Adler, in whose collection it was @",
    "Adler, Frankfurt am Main @",
    "Adler, château de Ferrières @",
    "Adler, née Weiss @",
    "Adler, certainly @",
    "Adler, banker, Berlin, @",
    "(Adler, dealer in Paris @)",
    "purchased from Weiss by Adler, who kept it @",
    "Adler, from Weiss (who had it since 1900), @",
  )

  expect dates_in(entry.replace("@", "from 1925 until 1950")) == ["acquired in 1925, left in 1950"]
}

test "no loan dates the owner's parting, though a date of its own after it does" {
  loan = each("lent to the Kunsthaus", "on loan to the Kunsthaus, Zurich,", "who lent it")
  for dating in ["until 1940", "from 1930 until 1940", "from 1930 to 1940", "1930–40"] {
    expect dates_in("Roth, 1920, {loan} {dating}") == ["acquired in 1920, left in 1940 or later"]
    expect dates_in("Roth, 1920, {loan} {dating}, until 1950") == ["acquired in 1920, left in 1950"]
  }
}
