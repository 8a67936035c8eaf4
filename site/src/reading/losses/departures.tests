// An entry can go on to say that the work left its owner for hands that have no entry of their own.
import ../../rules/years { Years }
import ../helpers { classes_in, classes_over, concerns_in, dates_in, owners_in }

test "a work that went missing isn't still with its last owner" {
  paragraph = each(
    "Roth, missing since 1930.",
    "Roth, Berlin, whereabouts unknown since 1930.",
    "Roth, since 1930, whereabouts unknown.",
    "Roth, since 1930, sold.",
  )

  expect classes_in(paragraph) == "1933–1945 uncertain"
}

test "a work that was lost or sold elsewhere didn't pass straight to the next owner" {
  paragraph = each(
    "Roth, 1920, whereabouts unknown until 1960; Adler.",
    "Roth, 1920, lost 1940; Adler, 1950.",
    "Roth, 1920, then a private collection, Switzerland; Adler, 1960.",
    "Roth, 1920, by whom sold to Weiss; from whom acquired by Adler, 1950.",
  )

  expect classes_in(paragraph) == "1933–1945 uncertain"
}

test "an unnamed buyer's years aren't the next owner's" {
  paragraph = "Roth, 1920, sold 1935 to a private collector; Adler, until 1960."
  expect classes_in(paragraph) == "1933–1935 documented, 1936–1945 uncertain"
  expect dates_in(paragraph)[1] == "acquired between 1935 and 1960, left in 1960"
  expect concerns_in(paragraph) == [:went_elsewhere]
}

// Each "#" is the place for the words that take the work away.
const holders: List<Text> = [
  "Roth, 1920, #",
  "Roth, since 1920, #",
  "Hugo Roth (1870–1950), Berlin, by 1920 (#)",
  "purchased 1920 by Roth, Berlin, and #",
  "(Galerie Roth, Paris, 1920, #)",
]

const losses: List<Text> = [
  "lost",
  "presumed lost",
  "missing",
  "went missing",
  "untraced",
  "disappeared",
  "whereabouts unknown",
  "then whereabouts unknown",
  "present location unknown",
  "the painting was lost",
  "after which it vanished",
]

// Each "@" is the place for whoever got the work.
const handovers: List<Text> = [
  "sold to @",
  "by whom sold in Paris to @",
  "sold 1935 to @",
  "given to @",
  "by bequest to @",
  "from whom acquired by @",
  "from whom acquired in 1935 by @",
  "confiscated by @",
  "confiscated in Vienna, 1935, by @",
  "then with @",
]

const strangers: List<Text> = [
  "Weiss", "Karl Weiss, Basel", "Max Weiss", "the Galerie Weiss", "a Swiss dealer",
  "an unknown buyer",
]

fn expect_no_later_year_documented(departure: Str) {
  for holder in holders {
    for date in ["", " in 1935", " since 1935", ", 1935–60", ", until 1960"] {
      for next in [".", "; Max Adler, 1960", "; Adler, until 1960", "; private collection, 1960"] {
        paragraph = holder.replace("#", departure + date) + next
        classes = classes_over(paragraph, Years(1936, 1945))
        expect (paragraph, classes) == (paragraph, "1936–1945 uncertain")
      }
    }
  }
}

test "however a work was lost, no later year is documented" {
  expect_no_later_year_documented(each(losses))
}

test "no year is documented after a work went to someone who has no entry" {
  set_time_limit(120s)
  expect_no_later_year_documented(each(handovers).replace("@", each(strangers)))
}

test "a buyer who is the next owner still gets it directly" {
  (handover, buyer) = (each(handovers), each("Adler", "Max Adler, Basel", "the Galerie Adler"))
  expect owners_in("Roth, 1920, {handover.replace("@", buyer)}; Max Adler") == "Roth > Max Adler"
}

test "words that take the work nowhere else leave the transfer direct" {
  words = each(
    "purchased from an unknown dealer",
    "acquired on the art market",
    "previous whereabouts unknown",
    "invoice missing",
    "Berlin, later New York",
    "sold as attributed to Rembrandt",
    "sold prior to the war",
    "consigned to Weiss",
    "lent to the Kunsthaus",
    "given to the museum",
    "by descent to his son",
    "acquired by Hugo Roth",
    "acquired in Paris by Weiss for him",
  )

  expect classes_in("Roth, 1920, {words}; Adler, 1960") == "1933–1945 documented"
}

test "an owner's years don't run on through a loss" {
  expect classes_over("Roth, 1920–50, missing 1939–45; Adler, 1950", Years(1940, 1944))
    == "1940–1944 uncertain"
  expect classes_in("Roth, 1920–38, missing since 1938")
    == "1933–1938 documented, 1939–1945 uncertain"
}

test "the buyer at a sale makes a gap unless they're the next owner" {
  sale = each("Christie's, 1935, lot 4, to @", "(sale, Drouot, 1935, for £500 to @)")
  paragraph = "Roth, 1920; {sale}; Adler, until 1960"
  expect classes_in(paragraph.replace("@", "Weiss")) == "1933–1935 documented, 1936–1945 uncertain"
  expect classes_in(paragraph.replace("@", "Adler")) == "1933–1945 documented"
}

fn adler_then(words: Str, next: Str) -> Text {
  "Hugo Roth, 1920; Max Adler, 1936, {words}; {next}, 1960."
}

test "a loss in square brackets counts" {
  paragraph = adler_then(each("[whereabouts unknown]", "[missing]"), "Aldgate Bank")
  expect owners_in(paragraph) == "Hugo Roth > Max Adler // Aldgate Bank"
  expect concerns_in(paragraph) == [:went_elsewhere]
  expect classes_in(paragraph) == "1933–1936 documented, 1937–1945 uncertain"
}

test "no loss in square brackets documents a later year" {
  set_time_limit(120s)
  expect_no_later_year_documented(
    each("[#]", "[# 1940]", "[See file. #]").replace("#", each(losses))
  )
}

test "words in square brackets that tell of no loss make no gap" {
  words = each("[invoice missing]", "[inv. no. missing]", "[sold to Weiss]")
  paragraph = adler_then(words, "Aldgate Bank")
  expect owners_in(paragraph) == "Hugo Roth > Max Adler > Aldgate Bank"
  expect classes_in(paragraph) == "1933–1945 documented" and concerns_in(paragraph).is_empty()
}

test "heirs whom nobody names document no year" {
  paragraph = adler_then(each("thence by descent", "and thence by descent"), "Aldgate Bank")
  expect owners_in(paragraph) == "Hugo Roth > Max Adler // Aldgate Bank"
  expect concerns_in(paragraph) == [:went_elsewhere]
  expect classes_in(paragraph) == "1933–1936 documented, 1937–1945 uncertain"
}

test "an heir who is the next owner leaves no gap, and nor does a plain by descent" {
  paragraph = each(
    adler_then("thence by descent", "Karl Adler"),
    adler_then("thence by descent", "his son"),
    "Hugo Roth, 1920; Max Adler, by descent, 1936; Aldgate Bank, 1960.",
  )

  expect not owners_in(paragraph).contains(" // ") and concerns_in(paragraph).is_empty()
  expect classes_in(paragraph) == "1933–1945 documented"
}

const descents: List<Text> = [
  "thence, by descent",
  "thence by descent",
  "then by descent",
  "thereafter by inheritance",
  "thence by descent in the family",
]

test "however a work went to unknown heirs, no later year is documented" {
  set_time_limit(120s)
  expect_no_later_year_documented(each(descents) + each("", ", sold"))
}

test "the semicolon after unknown heirs is direct just if the next owner is of the family" {
  owner = each("Max Adler, 1936,", "Max Adler III, Basel, 1936,", "1936, Max Adler and")
  opening = "Hugo Roth, 1920; {owner} {each(descents)}"
  for next in [
    "Karl Adler", "Dr. Karl Adler Jr., Basel", "the Adler family", "his widow", "the heirs",
    "by descent to his son", "his son, Karl Weiss", "his daughter Anna", "Anna Weiss, his daughter",
  ] {
    paragraph = "{opening}; {next}, 1960."
    expect (paragraph, owners_in(paragraph).contains(" // ")) == (paragraph, false)
  }

  for next in [
    "Max Weiss", "Karl Weiss III", "Adler Weiss", "private collection", "heirs of Karl Weiss",
    "the Weiss family", "the present owner", "his sale, Drouot", "Karl Weiss, from his father",
  ] {
    paragraph = "{opening}; {next}, 1960."
    expect (paragraph, owners_in(paragraph).contains(" // ")) == (paragraph, true)
  }
}

test "a descent that gives its heir is a handover to that heir" {
  words = each("thence by descent to", "thence by descent in the family to")
  for (heir, next, is_gap) in [
    ("his son", "Aldgate Bank", false),
    ("Karl Weiss", "Karl Weiss", false),
    ("", "Karl Weiss", false),
    ("Karl Weiss", "Aldgate Bank", true),
  ] {
    expect owners_in(adler_then("{words} {heir}", next)).contains(" // ") == is_gap
  }
}

// A surname may spell a title.
expect owners_in(adler_then("sold to Herzog", "Weiss")) == "Hugo Roth > Max Adler // Weiss"

test "a surname that spells a place or a title is still shared" {
  surname = each("Holland", "French", "King", "West")
  paragraph = "Max {surname}, 1936, thence by descent; #, 1960."
  expect not owners_in(paragraph.replace("#", "Karl {surname}")).contains(" // ")
  expect owners_in(paragraph.replace("#", "Anna Max")).contains(" // ")
}

test "a loss counts after a dash, a colon or one more word" {
  words = each(
    " – whereabouts unknown",
    ": whereabouts unknown",
    ", subsequent whereabouts unknown",
    ", believed lost",
    ", declared missing",
    ", who lost the painting",
  )

  paragraph = "Hugo Roth, 1920{words}; Aldgate Bank, 1950."
  expect owners_in(paragraph) == "Hugo Roth // Aldgate Bank"
  expect concerns_in(paragraph) == [:went_elsewhere]
  expect classes_in(paragraph) == "1933–1945 uncertain"
}

test "a loss that's denied, or of something else, makes no gap" {
  words = each("invoice missing", "never lost", "who lost his fortune")
  paragraph = "Hugo Roth, 1920, {words}; Aldgate Bank, 1950."
  expect owners_in(paragraph) == "Hugo Roth > Aldgate Bank" and concerns_in(paragraph).is_empty()
  expect classes_in(paragraph) == "1933–1945 documented"
}
