// After a verb of getting, a "by" may say who helped or how it was done, and not when.
import ../helpers {
  between_roth_and_bank, classes_in, concerns_in, dates_in, expect_alike, owners_in,
}

fn with_adler(words: Str) -> Text { between_roth_and_bank("Max Adler, {words}", 1960) }

test "an agent doesn't cost the year of purchase" {
  paragraph = with_adler(
    each(
      "purchased for him by Agnew's, 1936",
      "purchased with funds provided by Karl Weiss, 1936",
      "acquired in Paris by his agent in 1936",
      "inherited from his uncle by will, 1936",
      "acquired by private treaty, 1936",
    )
  )

  expect dates_in(paragraph)[1] == "acquired in 1936, left in 1960"
  expect owners_in(paragraph) == "Hugo Roth > Max Adler > Aldgate Bank"
  expect classes_in(paragraph) == "1933–1945 documented" and concerns_in(paragraph).is_empty()
}

test "a by that brings in the present owner doesn't cost the year of purchase" {
  paragraph =
    "Hugo Roth, 1920; Aldgate Bank, London, acquired from the above by the present owner in 1950."
  expect dates_in(paragraph)[1] == "acquired in 1950, left in 1950 or later"
  expect classes_in(paragraph) == "1933–1945 documented"
}

test "a by that brings in a time is still the date's" {
  paragraph = with_adler(
    each(
      "acquired by his marriage in 1936",
      "acquired in Paris by March 3, 1936",
      "acquired from Roth by Easter, 1936",
      "acquired by the time of the Basel fair, 1936",
    )
  )

  expect dates_in(paragraph)[1] == "acquired between 1920 and 1936, left in 1960"
  expect classes_in(paragraph) == "1933–1935 uncertain, 1936–1945 documented"
}

test "a name straight after purchased by is another owner" {
  verb = each("purchased", "bought", "from whom purchased", "from whom acquired in Paris")
  expect owners_in("Hugo Roth, 1920, {verb} by Karl Weiss, 1936; Aldgate Bank, 1960.")
    == "Hugo Roth // Aldgate Bank"
}

const names: List<Text> = [
  "Agnew's", "Karl Weiss", "August Weiss", "Thos. Agnew & Sons", "Mr. and Mrs. K. de Hauke",
  "the Galerie Fischer", "the Art Fund", "the Bank of England", "the dealer Karl Weiss",
  "the Weiss family", "the Kunsthaus",
]

const agents: List<Text> = [
  "his agent",
  "an agent",
  "their Paris agents",
  "his agent Karl Weiss",
  "the present owner",
]

const manners: List<Text> = [
  "will", "his uncle's will", "the will of Karl Adler", "private treaty", "private sale",
  "a private treaty sale", "Private Treaty",
]

// Each "#" is the place for the "by" and what it brings in, and each "@" is for the date.
const distant_gettings: List<Text> = [
  "Max Adler, purchased for him#@",
  "Max Adler, Basel (acquired from the above#@)",
  "Max Adler, inherited in Paris#@",
  "purchased by Max Adler, Basel,#@",
]

fn expect_same_reading(entry: Str, brought_in: Str) {
  for date in [", 1936", " in 1936", " in May 1936", ", c. 1936", ", by 1936", ", 1936–60"] {
    paragraph = between_roth_and_bank(entry.replace("@", date), 1960)
    expect_alike(paragraph.replace("#", " by {brought_in}"), paragraph.replace("#", ""))
  }
}

test "an entry reads the same with a distant by that says who or how as without it" {
  expect_same_reading(each(distant_gettings), each(names + agents + manners))
}

test "straight after purchased by, only a name is another owner" {
  entry = each("Max Adler, purchased#@", "Max Adler, from whom purchased#@")
  for brought_in in agents + manners {
    for date in [", 1936", " in 1936"] {
      paragraph = entry.replace("@", date) + "; Aldgate Bank"
      worded = paragraph.replace("#", " by {brought_in}")
      expect (worded, dates_in(worded)) == (worded, dates_in(paragraph.replace("#", "")))
      expect owners_in(worded) == "Max Adler > Aldgate Bank" and concerns_in(worded).is_empty()
    }
  }

  for name in names {
    worded = entry.replace("@", ", 1936").replace("#", " by {name}") + "; Aldgate Trust"
    expect (worded, owners_in(worded)) == (worded, "Max Adler // Aldgate Trust")
  }
}

test "a will or a private sale is no owner, even before the name or after an abbreviation" {
  entry = each("acquired#@, by Max Adler", "Max Adler, Washington, D.C. (acquired#@)")
  expect_same_reading(entry, each(manners))
}

const times: List<Text> = [
  "Easter",
  "Christmas",
  "Easter Monday",
  "New Year's Day",
  "Passover",
  "Spring",
  "early March",
  "the Anschluss",
  "Kristallnacht",
  "WWII",
  "the Munich Agreement",
  "Roth's Death",
  "World War II",
  "the Second World War",
  "the Basel Fair",
  "the Venice Biennale",
  "the Weiss sale",
  "the Weiss Sale",
  "Roth's death",
  "his emigration",
  "the death of his agent",
  "the reading of the will",
  "the time of the private sale",
]

test "no time passes for an agent, with a capital or without" {
  words = " by {each(times)}{each(", 1936", " in 1936")}"
  for entry in distant_gettings {
    paragraph = entry.replace("#@", words)
    expect (paragraph, dates_in(paragraph))
      == (paragraph, ["acquired in 1936 or earlier, left in 1936 or later"])
  }
}

test "a by is still the date's with no verb of getting, or with no comma or in" {
  entry =
    each("Adler, by Agnew's, 1936", "Adler, by will, 1936", "Adler, bought there by Weiss 1936")
  expect dates_in(entry) == ["acquired in 1936 or earlier, left in 1936 or later"]
}

test "what's said of an agent doesn't date the owner" {
  expect dates_in("Adler, purchased for him by Agnew's, who had bought it in 1925")
    == ["acquired at an unknown date, left at an unknown date"]
}
