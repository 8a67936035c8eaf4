// The brief's rule, from the text on: "by 1931" is never a purchase in 1931.
import ../../rules/years { distant_past }
import ../helpers { classes_in, dates_in, jumble, pick }
import ../paragraph { read_paragraph }

test "a by that follows a verb of getting is still no purchase" {
  paragraph = each(
    "Roth, by descent, by the outbreak of war in 1939",
    "Roth, acquired in Paris by the end of the year 1939",
    "Roth, by descent by Whitsun 1939",
    "Purchased in Paris by the end of the year 1939 by Roth",
    "By descent by Whitsun 1939 to Roth",
  )

  expect dates_in(paragraph) == ["acquired in 1939 or earlier, left in 1939 or later"]
  expect classes_in("{paragraph}, until 1950") == "1933–1938 uncertain, 1939–1945 documented"
}

expect dates_in("Roth, 1930 or by 1931") == ["acquired in 1931 or earlier, left in 1930 or later"]

test "a by that says who or how leaves the date exact" {
  expect dates_in(each("Roth, acquired by descent, 1931", "Roth, purchased by him in Paris, 1931"))
    == ["acquired in 1931, left in 1931 or later"]
  parting = each("sold at auction by his heirs", "from whom purchased in Paris by Adler")
  expect dates_in("Roth, by descent, {parting}, 1950")
    == ["acquired in 1950 or earlier, left in 1950"]
}

// Each "#" is the place for the date.
const gettings: List<Text> = [
  "Roth, #",
  "Roth, Paris, #",
  "Roth (#)",
  "(Roth, Paris, #)",
  "#, Roth",
  "purchased by Roth, #",
  "sold to Roth #",
  "Roth, by descent, #",
  "Roth, by inheritance from his father #",
  "Roth, acquired in Paris #",
  "Roth, purchased from Adler, #",
  "Roth, gift of Adler, #",
  "Roth (1870–1942), bought at the Adler sale #",
  "(Sale, Drouot, #, lot 4)",
]

// A word that's unknown here can't be told from a person, as in "sold by Lammas 1931".
const gettings_with_verb_first: List<Text> = [
  "Roth, acquired #",
  "purchased # by Roth",
  "purchased in Paris # by Roth",
  "sold # to Roth",
  "by descent # to Roth",
]

const known_times: List<Text> = [
  "",
  "May ",
  "12 May ",
  "May 12, ",
  "late ",
  "mid-",
  "the spring of ",
  "the end of ",
  "the year ",
  "the end of the year ",
  "the start of ",
  "the middle of ",
  "the close of ",
  "the end of May ",
  "Christmas ",
  "Whitsun ",
  "Michaelmas ",
  "the outbreak of war in ",
  "at least ",
  "sometime in ",
  "the time of the fair in ",
]

const unknown_times: List<Text> = ["Lammas ", "the Basel fair of "]

// Each has the earliest year that it leaves for the next owner's purchase.
const owners_before: List<(Text, Int)> = [
  ("", 0), ("Six, until 1910. ", 1910), ("Six, 1900; ", 1900), ("Six & Co., n.d.; ", 0),
]

const owners_after: List<Text> = [
  "",
  ".",
  ", until 1950; Weiss",
  ". Weiss, 1960",
  "; Weiss, by 1940",
]

fn expect_open_purchase(entry: Str, before: u8, after: u8) {
  (opening, floor) = owners_before[Int(before) % owners_before.size]
  timeline = read_paragraph("{opening}{entry}{pick(owners_after, after)}", 2027).timeline
  tenure = timeline.tenures[if opening.is_empty() { 0 } else { 1 }]
  expect (entry, tenure.start.earliest.year, tenure.start.latest.year) == (entry, floor, 1931)
  expect (entry, tenure.is_certain(1931)) == (entry, true)
}

test "however an owner got the work, by 1931 leaves every earlier year open" (
  before: u8,
  after: u8,
) {
  for getting in gettings + gettings_with_verb_first {
    times = if gettings.has(getting) { known_times + unknown_times } else { known_times }
    for time in times {
      expect_open_purchase(getting.replace("#", "by {time}1931"), before, after)
    }
  }
}

test "an owner who parted with the work by 1931 doesn't date the next one's purchase" {
  parting = each(
    "sold",
    "sold to Adler",
    "given to his son,",
    "confiscated by Adler",
    "from whom purchased",
  )
  for time in known_times {
    paragraph = "Roth, 1900, {parting} by {time}1931; Adler"
    expect (paragraph, dates_in(paragraph)[1])
      == (paragraph, "acquired between 1900 and 1931, left in 1900 or later")
  }
}

test "a seizure by 1931, with no taker, doesn't date the next owner's purchase" {
  expect dates_in("Roth, 1900, confiscated by {each(known_times)}1931; Adler") == [
    "acquired in 1900, left between 1900 and 1931",
    "acquired in 1900 or later, left in 1900 or later",
  ]
}

// No other piece of a jumble gives a year before 1800.
test "in any jumble of words, a year that follows by sets no floor under a transfer" (
  before: List<u8>,
  after: List<u8>,
) {
  joiner = each("", "1931 or", "between 1931 and", "purchased 1931 –", "sale, 1931 –")
  paragraph = "{jumble(before)} {joiner} by 1777 {jumble(after)}"
  for entry in read_paragraph(paragraph, 2027).timeline.entries {
    for statement in entry.statements {
      years = statement.meaning.years()
      has_no_such_floor = years.first == distant_past or years.first > 1800
      match statement.meaning {
        :acquired(_) | :auctioned(_) => expect has_no_such_floor and years.last > 1800
        :parted(_) => expect has_no_such_floor
        else => {}
      }
    }
  }
}

test "a sale to the owner isn't the owner's parting with the work" {
  entry = each("Adler, to whom sold in 1935", "Adler (bequeathed from the above, 1935)")
  expect classes_in("Roth, 1920; {entry}; Weiss, until 1960")
    == "1933–1935 documented, 1936–1945 uncertain"
}

test "the owner's own bequest isn't a purchase" {
  expect dates_in("Adler, his bequest, 1935") == ["acquired in 1935 or earlier, left in 1935"]
}

test "any verb of giving dates the owner's start if it's to them, and the end if it's from them" {
  verb = each("sold", "given", "presented", "bequeathed", "transferred", "restituted", "passed")
  for words in [
    "to whom #", "to whom it was #", "# to him", "# to her", "# to them", "# from the above",
  ] {
    for date in [" in 1935", ", 1935"] {
      expect dates_in("Adler, {words.replace("#", verb)}{date}")
        == ["acquired in 1935, left in 1935 or later"]
    }
  }

  for words in [
    "#",
    "by whom #",
    "# to her son",
    "# from his estate",
    "to whom it came, by whom #",
  ] {
    expect dates_in("Adler, {words.replace("#", verb)} in 1935")
      == ["acquired in 1935 or earlier, left in 1935"]
  }
}

test "a gift or a bequest is the owner's parting only if it's the owner's own" {
  (noun, pronoun) = (each("gift", "bequest"), each("his", "her", "their"))
  expect dates_in("Adler, {pronoun} {noun}, 1935") == ["acquired in 1935 or earlier, left in 1935"]
  expect dates_in("Adler, {noun} of {pronoun} father, 1935")
    == ["acquired in 1935, left in 1935 or later"]
}
