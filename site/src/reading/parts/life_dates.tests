import ../../rules/years { Years }
import ../helpers {
  between_roth_and_bank, classes_in, classes_over, concerns_in, dates_in, has_contradiction,
  owners_in, pick,
}
import ../paragraph { read_paragraph }

test "life dates after what belongs to a name aren't a purchase" {
  owner = each(
    "Max Adler, Jr.",
    "Max Adler, Esq.",
    "Max Adler, M.D.",
    "Sir Francis Cook, 4th Bt.",
    "John Spencer, 7th Earl Spencer",
    "Robert Grosvenor, 2nd Duke of Westminster",
    "Anna Roth, née Weiss",
  )

  paragraph = "{owner} (1902–1980), New York, by 1950; Aldgate Bank, 1980."
  expect dates_in(paragraph)
    == ["acquired in 1950 or earlier, left in 1980", "acquired in 1980, left in 1980 or later"]
  expect classes_in(paragraph) == "1933–1945 uncertain" and concerns_in(paragraph).is_empty()
}

test "life dates beside a maiden name, or after each name of a couple, aren't a purchase" {
  owner =
    each("Anna Roth (née Weiss, 1900–1975)", "Hugo Roth (1890–1972) and Anna Roth (1900–1975)")
  paragraph = "{owner}, Basel, by 1950; Aldgate Bank, 1970."
  expect dates_in(paragraph).size == 2 and classes_in(paragraph) == "1933–1945 uncertain"
  expect not has_contradiction(paragraph)
}

test "life dates don't contradict the years of ownership" {
  paragraph = "Hugo Roth, 1925; Max Adler, Jr. (1872–1952), New York, 1938; Aldgate Bank, 1950."
  expect dates_in(paragraph)[1] == "acquired in 1938, left in 1950"
  expect classes_in(paragraph) == "1933–1945 documented" and not has_contradiction(paragraph)
}

test "a range after a place is years of ownership" {
  paragraph = "Hugo Roth, Berlin (1925–1938); Max Adler, Jr., Basel (1938–1960)."
  expect dates_in(paragraph) == ["acquired in 1925, left in 1938", "acquired in 1938, left in 1960"]
  expect classes_in(paragraph) == "1933–1945 documented"
}

// Each "#" is a place for life dates.
const people = """
  Max Adler#
  Max Adler Jr.#
  Max Adler, Sr.#
  Max Adler, banker#
  Max Adler, a Swiss textile manufacturer#
  Max Adler, Berlin, physician#
  Max Adler, III#
  Max Adler, the Younger#
  Max Adler, Jr., Esq., M.P.#
  Max Adler, C.B.E.#
  Max Adler, OBE, FRS#
  Max Adler, Ph.D.#
  Max Adler, LL.D., D.Phil.#
  Max Adler, PhD#
  Max Adler, MD#
  Max Adler, Dr. med.#
  Sir Max Adler, Bart.#
  Sir Max Adler, 1st Baronet, K.G.#
  Max Adler, Viscount Althorp, later 3rd Earl Spencer#
  Max Adler, the second Earl of Arundel and Surrey#
  Max Adler, comte de Morny#
  Max Adler, Freiherr von Hirsch#
  Charles I, King of England#
  Anna Roth, Dowager Marchioness of Bath#
  Anna Roth, née von Weiss#
  Anna Roth (née Weiss)#
  Anna Roth, born Weiss#
  Hugo Roth, 3rd Laird of Ury#
  Hugo Roth# and Anna Roth#
  Hugo# & Anna# Roth
  Mr.# and Mrs.# Hugo Roth
  Hugo Roth, Jr.#, and Anna Roth, née Weiss#
  Hugo Roth# and his wife, Anna#
  Hugo Roth#, Berlin, and Anna Roth#
  his son#, Karl Weiss, Jr.#
  his daughter, Florence#
  the artist's son, Karl Weiss#
  Anna Roth#, widow of Hugo Roth#
  Max Adler#, by descent from his father, Hugo Adler, Sr.#
  Max Adler#, sold to Karl Weiss#
  Karl Weiss#, from Max Adler, Jr.#
  """

// The "@" is the owner.
const entries = """
  @
  @, New York, by 1950
  @, 1938
  @, Basel (1938–1950)
  @, until 1950
  @, 1938, until at least 1944
  purchased 1938 by @
  purchased by @ in 1938
  possibly @, 1938
  (@, Paris, 1938, lot 4)
  """

type Birth = Int where 1850 <= it <= 1935
type Age = Int where 1 <= it <= 90
data Lifetime { birth: Birth, age: Age }

fn Lifetime.forms(self) -> List<Text> {
  (birth, death) = (@birth, @birth + @age)
  [
    "({birth}–{death})",
    "(c. {birth}-{death}?)",
    "({birth}–)",
    "({birth}–?)",
    "(?–{death})",
    "(b. {birth})",
    "(*{birth})",
    "(†{death})",
    "(* {birth}, † {death})",
    "(d. after {death})",
    "(b. {birth}; d. {death})",
    "(born Berlin, {birth}, died in New York, {death})",
    "(née Weiss, {birth}–{death})",
    "({birth}–{death}, née Weiss)",
    "({birth}–{(death % 100).zero_pad(2)})",
    "[{birth}–{death}]",
  ]
}

fn expect_no_change(entry: Str, life_dates: Str) {
  paragraph = "Private collection, 1925; {entry}; Aldgate Bank, 1960."
  (plain, dated) = (paragraph.replace("#", ""), paragraph.replace("#", " {life_dates}"))
  expect dates_in(dated) == dates_in(plain) and dates_in(dated).size == 3
  expect classes_over(dated, Years(1840, 2027)) == classes_over(plain, Years(1840, 2027))
}

test "life dates after any name change no date and no class" {
  person = each(people.lines())
  for form in (Lifetime { birth: 1902, age: 78 }).forms() {
    expect_no_change("{person}, Basel, by 1950", form)
  }
}

test "life dates change nothing, whatever their years and whatever the entry says" (
  life: Lifetime,
  who: u8,
  how: u8,
) {
  set_time_limit(120s)
  person = people.lines()[Int(who) % people.lines().size]
  entry = entries.lines()[Int(how) % entries.lines().size].replace("@", person)
  for form in life.forms() { expect_no_change(entry, form) }
}

test "after any name, a range that follows a place is years of ownership" {
  place = each(
    "Basel",
    "Winterthur",
    "Washington, D.C.",
    "Baltimore, MD",
    "N.Y.",
    "USA",
    "Berlin and Bad Homburg",
    "Berlin, and New York",
    "Isle of Wight",
    "King's Lynn",
    "London, Duke Street",
    "5th Avenue",
  )

  for person in ["Max Adler", "Max Adler, Jr.", "Anna Roth (née Weiss)", "Hugo and Anna Roth"] {
    for life_dates in ["", " (1900–1975)"] {
      expect dates_in("{person}{life_dates}, {place} (1938–1960)")
        == ["acquired in 1938, left in 1960"]
    }
  }
}

test "a range after a kind of owner and a place, a comma or life dates is years of ownership" {
  owner = each(
    "Private collection, Zurich",
    "his son, Basel",
    "Roth,",
    "Roth, LLC",
    "Roth, his collection",
    "Roth, in storage",
    "(Roth)",
    "Roth (1900–1975)",
  )
  expect dates_in("{owner} (1938–1960)") == ["acquired in 1938, left in 1960"]
}

test "life dates raise the same doubts after any part of a name" {
  owner = each("Max Adler", "Max Adler, Jr.", "Anna Roth, née Weiss", "Hugo Roth and Anna Roth")
  expect concerns_in("{owner} (1938–1960)") == [:short_life]
  expect concerns_in("{owner} (1938–?)") == [:short_life]
  expect concerns_in("{owner} (1870–1942), until 1950") == [:held_after_death]
}

test "a death raises no doubt while one of a couple lives, or if it's someone else's" {
  owner = each(
    "Hugo Roth (1870–1942) and Anna Roth (1880–1960)",
    "Anna Roth, widow of Hugo Roth (1870–1942)",
  )
  expect concerns_in("{owner}, until 1950").is_empty()
}

test "the last of some dotted letters doesn't make a death of the year after it" {
  owner = each("Max Adler, M.D. (1902–1980)", "Max Adler, M.D.", "Max Adler, Washington, D.C.")
  expect dates_in("purchased by {owner} in 1938") == ["acquired in 1938, left in 1938 or later"]
}

test "a birth isn't a purchase, however it's written" {
  owner = each(
    "Max Adler, banker (1880–1950)",
    "Max Adler (*1902)",
    "Max Adler (†1930)",
    "Max Adler (Berlin, 1902 – New York, 1980)",
    "Max Adler, born in Berlin, 1902",
  )

  expect classes_in("{owner}; Aldgate Bank, 1950.") == "1933–1945 uncertain"
}

test "a birth or a death in a place dates nothing, even outside parentheses" {
  words = "{each("born", "died")} {each("in Winterthur,", "Berlin,", "in Berlin in")} 1902"
  expect dates_in("Max Adler, {words}, by 1950")
    == ["acquired in 1950 or earlier, left in 1950 or later"]
}

test "a range after one place in its parenthesis is years of ownership" {
  expect dates_in("Max Adler (Berlin, 1925–1938)") == ["acquired in 1925, left in 1938"]
}

// After an abbreviation, such a parenthesis can't be told from a dealer's, and begins an entry.
test "life dates with a place at each end change no date and no class" (life: Lifetime, how: u8) {
  (birth, death) = (life.birth, life.birth + life.age)
  for person in ["Max Adler#", "Anna Roth, née Weiss#", "Hugo Roth# and Anna Roth#"] {
    entry = entries.lines()[Int(how) % entries.lines().size].replace("@", person)
    expect_no_change(entry, "(Berlin {birth}–{death} New York)")
    expect_no_change(entry, "(Bad Homburg, {birth} – New York, {death})")
  }
}

expect dates_in("sold to (Knoedler 1925–1938 New York)") == ["acquired in 1925, left in 1938"]

test "a birth year doesn't overrule the owner's own date" {
  life_dates = each("(American, 1902–1980)", "(Berlin, 1902–1980)", "(1902–d. 1980)")
  (date, classes) = each(
    ("by 1936", "1933–1935 uncertain, 1936–1945 documented"),
    ("purchased 1936", "1933–1945 documented"),
  )

  paragraph = between_roth_and_bank("Max Adler {life_dates}, {date}", 1960)
  expect classes_in(paragraph) == classes
  expect concerns_in(paragraph).is_empty() and not has_contradiction(paragraph)
}

test "a range that shares its parenthesis is years of ownership if the owner has no other date" {
  paragraph = "Max Adler (Berlin, 1925–1960); Aldgate Bank, 1960."
  expect dates_in(paragraph)[0] == "acquired in 1925, left in 1960"
  expect classes_in(paragraph) == "1933–1945 documented"
}

// Each "@" is the range.
const shared_parentheses: List<Text> = [
  "(American, @)", "(@, Berlin)", "(Swiss banker, @)", "(@, active after the war)",
  "(@, who never married)", "(collector, @)", "(American; @)",
]

const dated_entries: List<Text> = [
  "@, by 1936",
  "@, 1936",
  "@ in Basel, purchased 1936",
  "purchased 1936 by @",
  "@, Basel (1936–60)",
  "@, possibly by 1936",
  "@, bought for him by Agnew's, 1936",
]

test "a range around the owner's own year changes nothing, whatever shares its parenthesis" (
  birth: Birth,
  years_after: u8,
  how: u8,
) {
  set_time_limit(120s)
  death = 1936 + Int(years_after) % 80
  for person in ["Max Adler#", "Max Adler, Jr.#", "Anna Roth, née Weiss#", "Hugo# and Anna Roth#"] {
    entry = pick(dated_entries, how).replace("@", person)
    for parenthesis in shared_parentheses {
      for range in [
        "{birth}–{death}",
        "{birth}–d. {death}",
        "{birth} to {death}",
        "{birth}–Basel {death}",
      ] {
        expect_no_change(entry, parenthesis.replace("@", range))
      }
    }
  }
}

expect dates_in("Max Adler (American, 1902–), 1936") == ["acquired in 1936, left in 1936 or later"]

test "a year that's no purchase within a shared range leaves it as years of ownership" {
  date = each(
    "by 1925",
    "1925",
    "by 1920",
    "by 1961",
    "sold 1936",
    "exhibited 1936",
    "until at least 1936",
    "from Weiss, who bought it in 1936",
  )

  reading = read_paragraph("Max Adler (Berlin, 1925–1960), {date}", 2027)
  expect reading.timeline.entries[0].statements[0].meaning == :acquired(Years.only(1925))
}

test "a shared range that isn't straight after the name is years of ownership, whatever follows" {
  reading = read_paragraph("Max Adler, {each("Basel ", "")}(Berlin, 1925–1960), by 1936", 2027)
  expect reading.timeline.entries[0].statements[0].meaning == :acquired(Years.only(1925))
}

test "what a parenthesis of life dates says of the work still counts" {
  (words, owners, dates) = each(
    (
      "Max Adler (Berlin, 1902–1980, purchased 1936)",
      "Max Adler > Aldgate Bank",
      "in 1936, left in 1960",
    ),
    (
      "1936, Max Adler (1902–1980, looted)",
      "Max Adler // Aldgate Bank",
      "in 1936, left between 1936 and 1960",
    ),
    (
      "1936, Max Adler (1902–1980, destroyed)",
      "Max Adler // Aldgate Bank",
      "in 1936, left between 1936 and 1960",
    ),
    (
      "Max Adler (1902–1980, unconfirmed), 1936",
      "Max Adler [doubtful] > Aldgate Bank",
      "in 1960 or earlier, left in 1960 or earlier",
    ),
  )

  paragraph = "{words}; Aldgate Bank, 1960."
  expect owners_in(paragraph) == owners and dates_in(paragraph)[0] == "acquired {dates}"
}

test "a dealer after an abbreviation isn't lost among life dates" {
  words =
    each("(Knoedler, 1925–1960)", "(1902–1980) (Knoedler)", "(American, 1902–1980) (Knoedler)")
  expect owners_in("Max Adler, Jr. {words}, by 1936").starts_with("Max Adler // ")
}
