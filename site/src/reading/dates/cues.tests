// A word that loosens a year has to count wherever it stands, or the year is taken to be exact.
import ../helpers { Syllable, classes_in, dates_in, owners_in }
import ../paragraph { read_paragraph }

test "until at least isn't a sale, even with words before its year" {
  ending = each(
    "until at least his emigration in 1935",
    "until (at least) 1935",
    "until 1935 (at least)",
    "until 1935 at least in Berlin",
  )

  expect classes_in("Roth, 1920, {ending}; Adler, until 1960")
    == "1933–1935 documented, 1936–1945 uncertain"
}

test "a latest year isn't the year of a purchase" {
  entry = each(
    "Adler, [by] 1939",
    "Adler, acquired 1939 (or earlier)",
    "Adler, acquired at the latest in 1939",
    "sold 1939 at the latest to Adler",
    "sold by the first half of 1939 to Adler",
    "acquired by the outbreak of the war in 1939 by Adler",
    "acquired before the Basel exhibition of 1939 by Adler",
  )

  expect classes_in("Roth, 1920; {entry}, until 1960")
    == "1933–1938 uncertain, 1939–1945 documented"
}

test "a latest year isn't the year of a sale" {
  expect dates_in("Roth, 1920, sold by end of 1939")
    == ["acquired in 1920, left between 1920 and 1939"]
  expect dates_in("Roth, 1920, sold 1930–by 1939")
    == ["acquired in 1920, left between 1930 and 1939"]
}

test "a hedge in brackets is still a hedge" {
  expect classes_in("Roth, 1920; [possibly] Adler, 1930; Weiss, 1960") == "1933–1945 uncertain"
}

// Each "#" is the place for the date of the transfer from Roth to Adler.
const transfers: List<Text> = [
  "Roth, 1900; Adler, #",
  "Roth, 1900; Adler, acquired #",
  "Roth, 1900; Adler, acquired in Paris #",
  "Roth, 1900; purchased by Adler #",
  "Roth, 1900; purchased # by Adler",
  "Roth, 1900; purchased from Roth # by Adler",
  "Roth, 1900; sold # to Adler",
  "Roth, 1900; by descent # to Adler",
  "Roth, 1900, sold #; Adler",
  "Roth, 1900, until #; Adler",
]

// Each of these says that the transfer may have been in 1930.
const openings_to_past: List<Text> = [
  "by", "before", "prior to", "pre", "earlier than", "no later than", "in or before",
  "in or prior to", "before or in", "at the latest", "around", "roughly", "<",
]

// And each of these, that it may have been in 1932.
const openings_to_future: List<Text> = [
  "after", "later than", "no earlier than", "in or after", "at the earliest", "about", ">",
]

// The year may be left unread, but if it's read, it mustn't rule out the other year.
fn expect_left_open(date: Str, other_year: Int, frames: [Text]) {
  for frame in frames {
    paragraph = frame.replace("#", date) + ", until 1960"
    is_open = read_paragraph(paragraph, 2027).timeline.tenures[0].end.has(other_year)
    expect [paragraph].filter(_ => not is_open or not owners_in(paragraph).contains("Adler")) == []
  }
}

fn datings(cue: Str, event: Str) -> List<Text> {
  [
    "{cue} 1931",
    "({cue}) 1931",
    "[{cue}] 1931",
    "{cue} the {event} of 1931",
    "{cue} {event} in 1931",
  ]
}

test "no words between a cue and its year make the year exact" (one: Syllable, other: Syllable) {
  set_time_limit(120s)
  event = "{one.name}{other.name}"
  for cue in openings_to_past {
    for date in datings(cue, event) { expect_left_open(date, 1930, transfers) }
  }

  for cue in openings_to_future {
    for date in datings(cue, event) { expect_left_open(date, 1932, transfers) }
  }

  for date in datings("at least", event) {
    expect_left_open(date, 1932, ["Roth, 1900, until #; Adler"])
  }
}

test "no brackets or words around a cue that follows its year make the year exact" {
  (cue, other_year) = each(
    ("or earlier", 1930),
    ("or before", 1930),
    ("at the latest", 1930),
    ("or later", 1932),
    ("at the earliest", 1932),
  )

  for date in ["1931 {cue}", "1931 ({cue})", "1931 [{cue}]", "1931 {cue} in Basel"] {
    expect_left_open(date, other_year, transfers)
  }
}

test "a by that brings in a seller leaves the year exact" {
  seller = each(
    "Roth",
    "J. Roth",
    "de Hauke",
    "him",
    "his heirs",
    "the latter",
    "the executors of his will",
    "a Swiss dealer",
    "a descendant",
    "an unknown party",
    "the Bank of England",
    "order of the court",
    "private treaty",
    "auction",
  )

  expect dates_in("Roth, 1900; sold by {seller} in 1931 to Adler")[0]
    == "acquired in 1900, left in 1931"
}

test "a name that spells a cue is still a name" {
  expect owners_in("Till Roth, 1920, sold to Adler") == "Till Roth"
  expect dates_in("Roth, purchased from Clyfford Still, Baltimore, 1960")
    == ["acquired in 1960, left in 1960 or later"]
}

test "the to of early to mid isn't until" {
  expect classes_in("Roth, 1920; Adler, early to mid 1930s; Weiss, until 1960")
    == "1933–1945 uncertain"
}

test "a stretch within one date means what that date does" {
  (stretch, plain) = each(
    ("early to late 1930s", "1930s"),
    ("early to mid 1931", "1931"),
    ("mid to late 1931", "1931"),
    ("May to June 1931", "1931"),
    ("30 June to 2 July 1931", "1931"),
    ("12 to 14 May 1931", "1931"),
  )

  for frame in transfers + ["Roth, 1900; (sale, Drouot, #); Adler", "Roth, 1900; Adler, by #"] {
    expect dates_in(frame.replace("#", stretch)) == dates_in(frame.replace("#", plain))
  }
}

expect dates_in("Saidie May to 1950") == ["acquired in 1950 or earlier, left in 1950"]
expect dates_in("Roth, May 1931 to late 1950") == ["acquired in 1931, left in 1950"]
