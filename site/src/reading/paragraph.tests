import ../rules/review { passages, review, years_needing_documents }
import ../rules/years { Years }
import ./helpers { classes_over, expect_laid_out, jumble, jumble_of, standings_in }
import ./remark { Concern }

fn read(text: Str) -> Reading { read_paragraph(text, 2027) }

fn open_years(text: Str) -> Text {
  years_needing_documents(read(text).timeline, Years(1933, 1945)).map(run => run.label()).join(", ")
}

fn remarks(text: Str) -> List<(Concern, Text)> {
  reading = read(text)
  reading.remarks.map(remark => (remark.concern, Text(reading.words(remark.words))))
}

test "a paragraph is read into owners, with its dealers marked" {
  reading = read(
    "Provenance: Roth, 1920; (Adler & Co., Paris); sold 1938 to (Weiss, Basel). Stein (d. 1960)."
  )
  expect reading.timeline.entries.map(entry => (Text(reading.words(entry.name)), entry.is_dealer))
    == [("Roth", false), ("Adler & Co.", true), ("Weiss", true), ("Stein", false)]
}

test "the punctuation and the dates decide which years need documents" {
  (text, expected) = each(
    ("Roth, by 1931, until at least 1950.", ""),
    ("Roth, 1920; Adler, 1940, until 1960.", ""),
    ("Roth, 1920. Adler, 1940, until 1960.", "1933–1939"),
    ("Roth, 1920; Adler, by 1940, until 1960.", "1933–1939"),
    ("Roth, 1920; Adler, c. 1940, until 1960.", "1936–1944"),
    ("Roth, 1920–38. Adler, 1938–60.", "1938"),
    ("Roth, 1920; (sale, Paris, 3 May 1937, lot 4); Adler, until 1960.", ""),
    ("Roth, 1920; (Drouot, Paris, 3 May 1937, lot 4). Adler, by 1944.", "1938–1943, 1945"),
    ("Roth, 1920; whereabouts unknown, 1939–44; Adler, until 1960.", "1940–1943"),
    ("Roth, 1920; possibly Weiss, 1930–50; Adler, 1950.", "1933–1945"),
    ("Roth, since 1930.", ""),
    ("Roth, since 1930. Adler.", "1933–1945"),
    ("Acquired 1930 by the present owner.", ""),
    ("Roth [1870–1950], Paris.", "1933–1945"),
  )

  expect open_years(text) == expected
}

test "a contradiction leaves the other years as their own words have them" {
  years = Years(1924, 1961)
  expect classes_over(
    "Hugo Roth, 1925–1960; private collection, 1950–1955; Aldgate Bank, 1960.",
    years,
  ) == "1924 uncertain, 1925–1949 documented, 1950–1960 contradictory, 1961 uncertain"
  expect classes_over("Hugo Roth, 1925–1932. Max Adler, 1946–1960; Aldgate Bank, 1955.", years)
    == "1924 uncertain, 1925–1932 documented, 1933–1945 uncertain, 1946–1954 documented, "
      + "1955–1960 contradictory, 1961 uncertain"
}

test "a hedge is about the owner unless it belongs to a date" {
  doubtful = each(
    "Probably Roth, 1931",
    "Roth (?), 1931",
    "? Roth",
    "Roth, possibly, 1931",
    "Roth, 1931, perhaps",
  )
  expect standings_in(doubtful) == [:doubtful]
  named = each("Roth, probably 1931", "Roth, 1931 (?)", "Roth, ?–1950", "Roth, 1931–?")
  expect standings_in(named) == [:named]
}

test "footnotes below the paragraph aren't owners" {
  reading = read("Roth, 1920;[1]\n\nAdler, 1930.\n\n[1] Letter of 1961. See file.")
  expect reading.timeline.entries.size == 2
  expect reading.asides.map(span => Text(reading.words(span))) == ["[1] Letter of 1961. See file."]
}

test "what can't be read is pointed out" {
  expect remarks("Roth, 1920; by descent") == [(:no_name, "by descent")]
  expect remarks("Roth; [Adler, 1931]; Weiss") == [(:no_name, "[Adler, 1931]")]
  expect remarks("Roth, until 1950.1 Adler") == [(:unread_year, "1950.1")]
  expect remarks("Roth, until 2050") == [(:future_year, "until 2050")]
  expect remarks("Roth, by 1920, Adler, by 1935") == [(:two_owners, "by 1935")]
  expect remarks("Roth, after 1920 and before 1925").is_empty()
  expect remarks("Sale, 1968, where acquired by Roth") == [(:another_owner, "acquired by Roth")]
  expect remarks("Roth; seized 1938 by the Gestapo") == [(:seizure, "seized")]
}

test "life dates raise a doubt only when they don't fit" {
  expect remarks("Roth [1870–1942], 1920; Adler, 1950") == [(:held_after_death, "[1870–1942]")]
  expect remarks("Roth (d. 1942), until 1950") == [(:held_after_death, "d. 1942")]
  expect remarks("Roth (1931–1950)") == [(:short_life, "1931–1950")]
  expect remarks("Roth [1870–1942], 1920–42. Adler (b. 1900), 1950").is_empty()
}

test "any jumble of a provenance's words can be read and reviewed" (choices: List<u8>) {
  reading = read(jumble(choices))
  expect_laid_out(reading.timeline)
  for entry in reading.timeline.entries {
    expect entry.words.covers(entry.name) and not reading.words(entry.name).is_empty()
  }

  for passage in passages(review(reading.timeline, Years(1925, 1955))) {
    expect passage.finding.words.is_empty() == reading.timeline.entries.is_empty()
  }
}

const passing_pieces: List<Text> = [
  "Roth", "the Gestapo", "Jr.", "(", ")", "[", "]", ",", ";", ".", "by", "to", "from", "in", "or",
  "and", "1936", "1902–1980", "1902–", "looted", "taken", "lost", "thence", "descent", "purchased",
  "his", "gift", "agent", "will", "private treaty", "of", "the above",
]

test "any jumble of losses, heirs, agents and ranges can be read" (choices: List<u8>) {
  text = jumble_of(passing_pieces, choices)
  for paragraph in [text, "Weiss, 1920; Roth {text}; Adler", "Roth, purchased {text}, 1936"] {
    timeline = read(paragraph).timeline
    expect_laid_out(timeline)
    expect timeline.entries.all(entry => entry.words.covers(entry.name))
  }
}

const looking_pieces: List<Text> = [
  "Roth", "Adler", "the heirs", "(", ")", "[", "]", ",", ";", "–", ":", "by", "to", "from", "whom",
  "his estate", "where", "and", "of", "1936", "1938–39", "[1935]", "unknown", "after", "its",
  "confiscation", "having been", "lost", "never", "recovered", "restituted", "restitution",
  "purchased", "bequest", "Christie's", "lot", "lent to Weiss", "on loan", "the painting",
]

test "any jumble of restitutions, buyers and open ranges can be read" (choices: List<u8>) {
  text = jumble_of(looking_pieces, choices)
  for paragraph in [text, "Weiss, 1920; Roth {text}; Adler", "Roth; lent to Six; {text}"] {
    timeline = read(paragraph).timeline
    expect_laid_out(timeline)
    expect timeline.entries.all(entry => entry.words.covers(entry.name))
  }
}

test "thousands of restitutions, buyers and open ranges don't hang the page" {
  (piece, count) = each(
    ("restituted to Roth; ", 3001),
    ("restituted ", 1),
    ("after its seizure, ", 1),
    ("[previously lost] ", 1),
    ("from whom it was purchased by Adler in 1946, ", 1),
    ("purchased from his estate in 1946, ", 1),
    ("purchased in 1946 by Adler; Adler, ", 3001),
    ("(Christie's, 1946, lot 4) ", 1),
    ("– believed ", 1),
    ("con-\n", 1),
  )

  expect read("Roth, {piece.repeat(3000)} Weiss").timeline.entries.size == count
}

test "a very long entry doesn't hang the page" {
  (piece, statement_count) = each(
    ("by ", 0),
    ("by 1930s ", 3000),
    ("Roth, by 1931; ", 3000),
    ("Roth, by 1931, N.M. ", 3000),
    ("from A.G. Roth, ", 0),
    ("A.G. ", 0),
    ("Roth, Jr. (1870–1942) and ", 0),
    ("his son, D.C. (by 1931) ", 3000),
  )
  expect read(piece.repeat(3000)).timeline.entries.sum(it => it.statements.size) == statement_count
}

test "a very long parenthesis doesn't hang the page" {
  piece = each("Roth; ", "Roth, N.M. ", "from A.G. Roth, ", "sold by. ")
  expect read("({piece.repeat(3000)})").timeline.entries.size == 1
}

test "any text at all can be read" (text: Text) { expect read(text).text == text }
