import csv
import test_tabs { BrowserTab, css, open_tab }

with test_tabs

fn open_pears() -> BrowserTab {
  tab = open_tab("/")
  tab.type("Title", "Pears")
  tab.type("Provenance", "Röth, by 1931, until seized 1933. Adler, 1935–50.")
  tab.type("End of the period", "1935")
  tab
}

test "the copied report has every year of the period, and the remarks" {
  tab = open_pears()
  tab.click("Copy report")
  expect tab.is_visible("Copied the report.")
  expect tab.copied() == """
    Pears
    Röth, by 1931, until seized 1933. Adler, 1935–50.

    Period of concern: 1933–1935
    1 of 3 years still needs documents: 1934.

    1933, documented. With Röth, though a possible gap touches this year.
    Supporting words: “Röth, by 1931, until seized 1933”

    1934, uncertain. Possible gap between Röth and Adler.
    Supporting words: “Röth … until seized 1933. Adler, 1935–50”
    Find who had it after Röth, and how Adler came by it.

    1935, documented. With Adler, though a possible gap touches this year.
    Supporting words: “Adler, 1935–50”

    Note: “seized” suggests a forced loss. A documented year isn’t always a lawful one.

    """
}

test "the spreadsheet has a row for each year" {
  tab = open_pears()
  tab.click("CSV")
  [file] = tab.downloads() else panic("there should be one download")
  expect file.name == "Pears 1933–1935.csv"
  rows = csv.rows(file.text().trim_prefix("\u{feff}"), ',')
  expect rows.map(row => row[1..3].join(" "))
    == ["Year Class", "1933 Documented", "1934 Uncertain", "1935 Documented"]
  expect rows[2][3..] == [
    "Possible gap between Röth and Adler",
    "Röth … until seized 1933. Adler, 1935–50",
    "",
    "Note: “seized” suggests a forced loss. A documented year isn’t always a lawful one.",
  ]
}

fn copied_lines(tab: BrowserTab) -> List<Text> {
  tab.click("Copy report")
  report = tab.copied() else panic("the report should have been copied")
  report.lines().map(line => Text(line))
}

fn downloaded_rows(tab: BrowserTab) -> List<List<Text>> {
  tab.click("CSV")
  file = tab.downloads().last() else panic("there should be a download")
  csv.rows(file.text().trim_prefix("\u{feff}"), ',')
}

test "an all-clear takes its note wherever it goes" {
  note = "Note: “confiscated” suggests a forced loss. A documented year isn’t always a lawful one."
  (words, heading, listed, cell) = each(
    (
      "confiscated by the Gestapo",
      "All 13 years are documented, with 1 note to check",
      "documented, 1 note",
      note,
    ),
    ("sold to Karl Weiss", "All 13 years are documented", "documented", ""),
  )

  tab = open_tab("/")
  tab.type("Provenance", "Hugo Roth, 1920; {words}, 1938; Max Adler, 1950.")
  expect tab.texts(css("#findings-title")) == [heading]
  expect copied_lines(tab).has("{heading}.")
  rows = downloaded_rows(tab)
  expect rows[0] == ["Work", "Year", "Class", "Reading", "Supporting words", "Held by", "Notes"]
  expect rows[1..].map(row => row[6]) == List.filled(13, Text(cell))
  expect tab.texts(css(".works .count"))[0] == listed
  tab.click("Open Still Life with Quinces (example)")
  expect tab.texts(css(".works .count")) == [listed, "6 years open", "documented"]
}

// All but the first of these have one note or two.
const entries: List<Text> = [
  "Anna Roth",
  "seized by the Gestapo",
  "Weiss, per a 1961 letter",
  "Stein, until 2099",
  "Six, \"the elder\", Basel]",
  "Adler (1931–1950), forced to emigrate",
]

test "whatever its notes are, every all-clear counts them, and every row of the CSV has them all" {
  set_time_limit(120s)
  (entry_count, is_one_year) = (each(0..=entries.size), each(false, true))
  later = entries[..entry_count].map(entry => "; {entry}").join("")
  tab = open_tab("/")
  tab.type("Provenance", "Hugo Roth, 1920–50{later}.")
  if is_one_year { tab.type("End of the period", "1933") }

  // The notes below the paragraph are what everything else has to agree with.
  notes = tab.texts(css(".remarks li")).map(note => "Note: {note}")
  counted = if notes.size == 1 { "1 note" } else { "{notes.size} notes" }
  all_clear = if is_one_year { "1933 is documented" } else { "All 13 years are documented" }
  heading = if notes.is_empty() { all_clear } else { "{all_clear}, with {counted} to check" }
  listed = if notes.is_empty() { "documented" } else { "documented, {counted}" }
  expect tab.texts(css("#findings-title")) == [heading]
  expect tab.texts(css(".works .count"))[0] == listed

  report = copied_lines(tab)
  expect report.has("{heading}.") and report.filter(line => line.starts_with("Note:")) == notes
  expect downloaded_rows(tab)[1..].map(row => row[6])
    == List.filled(if is_one_year { 1 } else { 13 }, notes.join(" "))
}

// Each year that has something under "Held by".
fn held_by(tab: BrowserTab) -> List<Text> {
  downloaded_rows(tab)[1..].filter(row => not row[5].is_empty()).map(row => "{row[1]} {row[5]}")
}

test "just the years of a loan name its holder, in the table, under the pointer and in the exports" {
  tab = open_tab("/")
  tab.type(
    "Provenance",
    "Hugo Roth, Berlin, 1925–1950; on loan to the Kunsthaus Zürich, 1935–1940; Max Adler, Basel, 1950.",
  )
  (alone, lent) = (Text("With Hugo Roth"), Text("With Hugo Roth, on loan to the Kunsthaus Zürich"))
  readings = List.filled(2, alone) + List.filled(6, lent) + List.filled(5, alone)
  expect tab.texts(css("td .summary")) == readings
  expect downloaded_rows(tab)[1..].map(row => row[3]) == readings
  expect held_by(tab) == List.filled_by(6, at => "{1935 + at} the Kunsthaus Zürich")
  expect copied_lines(tab).filter(line => line.starts_with("19")) == [
    "1933–1934, documented. {alone}.",
    "1935–1940, documented. {lent}.",
    "1941–1945, documented. {alone}.",
  ]
  tab.hover("1940, documented")
  expect tab.texts(css(".readout")) == ["1940 is documented. {lent}."]
}

test "the advice for an uncertain year is to ask its holder" {
  opening = each("Private collection, 1925; on loan to", "Hugo Roth, 1920. On deposit at")
  tab = open_tab("/")
  tab.type("Provenance", "{opening} the Kunsthaus Zürich, 1930–1950; Aldgate Bank, 1950.")
  advice = "Ask the Kunsthaus Zürich whose the work was. Find the owner’s name."
  expect tab.texts(css(".leads .task")) == [advice] and copied_lines(tab).has(advice)
}

test "the spreadsheet has each year's holders in the paragraph's order, and no hedged one" {
  (custodies, expected) = each(
    ("(sale, Graupe, Berlin, 1936, lot 4, bought in)", "1936 Graupe"),
    ("possibly on consignment with (Galerie Fischer, Lucerne), 1936–39", ""),
    ("lent to Weiss; stored with Schenker, 1944, probably until 1945", "1944 Schenker"),
    (
      "consigned to (Galerie Fischer), 1934–35; Aldgate Bank, on loan 1935–36, purchased 1940",
      "1934 Galerie Fischer | 1935 Galerie Fischer; Aldgate Bank | 1936 Aldgate Bank",
    ),
  )

  tab = open_tab("/")
  tab.type("Provenance", "Hugo Roth, 1920; {custodies}.")
  expect held_by(tab).join(" | ") == expected
}

test "after a return, the years are the owner's alone again" {
  set_time_limit(120s)
  (paragraph, held) = each(
    (
      "Hugo Roth, 1925; (sale, Graupe, Berlin, 1936, bought in); Hugo Roth, London, until 1950; Aldgate Bank, 1950.",
      List.filled(1, Text("1936 Graupe")),
    ),
    (
      "Hugo Roth, 1920; lent to the Kunsthaus Zürich, 1930–34; returned to Hugo Roth; deposited with Schenker, 1938–46; returned to Roth, 1946; Aldgate Bank, 1950.",
      List.filled_by(2, at => "{1933 + at} the Kunsthaus Zürich")
        + List.filled_by(8, at => "{1938 + at} Schenker"),
    ),
  )

  tab = open_tab("/")
  tab.type("Provenance", paragraph)
  expect tab.texts(css("#findings-title")) == ["All 13 years are documented"]
  expect held_by(tab) == held
}

test "a return's date is among the supporting words" {
  date = each("1938", "by 1938")
  tab = open_tab("/")
  tab.type(
    "Provenance",
    "Hugo Roth, 1925; lent to the Kunsthaus Zürich, 1930–35; Hugo Roth, London, {date}; Max Adler, by 1950.",
  )
  rows = downloaded_rows(tab)
  expect rows[5][1..5] == ["1937", "Documented", "With Hugo Roth", "Hugo Roth, 1925 … {date}"]
  expect rows[7][3] == "Passed from Hugo Roth to Max Adler, but no year is given"
}

test "a loan since 1935 has a holder in every later year only if it ends the paragraph" {
  (ending, heading, held_count) = each(
    (" since 1935.", "All 13 years are documented", 11),
    (" since 1935, sold.", "10 of 13 years still need documents", 1),
    (" since 1935. Max Adler, 1950.", "10 of 13 years still need documents", 1),
    (", probably since 1935.", "13 of 13 years still need documents", 0),
  )

  tab = open_tab("/")
  tab.type("Provenance", "Hugo Roth, 1925; lent to Weiss{ending}")
  expect tab.texts(css("#findings-title")) == [heading]
  expect held_by(tab) == List.filled_by(held_count, at => "{1935 + at} Weiss")
}

test "a holder's name that's broken at a line's end is one word in the spreadsheet" {
  tab = open_tab("/")
  tab.type("Provenance", "Hugo Roth, 1925; stored with Schen-\nker, 1939–41; Aldgate Bank, 1950.")
  expect tab.texts(css("#findings-title")) == ["All 13 years are documented"]
  expect held_by(tab) == ["1939 Schenker", "1940 Schenker", "1941 Schenker"]
}
