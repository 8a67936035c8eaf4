import csv
import test_tabs { BrowserTab, open_tab }

with test_tabs

fn open_pears() -> BrowserTab {
  tab = open_tab("/")
  tab.type("Title", "Pears")
  tab.type("Provenance", "Röth, by 1931, until seized 1933. Adler, 1935–50.")
  tab.type("End of the period", "1935")
  tab
}

test "the copied report has every year of the period, and the remarks" {
  tab = open_pears()
  tab.click("Copy report")
  expect tab.is_visible("Copied the report.")
  expect tab.copied() == """
    Pears
    Röth, by 1931, until seized 1933. Adler, 1935–50.

    Period of concern: 1933–1935
    1 of 3 years still needs documents: 1934.

    1933, documented. With Röth, though a possible gap touches this year.
    Supporting words: “Röth, by 1931, until seized 1933”

    1934, uncertain. Possible gap between Röth and Adler.
    Supporting words: “Röth … until seized 1933. Adler, 1935–50”
    Find who had it after Röth, and how Adler came by it.

    1935, documented. With Adler, though a possible gap touches this year.
    Supporting words: “Adler, 1935–50”

    Note: “seized” suggests a forced loss. A documented year isn’t always a lawful one.

    """
}

test "the spreadsheet has a row for each year" {
  tab = open_pears()
  tab.click("CSV")
  [file] = tab.downloads() else panic("there should be one download")
  expect file.name == "Pears 1933–1935.csv"
  rows = csv.rows(file.text().trim_prefix("\u{feff}"), ',')
  expect rows.map(row => row[1..3].join(" "))
    == ["Year Class", "1933 Documented", "1934 Uncertain", "1935 Documented"]
  expect rows[2][3..]
    == ["Possible gap between Röth and Adler", "Röth … until seized 1933. Adler, 1935–50"]
}
