import test_tabs { css, open_tab }

with test_tabs

test "the years that need documents are listed, with a reason and the words for each run" {
  tab = open_tab("/")
  tab.type(
    "Provenance",
    "Roth, by 1931, until at least 1934. Adler, by 1938, until 1943; Weiss, 1942.",
  )
  expect tab.texts(css("#findings-title")) == ["7 of 13 years still need documents"]
  expect tab.texts(css(".open-years")) == ["1935–1937, 1942–1945"]
  expect tab.texts(css(".tally li")) == ["6 documented", "5 uncertain", "2 contradictory"]
  expect tab.texts(css(".tile.documented")) == ["1933", "1934", "1938", "1939", "1940", "1941"]
  expect tab.texts(css(".tile.contradictory")) == ["1942", "1943"]
  expect tab.texts(css(".leads strong")) == ["1935–1937", "1942–1943", "1944–1945"]
  expect tab.texts(css(".leads h3")) == [
    "Possible gap between Roth and Adler",
    "“until 1943” and “1942” can’t both be true",
    "Nothing places the work with anyone this late",
  ]
  expect tab.texts(css(".leads .task"))[0]
    == "Find who had it after Roth, and how Adler came by it."
  expect tab.texts(css(".leads blockquote"))[0] == "Roth … until at least 1934. Adler, by 1938"
}

test "a period with nothing open says so" {
  tab = open_tab("/")
  expect tab.count(css(".leads li")) == 2
  tab.type("Provenance", "Roth, by 1931, until at least 1950.")
  expect tab.texts(css("#findings-title")) == ["All 13 years are documented"]
  expect tab.count(css(".leads li")) == 0
}

test "life dates, a nameless heir and the present owner's father give no all-clear" {
  (paragraph, lead) = each(
    (
      "Max Adler, Jr. (1902–1980), New York, by 1950; Aldgate Bank, 1980.",
      "Nothing places the work with anyone this early",
    ),
    (
      "Private collection, Zurich, 1920; by descent to his son, 1932; Aldgate Bank, 1990.",
      "“His son” names no owner",
    ),
    (
      "Acquired by the father of the present owner, 1925.",
      "Nothing places the work with anyone this late",
    ),
  )

  tab = open_tab("/")
  tab.type("Provenance", paragraph)
  expect tab.texts(css("#findings-title")) == ["13 of 13 years still need documents"]
  expect tab.texts(css(".leads h3")) == [lead]
}

test "a loss that's hidden, or a purchase that's another's, gives no all-clear" {
  (paragraph, note) = each(
    ("Hugo Roth, 1920; restituted to the heirs of Hugo Roth, 1950.", "“restituted”"),
    ("Hugo Roth, 1920 – whereabouts unknown; Aldgate Bank, 1950.", "“whereabouts unknown”"),
    ("Hugo Roth, 1920; Max Adler, from whom it was purchased in 1946; Aldgate Bank.", ""),
    ("Hugo Roth, 1920; Max Adler, London (Christie's, 1946, lot 4); Aldgate Bank, 1946.", ""),
  )

  tab = open_tab("/")
  tab.type("Provenance", paragraph)
  expect tab.texts(css("#findings-title")) == ["13 of 13 years still need documents"]
  expect tab.texts(css(".remarks strong")).join("") == note
}

test "text from a PDF stays as it was pasted, and is colored and quoted as if typed" {
  paragraph = "Hugo Grif\u{fb01}n, 1920, con\u{ad}\u{fb01}scated 1938; Ald-\ngate Bank, 1950."
  tab = open_tab("/")
  tab.type("Provenance", paragraph)
  expect tab.value("Provenance") == paragraph
  expect tab.texts(css(".open-years")) == ["1939–1945"]
  expect tab.texts(css(".leads h3")) == ["Possible gap between Hugo Griffin and Aldgate Bank"]
  expect tab.texts(css(".inked .ink-date")) == ["1920", "con\u{ad}\u{fb01}scated 1938", "1950"]
}

test "the example in README.md has one gap, before its dealer" {
  tab = open_tab("/")
  tab.click("New work")
  tab.type(
    "Provenance",
    "Hugo Roth, Berlin, by 1931, until at least 1935. (Galerie Fischer, Lucerne, by 1940); Max Adler, Basel, 1942, until 1950.",
  )
  expect tab.texts(css("#findings-title")) == ["4 of 13 years still need documents"]
  expect tab.texts(css(".open-years")) == ["1936–1939"]
  expect tab.texts(css(".leads h3")) == ["Possible gap between Hugo Roth and Galerie Fischer"]
  expect tab.texts(css(".leads .task"))
    == ["Find who had it after Hugo Roth, and how Galerie Fischer came by it."]
  expect tab.texts(css(".inked .ink-dealer")) == ["Galerie Fischer"]
  expect tab.is_visible("acquired between 1935 and 1940, left in 1942")
  expect tab.count(css(".remarks")) == 0
}
