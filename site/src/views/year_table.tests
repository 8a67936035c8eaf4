import test_tabs { css, open_tab }

with test_tabs

test "every year of the period has its class and its words" {
  tab = open_tab("/")
  tab.type(
    "Provenance",
    "Roth, Paris, by 1931, until 1934. Adler, by 1936, until 1938; Weiss, 1937.",
  )
  tab.type("End of the period", "1939")
  expect tab.texts(css("td .year")) == ["1933", "1934", "1935", "1936", "1937", "1938", "1939"]
  expect tab.texts(css("td .class")).map(label => Text(label.first_bytes(1))).join("") == "DDUDCCU"
  expect tab.texts(css("td .summary"))[..4] == [
    "With Roth",
    "With Roth, though a possible gap touches this year",
    "Possible gap between Roth and Adler",
    "With Adler, though one of the dates is disputed",
  ]
  expect tab.texts(css("td .words"))[2..5] == [
    "Roth … until 1934. Adler, by 1936",
    "Adler, by 1936, until 1938",
    "Adler … until 1938; Weiss, 1937",
  ]
}

test "a long period is in pages, and a short one afterward starts at its first year" {
  tab = open_tab("/")
  tab.click("All dates")
  tab.click("Next page")
  expect tab.texts(css("td .year"))[0] == "1933"
  tab.click("Next page")
  expect tab.texts(css("td .year")).last() == "1974"
  tab.click("Nazi era")
  expect tab.count(css("td .year")) == 13
}
