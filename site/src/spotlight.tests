import test_tabs { css, open_tab }

with test_tabs

test "pointing at a year's tile lights up its words, and leaving puts them out" {
  tab = open_tab("/")
  tab.type("Provenance", "Roth, Paris, by 1931, until at least 1934. Adler, by 1938, until 1943.")
  tab.hover("1933, documented")
  expect tab.texts(css(".lit")) == ["Roth", "by 1931", "until at least 1934"]
  tab.hover("1936, uncertain")
  expect tab.texts(css(".lit")) == ["Roth", "until at least 1934", ".", "Adler", "by 1938"]
  expect tab.texts(css(".readout")) == ["1936 is uncertain. Possible gap between Roth and Adler."]
  tab.hover(css("h1"))
  expect tab.count(css(".lit")) == 0 and tab.has_text(css(".readout"), "Drag across")
}

test "the keyboard lights up a year's words, and the light follows an edit" {
  tab = open_tab("/")
  tab.focus("1943, contradictory")
  expect tab.texts(css(".lit.ink-date")) == ["until 1944", "purchased 1942"]
  tab.hover("1933, documented")
  tab.type("Provenance", "Roth, 1933.")
  expect tab.texts(css(".lit")).all(words => words is "Roth" | "1933")
}

test "pointing at the chart reads out the year under the pointer" {
  set_time_limit(120s)
  tab = open_tab("/")
  tab.type("Provenance", "Roth, 1920–36. Adler, 1950–60.")
  width = tab.bounding_box(css(".brush")).width

  // The axis runs from 1915 to 1965.
  tab.point_at(css(".brush"), width * 40.5 / 51.0, 60.0)
  expect tab.texts(css(".readout")) == ["1955 is documented. With Adler."]
  expect tab.texts(css(".lit")) == ["Adler", "1950–60"]
}
