import test_tabs { BrowserTab, css, open_tab }

with test_tabs

fn enter(tab: BrowserTab, field: Str, text: Str) {
  tab.type(field, text)
  tab.press("enter")
}

test "a period can be typed, and one end takes the other along" {
  tab = open_tab("/")
  enter(tab, "First year", "1944")
  expect tab.texts(css(".tile")) == ["1944", "1945"]
  enter(tab, "First year", "1950")
  expect tab.texts(css(".tile")) == ["1950"]
  enter(tab, "Last year", "1850")
  expect tab.texts(css(".tile")) == ["1850"] and tab.texts(css(".ticks span"))[0] == "1840"
}

test "a year that makes no sense is turned down" {
  tab = open_tab("/")
  enter(tab, "Last year", each("", "45", "9999", "soon"))
  expect tab.value("Last year") == "1945" and tab.has_text(css(".toast"), "Enter a year from 1000")
}

test "the usual periods are a click away, and the chart can zoom to one" {
  tab = open_tab("/")
  tab.type("Provenance", "Roth, 1920–36. Adler, 1950–60.")
  tab.click("All dates")
  expect tab.texts(css("#findings-title")) == ["13 of 41 years still need documents"]
  tab.click("Nazi era")
  expect tab.texts(css("#findings-title")) == ["9 of 13 years still need documents"]
  tab.click("Zoom")
  expect tab.texts(css(".ticks span"))[..2] == ["1930", "1932"]
  tab.click("Zoom")
  expect tab.texts(css(".ticks span"))[..2] == ["1915", "1920"]
}
