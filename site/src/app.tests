import test_tabs { css, open_tab }

with test_tabs

test "the paragraph is colored as it's typed" {
  tab = open_tab("/")
  tab.type("Provenance", "Roth, by 1931; (Adler, Paris). Weiss, 1950.")
  expect tab.texts(css(".inked .ink-owner")) == ["Roth", "Weiss"]
  expect tab.texts(css(".inked .ink-dealer")) == ["Adler"]
  expect tab.texts(css(".inked .ink-date")) == ["by 1931", "1950"]
  expect tab.texts(css(".inked .ink-gap")) == ["."]
}

test "life dates are set aside, and an owner's own parenthesis is colored as a date" {
  tab = open_tab("/")
  tab.type("Provenance", "Roth, M.D. (1872–1952), 1925; Adler, Washington, D.C. (1938–1960).")
  expect tab.texts(css(".inked .ink-owner")) == ["Roth", "Adler"]
  expect tab.texts(css(".inked .ink-aside")) == ["1872–1952"]
  expect tab.texts(css(".inked .ink-date")) == ["1925", "1938–1960"]
  expect tab.count(css(".inked .ink-gap")) == 0 and tab.count(css(".remarks")) == 0
}

test "the page fits a phone, and its colored text lines up with the field" {
  set_time_limit(120s)
  tab = open_tab("/")
  tab.resize(360, 740)
  tab.type("Provenance", "Roth, by 1931;\n{"Adler".repeat(30)}, 1940.\n")
  expect not tab.overflows_horizontally(css("html"))
  expect tab.bounding_box("Provenance") == tab.bounding_box(css(".inked"))
}

test "clicking and typing at random never breaks the page" {
  set_time_limit(120s)
  open_tab("/").run_random_steps(80)
}
