import test_tabs { css, open_tab }

with test_tabs

test "the paragraph is colored as it's typed" {
  tab = open_tab("/")
  tab.type("Provenance", "Roth, by 1931; (Adler, Paris). Weiss, 1950.")
  expect tab.texts(css(".inked .ink-owner")) == ["Roth", "Weiss"]
  expect tab.texts(css(".inked .ink-dealer")) == ["Adler"]
  expect tab.texts(css(".inked .ink-date")) == ["by 1931", "1950"]
  expect tab.texts(css(".inked .ink-gap")) == ["."]
}
