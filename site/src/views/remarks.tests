import test_tabs { css, open_tab }

test "a year that wasn't used is pointed out until it's reworded" with test_tabs {
  tab = open_tab("/")
  tab.type("Provenance", "Roth, per a 1931 letter.")
  expect tab.texts(css(".remarks strong")) == ["“1931”"]
    and tab.has_text(css(".remarks"), "wasn’t used")
  expect tab.texts(css(".ink-unread")) == ["1931"]
  tab.type("Provenance", "Roth, by 1931.")
  expect tab.count(css(".remarks")) == 0
}
