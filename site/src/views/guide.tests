import test_tabs { css, open_tab }

test "the guide shows how each sample is read, and closes" with test_tabs {
  tab = open_tab("/")
  tab.click("How it reads")
  expect tab.texts(css(".samples small")) == [
    "acquired in 1931, left in 1950",
    "acquired in 1931 or earlier, left in 1931 or later",
    "acquired in 1931 or earlier, left in 1950 or later",
    "acquired between 1926 and 1936, left between 1926 and 1950",
    "acquired in 1930 or earlier, left between 1946 and 1949",
    "acquired between 1932 and 1950, left in 1950",
    "acquired in 1938 or earlier, left in 1938 or later",
    "acquired in 1931 or earlier, left in 1931 or later",
    "acquired in 1935 or earlier, left in 1940 or later",
    "acquired in 1939 or earlier, left in 1939 or later",
    "acquired at an unknown date, left at an unknown date",
    "acquired in 1936 or earlier, left in 1936 or later",
    "acquired in 1925, left in 1940 or later",
  ]
  expect tab.count(css(".samples .held")) == 4 and tab.count(css(".samples .maybe-held")) == 1
  tab.click("Close")
  expect tab.count(css(".samples")) == 0
}
