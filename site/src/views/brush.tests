import test_tabs { BrowserTab, css, open_blank_tab, open_tab }

with test_tabs

// The axis then runs from 1915 to 1965.
fn open_chart() -> BrowserTab {
  tab = open_tab("/")
  tab.type("Provenance", "Roth, 1920–36. Adler, 1950–60.")
  tab
}

fn x_of(tab: BrowserTab, year: Int) -> F64 {
  tab.bounding_box(css(".brush")).width * (F64(year - 1915) + 0.5) / 51.0
}

fn point_at_year(tab: BrowserTab, year: Int) { tab.point_at(css(".brush"), x_of(tab, year), 60.0) }

fn period_shown(tab: BrowserTab) -> Text { "{tab.value("First year")}–{tab.value("Last year")}" }

test "dragging across a period lists its years, in either direction and past the edge" {
  set_time_limit(120s)
  tab = open_chart()
  point_at_year(tab, 1930)
  tab.pointer_down()
  point_at_year(tab, 1939)
  expect tab.texts(css(".open-years")) == ["1937–1939"] and tab.value("End of the period") == "1939"
  point_at_year(tab, 1952)
  tab.pointer_up()
  point_at_year(tab, 1960)
  expect period_shown(tab) == "1930–1952"
  expect tab.texts(css("#findings-title")) == ["13 of 23 years still need documents"]
  (band, chart) = (tab.bounding_box(css(".band")), tab.bounding_box(css(".brush")))
  expect (band.x - chart.x - chart.width * 15.0 / 51.0).abs() < 1.0
  expect (band.width - chart.width * 23.0 / 51.0).abs() < 1.0

  point_at_year(tab, 1925)
  tab.pointer_down()
  point_at_year(tab, 1910)
  tab.pointer_up()
  expect period_shown(tab) == "1915–1925" and tab.texts(css(".open-years")) == ["1915–1919"]
  expect tab.texts(css(".ticks span"))[0] == "1915"

  // The slider has to follow a year that's outside the limits that it had.
  tab.type("First year", "1850")
  tab.press("enter")
  expect tab.value("Start of the period") == "1850"
}

test "a click, or a drag that's canceled, leaves the period as it was" {
  set_time_limit(120s)
  tab = open_chart()
  point_at_year(tab, 1950)
  tab.pointer_down()
  tab.pointer_up()
  expect period_shown(tab) == "1933–1945"

  tab.pointer_down()
  point_at_year(tab, 1960)
  expect period_shown(tab) == "1950–1960"
  tab.press("escape")
  point_at_year(tab, 1965)
  tab.pointer_up()
  expect period_shown(tab) == "1933–1945"
}

test "a finger can drag a period" {
  set_time_limit(120s)
  tab = open_blank_tab()
  tab.add_touch_screen()
  tab.visit("/")
  tab.type("Provenance", "Roth, 1920–36. Adler, 1950–60.")
  tab.finger_down(css(".brush"), x_of(tab, 1930), 60.0)
  tab.finger_move(css(".brush"), x_of(tab, 1940), 60.0)
  tab.finger_up()
  expect period_shown(tab) == "1930–1940" and tab.has_text(css(".readout"), "1940 is uncertain")
}

test "the slider moves either end" {
  tab = open_chart()
  tab.type("Start of the period", "1935")
  tab.type("End of the period", "1938")
  expect period_shown(tab) == "1935–1938" and tab.texts(css(".open-years")) == ["1937–1938"]
}

test "the period stays on the chart when the paragraph's dates move away from it" {
  tab = open_chart()
  tab.type("End of the period", "1965")
  tab.type("Provenance", "Roth, 1920–36.")
  expect tab.texts(css(".ticks span")).last() == "1970" and period_shown(tab) == "1933–1965"
}
