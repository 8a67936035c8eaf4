import test_tabs { css, open_tab, role }

with test_tabs

test "each bar is drawn over its own years" {
  set_time_limit(120s)
  tab = open_tab("/")
  tab.type("Provenance", "Roth, by 1931, until at least 1936. (Adler, Paris, 1941–47).")
  expect tab.texts(css(".owner strong")) == ["Roth", "Adler"]
  expect tab.texts(css(".dealer strong")) == ["Adler"]

  // The axis runs from 1925 to 1950, which is 26 columns.
  expect tab.texts(css(".ticks span")) == ["1925", "1930", "1935", "1940", "1945", "1950"]
  chart = tab.bounding_box(css(".chart"))
  columns = [
    ("Certain 1931–1936", 6.0, 6.0),
    ("Possible 1925–1941", 0.0, 17.0),
    ("Possible gap 1936–1941", 11.0, 6.0),
    ("Certain 1941–1947", 16.0, 7.0),
    ("Uncertain 1937–1940", 12.0, 4.0),
  ]

  tick = tab.bounding_box(css(".ticks span", text: "1935"))
  expect (tick.x + tick.width / 2.0 - chart.x - chart.width * 10.5 / 26.0).abs() < 1.0
  for (label, first, count) in columns {
    bar = tab.bounding_box(role(:img, label))
    expect (bar.x - chart.x - chart.width * first / 26.0).abs() < 1.0
    expect (bar.width - chart.width * count / 26.0).abs() < 1.0
  }
}

test "each owner has their dates and tags, and a semicolon is drawn as a handover" {
  tab = open_tab("/")
  tab.type("Provenance", "Roth, 1920; (a dealer, by 1931). Possibly Weiss.")
  expect tab.texts(css(".owner small"))[1]
    == "acquired between 1920 and 1931, left in 1931 or later"
  expect tab.texts(css(".owner .tag")) == ["dealer", "unnamed", "doubtful"]
  expect tab.attribute(css(".owner .handover"), "aria-label") == "Direct transfer 1920–1931"
}

test "while zoomed, one line stands for the owners before the years in view" {
  tab = open_tab("/")
  tab.type(
    "Provenance",
    "Jan Six, 1632–1704. Duc de Choiseul, 1771–72. Hugo Roth, 1925; Max Adler, 1940, until 1960.",
  )
  tab.click("Zoom")
  expect tab.count(css(".owners li")) == 3 and tab.texts(css(".owners li"))[0] == "2 earlier owners"
  expect tab.texts(css(".owner strong")) == ["Hugo Roth", "Max Adler"]
  expect tab.is_visible("All 13 years are documented")

  tab.click("Zoom")
  expect tab.texts(css(".owner strong")) == ["Jan Six", "Duc de Choiseul", "Hugo Roth", "Max Adler"]
  expect tab.count(css(".gap-row")) == 2 and tab.count(css(".folded")) == 0
  expect tab.is_visible("All 13 years are documented")
}

test "while zoomed, one line stands for the later owners, and a gap that's in view keeps its row" {
  tab = open_tab("/")
  tab.type("Provenance", "Six, 1900–10. Roth, 1960–70.")
  tab.click("Zoom")
  expect tab.texts(css(".owners li")) == ["1 earlier owner", "Possible gap", "1 later owner"]
}

const custodies =
  "Hugo Roth, 1925; on loan to the Kunsthaus Zürich, 1935–1940; possibly stored with "
    + "Schenker, 1941–44; consigned to Fischer; Max Adler, 1950."

test "each custody is listed under its owner, with its holder and its kind" {
  tab = open_tab("/")
  tab.type("Provenance", custodies)
  expect tab.texts(css(".owners strong, .holder"))
    == ["Hugo Roth", "The Kunsthaus Zürich", "Schenker", "Fischer", "Max Adler"]
  expect tab.texts(css(".custody .tag")) == ["loan", "deposit", "consignment"]
  expect tab.texts(css(".custody small")) == ["1935–1940", "possibly 1941–1944", "undated"]
  expect tab.count(css(".custody [role=img]")) == 2
  expect tab.is_visible("Custody, not ownership")
}

test "a custody's bar is thin, and covers its stated years, when zoomed and on a phone too" {
  set_time_limit(120s)
  tab = open_tab("/")
  tab.type("Provenance", custodies)
  for (width, is_zoomed) in [(1280, false), (360, true)] {
    tab.resize(width, 800)
    if is_zoomed { tab.click("Zoom") }

    // The axis runs from 1920 to 1955, or from 1930 to 1948.
    (first, count) = if is_zoomed { (1930.0, 19.0) } else { (1920.0, 36.0) }
    (chart, owned) = (tab.bounding_box(css(".chart")), tab.bounding_box(css(".key .certain")))
    for (label, from, years) in [
      ("Custody 1935–1940", 1935.0, 6.0),
      ("Possible custody 1941–1944", 1941.0, 4.0),
    ] {
      bar = tab.bounding_box(role(:img, label))
      expect (bar.x - chart.x - chart.width * (from - first) / count).abs() < 1.0
      expect (bar.width - chart.width * years / count).abs() < 1.0
      expect 2.0 <= bar.height < owned.height / 2.0
    }

    expect not tab.overflows_horizontally(css("html"))
  }
}

test "a custody with no owner is listed under an unnamed one" {
  tab = open_tab("/")
  tab.type("Provenance", "On deposit at the Kunsthaus, 1930–50.")
  expect tab.texts(css(".owners strong, .holder")) == ["An unnamed owner", "The Kunsthaus"]
}

test "an owner who gets the work back has one row, with each custody under it" {
  tab = open_tab("/")
  tab.type(
    "Provenance",
    "Hugo Roth, 1920; lent to the Kunsthaus Zürich, 1930; returned to Roth, 1935; deposited with "
      + "Schenker, 1938–46; H. Roth, London, until 1950; Aldgate Bank, 1950.",
  )
  expect tab.texts(css(".owners strong, .holder"))
    == ["Hugo Roth", "The Kunsthaus Zürich", "Schenker", "Aldgate Bank"]
  expect tab.texts(css(".owner small"))[0] == "acquired in 1920, left in 1950"
  expect tab.count(role(:img, "Custody 1930–1935")) == 1
  expect tab.count(css(".owner .handover")) == 1 and tab.count(css(".gap-row")) == 0
}
