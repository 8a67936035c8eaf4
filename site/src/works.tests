import test_tabs { BrowserTab, css, open_tab }

with test_tabs

const harbor = "Harbor at Dusk (example)"
const quinces = "Still Life with Quinces (example)"
const cellist = "Portrait of a Cellist (example)"

fn names(tab: BrowserTab) -> List<Text> { tab.texts(css(".works .name")) }

test "each example is listed with its open years, and opens" {
  tab = open_tab("/")
  expect names(tab) == [harbor, quinces, cellist]
  expect tab.texts(css(".works .count")) == ["7 years open", "6 years open", "documented"]
  tab.click("Open {quinces}")
  expect tab.value("Title") == quinces and tab.texts(css(".open-years")) == ["1939–1944"]
}

test "a work's strip gives each run of years its share" {
  set_time_limit(120s)
  tab = open_tab("/")
  strip = tab.bounding_box(css("[aria-current=true] .strip"))
  clash = tab.bounding_box(css("[aria-current=true] .contradictory"))

  // 1942–1944 are the tenth to the twelfth of the thirteen years.
  expect (clash.x - strip.x - strip.width * 9.0 / 13.0).abs() < 1.0
  expect (clash.width - strip.width * 3.0 / 13.0).abs() < 1.0
}

test "a new work is saved once it has something in it, and is open after a reload" {
  tab = open_tab("/")
  tab.click("New work")
  tab.click("New work")
  expect tab.is_focused("Provenance") and tab.value("Provenance") == "" and names(tab).size == 3
  expect tab.count(css(".chart")) == 0 and tab.is_visible("Paste a provenance to begin")
  tab.type("Provenance", "Roth, 1920–40.")
  expect names(tab) == ["Untitled work", harbor, quinces, cellist]
  tab.type("Title", "Pears")
  tab.type("End of the period", "1942")
  tab.reload()
  expect tab.value("Title") == "Pears" and tab.texts(css(".open-years")) == ["1941–1942"]
}

test "a deleted work comes back to its place with Undo" {
  tab = open_tab("/")
  tab.click("Open {quinces}")
  tab.click("Delete {quinces}")
  expect names(tab) == [harbor, cellist] and tab.value("Title") == cellist
  tab.click("Undo")
  expect names(tab) == [harbor, quinces, cellist] and tab.value("Title") == quinces
}

test "deleting every work leaves a blank one, and the examples stay deleted" {
  tab = open_tab("/")
  for name in [harbor, quinces, cellist] { tab.click("Delete {name}") }
  tab.reload()
  expect names(tab).is_empty() and tab.value("Provenance") == ""
  tab.type("Provenance", "Roth, 1920–40.")
  expect names(tab) == ["Untitled work"]
}

test "two tabs can work on different paintings without losing either's changes" {
  (one, other) = (open_tab("/"), open_tab("/"))
  other.click("Open {cellist}")
  one.type("Provenance", "Roth, 1920–40.")
  other.type("Provenance", "Adler, 1920–44.")
  one.type("Title", "Pears")
  expect one.value("Provenance") == "Roth, 1920–40." and other.value("Title") == cellist
  other.reload()
  expect other.texts(css(".works .count")) == ["5 years open", "6 years open", "1 year open"]
}

test "the page still reads a paragraph when the browser can't save it" {
  tab = open_tab("/")
  tab.set_storage_full(true)
  tab.click("New work")
  tab.type("Provenance", "Roth, 1920–40.")
  expect tab.texts(css(".open-years")) == ["1941–1945"]
}
