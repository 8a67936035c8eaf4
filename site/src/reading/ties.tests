import ../rules/entry { Standing }
import ./helpers { classes_in }
import ./paragraph { read_paragraph }

fn standings(paragraph: Str) -> List<Standing> {
  read_paragraph(paragraph, 2027).timeline.entries.map(entry => entry.standing)
}

fn with_heirs(first: Str, heir: Str) -> Text {
  "{first}, Zurich, 1920; {heir}, 1932; his widow, 1940; Aldgate Bank, 1990."
}

test "the heirs of nobody document no year" {
  heir = each(
    "by descent to his son",
    "by descent in the family",
    "their heirs",
    "his estate",
    "heirs of the above",
  )

  paragraph = with_heirs("Private collection", heir)
  expect standings(paragraph) == [:unnamed, :unnamed, :unnamed, :named]
  expect classes_in(paragraph) == "1933–1945 uncertain"
}

test "the heirs of somebody do" {
  (first, heir) = each(
    ("Hugo Roth", "by descent to his son"),
    ("Possibly Hugo Roth", "by descent to his son"),
    ("Private collection", "by descent to his son, Karl Weiss"),
  )

  expect classes_in(with_heirs(first, heir)) == "1933–1945 documented"
}

test "a tie reaches back past a dealer" {
  rest = "Zurich, 1920; (Galerie Fischer, Lucerne), 1934; his widow, 1936; Aldgate Bank, 1990."
  expect standings("Private collection, {rest}")[2] == :unnamed
  expect classes_in("Private collection, {rest}")
    == "1933 uncertain, 1934–1936 documented, 1937–1945 uncertain"
  expect classes_in("Hugo Roth, {rest}") == "1933–1945 documented"
}
