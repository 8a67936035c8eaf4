import ../helpers { classes_in, standings_in }

fn with_heirs(first: Str, heir: Str) -> Text {
  "{first}, Zurich, 1920; {heir}, 1932; his widow, 1940; Aldgate Bank, 1990."
}

test "the heirs of nobody document no year" {
  heir = each(
    "by descent to his son",
    "by descent in the family",
    "their heirs",
    "his estate",
    "heirs of the above",
  )

  paragraph = with_heirs("Private collection", heir)
  expect standings_in(paragraph) == [:unnamed, :unnamed, :unnamed, :named]
  expect classes_in(paragraph) == "1933–1945 uncertain"
}

test "the heirs of somebody document their years" {
  (first, heir) = each(
    ("Hugo Roth", "by descent to his son"),
    ("Possibly Hugo Roth", "by descent to his son"),
    ("Private collection", "by descent to his son, Karl Weiss"),
  )

  expect classes_in(with_heirs(first, heir)) == "1933–1945 documented"
}

test "a tie reaches back past a dealer" {
  rest = "Zurich, 1920; (Galerie Fischer, Lucerne), 1934; his widow, 1936; Aldgate Bank, 1990."
  expect standings_in("Private collection, {rest}")[2] == :unnamed
  expect classes_in("Private collection, {rest}")
    == "1933 uncertain, 1934–1936 documented, 1937–1945 uncertain"
  expect classes_in("Hugo Roth, {rest}") == "1933–1945 documented"
}

type Part = named | unnamed | heir | dealer

// The ways of writing each, one to a line.
table wordings(part: Part) -> Str {
  :named   => """
    Hugo Roth
    Hugo Roth, Basel (sale, Drouot, lot 4)
    heirs of Hugo Roth
    the Roth family
    his son, Karl Weiss
    his son Karl
    his son (Karl Weiss)
    his son (b. 1900), Karl Weiss
    his son-in-law, Dr. Weiss
    her great-niece, A. Weiss
    by descent to the son, Karl Weiss
    the heirs, Karl and Anna Weiss
    his son, the painter Karl Weiss
    his son, the father of the present owner
    the artist's widow
    estate of the artist
    the sitter's family
    the present owner's father
    the trustees of the British Museum
    """
  :unnamed => """
    Private collection, Zurich
    a Swiss collector
    whereabouts unknown
    by descent
    Private collection (Christie's, lot 4)
    """
  :heir    => """
    his son
    His Eldest Son
    widow
    the widow, Basel
    his widow, Winterthur
    his widow, New York City
    his widow, Frankfurt am Main
    his widow, who married Karl Weiss
    his widow, through Galerie Fischer
    her husband, the painter
    her son-in-law
    Their Grandchildren
    whose heirs
    the heirs
    his estate
    the latter's executors
    thence by descent in the family
    the same collection
    Great-grandson of the above
    Stepdaughter of the same
    purchased from Knoedler by his nephew
    """
  :dealer  => """
    (Galerie Fischer, Lucerne)
    (art dealer, Paris)
    (Knoedler)
    Swiss dealer
    Galerie Fischer, Lucerne
    sale, Christie's, London
    Anonymous sale
    Christie's, London, lot 4
    """
}

data Step { part: Part, choice: u8, is_doubtful: Bool, follows_gap: Bool }

fn Step.written(self) -> Text {
  choices = wordings(@part).lines()
  mark = if @follows_gap { ". " } else { "; " }
  "{mark}{if @is_doubtful { "possibly " } else { "" }}{choices[Int(@choice) % choices.size]}"
}

test "each wording of an heir is as named as the owner before" {
  for heir in wordings(:heir).lines() {
    expect standings_in(heir) == [:unnamed]
    for owner in wordings(:named).lines() {
      expect standings_in("Private collection; {owner}; {heir}") == [:unnamed, :named, :named]
    }

    for owner in wordings(:unnamed).lines() {
      expect standings_in("Hugo Roth; {owner}; {heir}") == [:named, :unnamed, :unnamed]
    }
  }
}

test "in any line of owners, an heir documents years only if the line goes back to a name" (
  steps: List<Step>,
  choice: u8,
) {
  heir = Step { part: :heir, choice, is_doubtful: false, follows_gap: false }
  paragraph = steps.map(step => step.written()).join("") + "{heir.written()}, 1930–50"
  founder = steps.last_where(step => step.part is :named | :unnamed)
  expect standings_in(paragraph).size == steps.size + 1
  expect classes_in(paragraph)
    == if founder?.part == :named { "1933–1945 documented" } else { "1933–1945 uncertain" }
}

test "an unnamed owner's sale counts only in a year of its own" {
  expect standings_in("Private collection; his sale") == [:unnamed, :unnamed]
  expect standings_in("Private collection; his sale, Drouot") == [:unnamed, :named]
  expect classes_in("Private collection; (his sale, Paris, 1938)")
    == "1933–1937 uncertain, 1938 documented, 1939–1945 uncertain"
}
