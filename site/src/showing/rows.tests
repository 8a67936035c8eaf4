import ../reading/paragraph { read_paragraph }

fn rows(text: Str) -> List<OwnerRow> { owner_rows(read_paragraph(text, 2027), 2027) }

fn bars(text: Str) -> List<Text> {
  rows(text).map(row => row.bars.map(bar => "{bar.fill.name} {bar.years.label()}").join(", "))
}

test "a certain span lies inside a possible one" {
  expect bars("Roth, 1920; Adler, by 1931, until at least 1950. Weiss, 1960–70.") == [
    "possible 1920–1931, certain 1920",
    "possible 1920–1960, certain 1931–1950",
    "possible 1960–1970, certain 1960–1970",
  ]
}

test "only a named owner has a certain span" {
  expect bars("Private collection, 1920–30. Possibly Roth, 1935–40. Weiss, 1950–60.")[..2]
    == ["possible 1920–1930, unnamed 1920–1930", "possible 1930–1950"]
}

test "a dispute is drawn on both owners" {
  expect bars("Roth, 1920–44; Adler, 1942–50.") == [
    "possible 1920–1942, certain 1920–1944, disputed 1942–1944",
    "possible 1944–1950, certain 1942–1950, disputed 1942–1944",
  ]
}

test "a semicolon is drawn as a handover, and a period as a gap" {
  drawn = rows("Roth, 1920; Adler, by 1931. Weiss, 1960.")
  expect drawn.map(row => row.handover) == [none, Years(1920, 1931), none]
  expect drawn.map(row => row.gap_after) == [none, Gap { years: Years(1931, 1960) }, none]
}

test "each owner's dates are given in words, and by 1931 isn't a purchase in 1931" {
  expect rows("Roth, by 1931. Adler, 1960 to the present.").map(row => row.dates)
    == ["acquired in 1931 or earlier, left between 1931 and 1960", "acquired in 1960, still held"]
  expect rows("Roth")[0].dates == "acquired at an unknown date, left at an unknown date"
  expect rows("Roth, 1950–1940")[0].dates == "acquired at a disputed date, left at a disputed date"
}
