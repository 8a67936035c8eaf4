import ../../rules/years { Years }
import ../helpers { classes_in, classes_over, dates_in, owners_in }

test "the father of the present owner doesn't still have the work" {
  expect classes_in("Acquired by the father of the present owner, 1925.") == "1933–1945 uncertain"
  paragraph =
    "Acquired by the father of the present owner, 1925; by descent to the present owner, 1970."
  expect dates_in(paragraph) == ["acquired in 1925, left in 1970", "acquired in 1970, still held"]
  expect classes_over(paragraph, Years(1925, 2027)) == "1925–2027 documented"
}

test "any relative of the present owner reads the same either way round, and no longer has the work" {
  relative = each(
    "mother",
    "uncle",
    "late husband",
    "parents",
    "great-grandfather",
    "great-great-aunt",
    "father-in-law",
    "stepmother",
    "ancestor",
    "relative",
    "family",
  )

  for owner in ["present owner", "current owner", "Present Owner"] {
    for words in [
      "the {owner}'s {relative}",
      "the {relative} of the {owner}",
      "a {relative} of the {owner}",
      "{relative} of {owner}",
      "the {relative} of the late {owner}",
      "the collection of the {relative} of the {owner}",
    ] {
      alone = "Acquired by {words}, 1925"
      expect classes_over(alone, Years(1925, 2027)) == "1925 documented, 1926–2027 uncertain"
      expect classes_over("{alone}; by descent to the {owner}, 1970.", Years(1925, 2027))
        == "1925–2027 documented"
    }
  }
}

test "an owner whose words only mention the present owner doesn't still have the work" {
  words = each("a friend of", "the predecessor of", "by descent through the family of", "sale of")
  expect not dates_in("1925, {words} the present owner")[0].contains("still held")
}

test "the present owner has it this year" {
  owner = each(
    "the present owner",
    "current owner",
    "Collection of the present owner",
    "the private collection of the present owner",
    "in the possession of the present owner",
    "Max Adler and the present owner",
    "purchased from the father of Roth by the present owner",
  )

  expect dates_in("{owner}, 1970") == ["acquired in 1970, still held"]
}

test "an unconfirmed owner documents no year" {
  expect classes_in("Roth, 1920; Adler (unconfirmed), 1930; Weiss, 1960.") == "1933–1945 uncertain"
}

test "any word of doubt leaves an owner's years uncertain, wherever it stands in the entry" {
  word =
    each("unconfirmed", "unverified", "unproven", "unsubstantiated", "uncertain", "undocumented")
  for entry in [
    "Adler (#), 1930",
    "Adler, 1930 (#)",
    "Adler, Basel, 1930–60, #",
    "(Adler, 1930, #)",
  ] {
    expect classes_in("Roth, 1920; {entry.replace("#", word)}; Weiss, 1960.")
      == "1933–1945 uncertain"
  }
}

expect classes_in("Adler, 1930, from an undocumented source; Weiss, 1960.")
  == "1933–1945 documented"

fn between_dated_owners(owner: Str) -> Text {
  "Hugo Roth, 1925–1936; {owner}, 1936; Aldgate Bank, 1940–1960."
}

test "an owner who may be either of two is doubtful" {
  owner = each("Max Adler or Karl Weiss", "Max or Karl Adler")
  expect owners_in(between_dated_owners(owner)) == "Hugo Roth > {owner} [doubtful] > Aldgate Bank"
  expect classes_in(between_dated_owners(owner))
    == "1933–1936 documented, 1937–1939 uncertain, 1940–1945 documented"
}

test "an owner who has either of two towns isn't doubtful, and nor is a couple" {
  owner = each("Max Adler, Basel or Zurich", "Max Adler and Anna Adler")
  expect classes_in(between_dated_owners(owner)) == "1933–1945 documented"
}

test "any choice of owners reads as possibly does" {
  first = each("Max Adler", "Max Adler (1870–1950)", "the Galerie Adler", "his son, Max Adler")
  for joiner in [" or #", " and/or #", ", or #", " (or #)", " or possibly #"] {
    for second in ["Karl Weiss", "K. Weiss", "the Weiss family", "his heirs"] {
      for entry in ["@", "(@, Paris)", "purchased by @"] {
        either = between_dated_owners(entry.replace("@", first + joiner.replace("#", second)))
        possibly = between_dated_owners("possibly {entry.replace("@", first)}")
        expect (either, dates_in(either)) == (either, dates_in(possibly))
        expect owners_in(either).contains("[doubtful]")
      }
    }
  }
}

test "an or that's about a place, a date or a way of getting the work doubts no owner" {
  entry = each(
    "his son, Basel or Winterthur",
    "Private collection, Winterthur or Aarau",
    "Max Adler, Portland, OR",
    "Max Adler, banker or merchant",
    "Max Adler, 1935 or",
    "Max Adler on or about 1936",
    "Max Adler, by gift or purchase",
    "purchased or inherited by Max Adler",
    "Max Adler, from Roth or Weiss",
  )

  expect not owners_in(between_dated_owners(entry)).contains("[doubtful]")
}

expect owners_in("Max Adler, Jr., or Karl Weiss") == "Max Adler [doubtful]"
