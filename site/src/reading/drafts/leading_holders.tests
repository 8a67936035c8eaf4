import ../helpers { classes_in, concerns_in, custodies_of, owners_in }

test "a name that's followed by on loan is the holder" {
  paragraph = "Hugo Roth, Berlin, 1925–1950; Kunsthaus Zürich (on loan from the above), 1935–40; Max Adler, Basel, 1950."
  expect owners_in(paragraph) == "Hugo Roth > Max Adler" and concerns_in(paragraph).is_empty()
  expect custodies_of(paragraph) == ["loan Kunsthaus Zürich 1935–1940", ""]
  expect classes_in(paragraph) == "1933–1945 documented"
}

test "a name that's followed by on loan is never the owner, though the lender has no entry" {
  paragraph =
    "Hugo Roth, 1920; Kunsthaus Zürich, on loan from Karl Weiss, 1930–1950; Aldgate Bank, 1950."
  expect classes_in(paragraph) == "1933–1945 uncertain"
    and concerns_in(paragraph) == [:other_lender]
}

test "a dealer who has the work on consignment is a holder" {
  paragraph =
    "Hugo Roth, 1925; (Galerie Fischer, Lucerne, on consignment, 1936–39). Max Adler, 1950."
  expect owners_in(paragraph) == "Hugo Roth // Max Adler"
  expect classes_in(paragraph) == "1933–1939 documented, 1940–1945 uncertain"
}

test "a holder's name may stand before the custody's words in any of several ways" {
  (words, kind) =
    each(("on loan", "loan"), ("on deposit", "deposit"), ("on consignment", "consignment"))
  for entry in [
    "; Weiss @ 1935–40",
    "; Weiss, Winterthur, 1935–40 (@)",
    "; Weiss (1935–40), @",
    "; Weiss [@], 1935–40",
    "; Weiss, 1935–40, @ in Basel for safety",
    "; with Weiss, 1935, @ until 1940",
    "; Weiss, @ in Basel, 1935–40",
    "; Weiss, Washington, D.C. (@), 1935–40",
    "; transferred to Weiss @, 1935–40",
    "; Weiss, @ from 1935 to 1940",
    " (Weiss, Basel, @, 1935–40)",
    ", Weiss, Winterthur, @, 1935–40",
    ", (Weiss), @, 1935–40",
    ", Berlin, sent to Weiss @, 1935–40",
  ] {
    paragraph = "Roth, 1920{entry.replace("@", words)}; Adler, by 1950"
    expect custodies_of(paragraph) == ["{kind} Weiss 1935–1940", ""]
    expect owners_in(paragraph) == "Roth > Adler" and concerns_in(paragraph).is_empty()
    expect classes_in(paragraph) == "1933–1940 documented, 1941–1945 uncertain"
  }
}

test "a hedge on the name or on the loan is the custody's" {
  entry = each("possibly Weiss, on loan", "Weiss (?), on loan", "Weiss, probably on loan")
  paragraph = "Roth, 1920; {entry}, 1935–40; Adler, by 1950"
  expect owners_in(paragraph) == "Roth > Adler" and classes_in(paragraph) == "1933–1945 uncertain"
  expect custodies_of(paragraph)[0] == "loan Weiss 1935–1940?"
}

test "a holder who reads like an owner gets a note" {
  entry = each("Weiss, 1930, on loan 1935–40", "his son, on loan", "private collection, on deposit")
  expect concerns_in("Roth, 1920; {entry}") == [:holder_or_owner]
}

test "whoever bought or lost the work is no holder, and nor is an auction that went through" {
  entry = each(
    "Weiss, purchased 1930, on loan 1935",
    "Weiss, looted 1938, on deposit 1944",
    "whereabouts unknown, on loan",
    "Weiss, on loan at the Kunsthaus",
    "(sale, Graupe, on consignment, 1936)",
    "placed on loan, 1935",
  )

  expect custodies_of("Roth, 1920; {entry}") == ["", ""]
}

test "a custody in parentheses stays in the entry after an abbreviation" {
  paragraph = "Roth, 1920, Washington, D.C. (stored with Schenker, 1939); Adler"
  expect owners_in(paragraph) == "Roth > Adler" and concerns_in(paragraph).is_empty()
}
