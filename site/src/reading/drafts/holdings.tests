import ../tokens/tokens { tokenize }

// The words that are left for Hugo Roth after the clause's one custody.
fn rest_of(clause: Str) -> Text {
  whole = Clause { tokens: tokenize(clause), link: :last }
  [stretch] = stretches_in(whole, 2027) else panic("there should be one")
  host: Host = if stretch.joint is none { :custody } else { :owner }
  rest = cut_holding(stretch, tokenize("Hugo Roth"), host, 2027).1
  clause[rest.first()?.span.from else clause.size..]
}

test "a loss, a seizure or a sale after a custody is left for the owner" {
  sequel = each(
    ", looted 1941",
    ", where it was probably confiscated by the Gestapo",
    ", whereabouts unknown",
    " and lost",
    " [looted 1941]",
    ", then in a private collection",
    ", by whom sold to Adler, 1941",
    " (sale, Drouot, 1950)",
    ", returned to Karl Roth, 1946",
  )

  for custody in ["stored with Schenker, Paris, 1939", "Roth, stored with Schenker"] {
    expect rest_of(custody + sequel) == sequel.trim()
  }
}

test "a return to the owner, and whatever is only to come, are part of the custody" {
  details = each(
    "received 1935",
    "returned 1940",
    "returned unsold to the owner, 1940",
    "returned in 1940 to Dr. H. Roth",
    "with an option to purchase, 1935",
    "as a promised gift",
    "for sale, 1935",
    "by 1935, until at least 1940",
  )

  expect rest_of("{each("", "Roth, ")}lent to Weiss, {details}") == ""
}

test "within the owner's entry, a custody ends with its parenthesis or its last year" {
  expect rest_of("Roth (lent to Weiss, 1935), 1920–50") == "), 1920–50"
  expect rest_of("Roth, lent to Weiss, 1935–40, until 1950") == "until 1950"
  expect rest_of("Roth, lent to Weiss, 1935, exhibited 1950") == ", exhibited 1950"
  expect rest_of("lent to (Weiss), 1935, exhibited 1938, until 1950") == ""
}
