import ../dates/dates { find_dates }
import ../tokens/tokens { span_of, tokenize }

// Each custody's kind, and its words as far as its holder, who is marked.
fn openings(clause: Str) -> Text {
  tokens = tokenize(clause)
  find_openings(tokens, find_dates(tokens, 2027))
    .map(opening => {
      words = span_of(tokens[opening.from..opening.to()])
      holder = span_of(tokens[opening.holder.from..opening.holder.to])
      before = clause[words.from..holder.from]
      "{opening.kind.name}: {before}«{clause[holder.from..holder.to]}»{clause[holder.to..words.to]}"
    })
    .join(" | ")
}

test "each wording of a custody gives its kind, in an entry of its own or in the owner's" {
  (words, kind) = each(
    ("lent to", "loan"),
    ("On loan to", "loan"),
    ("deposited at", "deposit"),
    ("deposited with", "deposit"),
    ("on deposit at", "deposit"),
    ("on deposit with", "deposit"),
    ("Stored at", "deposit"),
    ("stored with", "deposit"),
    ("consigned to", "consignment"),
    ("on consignment with", "consignment"),
  )

  for owner in ["", "Roth, ", "Roth, Berlin, 1920, ", "Roth "] {
    expect openings("{owner}{words} Karl Weiss, Basel, 1935") == "{kind}: {words} «Karl Weiss»"
  }
}

test "a custody takes in the words that lead up to it, and its holder leaves out the details" {
  (clause, found) = each(
    ("Roth, 1920 and possibly lent to Weiss", "loan: and possibly lent to «Weiss»"),
    ("Roth, 1920, from 1935 on loan to Weiss", "loan: from 1935 on loan to «Weiss»"),
    ("Roth 1920 lent to Weiss", "loan: lent to «Weiss»"),
    ("1935, then placed on loan to Weiss", "loan: 1935, then placed on loan to «Weiss»"),
    ("the family, on loan to Weiss", "loan: on loan to «Weiss»"),
    ("?, on loan to Weiss", "loan: on loan to «Weiss»"),
    ("lent in 1935 by Roth to Weiss", "loan: lent in 1935 by Roth to «Weiss»"),
    ("lent, 1935–40, to Weiss", "loan: lent, 1935–40, to «Weiss»"),
    ("lent to the 1939 World's Fair", "loan: lent to «the 1939 World's Fair»"),
    ("consigned to (Galerie Fischer)", "consignment: consigned to («Galerie Fischer»"),
    ("stored with Schenker & Co. for safety", "deposit: stored with «Schenker & Co.»"),
    (
      "lent to Weiss and stored with Schenker",
      "loan: lent to «Weiss» | deposit: and stored with «Schenker»",
    ),
  )

  expect openings(clause) == found
}

test "words that are only like a custody's, or are about another party, are no custody" {
  clause = each(
    "Roth, who lent it until 1940",
    "Roth, on loan at the Kunsthaus",
    "Roth, never lent to the Kunsthaus",
    "Roth, stored at least until 1940",
    "Adler, purchased from Weiss, who had it on loan to the Kunsthaus, 1925",
  )

  expect openings(clause) == ""
}

test "a consignment to an auction that went through is no custody" {
  sale =
    each("Christie's, 1936", "(sale, Graupe, 1936)", "Graupe, 1936, lot 4", "Graupe (sale, 1936)")
  expect openings("{each("", "Roth, ")}consigned to {sale}") == ""
}

test "a consignment that only comes before an auction is a custody" {
  clause = each(
    "consigned to Weiss for sale, 1936",
    "consigned to Weiss, 1933–35 (sale, Graupe, 1936, lot 4)",
    "consigned to Weiss, sold at Christie's, 1936, lot 4",
  )

  expect openings(clause) == "consignment: consigned to «Weiss»"
  expect openings("on consignment with Sotheby's, 1936–39").ends_with("«Sotheby's»")
}
