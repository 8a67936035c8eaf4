// Whose a custody is, what its dates say, and what follows it.
import ../helpers { classes_in, concerns_in, custodies_of, dates_in, has_contradiction, owners_in }
import ../remark { Concern }

test "an ordinary loan or deposit makes no owner, and contradicts nothing" {
  (words, kind) = each(("on loan to", "loan"), ("deposited with", "deposit"))
  custody = "{each(";", ",")} {words} the Kunsthaus Zürich, 1935–1940"
  paragraph = "Hugo Roth, Berlin, 1925–1950{custody}; Max Adler, Basel, 1950."
  expect owners_in(paragraph) == "Hugo Roth > Max Adler" and concerns_in(paragraph).is_empty()
  expect dates_in(paragraph)[0] == "acquired in 1925, left in 1950"
  expect classes_in(paragraph) == "1933–1945 documented"
  expect custodies_of(paragraph) == ["{kind} the Kunsthaus Zürich 1935–1940", ""]
}

test "a holder's name documents no year" {
  (opening, owners, class) = each(
    ("Private collection, 1925; on loan to", "Private collection [unnamed]", "uncertain"),
    ("Hugo Roth, 1920. On deposit at", "Hugo Roth // someone [unnamed]", "uncertain"),
    ("Hugo Roth, 1920; On deposit at", "Hugo Roth", "documented"),
    ("On loan to", "someone [unnamed]", "uncertain"),
    ("(Sale, Graupe); on loan to", "Sale, Graupe [dealer] > someone [unnamed]", "uncertain"),
  )

  paragraph = "{opening} the Kunsthaus Zürich, 1930–1950; Aldgate Bank, 1950."
  expect owners_in(paragraph) == "{owners} > Aldgate Bank" and concerns_in(paragraph).is_empty()
  expect classes_in(paragraph) == "1933–1945 {class}"
}

test "the mark after the last custody joins its owner to the next" {
  (custody, classes) = each(
    ("on consignment with (Galerie Fischer, Lucerne), 1936–39", "1933–1939 documented, 1940–1945"),
    ("on consignment with (Galerie Fischer, Lucerne), by 1936", "1933–1936 documented, 1937–1945"),
    ("possibly on consignment with (Galerie Fischer, Lucerne), 1936–39", "1933–1945"),
    ("lent to Weiss, 1930; stored with Schenker, 1939", "1933–1939 documented, 1940–1945"),
  )

  paragraph = "Hugo Roth, 1925; {custody}. Max Adler, 1950."
  expect owners_in(paragraph) == "Hugo Roth // Max Adler"
  expect classes_in(paragraph) == "{classes} uncertain"
}

test "a custody's dates clash as any others do" {
  expect classes_in(
    "Hugo Roth, 1925–1938; lent to the Kunsthaus Zürich, 1933–1941; Max Adler, until 1960."
  ) == "1933–1937 documented, 1938–1941 contradictory, 1942–1945 documented"
}

test "a seizure in a custody's entry is the owner's" {
  paragraph = "Hugo Roth, 1925; stored with Schenker, Paris, 1939, looted 1941; Max Adler, 1950."
  expect owners_in(paragraph) == "Hugo Roth // Max Adler"
  expect dates_in(paragraph)[0] == "acquired in 1925, left in 1941"
  expect concerns_in(paragraph) == [:seizure, :went_elsewhere]
  expect classes_in(paragraph) == "1933–1941 documented, 1942–1945 uncertain"
}

test "a custody after a loss is an unnamed owner's" {
  (loss, note) = each(
    (", confiscated 1938;", Concern.went_elsewhere),
    (", confiscated 1938,", Concern.held_after_loss),
    ("; confiscated 1938 and", Concern.held_after_loss),
  )

  paragraph = "Hugo Roth, 1925{loss} stored with Schenker, 1944; Max Adler, 1950."
  expect owners_in(paragraph) == "Hugo Roth // someone [unnamed] > Max Adler"
  expect custodies_of(paragraph) == ["", "deposit Schenker 1944", ""]
  expect concerns_in(paragraph) == [:seizure, note] and not has_contradiction(paragraph)
  expect classes_in(paragraph) == "1933–1938 documented, 1939–1945 uncertain"
}

test "a custody that's said to have come after the loss is an unnamed owner's" {
  paragraph =
    "Roth, 1920{each(";", ",")} stored with Schenker, 1944, after its confiscation; Adler, 1950"
  expect custodies_of(paragraph) == ["", "deposit Schenker 1944", ""]
    and classes_in(paragraph) == "1933–1945 uncertain"
}

test "a custody's years don't run on through a loss" {
  loss = each("lost 1941", "[looted 1941]", "probably looted 1941", "purchased by Weiss, 1941")
  expect classes_in("Roth, 1925; stored with Schenker, 1939–45, {loss}; Adler, 1950.")
    == "1933–1939 documented, 1940–1945 uncertain"
  expect classes_in("Roth, 1925; stored with Schenker, 1939–45, looted 1941; Adler, 1950.")
    == "1933–1940 documented, 1941–1945 contradictory"
}

test "a tie passes over holders" {
  (first, class) = each(("Private collection", "uncertain"), ("Hugo Roth", "documented"))
  expect classes_in(
    "{first}, 1920; on loan to the Kunsthaus Zürich, 1925–30; his son, 1932; Aldgate Bank, 1950."
  ) == "1933–1945 {class}"
}

test "a buyer isn't taken for an owner who has no name" {
  expect owners_in("Roth; by descent, lent to Weiss, 1935–40, sold to Adler; Adler")
    .ends_with("[unnamed] > Adler")
}

test "a bar runs from the first stated year to the last" {
  (dating, bar) = each(
    ("", ""),
    (", by 1936", " 1936"),
    (" until 1940", " 1940"),
    (", 1935, 1938 and 1941", " 1935–1941"),
    (", c. 1935–c. 1940", " 1935–1940"),
    (", after 1934, until before 1941", " 1935–1940"),
    (", late 1930s", " 1936–1939"),
    (", 1935, returned 1940", " 1935–1940"),
    (" since 1935", " 1935–2027"),
    (", probably 1935–40", " 1935–1940?"),
    (" (?), 1935–40", " 1935–1940?"),
    (", 1935 until 2099", " 1935"),
  )

  expect custodies_of("Roth; lent to Weiss{dating}.") == ["loan Weiss{bar}"]
}

fn lent_by(lender: Str) -> Text {
  "Hugo Roth, 1920; on loan {lender} to the Kunsthaus, 1930–50; Adler, 1950."
}

test "a custody from the owner before is theirs" {
  lender = each(
    "Roth",
    "Dr. H. Roth",
    "Hugo Roth of Berlin",
    "the above",
    "him",
    "his collection",
    "the Roth collection",
    "Berlin",
  )
  paragraph = lent_by("from {lender}")
  expect owners_in(paragraph) == "Hugo Roth > Adler" and concerns_in(paragraph).is_empty()
  expect classes_in(paragraph) == "1933–1945 documented"
}

test "a custody from anyone but the owner before is an unnamed owner's, with a note" {
  lender = each(
    "Karl Weiss",
    "Karl Roth",
    "his widow",
    "the heirs of Roth",
    "a private collection",
    "an anonymous lender",
    "the present owner",
    "the Duke",
  )
  paragraph = lent_by("{each("from", "by")} {lender}")
  expect owners_in(paragraph) == "Hugo Roth > someone [unnamed] > Adler"
  expect concerns_in(paragraph) == [:other_lender]
    and classes_in(paragraph) == "1933–1945 uncertain"
}

test "two custodies from one lender are one owner's" {
  expect custodies_of(
    "Roth; lent to Six from Weiss, 1930; stored with Schenker by Weiss until 1939"
  ) == ["", "loan Six 1930, deposit Schenker 1939"]
}

test "the life of a holder or a lender dates no custody" {
  words = each(
    "deposited with Weiss (1870–1950), 1939",
    "deposited with Weiss, Jr. (b. 1870), 1939",
    "deposited with Weiss (Swiss, 1870–1950), 1939",
    "deposited with Weiss [1870–1950], 1939",
    "deposited by Roth (1870–1950) with Weiss, 1939",
    "deposited with Weiss, 1939, who was a dealer from 1900 until 1950",
  )

  expect custodies_of("Roth; {words}") == ["deposit Weiss 1939"]
  expect dates_in("Roth; {words}") == ["acquired in 1939 or earlier, left in 1939 or later"]
}

test "a range in parentheses is the custody's if it's short, and gets a note if it may have been" {
  expect custodies_of("Roth; lent to the Kunsthaus (1935–40)") == ["loan the Kunsthaus 1935–1940"]
  expect concerns_in("Roth; lent to the Kunsthaus (1930–70)") == [:short_life]
}

test "no way of hedging a custody casts doubt on its owner" {
  custody = each(
    "said to be on loan to Weiss",
    "possibly (Weiss, on consignment)",
    "possibly (sale, Graupe, unsold)",
    "possibly (lent to Weiss)",
  )
  expect owners_in("Roth, 1920{each(";", ",")} {custody}; Adler") == "Roth > Adler"
}

test "an auction keeps a custody that says nothing of its years" {
  custody = each("stored with Schenker", "possibly stored with Schenker, 1938")
  expect dates_in("(sale, Graupe, 1936); {custody}; Adler")[1].starts_with("acquired in 1936,")
}

test "a move to another town is no parting" {
  paragraph = "Roth; stored with the Museum for Modern Art, 1935, transferred to Basel, 1940"
  expect custodies_of(paragraph) == ["deposit the Museum for Modern Art 1935–1940"]
  expect dates_in(paragraph) == ["acquired in 1935 or earlier, left in 1940 or later"]
}

test "a custody's since reaches today only if it's unhedged and ends the paragraph" {
  (ending, classes) = each(
    (" since 1935.", "1933–1945 documented"),
    (" since 1935, sold.", "1933–1935 documented, 1936–1945 uncertain"),
    (" since 1935. Max Adler, 1950.", "1933–1935 documented, 1936–1945 uncertain"),
    (", probably since 1935.", "1933–1945 uncertain"),
  )

  expect classes_in("Hugo Roth, 1925; lent to Weiss{ending}") == classes
}
