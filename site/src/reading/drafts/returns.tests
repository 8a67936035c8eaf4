// Which entries are returns, and what they say.
import ../helpers { classes_in, concerns_in, custodies_of, dates_in, owners_in }

const lent = "Hugo Roth, 1925; lent to the Kunsthaus Zürich, 1930–35"

test "an owner who's named again after a failed sale has one row" {
  name = each("Hugo Roth", "Roth", "H. Roth")
  paragraph = "Hugo Roth, 1925; (sale, Graupe, Berlin, 1936, bought in); {name}, London, until 1950; Aldgate Bank, 1950."
  expect owners_in(paragraph) == "Hugo Roth > Aldgate Bank" and concerns_in(paragraph).is_empty()
  expect dates_in(paragraph)[0] == "acquired in 1925, left in 1950"
  expect classes_in(paragraph) == "1933–1945 documented"
  expect custodies_of(paragraph) == ["unsold Graupe 1936", ""]
}

test "the date of a return says only that the owner had the work then" {
  (date, parting, classes) = each(
    ("1938", "between 1938 and 1950", "1933–1938 documented, 1939–1945 uncertain"),
    ("by 1938", "between 1938 and 1950", "1933–1938 documented, 1939–1945 uncertain"),
    ("after 1937", "between 1938 and 1950", "1933–1938 documented, 1939–1945 uncertain"),
    ("probably 1938", "between 1935 and 1950", "1933–1935 documented, 1936–1945 uncertain"),
    ("1938–42", "in 1942", "1933–1945 documented"),
  )

  paragraph = "{lent}; Hugo Roth, London, {date}; Max Adler, by 1950."
  expect owners_in(paragraph) == "Hugo Roth > Max Adler" and concerns_in(paragraph).is_empty()
  expect dates_in(paragraph)[0] == "acquired in 1925, left {parting}"
  expect classes_in(paragraph) == classes
  expect custodies_of(paragraph) == ["loan the Kunsthaus Zürich 1930–1935", ""]
}

test "after a custody, anyone but its owner is another owner, and so is one who's hedged" {
  (name, shown) = each(
    ("Karl Roth", "Karl Roth"),
    ("Mrs. Hugo Roth", "Mrs. Hugo Roth"),
    ("Hugo Roth, Jr.", "Hugo Roth"),
    ("possibly Hugo Roth", "Hugo Roth [doubtful]"),
    ("Hugo Roth (?)", "Hugo Roth [doubtful]"),
  )

  paragraph = "{lent}; {name}, by 1946; Aldgate Bank, 1950."
  expect owners_in(paragraph) == "Hugo Roth > {shown} > Aldgate Bank"
  expect classes_in(paragraph) == "1933–1935 documented, 1936–1945 uncertain"
}

test "the owner may be named again in several ways, wherever the custody stands" {
  name =
    each("Hugo Roth", "with Roth", "back with Roth", "Hugo Roth again", "Hugo Roth (1870–1960)")
  custody = "{each(";", ",")} {each("", "possibly ")}lent to the Kunsthaus Zürich, 1930–35"
  paragraph = "Hugo Roth, 1925{custody}; {name}, by 1946; Aldgate Bank, 1950."
  expect owners_in(paragraph) == "Hugo Roth > Aldgate Bank" and concerns_in(paragraph).is_empty()
  expect classes_in(paragraph) == "1933–1945 documented"
}

test "an owner who gets the work by another verb begins a second ownership" {
  entry = each(
    "bought back by Hugo Roth, 1938",
    "Hugo Roth, bought back 1938",
    "Hugo Roth, London, 1938 (by exchange)",
    "Hugo Roth, 1938, repurchased",
    "reacquired by Hugo Roth, 1938",
    "sold to Hugo Roth, 1938",
  )

  expect owners_in("{lent}; {entry}") == "Hugo Roth > Hugo Roth"
}

test "an owner who gets the work back by recovery or restitution does so after a gap" {
  entry = each(
    "recovered by Hugo Roth, 1938",
    "restituted to Hugo Roth, 1938",
    "Roth, by 1938, by restitution",
  )

  expect owners_in("{lent}; {entry}").replace("Hugo ", "") == "Roth // Roth"
}

test "a return takes a custody of that owner, just before" {
  (paragraph, owners) = each(
    ("Roth; Roth", "Roth > Roth"),
    ("Roth; lent to Weiss; Adler; Roth", "Roth > Adler > Roth"),
    ("Roth; lent to Weiss; Roth; Roth", "Roth > Roth"),
    ("Roth; lent to Weiss; Weiss", "Roth > Weiss"),
    ("Roth; Weiss, on loan, purchased 1940; Roth", "Roth > Weiss > Roth"),
    ("Roth. Lent to Weiss; Roth", "Roth // someone [unnamed] > Roth"),
    ("Roth; lent by Six to Weiss; Six", "Roth > someone [unnamed] > Six"),
    ("Roth; his son; lent to Weiss; his son", "Roth > his son > his son"),
    ("Roth; lent to Weiss; Hugo Roth; lent to Six; Karl Roth", "Roth > Karl Roth"),
    ("Roth; lent to Weiss; (Roth sale, 1950)", "Roth > Roth sale [dealer]"),
  )

  expect owners_in(paragraph) == owners
}

test "there's no return across a possible gap or a loss" {
  between = each(
    ".",
    "; ...;",
    ", lost;",
    ", looted 1935;",
    " [stolen];",
    "; [looted]",
    ", sold to Weiss;",
    ", thence by descent in the family.",
  )

  paragraph = "{lent}{between} {each("", "returned to ")}Hugo Roth, 1946; Aldgate Bank, 1950."
  expect owners_in(paragraph) == "Hugo Roth // Hugo Roth > Aldgate Bank"
  expect classes_in(paragraph) == "1933–1935 documented, 1936–1945 uncertain"
}

test "there's no return when the entry itself looks back on a loss" {
  loss = each(", after its confiscation", ", having been lost", " [previously stolen]")
  expect classes_in("{lent}; Hugo Roth, by 1946{loss}")
    == "1933–1935 documented, 1936–1945 uncertain"
}

test "there's no return after a sale or a gift in the custody's entry" {
  sale = each(", sold", " (sale, Drouot)", ", sold to Karl Roth", ", his gift to his son")
  paragraph = "{lent}{sale}; Hugo Roth, by 1946"
  expect owners_in(paragraph) == "Hugo Roth > Hugo Roth"
  expect classes_in(paragraph) == "1933–1935 documented, 1936–1945 uncertain"
  expect owners_in("Roth (lent to Weiss), bought at auction, 1925; Roth") == "Roth"
}

test "a return settles no doubt about the owner" {
  expect owners_in("Possibly Roth; lent to Weiss; Roth; Adler") == "Roth [doubtful] > Adler"
  expect owners_in("Roth; lent to Weiss; Roth, lent to Six, 1935, probably sold; Adler")
    == "Roth [doubtful] > Adler"
}

test "the year of a returned is one of the custody's dates" {
  words = each(
    "returned to Roth, 1935",
    "returned to the owner, 1935",
    "returned, 1935",
    "returned 1935",
    "returned in 1935 to H. Roth, London",
    "returned by the Kunsthaus to its owner, 1935",
    "returned from loan, 1935",
    "finally returned unsold, London, 1935",
    "returned to the owner, Hugo Roth, by 1935",
    "(returned 1935)",
    "Hugo Roth, to whom returned 1935",
    "Hugo Roth (returned 1935)",
  )

  paragraph =
    "Hugo Roth, 1925–1950; lent to the Kunsthaus Zürich, 1930; {words}; Aldgate Bank, 1950."
  expect owners_in(paragraph) == "Hugo Roth > Aldgate Bank" and concerns_in(paragraph).is_empty()
  expect dates_in(paragraph)[0] == "acquired in 1925, left in 1950"
  expect classes_in(paragraph) == "1933–1945 documented"
  expect custodies_of(paragraph) == ["loan the Kunsthaus Zürich 1930–1935", ""]
}

test "a returned dates its custody alike after a semicolon and after a comma" {
  date = each(
    "",
    " 1940",
    " in May 1940",
    " by 1940",
    " c. 1940",
    " before 1940",
    " after 1940",
    " 1940–41",
    " probably 1940",
    " 2099",
  )
  custody = "Roth, 1925; lent to Weiss{each("", ", 1935", " until 1938")}"
  (entry, phrase) = ("{custody}; returned{date}; Adler", "{custody}, returned{date}; Adler")
  expect custodies_of(entry) == custodies_of(phrase) and concerns_in(entry) == concerns_in(phrase)
  expect owners_in(entry) == "Roth > Adler"
}

test "no date of a return but that of its returned is the custody's" {
  (words, bar) = each(
    ("1938–50", "1930–1938"),
    ("1938, until 1950", "1930–1938"),
    ("until 1950", "1930–1935"),
    ("until at least 1950", "1930–1935"),
    ("exhibited by 1938", "1930–1935"),
    ("sold 1950", "1930–1935"),
  )

  expect custodies_of("{lent}; {each("returned", "returned to Roth")}, {words}")
    == ["loan the Kunsthaus Zürich {bar}"]
}

test "a return ends the last custody, and is no less sure for a hedge on that" {
  paragraph = "Roth; stored with Schenker, 1930; possibly lent to Weiss, 1932; returned 1940"
  expect custodies_of(paragraph) == ["deposit Schenker 1930, loan Weiss 1932–1940?"]
  expect dates_in(paragraph) == ["acquired in 1930 or earlier, left in 1940 or later"]
}

test "later custodies go under the same row" {
  paragraph = "Hugo Roth, 1920; lent to the Kunsthaus Zürich, 1930–34; returned to Hugo Roth{each(";", ",", " and")} "
    + "deposited with Schenker, 1938–46; returned to Roth, 1946; Aldgate Bank, 1950."
  expect owners_in(paragraph) == "Hugo Roth > Aldgate Bank" and concerns_in(paragraph).is_empty()
  expect custodies_of(paragraph)
    == ["loan the Kunsthaus Zürich 1930–1934, deposit Schenker 1938–1946", ""]
  expect classes_in(paragraph) == "1933–1945 documented"
}

test "a return names no owner who was unnamed" {
  (words, owners) = each(
    ("returned to the owner", ""),
    ("private collection", " > private collection [unnamed]"),
    ("returned to the private collection", " > the private collection [unnamed]"),
  )

  paragraph = "Private collection, 1925; lent to the Kunsthaus Zürich, 1930–35; {words}, 1935; Aldgate Bank, 1950."
  expect owners_in(paragraph) == "Private collection [unnamed]{owners} > Aldgate Bank"
  expect classes_in(paragraph) == "1933–1945 uncertain"
  expect owners_in("Lent to Weiss, 1930; returned, 1935") == "someone [unnamed]"
}

test "a return's date clashes as any other does" {
  paragraph = "Hugo Roth, 1925–1938; lent to the Kunsthaus Zürich, 1930–35; returned to Roth, 1941; Max Adler, until 1960."
  expect owners_in(paragraph) == "Hugo Roth > Max Adler"
  expect classes_in(paragraph)
    == "1933–1937 documented, 1938–1941 contradictory, 1942–1945 documented"
}

test "a work may be returned to an owner by a part of their name" {
  (owner, words) = each(
    ("Aldgate Bank", "the Bank"),
    ("Kunsthaus Zürich", "the Kunsthaus"),
    ("the heirs of Hugo Roth", "the heirs"),
    ("the artist", "the artist"),
  )

  expect owners_in("{owner}; lent to Weiss; returned to {words}") == owner
}

test "a work that's returned to anyone else, or may not have been returned, has another owner" {
  words = each(
    "returned to Karl Roth",
    "returned to his son",
    "returned to the owner's heirs",
    "returned to the owner, Karl Weiss",
    "returned to the artist",
    "returned to the present owner",
    "returned to E.R.R.",
    "returned to Germany",
    "returned, Karl Weiss",
    "possibly returned",
    "returned (?)",
    "probably returned to Roth",
    "never returned",
    "not returned to Roth",
    "returned to Roth, by exchange",
    "bought back and returned to Roth",
    "the owner",
  )

  expect dates_in("{lent}; {words}, 1938").size == 2
  expect custodies_of("{lent}; {words}, 1938")[0] == "loan the Kunsthaus Zürich 1930–1935"
}

test "the lender is the custody's owner only after returned to" {
  paragraph =
    "Hugo Roth, 1925; lent to Weiss, 1930; returned to the lender, 1938; Max Adler, by 1950."
  expect owners_in(paragraph) == "Hugo Roth > Max Adler"
  expect custodies_of(paragraph) == ["loan Weiss 1930–1938", ""]
  expect classes_in(paragraph) == "1933–1938 documented, 1939–1945 uncertain"
  expect owners_in(paragraph.replace("returned to ", ""))
    == "Hugo Roth > the lender [unnamed] > Max Adler"
}

test "reclaiming a work begins a second ownership, and repatriation does so after a gap" {
  (words, owners, note_count, classes) = each(
    (", reclaimed", "Hugo Roth > Hugo Roth", 0, "1933–1939 documented, 1940–1945 uncertain"),
    (", by repatriation", "Hugo Roth // Hugo Roth", 1, "1933–1939 documented, 1940–1945 uncertain"),
    ("", "Hugo Roth", 0, "1933–1945 documented"),
  )

  paragraph =
    "Hugo Roth, 1925; stored with Schenker, 1939; Hugo Roth, by 1946{words}; Aldgate Bank, 1950."
  expect owners_in(paragraph) == "{owners} > Aldgate Bank"
  expect concerns_in(paragraph).size == note_count and classes_in(paragraph) == classes
}
