// Which entries are returns, and what they say.
import ./helpers { classes_in, concerns_in, custodies_of, dates_in, owners_in }

const lent = "Hugo Roth, 1925; lent to the Kunsthaus Zürich, 1930–35"

test "an owner who's named again after a failed sale has one row" {
  name = each("Hugo Roth", "Roth", "H. Roth")
  paragraph = "Hugo Roth, 1925; (sale, Graupe, Berlin, 1936, bought in); {name}, London, until 1950; Aldgate Bank, 1950."
  expect owners_in(paragraph) == "Hugo Roth > Aldgate Bank" and concerns_in(paragraph).is_empty()
  expect dates_in(paragraph)[0] == "acquired in 1925, left in 1950"
  expect classes_in(paragraph) == "1933–1945 documented"
  expect custodies_of(paragraph) == ["unsold Graupe 1936", ""]
}

test "the date of a return says only that the owner had the work then" {
  (date, parting, classes) = each(
    ("1938", "between 1938 and 1950", "1933–1938 documented, 1939–1945 uncertain"),
    ("by 1938", "between 1938 and 1950", "1933–1938 documented, 1939–1945 uncertain"),
    ("after 1937", "between 1938 and 1950", "1933–1938 documented, 1939–1945 uncertain"),
    ("probably 1938", "between 1935 and 1950", "1933–1935 documented, 1936–1945 uncertain"),
    ("1938–42", "in 1942", "1933–1945 documented"),
  )

  paragraph = "{lent}; Hugo Roth, London, {date}; Max Adler, by 1950."
  expect owners_in(paragraph) == "Hugo Roth > Max Adler" and concerns_in(paragraph).is_empty()
  expect dates_in(paragraph)[0] == "acquired in 1925, left {parting}"
  expect classes_in(paragraph) == classes
  expect custodies_of(paragraph) == ["loan the Kunsthaus Zürich 1930–1935", ""]
}

test "anyone else is another owner, and so is one who's hedged" {
  (name, shown) = each(
    ("Karl Roth", "Karl Roth"),
    ("Mrs. Hugo Roth", "Mrs. Hugo Roth"),
    ("Hugo Roth, Jr.", "Hugo Roth"),
    ("possibly Hugo Roth", "Hugo Roth [doubtful]"),
    ("Hugo Roth (?)", "Hugo Roth [doubtful]"),
  )

  paragraph = "{lent}; {name}, by 1946; Aldgate Bank, 1950."
  expect owners_in(paragraph) == "Hugo Roth > {shown} > Aldgate Bank"
  expect classes_in(paragraph) == "1933–1935 documented, 1936–1945 uncertain"
}

test "the owner may be named again in several ways, wherever the custody stands" {
  name =
    each("Hugo Roth", "with Roth", "back with Roth", "Hugo Roth again", "Hugo Roth (1870–1960)")
  custody = "{each(";", ",")} {each("", "possibly ")}lent to the Kunsthaus Zürich, 1930–35"
  paragraph = "Hugo Roth, 1925{custody}; {name}, by 1946; Aldgate Bank, 1950."
  expect owners_in(paragraph) == "Hugo Roth > Aldgate Bank" and concerns_in(paragraph).is_empty()
  expect classes_in(paragraph) == "1933–1945 documented"
}

test "an owner who gets the work by another verb begins a second ownership" {
  entry = each(
    "bought back by Hugo Roth, 1938",
    "Hugo Roth, bought back 1938",
    "Hugo Roth, London, 1938 (by exchange)",
    "Hugo Roth, 1938, repurchased",
    "reacquired by Hugo Roth, 1938",
    "recovered by Hugo Roth, 1938",
    "restituted to Hugo Roth, 1938",
    "sold to Hugo Roth, 1938",
  )

  expect owners_in("{lent}; {entry}") == "Hugo Roth > Hugo Roth"
}

test "it takes a custody of that owner, just before" {
  (paragraph, owners) = each(
    ("Roth; Roth", "Roth > Roth"),
    ("Roth; lent to Weiss; Adler; Roth", "Roth > Adler > Roth"),
    ("Roth; lent to Weiss; Roth; Roth", "Roth > Roth"),
    ("Roth; lent to Weiss; Weiss", "Roth > Weiss"),
    ("Roth; Weiss, on loan, purchased 1940; Roth", "Roth > Weiss > Roth"),
    ("Roth. Lent to Weiss; Roth", "Roth // someone [unnamed] > Roth"),
    ("Roth; lent by Six to Weiss; Six", "Roth > someone [unnamed] > Six"),
    ("Roth; his son; lent to Weiss; his son", "Roth > his son > his son"),
    ("Roth; lent to Weiss; Hugo Roth; lent to Six; Karl Roth", "Roth > Karl Roth"),
    ("Roth; lent to Weiss; (Roth sale, 1950)", "Roth > Roth sale [dealer]"),
  )

  expect owners_in(paragraph) == owners
}

test "there's no return across a possible gap or a loss" {
  between = each(
    ".",
    "; ...;",
    ", lost;",
    ", looted 1935;",
    " [stolen];",
    "; [looted]",
    ", sold to Weiss;",
    ", thence by descent in the family.",
  )

  paragraph = "{lent}{between} Hugo Roth, 1946; Aldgate Bank, 1950."
  expect owners_in(paragraph) == "Hugo Roth // Hugo Roth > Aldgate Bank"
  expect classes_in(paragraph) == "1933–1935 documented, 1936–1945 uncertain"
}

test "nor when the entry itself looks back on a loss" {
  loss = each(", after its confiscation", ", having been lost", " [previously stolen]")
  expect classes_in("{lent}; Hugo Roth, by 1946{loss}")
    == "1933–1935 documented, 1936–1945 uncertain"
}

test "a return settles no doubt about the owner" {
  expect owners_in("Possibly Roth; lent to Weiss; Roth; Adler") == "Roth [doubtful] > Adler"
  expect owners_in("Roth; lent to Weiss; Roth, lent to Six, 1935, probably sold; Adler")
    == "Roth [doubtful] > Adler"
}
