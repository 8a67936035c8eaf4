import ../dates/dates { find_dates }
import ../helpers { classes_in, dates_in, expect_alike, owners_in }
import ../tokens/tokens { span_of, tokenize }
import ./naming { is_anonymous }

fn written_name_in(clause: Str) -> Text? {
  tokens = tokenize(clause)
  name = try find_name(tokens, find_dates(tokens, 2027))
  span = span_of(tokens[name.from..name.to])
  clause[span.from..span.to]
}

test "the owner is found among the words of the transfer" {
  clause = each(
    "Max Roth, Berlin, by 1931",
    "Max Roth by 1931",
    "By 1931, Max Roth [1870–1942]",
    "(Max Roth, Berlin)",
    "Possibly with Max Roth (1870–1942)",
    "purchased May 12, 1931, by Max Roth, Berlin",
    "purchased from the artist, Paris, by Max Roth in 1931",
    "purchased 1931 through (Adler, Paris) by Max Roth",
    "sold by Adler, by 1931, to (Max Roth, Berlin)",
    "thence by descent to Max Roth until his sale",
    "recovered by Max Roth and returned",
    "gift of Adler to Max Roth",
    "confiscated by Max Roth from Adler",
    "said to have belonged to Max Roth – 1931",
    "purchased in Paris, 1931, by Max Roth",
    "sold privately by Adler to Max Roth",
    "left to Max Roth",
  )

  expect written_name_in(clause) == "Max Roth"
}

expect written_name_in("Mr. and Mrs. J. Roth-Adler, Köln") == "Mr. and Mrs. J. Roth-Adler"
expect written_name_in("by descent to her son, Max Roth, Berlin") == "her son, Max Roth"
expect written_name_in("(sale, Hôtel Drouot, Paris, 1931)") == "sale, Hôtel Drouot"
expect written_name_in("his sale, May 12, 1931") == "his sale"

test "a transfer alone names no owner" {
  expect written_name_in(each("by descent", "1931", "purchased from Roth, 1931", "[Roth, 1931]"))
    is none
}

test "an owner who can't be looked up is anonymous" {
  expect is_anonymous(tokenize(each("Private collection", "a Swiss dealer", "whereabouts unknown")))
  expect not is_anonymous(
    tokenize(each("A. Roth", "Anonymous sale, Drouot", "private collection of Roth"))
  )
}

fn in_the_middle(owner: Str) -> Text { "Hugo Roth, 1925; {owner}, 1936; Aldgate Bank, 1990." }

test "words that name nobody document no year" {
  (owner, shown) = each(
    ("European collection", "European collection"),
    ("Swiss dealer", "Swiss dealer"),
    ("(art dealer, Paris)", "art dealer [dealer]"),
    ("Anon, Zurich", "Anon, Zurich"),
    ("various owners", "various owners"),
    ("no information", "no information"),
  )

  expect owners_in(in_the_middle(owner)) == "Hugo Roth > {shown} [unnamed] > Aldgate Bank"
  expect classes_in(in_the_middle(owner)) == "1933–1936 documented, 1937–1945 uncertain"
}

test "an own name counts, whatever words are beside it" {
  owner =
    each("Coutts Private Bank", "the collector Max Adler", "Rothschild collection", "his widow")
  expect owners_in(in_the_middle(owner)) == "Hugo Roth > {owner} > Aldgate Bank"
  expect classes_in(in_the_middle(owner)) == "1933–1945 documented"
}

test "a sale with no name and no year of its own documents nothing" {
  expect classes_in("Roth, until 1932; Anonymous sale; Adler, 1950") == "1933–1945 uncertain"
}

test "where or when a work was sold isn't its buyer" {
  entry = each(
    "sold, Christie's, London, 1935, to a private collector",
    "sold in Wiesbaden, 1935, to a private collector",
    "sold in Wiesbaden, 1935",
    "looted during World War II, 1935",
    "Thereafter in Switzerland, 1935",
  )

  expect classes_in("Roth, 1920; {entry}; Adler, 1960.")
    == "1933–1935 documented, 1936–1945 uncertain"
}

test "an auction house doesn't keep the work until the next owner's purchase" {
  sale = each("Christie's, London, 12 May 1935, lot 4", "(Christie's, London, 12 May 1935)")
  expect classes_in("Roth, 1920; {sale}; Adler, 1960.")
    == "1933–1934 documented, 1935–1945 contradictory"
}

fn after_adler(entry: Str) -> Text { "Hugo Roth, 1920; Max Adler, 1936; {entry}." }

test "no owner is called his" {
  paragraph =
    after_adler(each("his bequest to Aldgate Bank, 1960", "his gift, 1960, to Aldgate Bank"))
  expect owners_in(paragraph) == "Hugo Roth > Max Adler > Aldgate Bank"
  expect dates_in(paragraph)[2] == "acquired in 1960, left in 1960 or later"
  expect classes_in(paragraph) == "1933–1945 documented"
}

test "a gift or a bequest to someone reads the same with a pronoun before it as without" {
  (pronoun, noun) =
    (each("his", "her", "their", "His"), each("gift", "bequest", "Gift", "donation"))
  for entry in [
    "#@ to &, 1960",
    "#@, 1960, to &",
    "#@ in 1960 to &",
    "#@, by 1960, to &",
    "#@ to &",
    "#@ by will to &",
    "#partial @ to &",
    "(#@ to &, 1960)",
    "possibly #@ to &, 1960",
    "1960, #@ to &",
  ] {
    for receiver in ["Aldgate Bank", "his son", "a private collector", "Karl Weiss (1900–1975)"] {
      paragraph = after_adler(entry.replace("@", noun).replace("&", receiver))
      expect_alike(paragraph.replace("#", "{pronoun} "), paragraph.replace("#", ""))
    }
  }
}

test "the pronoun of a relative who gives the work stays" {
  expect owners_in(after_adler("his widow, her gift to Aldgate Bank, 1960"))
    == "Hugo Roth > Max Adler > his widow"
}
