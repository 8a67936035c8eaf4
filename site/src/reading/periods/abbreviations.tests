import ../helpers { classes_in, concerns_in, dates_in, owners_in }

test "the period after a state, a company's form or n.d. ends the entry" {
  (entry, owner) = each(
    ("Max Adler, Los Angeles, CA.", "Max Adler"),
    ("Max Adler, Palm Beach, FL.", "Max Adler"),
    ("Max Adler, Santa Fe, N.M.", "Max Adler"),
    ("Max Adler, Basel, n.d.", "Max Adler"),
    ("Galerie Fischer S.A.", "Galerie Fischer S.A"),
  )

  (next, shown) = each(("(Knoedler, New York)", "Knoedler [dealer]"), ("Knoedler", "Knoedler"))
  paragraph = "Hugo Roth, 1925; {entry} {next}, 1960."
  expect owners_in(paragraph) == "Hugo Roth > {owner} // {shown}"
  expect concerns_in(paragraph) == [:guessed_gap]
  expect classes_in(paragraph) == "1933–1945 uncertain"
}

expect owners_in("Roth, N.Y.C. Knoedler") == "Roth // Knoedler"
expect owners_in("Roth, D. C. A dealer") == "Roth // A dealer [unnamed]"
expect owners_in("Roth, in N.M. Knoedler") == "Roth // Knoedler"
expect owners_in("her son, D.C.A. Ashby") == "her son, D.C.A. Ashby"

test "initials and titles that lead into a name end nothing" {
  paragraph = "Mrs. J.R. Ashby, St. Gallen, 1925; her son, A.G. Ashby, 1936; "
    + "Max J. Adler, purchased from A.G. Ashby, 1940, until 1950."
  expect owners_in(paragraph) == "Mrs. J.R. Ashby > her son, A.G. Ashby > Max J. Adler"
  expect concerns_in(paragraph).is_empty()
  expect classes_in(paragraph) == "1933–1945 documented"
}

test "ca. 1930 is a date, even in capitals" {
  paragraph = "Max Adler, Los Angeles, {each("ca.", "Ca.", "CA.")} 1930, until 1960."
  expect owners_in(paragraph) == "Max Adler"
  expect classes_in(paragraph) == "1933–1934 uncertain, 1935–1945 documented"
}

type Letter = Int where 0 <= it < 26

// Two or more capitals with a period after each, as in "N.M." or "N. M.".
data Run { first: Letter, second: Letter, third: Letter?, is_spaced: Bool }

fn Run.written(self) -> Text {
  letters = [some(@first), some(@second), @third].filter_map(letter => letter)
  letters
    .map(it => "{"ABCDEFGHIJKLMNOPQRSTUVWXYZ"[it..it + 1]}.")
    .join(if @is_spaced { " " } else { "" })
}

// The ending has to do what a plain word and its period would, whoever comes before and after.
fn expect_entry_ends_with(ending: Str) {
  for owner in [
    "Max Adler,",
    "Max Adler, Springfield",
    "Max Adler, 1930, St. Anna,",
    "Private collection,",
    "his widow, Springfield,",
    "purchased from A.G. Ashby by Max Adler, Springfield,",
  ] {
    for next in ["Knoedler", "M. Knoedler", "(Knoedler)", "(sale, Drouot)", "Sold to Knoedler"] {
      paragraph = "Hugo Roth, 1925; {owner} {ending} {next}, 1960."

      // Nothing shows where "N. M. M. Knoedler" divides, so the initial joins the run.
      kept = if ending.has(' ') { next.trim_prefix("M. ") } else { next }
      plain = "Hugo Roth, 1925; {owner} Ohio. {kept}, 1960."
      expect owners_in(paragraph).cut_text(" // ").1 == owners_in(plain).cut_text(" // ").1
      expect owners_in(paragraph).count(" // ") == 1 and concerns_in(paragraph) == [:guessed_gap]
      expect classes_in(paragraph) == classes_in(plain)
    }
  }
}

test "no owner is lost after a state's code, or after n.d." {
  set_time_limit(120s)
  codes = """
    AK AL AR AZ CA CO CT DC DE FL GA HI IA ID IL IN KS KY LA MA MD ME MI MN MO MS MT NC ND NE NH NJ
    NM NV NY OH OK OR PA RI SC SD TN TX UT VA VT WA WI WV WY n.d
    """

  for code in codes.words() { expect_entry_ends_with("{code}.") }
}

test "no owner is lost after any run of dotted letters" (run: Run) {
  set_time_limit(120s)
  expect_entry_ends_with(run.written())
  for name in ["Galerie Fischer", "Aldgate Bank", "Sir Max Adler", "J. Adler"] {
    expect owners_in("{name} {run.written()} Knoedler").ends_with(" // Knoedler")
  }
}

test "any initials stay with the name that they lead into" (run: Run) {
  // README.md lists these as places.
  letters = run.written().replace(" ", "")
  if letters is "D.C." | "N.Y." | "N.Y.C." | "N.J." | "R.I." | "U.K."
      or letters.ends_with("U.S.A.") {
    return
  }

  for opening in [
    "",
    "By 1931, ",
    "Mr. and Mrs. ",
    "Sir ",
    "Galerie ",
    "possibly ",
    "by descent to the artist’s son, ",
    "Anonymous sale, ",
    "Max Adler and ",
    "Max Adler, purchased from ",
    "Max Adler, by descent from his father, ",
  ] {
    paragraph = "Hugo Roth, 1925; {opening}{run.written()} Ashby, until 1950."
    expect not owners_in(paragraph).contains(" // ") and concerns_in(paragraph).is_empty()
  }
}

test "after a single name, letters are middle initials unless they're a company's form" {
  person = each("George H.W. Bush", "Baron Hans H.G. Thyssen", "Peter A.G. Ashby", "Jan v.d. Berg")
  expect owners_in(person) == person
  firm = each("Wildenstein S.A", "Goudstikker N.V", "Roth & Cie S.A", "Fischer A.G", "Roth G.m.b.H")
  expect owners_in("{firm}. Max Adler") == "{firm} // Max Adler"
}

test "an owner's own dates in parentheses stay in the entry" {
  (entry, classes) = each(
    ("Max Adler, Washington, D.C. (acquired from the above in 1938)", "1933–1945 documented"),
    ("Max Adler, Washington, D.C. (1938–1960)", "1933–1945 documented"),
    ("Galerie Fischer S.A. (stock no. 4), 1938", "1933–1945 documented"),
    ("Max Adler, Washington, D.C. (by 1938)", "1933–1937 uncertain, 1938–1945 documented"),
  )

  paragraph = "Hugo Roth, 1925; {entry}; Aldgate Bank, 1960."
  owner = if entry.starts_with("Max") { "Max Adler" } else { "Galerie Fischer S.A." }
  expect owners_in(paragraph) == "Hugo Roth > {owner} > Aldgate Bank"
  expect classes_in(paragraph) == classes and concerns_in(paragraph).is_empty()
}

test "a dealer or a sale in parentheses begins an entry after a possible gap" {
  (next, shown) = each(
    ("(Knoedler, New York)", "Knoedler [dealer]"),
    ("(art dealer, Paris)", "art dealer [dealer] [unnamed]"),
    ("(sale, Christie's, London)", "sale, Christie's [dealer]"),
  )

  paragraph = "Hugo Roth, 1925; Max Adler, Washington, D.C. {next}, 1960."
  expect owners_in(paragraph) == "Hugo Roth > Max Adler // {shown}"
  expect concerns_in(paragraph) == [:guessed_gap]
  expect classes_in(paragraph) == "1933–1945 uncertain"
}

test "no dotted capitals change the date that follows them" {
  capitals = "ABCDEFGHIJKLMNOPQRSTUVWXYZ"
  last = each(0..26)
  for opening in ["D.", "M.", "C.B.", "N. "] {
    for date in ["1938", "by 1938", "in 1938", "c. 1938", "d. 1938", "1938–60"] {
      expect dates_in("Max Adler, {opening}{capitals[last..last + 1]}. {date}")
        == dates_in("Max Adler, Basel {date}")
    }
  }
}
