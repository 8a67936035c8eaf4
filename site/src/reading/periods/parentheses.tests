// Puts parentheses of whole kinds after each kind of abbreviation.
import ../helpers { classes_in, concerns_in, dates_in, owners_in }

// Each is paired with words that read the same way, but have no period.
const endings: List<(Text, Text)> = [
  ("Washington, D.C.", "Washington"),
  ("Santa Fe, N.M.", "Santa Fe"),
  ("Santa Fe, NM.", "Santa Fe"),
  ("Los Angeles, CA.", "Los Angeles"),
  ("Boston, U. S. A.", "Boston"),
  ("Basel, n.d.", "Basel"),
  ("care of Fischer S.A.", "care of Fischer"),
  ("care of Fischer & Co.", "care of Fischer"),
  ("Cambridge, Mass.", "Cambridge"),
]

const own_words: List<Text> = [
  "1938",
  "1938–1960",
  "1861–00",
  "by 1938",
  "By May 1938",
  "c. 1938",
  "probably 1938",
  "1938 (?)",
  "until at least 1950",
  "until his death in 1960",
  "from 1938 to 1960",
  "date unknown",
  "d. 1970",
  "born Berlin, 1900",
  "née Weiss, 1900–1970",
  "Acquired 1938",
  "acq. 1938",
  "by descent",
  "acquired from the above in 1938",
  "purchased from Hugo Roth, Winterthur, 1938",
  "bought at Christie's, London, 12 May 1938, lot 4",
  "purchased by him in 1938 for £500",
  "Gift of the artist",
  "by inheritance from his father",
  "from Hugo Roth, 1938",
  "sold 1960",
  "sold to Aldgate Bank",
  "sold by his heirs, 1960",
  "confiscated by the Gestapo, 1941",
  "stock no. 4",
  "stock book no. 4",
  "as a gift from the above, 1938",
  "Stock No. A123",
  "inv. nos. 4 and 5",
]

const dealers: List<Text> = [
  "Knoedler", "M. Knoedler & Co., New York", "with Knoedler", "possibly Knoedler",
  "art dealer, Paris", "a Swiss dealer",
]

const other_owners: List<Text> = dealers + [
  "sale, Christie's, London",
  "anonymous sale",
  "his sale, Drouot",
  "lot 14",
  "art market",
  "private collection",
  "whereabouts unknown",
  "knoedler",
  "acquired by Knoedler",
  "purchased from Adler by Knoedler",
  "sold by Knoedler",
  "sold 1950 by Knoedler",
  "lent by Knoedler",
  "N.B.",
  "acquired from the above, then with Knoedler",
]

data Own { first: u8, second: u8? }

fn Own.written(self) -> Text {
  [some(@first), @second]
    .filter_map(it => it)
    .map(it => own_words[Int(it) % own_words.size])
    .join("; ")
}

fn in_adlers_entry(words: Str) -> Text {
  "Hugo Roth, 1925; Max Adler, {words}; Aldgate Bank, 1960."
}

fn expect_stays(parentheses: Str) {
  for (ending, plain_ending) in endings {
    paragraph = in_adlers_entry("{ending} {parentheses}")
    plain = in_adlers_entry("{plain_ending} {parentheses}")
    expect owners_in(paragraph) == owners_in(plain) and dates_in(paragraph).size == 3
    expect dates_in(paragraph) == dates_in(plain) and classes_in(paragraph) == classes_in(plain)
    expect concerns_in(paragraph) == concerns_in(plain)
  }
}

test "an owner's own words in parentheses read as they do with no period before them" {
  for words in own_words { expect_stays("({words})") }
}

test "several of an owner's own parentheses read as they do with no period before them" (
  one: Own,
  other: Own,
) {
  set_time_limit(120s)
  expect_stays("({one.written()})")
  expect_stays("({one.written()}) ({other.written()})")
}

test "no title, suffix or shortened word makes an owner of an owner's own parenthesis" {
  owner = each("Max Adler, Jr.", "Charles I.", "Max Adler, Dr. med.", "Anon.", "Priv. coll.")
  for words in own_words {
    expect not owners_in("{owner} ({words}), Basel").contains(" // ")
  }
}

test "a dealer in parentheses is never lost, whatever stands beside it" (own: Own, choice: u8) {
  set_time_limit(120s)
  for (ending, plain_ending) in endings {
    // After a shortened word, lower case needn't begin an entry, as in "Co. (his sale, Drouot)".
    choices = if ending.ends_with("Co.") or ending.ends_with("Mass.") {
      dealers
    } else {
      other_owners
    }

    other = choices[Int(choice) % choices.size]
    for (kept, next) in [
      ("", "({other})"),
      ("", "({other}, by 1950)"),
      ("", "(1950, {other})"),
      ("", "({other}; {own.written()})"),
      ("", "({own.written()}; {other})"),
      (" ({own.written()})", "({other})"),
    ] {
      paragraph = in_adlers_entry("{ending}{kept} {next}")
      plain = in_adlers_entry("{plain_ending}{kept}. {next}")
      expect owners_in(paragraph) == owners_in(plain) and dates_in(paragraph).size == 4
      expect dates_in(paragraph) == dates_in(plain) and concerns_in(paragraph).has(:guessed_gap)
    }
  }
}
