// Builds owners of whole kinds, and checks the years that each would document.
import ../../showing/wording { capitalized }
import ../helpers { Syllable, classes_in, dates_in }

// Only this entry says who had the work in the period.
fn classes_with(owner: Str) -> Text { classes_in("Roth, 1920; {owner}, 1930–50; Adler, 1950.") }

// The ways in which the same words are written in a list, in a sentence and in a sale's catalog.
fn stylings(words: Str) -> List<Text> {
  title_case = words.split(' ').list().map(word => capitalized(word)).join(" ")
  [words, capitalized(words), title_case, "({words}, Winterthur)", "with {words}"]
}

const nobody = "1933–1945 uncertain"
const somebody = "1933–1945 documented"

// A word that's on none of the reader's lists.
data Invented { first: Syllable, second: Syllable, rest: List<Syllable> }

fn Invented.word(self) -> Text {
  ([@first, @second] + @rest).map(it => Text(it.name)).join("")
}

test "a kind of owner documents no year, wherever it's from" {
  origin = each("", "a ", "Swiss ", "South American ", "New York ", "U.S. ", "important European ")
  kind = each(
    "collection",
    "private collection",
    "corporate collection",
    "noble family",
    "private estate",
    "dealer",
    "art dealer",
    "collector",
    "private owner",
    "art market",
    "auction house",
  )

  for owner in stylings(origin + kind) { expect classes_with(owner) == nobody }
}

test "words that say nothing is known document no year" {
  words = each(
    "no information",
    "no records",
    "nothing known",
    "not known",
    "ownership not established",
    "provenance unclear",
    "location unknown",
    "undocumented",
    "details withheld",
    "n/a",
    "various owners",
    "several collections",
    "in storage",
    "Switzerland",
    "Washington State",
    "undetermined",
  )

  for owner in stylings(words) { expect classes_with(owner) == nobody }
}

test "words that the page has never met aren't taken for a name" (one: Invented, other: Invented) {
  (word, capital) = (one.word(), capitalized(other.word()))
  for owner in [
    word,
    "{word} collection",
    "Swiss {word}",
    "{capital} {word}",
    "{capital} dealer",
    "{capital} private collection",
    "private collection, {capital}",
    "private collection {capital}",
    "collection near {capital}",
    "heirs of a {capital} family",
    "unidentified {capital} collection",
  ] {
    expect classes_with(owner) == nobody
  }
}

test "any own name documents its years" (given: Invented, family: Invented) {
  (first, name) = (capitalized(given.word()), capitalized(family.word()))
  for owner in [
    name,
    "{first} {name}, Zurich",
    "{first} French",
    "Mrs. J. {name}",
    "{first} von {name}",
    "duc d'{name}",
    "{name} collection",
    "{name} family",
    "{name} Private Bank",
    "{name}’s private collection",
    "{first} {name} private collection",
    "private collection of {name}",
    "the collector {first} {name}",
    "the Swiss dealer {name}",
    "a dealer named {name}",
    "a certain {name}",
    "heirs of {name}",
    "(Galerie {name}, Paris)",
    "Paris, Galerie {name}",
    "purchased in Paris by {name}",
  ] {
    expect classes_with(owner) == somebody
  }
}

test "a name that's made of common words, or written without capitals, documents its years" {
  owner = each(
    "Bank of England",
    "British Museum",
    "the Jewish Museum",
    "Museum of Modern Art",
    "French & Co.",
    "Duke of York",
    "J. French",
    "J. King",
    "Lord North",
    "Under Secretary Weiss",
    "Republic of Austria",
    "the French state",
    "张大千",
  )

  expect classes_with(owner) == somebody
}

test "words that point to someone definite document their years" {
  words = each(
    "the artist",
    "the artist's estate",
    "estate of the artist",
    "his widow",
    "widow",
    "their heirs",
    "the heirs",
    "the sitter",
    "the present owner",
    "father of the present owner",
  )

  for owner in stylings(words) {
    expect classes_in("Roth, 1920; {owner}, 1930, until at least 1950") == somebody
  }
}

test "a sale that names nobody counts only in a year of its own" {
  sale = each("Anonymous sale", "(sale, Paris)", "auction, London")
  expect classes_in("Roth, 1920; {sale}, 1938; Adler, until 1950") == somebody
  for date in ["", ", by 1940", ", probably 1940", ", 1930–50"] {
    expect classes_in("Roth, until 1932; {sale}{date}; Adler, 1950") == nobody
  }

  for words in ["no sale found", "various sales", "Swiss auction house"] {
    expect classes_in("Roth, 1920; {words}, 1938; Adler, until 1950")
      == "1933–1937 documented, 1938 uncertain, 1939–1945 documented"
  }
}

test "no place or time of a transfer is taken for the one who got the work" (invented: Invented) {
  name = capitalized(invented.word())
  for circumstance in [
    "in {name}",
    "in {name}, Germany",
    "during the {name} War",
    "upon {name}'s death",
    "after {name}'s death",
    "under the {name} Decree",
  ] {
    for verb in ["sold", "Bequeathed", "looted", "acquired"] {
      expect classes_in("Roth, 1920; {verb} {circumstance}, 1930; Adler, 1950.") == nobody
    }

    expect classes_with("sold {circumstance} to a private collector") == nobody
    expect classes_with("sold {circumstance} to Weiss") == somebody
    expect classes_with("acquired {circumstance} by Weiss") == somebody
  }
}

test "a house has the work only in the year of its sale" (invented: Invented) {
  house = capitalized(invented.word())
  for sale in [
    "{house}, London, 12 May 1930, lot 4",
    "sold, {house}, London, 12 May 1930",
    "(sold {house}, 1930, no. 4)",
    "sold, {house}, London, 1930, to a private collector",
    "Sotheby’s, London, 1930",
    "(Hôtel Drouot, Paris, 1930)",
  ] {
    for next in ["; Adler, 1950", ". Adler, 1950"] {
      expect not classes_in("Roth, 1920; {sale}{next}").contains("documented")
    }

    // With no date of purchase, the semicolon makes Adler the buyer at the sale.
    buyer = if sale.ends_with("collector") { "between 1930 and 1950" } else { "in 1930" }
    expect dates_in("Roth, 1920; {sale}; Adler, by 1950")[2]
      == "acquired {buyer}, left in 1950 or later"
  }
}

test "one who buys at a sale, or inherits in a family, keeps the work" {
  entry = each(
    "purchased by Weiss, 1930, lot 4",
    "sold to Weiss, 1930, lot 4",
    "sold, Christie's, London, 1930, to Weiss",
    "Weiss, bought at Christie's, 1930, lot 4",
    "Agatha Christie's daughter, 1930",
    "by descent in the Weiss family, 1930",
  )

  expect classes_in("Roth, 1920; {entry}; Adler, 1950.") == somebody
}
