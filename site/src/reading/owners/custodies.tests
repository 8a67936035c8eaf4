// Compares paragraphs that have custodies with ones that say the same without any.
import ../../rules/years { Years }
import ../helpers { classes_over, expect_alike_over, expect_laid_out, jumble_of, pick }
import ../paragraph { read_paragraph }

// Each "@" is the place for a date.
const custodies: List<Text> = [
  "lent to the Kunsthaus Zürich, @",
  "on loan to Karl Weiss, Basel (by @)",
  "deposited with Schenker & Co. until @",
  "on deposit at the Kunsthaus from @",
  "stored in @ with Schenker",
  "consigned to (Galerie Fischer), @",
  "on consignment with Fischer, by @",
  "(Galerie Fischer, Lucerne, on consignment, @)",
  "(sale, Graupe, Berlin, @, lot 4, bought in)",
  "his sale, Christie's, @, unsold",
]

const owners: List<Text> = [
  "Hugo Roth, 1932",
  "Max Adler, by 1934, until 1936",
  "private collection, 1933–35",
  "his son, 1935",
  "possibly Anna Six, 1934",
  "(Knoedler, Paris, by 1935)",
  "purchased 1933 by Karl Stein",
]

const sequels: List<Text> = [
  "", "", "", ", sold 1936", ", looted 1936", ", sold to Max Adler, 1936", ", then lost",
  ", seized by the Gestapo", ", thence by descent", " [confiscated]", ", sold at Drouot, 1936",
]

const sketched_years = Years(1930, 1938)

type FewYears = Int where 1932 <= it <= 1936
data Lending { wording: u8, year: FewYears, is_own_entry: Bool }
data Sketch { owner: u8, first: Lending?, second: Lending?, sequel: u8, is_direct: Bool }

type Telling = as_custody | as_hedged_custody | as_exhibition | not_at_all

fn Lending.written(self, telling: Telling) -> Text {
  mark = if @is_own_entry { ";" } else { "," }
  custody = pick(custodies, @wording).replace("@", "{@year}")
  match telling {
    :as_custody => "{mark} {custody}"
    :as_hedged_custody => "{mark} possibly {custody}"
    :as_exhibition => ", exhibited {@year}"
    :not_at_all => ""
  }
}

// What an owner's entry says when it's a return. The others are hedged, unnamed or a purchase.
table as_return(owner: Str) -> Str? {
  "Hugo Roth, 1932"                => ", exhibited 1932"
  "Max Adler, by 1934, until 1936" => ", exhibited 1934, until 1936"
  "(Knoedler, Paris, by 1935)"     => ", exhibited 1935"
  else                             => none
}

// Whether the owner's next entry would be a return.
fn Sketch.awaits_return(self) -> Bool {
  (@first is not none or @second is not none) and @is_direct and pick(sequels, @sequel) == ""
}

fn written(sketches: [Sketch], telling: Telling) -> Text {
  var text = ""
  for at, sketch in sketches {
    owner = pick(owners, sketch.owner)
    is_back = sketches.get(at - 1) is some(last)
      and last.awaits_return()
      and pick(owners, last.owner) == owner
    if is_back and telling is :as_exhibition | :not_at_all and as_return(owner) is some(words) {
      text = text.trim_suffix("; ") + words
    } else {
      text.add(owner)
    }

    for lending in [sketch.first, sketch.second].filter_map(it => it) {
      text.add(lending.written(telling))
    }

    text.add("{pick(sequels, sketch.sequel)}{if sketch.is_direct { ";" } else { "." }} ")
  }

  text
}

test "a custody says of its owner what an exhibition would, and so does all that follows it" (
  sketches: List<Sketch>,
) {
  set_time_limit(120s)
  expect_alike_over(
    written(sketches, :as_custody),
    written(sketches, :as_exhibition),
    sketched_years,
  )
}

test "a hedged custody says nothing of any owner" (sketches: List<Sketch>) {
  set_time_limit(120s)
  expect_alike_over(
    written(sketches, :as_hedged_custody),
    written(sketches, :not_at_all),
    sketched_years,
  )
}

test "no custody keeps the work with an owner across a gap or a loss" {
  parting = each(
    ".",
    "; ...;",
    ", lost;",
    ", looted 1932;",
    ", looted 1932,",
    " [stolen];",
    ", sold to Weiss;",
    ", thence by descent;",
  )
  for custody in custodies {
    paragraph = "Hugo Roth, 1920{parting} {custody.replace("@", "1940")}; Max Adler, 1950."
    expect classes_over(paragraph, Years(1933, 1949)) == "1933–1949 uncertain"
  }
}

const pieces: List<Text> = [
  "Roth", "the Kunsthaus", "D.C.", "(", ")", "[", "]", ",", ";", ".", "by", "to", "from", "with",
  "at", "and", "1936", "1935–40", "(1870–1950)", "until", "since", "c.", "after", "lent", "on loan",
  "stored", "consigned", "on consignment", "sale", "Christie's", "lot", "bought in", "unsold",
  "withdrawn", "returned", "purchased", "gift", "sold", "looted", "lost", "possibly", "?", "who",
  "the", "the present owner", "lent to Weiss", "Weiss, on deposit",
]

test "any jumble of custodies can be read, and each date leads back to its own owner" (
  choices: List<u8>,
) {
  text = jumble_of(pieces, choices)
  for paragraph in [
    text,
    "Roth, 1920; {text}; Adler",
    "Roth; lent to Weiss {text}",
    "Roth (sale, {text}, unsold)",
  ] {
    timeline = read_paragraph(paragraph, 2027).timeline
    expect_laid_out(timeline)
    for entry in timeline.entries {
      expect entry.words.covers(entry.name) and entry.name.from < entry.name.to
    }
  }
}

test "thousands of custodies don't hang the page" {
  (piece, count) = each(
    ("lent to Weiss, 1935; ", 3000),
    ("lent to Weiss, 1935, ", 3000),
    ("Weiss, on loan 1935, purchased 1940; ", 3000),
    ("stored with Weiss, sold 1940; ", 3000),
    ("stored with Weiss, looted 1940, ", 3000),
    ("sale, 1936, unsold, ", 3000),
    ("consigned to Christie's ", 0),
    ("withdrawn ", 0),
    ("on loan ", 1),
  )

  entries = read_paragraph("Roth, {piece.repeat(3000)}", 2027).timeline.entries
  expect entries.sum(entry => entry.custodies.size) == count
}
