import ../helpers { classes_in, concerns_in, custodies_of, dates_in, owners_in }

test "a work that went unsold stayed with its owner" {
  sale = "(sale, Graupe, Berlin, 1936, lot 4, {each("bought in", "unsold", "withdrawn")})"
  paragraph = "Hugo Roth, 1925; {sale}; Max Adler, by 1950."
  expect dates_in(paragraph)[0] == "acquired in 1925, left between 1936 and 1950"
  expect classes_in(paragraph) == "1933–1936 documented, 1937–1945 uncertain"
  expect custodies_of(paragraph) == ["unsold Graupe 1936", ""]
  expect classes_in("Hugo Roth, 1925; {sale}; Max Adler, 1950.") == "1933–1945 documented"
}

test "an auction that went through still passes it on" {
  sale = each(
    "(sale, Graupe, Berlin, 1936, lot 4)",
    "consigned to Christie's, 1936",
    "(sale, Graupe, 1936, attribution withdrawn)",
    "(sale, Graupe, 1936, bought in Paris)",
  )
  expect dates_in("Hugo Roth, 1925; {sale}; Max Adler, by 1950.")[2]
    .starts_with("acquired in 1936,")
}

// Each "@" is the place for the words that say so.
const auctions: List<(Text, Text)> = [
  ("sale, Graupe, 1936, @", "Graupe"),
  ("(sale, Graupe, 1936), @", "Graupe"),
  ("sale, Graupe, 12 May 1936, lot 4 (@)", "Graupe"),
  ("sale, Graupe, 1936 [@]", "Graupe"),
  ("his sale, Berlin, Graupe, 1936, where it was @", "Graupe"),
  ("anonymous sale at Graupe, 1936, lot 4, as by Rembrandt, @", "Graupe"),
  ("Graupe sale, 1936, @", "Graupe sale"),
  ("sale, Paris, 1936, @", "sale, Paris"),
  ("sale, Christie's, London, 1936, @ at £500", "Christie's"),
  ("offered 1936 at Christie's, but @", "Christie's"),
  ("consigned to Christie's, 1936, @", "Christie's"),
  ("consigned to Graupe, 1936, lot 4, @", "Graupe"),
  ("@ at Christie's, 1936", "Christie's"),
  ("consigned to (sale, Graupe, 1936, @)", "Graupe"),
  ("sold, Lempertz, 1936, @", "Lempertz"),
  ("(Lempertz, Cologne, 1936, lot 4, @)", "Lempertz"),
]

test "an unsold lot's auction may be written in any way, in an entry of its own or in the owner's" {
  (words, mark) = (each("bought in", "unsold", "withdrawn"), each(";", ","))
  for (auction, house) in auctions {
    paragraph = "Roth, 1925{mark} {auction.replace("@", words)}; Adler, by 1950"
    expect custodies_of(paragraph) == ["unsold {house} 1936", ""]
    expect dates_in(paragraph)[0] == "acquired in 1925, left between 1936 and 1950"
    expect owners_in(paragraph) == "Roth > Adler" and concerns_in(paragraph).is_empty()
  }
}

test "an entry's own name may be the house at which a lot went unsold" {
  (entry, house) = each(
    ("Graupe, Berlin, sale, 1936, unsold", "Graupe"),
    ("Galerie Fischer, Lucerne (sale, 1936, unsold)", "Galerie Fischer"),
    ("(Fischer, sale, Lucerne, 1936, unsold)", "Fischer"),
    ("(sale, Graupe, 1936, lot 4; unsold)", "Graupe"),
    ("Paris, Hôtel Drouot, 1936, unsold", "Hôtel Drouot"),
    ("(sale, Graupe, lot 4, bought in 1936)", "Graupe"),
  )

  expect custodies_of("Roth; {entry}") == ["unsold {house} 1936"]
}

test "a purchase that's worded like an unsold lot is no custody" {
  entry = each(
    "Adler, bought in 1936",
    "Adler, bought in 1936 at Christie's, lot 4",
    "Adler, Christie's sale, bought in 1936",
    "Adler, bought at Christie's, 1936, previously unsold",
    "sale, Graupe, lot 4, bought in 1936 by Adler",
    "Adler, 1936, unsold",
  )

  expect custodies_of("Roth; {entry}") == ["", ""]
}

test "a consignment that found no buyer is still a consignment" {
  ending = each("unsold", "bought in", "withdrawn from sale", "returned unsold")
  paragraph = "Roth; consigned to Fischer, 1936, {ending}, 1937"
  expect custodies_of(paragraph) == ["consignment Fischer 1936–1937"]
}

test "an auction that someone else consigned it to is an unnamed owner's" {
  paragraph = "Roth; (sale, Graupe, 1936, consigned by Weiss, unsold)"
  expect custodies_of(paragraph) == ["", "unsold Graupe 1936"]
    and concerns_in(paragraph) == [:other_lender]
}
