import ../parts/parts { parts_of }
import ../tokens/tokens { tokenize }

fn identity(entry: Str) -> Identity? { identity_of(parts_of(tokenize(entry), [], 2027)) }

fn is_same(first: Str, later: Str) -> Bool {
  identity(first) is some(known) and identity(later) is some(said) and known.is_repeated_by(said)
}

test "a name may be shortened or filled out" {
  name = each(
    "Hugo Roth",
    "HUGO ROTH, London, 1938",
    "Roth",
    "H. Roth",
    "Dr. H. Roth",
    "Hugo M. Roth",
    "Hugo Roth, Esq.",
    "Hugo Roth of Berlin",
    "the Roth collection",
    "Hugo Roth, 5th Avenue",
    "Hugo Roth, to his son",
  )

  expect is_same("Hugo Roth", name) and is_same(name, "Hugo Roth")
}

test "a relative or a firm is someone else, whichever comes first" {
  name = each(
    "Karl Roth",
    "K. Roth",
    "Hans Roth",
    "Karl Hugo Roth",
    "Hugo",
    "Hugo Weiss",
    "Mrs. Hugo Roth",
    "Mrs. Roth",
    "Baroness Roth",
    "Hugo Roth, Jr.",
    "Hugo Roth Jr.",
    "Hugo Roth (the younger)",
    "Hugo Roth III",
    "Hugo Roth, 2nd Baron",
    "Hugo and Anna Roth",
    "Mr. and Mrs. Hugo Roth",
    "the heirs of Hugo Roth",
    "Hugo Roth's widow",
    "the Roth family",
    "Roth & Co.",
    "Hugo Roth, Ltd.",
    "Hugo Roth, jun.",
    "Galerie Hugo Roth",
    "the Hugo Roth Foundation",
  )

  expect not is_same("Hugo Roth", name) and not is_same(name, "Hugo Roth")
  expect is_same(name, name)
}

test "an heir who has the owner's name is someone else" {
  heir = each("his son, Hugo Roth", "his son Hugo Roth", "Hugo Roth, his son", "Hugo Roth (nephew)")
  expect not is_same("Hugo Roth", heir)
  expect is_same(heir, "Hugo Roth") and is_same(heir, heir)
}

test "a surname alone stands for its own bearer" {
  expect is_same(each("Mrs. Hugo Roth", "Hugo Roth, Jr.", "Galerie Roth", "M. Roth & Co."), "Roth")
  expect not is_same(each("the heirs of Roth", "the Roth family", "Adler & Roth"), "Roth")
}

test "bodies and titles that are only alike are told apart" {
  (one, other) = each(
    ("Kunsthaus Zürich", "Kunsthaus Basel"),
    ("National Bank of Belgium", "National Bank of Greece"),
    ("Aldgate Bank", "Aldgate Museum"),
    ("Duke of Bedford", "Earl of Bedford"),
    ("2nd Duke of Bedford", "3rd Duke of Bedford"),
    ("Hugo Roth, Sr.", "Hugo Roth, Jr."),
    ("Max Holland", "Anna Holland"),
    ("the artist", "the artist's son"),
    ("the present owner", "the father of the present owner"),
  )

  expect is_same(one, one) and is_same(other, other)
  expect not is_same(one, other) and not is_same(other, one)
}

test "an owner with no name of their own can't be named again" {
  entry = each(
    "private collection",
    "Private collection, Zurich",
    "a Swiss dealer",
    "his son",
    "his son, Winterthur",
    "his son (Karl Weiss)",
    "the family",
    "the above",
    "by descent",
  )

  expect identity(entry) is none
}
