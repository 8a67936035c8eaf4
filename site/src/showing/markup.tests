import ../reading/paragraph { read_paragraph }

test "each kind of word gets its ink" {
  reading = read_paragraph("Röth [1870–1942], by 1931; (Adler, 1935?). Weiss, a 1961 letter.", 2027)
  inked = pieces_of(reading, []).filter(piece => piece.ink != :plain)
  expect inked.map(piece => "{piece.ink.name} {piece.text}") == [
    "owner Röth", "aside [1870–1942]", "date by 1931", "direct ;", "dealer Adler", "hedged 1935?",
    "gap .", "owner Weiss", "unread 1961",
  ]
}

test "a mark or a number that was passed over is inked too" {
  reading = read_paragraph("(Roth; Adler; stock no. 1931)", 2027)
  inked = pieces_of(reading, []).filter(piece => piece.ink != :plain)
  expect inked.map(piece => "{piece.ink.name} {piece.text}")
    == ["dealer Roth", "unread ;", "aside ;", "aside 1931"]
}

// The pieces are drawn under the text field, so a byte more or less would put them out of line.
test "the pieces spell the paragraph" (text: Text) {
  paragraph = "Roth, by 1931; {text}"
  expect pieces_of(read_paragraph(paragraph, 2027), []).map(piece => piece.text).join("")
    == paragraph
}

test "a custody has inks of its own, and so has the semicolon that ties it to its owner" {
  reading = read_paragraph(
    "Roth; on loan to Weiss, 1935. Possibly stored with Schenker, 1939; Bank, on deposit, bought 1950",
    2027,
  )
  inked = pieces_of(reading, []).filter(piece => piece.ink != :plain)
  expect inked.map(piece => "{piece.ink.name} {piece.text}") == [
    "owner Roth", "custody ;", "custody on loan to", "holder Weiss", "date 1935", "gap .",
    "custody stored with", "holder Schenker", "hedged 1939", "custody ;", "owner Bank",
    "custody on deposit", "direct ,", "date bought 1950",
  ]
}

test "a return is inked as the end of its custody, and its name as the owner's" {
  reading = read_paragraph(
    "Hugo Roth; lent to Weiss; returned to Roth, 1935; stored with Six; returned 1940; Adler",
    2027,
  )
  inked = pieces_of(reading, []).filter(piece => piece.ink != :plain)
  expect inked.map(piece => "{piece.ink.name} {piece.text}") == [
    "owner Hugo Roth", "custody ;", "custody lent to", "holder Weiss", "custody ;",
    "custody returned", "owner Roth", "date 1935", "custody ;", "custody stored with", "holder Six",
    "custody ;", "custody returned", "date  1940", "direct ;", "owner Adler",
  ]
}
