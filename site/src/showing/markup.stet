// Cuts the paragraph into pieces to color, so that the curator can see how each word was read.
import ../reading/paragraph { Reading }
import ../rules/entry { Span }

pub type Ink =
  | plain
  | owner
  | dealer
  | holder
  | custody
  | date
  | hedged
  | direct
  | gap
  | aside
  | unread

// A piece is lit if it supports the year that's being looked at.
pub data Piece { text: Text, ink: Ink, is_lit: Bool }

pub fn pieces_of(reading: Reading, lit_words: [Span]) -> List<Piece> {
  inks = ink_of_each_byte(reading)
  var lights = List.filled(reading.text.size, false)
  for span in lit_words { lights[span.from..span.to].fill(true) }

  var pieces = List<Piece>(), from = 0
  for to in 1..=inks.size {
    if to < inks.size and inks[to] == inks[from] and lights[to] == lights[from] { continue }
    pieces.push(Piece { text: reading.text[from..to], ink: inks[from], is_lit: lights[from] })
    from = to
  }

  pieces
}

fn ink_of_each_byte(reading: Reading) -> List<Ink> {
  var inks = List.filled(reading.text.size, Ink.plain)
  for entry in reading.timeline.entries {
    name_ink: Ink = if entry.is_dealer { :dealer } else { :owner }
    if not entry.is_implied { paint(edit inks, entry.name, name_ink) }

    for statement in entry.statements {
      paint(edit inks, statement.words, if entry.trusts(statement) { :date } else { :hedged })
    }

    for custody in entry.custodies {
      for words in custody.words { paint(edit inks, words, :custody) }
      paint(edit inks, custody.holder, :holder)
      if custody.returned_to is some(name) { paint(edit inks, name, name_ink) }
    }

    match entry.link {
      :direct(mark) => paint(edit inks, mark, :direct)
      :gap(mark) => paint(edit inks, mark, :gap)
      :last => {}
    }
  }

  for aside in reading.asides { paint(edit inks, aside, :aside) }
  for remark in reading.remarks {
    if remark.concern is :unread_year | :future_year | :unmatched | :inner_mark {
      paint(edit inks, remark.words, :unread)
    }
  }

  inks
}

fn paint(edit inks: List<Ink>, span: Span, ink: Ink) { inks[span.from..span.to].fill(ink) }
