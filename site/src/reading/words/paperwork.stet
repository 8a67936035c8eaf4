// The things that go with a work, whose loss isn't the work's. Not every rule knows them all.
import ../tokens/tokens { Token, text_at }

// Each of these, or its plural, is known before a word of loss, as in "label: missing" and "papers
// never returned". Only some are known after one, as in "missing invoice". Before a word of
// seizure, just one spelling of some is known, so "papers confiscated" is no loss and "paper
// confiscated" is.
table Paperwork | is_known_after_loss: Bool | before_seizure: Str? {
  invoice       | true                      | "invoice"
  receipt       | true                      | "receipt"
  paper         | false                     | "papers"
  record        | false                     | "records"
  frame         | false                     | "frame"
  certificate   | false                     | none
  label         | false                     | none
  photograph    | false                     | none
  document      | false                     | none
}

fn paperwork_of(word: Str) -> Paperwork? { Paperwork.from_name(word.trim_suffix("s")) }

pub fn is_paperwork_at(tokens: [Token], at: Int) -> Bool {
  paperwork_of(text_at(tokens, at)) is not none
}

// As the last word of "invoice was never" does.
pub fn follows_paperwork(tokens: [Token], at: Int) -> Bool {
  is_paperwork_at(tokens, if text_at(tokens, at - 1) is "was" | "were" { at - 2 } else { at - 1 })
}

pub fn is_paperwork_after_loss(word: Str) -> Bool {
  paperwork_of(word)?.is_known_after_loss else false
}

pub fn is_paperwork_before_seizure(word: Str) -> Bool {
  paperwork_of(word) is some(paperwork) and paperwork.before_seizure == word
}
