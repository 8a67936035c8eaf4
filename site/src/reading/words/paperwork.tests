// Each rule knows only some of the paperwork. These tests keep those differences in view.
import ../helpers { owners_in }

fn is_loss(words: Str) -> Bool { owners_in("Roth, 1920, {words}; Adler") == "Roth // Adler" }

const things: List<Text> = [
  "invoice", "receipt", "paper", "record", "frame", "certificate", "label", "photograph",
  "document",
]

const spellings: List<Text> = things + things.map(thing => "{thing}s")

test "any paperwork that's missing or never returned is no loss" {
  expect spellings.filter(it => is_loss("{it}: missing") or is_loss("{it} never returned")) == []
}

test "after a word of loss, only an invoice or a receipt is known for paperwork" {
  expect spellings.filter(it => not is_loss("missing {it}"))
    == ["invoice", "receipt", "invoices", "receipts"]
}

test "before a word of seizure, only five spellings are known for paperwork" {
  expect spellings.filter(it => not is_loss("{it} confiscated"))
    == ["invoice", "receipt", "frame", "papers", "records"]
}
