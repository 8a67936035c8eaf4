import ../remark { Concern }
import ../tokens/tokens { tokenize }

// The paragraph's clauses, with " > " for a direct transfer and " // " for a possible gap.
fn split(paragraph: Str) -> Text {
  var remarks = List<Remark>(), shown = ""
  for clause in split_clauses(tokenize(paragraph), edit remarks) {
    span = span_of(clause.tokens)
    shown.add(paragraph[span.from..span.to])
    shown.add(match clause.link {
      :direct(_) => " > "
      :gap(_) => " // "
      :last => ""
    })
  }

  shown
}

fn concerns(paragraph: Str) -> List<Concern> {
  var remarks = List<Remark>()
  _ = split_clauses(tokenize(paragraph), edit remarks)
  remarks.map(remark => remark.concern)
}

expect split("") == "" and split(" . ; ") == ""
expect split("Roth, 1920; Adler, 1930. Weiss.") == "Roth, 1920 > Adler, 1930 // Weiss"
expect split("Roth, 1920.Adler. possibly Weiss;") == "Roth, 1920 // Adler // possibly Weiss"
expect split("Roth;[1] Adler.[2] Weiss.[3]") == "Roth > Adler // Weiss"

test "the period of an abbreviation isn't a gap" {
  paragraph = each(
    "Mr. and Mrs. J. P. Roth, St. Louis, c. 1931",
    "Dr. É. Roth Jr., Cambridge, Mass., until Dec. 1950",
    "Roth & Co. Ltd. by 1931, inv. no. 12",
    "Roth, Washington, D.C., 12.5.1931",
    "Roth & Co. (stock no. 4)",
  )

  expect split(paragraph) == paragraph and concerns(paragraph).is_empty()
}

test "an abbreviation can end an entry, and the guess is pointed out" {
  expect split("Roth & Co. Max Adler") == "Roth & Co // Max Adler"
  expect split("Roth, Washington, D.C. (Adler, Paris)") == "Roth, Washington, D.C // (Adler, Paris)"
  expect concerns("Roth & Co. Max Adler") == [:guessed_gap]
  expect split("Charles I. Sold to Comte de X. (Roth)")
    == "Charles I // Sold to Comte de X // (Roth)"
  expect split("Roth & Co.; Adler") == "Roth & Co. > Adler"
}

test "an ellipsis between semicolons is a gap" {
  expect split("Roth; {each("...", "…", "[...]")}; Adler") == "Roth // Adler"
  expect split("Roth;; Adler") == "Roth > Adler"
}

test "a dealer's parentheses hold their own punctuation" {
  expect split("(Roth, Paris; lot 4). Adler") == "(Roth, Paris; lot 4) // Adler"
  expect split("(Roth, Paris, 1931.) Adler") == "(Roth, Paris, 1931.) // Adler"
}

test "an unclosed parenthesis doesn't swallow the owners after it" {
  expect split("Weiss; (Roth, Paris; Adler. Stein") == "Weiss > Roth, Paris > Adler // Stein"
  expect concerns("Weiss; (Roth, Paris; Adler]") == [:unmatched, :unmatched]
}

expect split("Roth; —; Adler") == "Roth > — > Adler"

test "whatever stands for an owner between two semicolons, the transfer isn't direct" {
  blank = each("-", "–", "—", "_", "*", "/", "×", "·", "?")
  for words in [blank, blank.repeat(3), "({blank})", "[{blank}{blank}{blank}]"] {
    expect split("Roth; {words}; Adler") != "Roth > Adler"
  }
}

test "a stray mark after a period, or at either end, isn't an owner" {
  expect split("Roth.* Adler.*") == "Roth // * Adler" and split("— ; Roth; —") == "Roth"
}
