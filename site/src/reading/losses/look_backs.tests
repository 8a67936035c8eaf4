// The three places that look back on a loss know different words. These tests keep those
// differences in view, and README.md lists the one that can give a false all-clear.
import ../helpers { classes_in, concerns_in, owners_in }

// Each has what it makes of an owner's entry, of one that could be a return, and of a custody's.
test "each wording of a look back counts in just the places that know it" {
  (words, in_entry, in_return, after_custody) = each(
    ("after its confiscation", "Six // Roth >", "Roth // Roth >", "// someone [unnamed] >"),
    ("following the theft", "Six // Roth >", "Roth // Roth >", "// someone [unnamed] >"),
    ("having been looted", "Six // Roth >", "Roth // Roth >", "// someone [unnamed] >"),
    ("having been lost", "Six // Roth >", "Roth // Roth >", ">"),
    ("after its loss", "Six // Roth >", "Roth // Roth >", ">"),
    ("previously stolen", "Six // Roth >", "Roth // Roth >", ">"),
    ("formerly believed lost", "Six // Roth >", "Roth // Roth >", ">"),
    ("previous whereabouts unknown", "Six // Roth >", "Roth // Roth >", ">"),
    ("earlier theft", "Six // Roth >", "Roth // Roth >", "//"),
    ("after the loss of his wife", "Six > Roth >", "Roth > Roth >", ">"),
    ("after his death confiscated", "Six > Roth //", "Roth > Roth //", "// someone [unnamed] >"),
    ("after which it was confiscated", "Six > Roth //", "Roth //", "//"),
  )

  stored = "Roth, 1925; stored with Schenker, 1944"
  expect owners_in("Six, 1920; Roth, 1946, {words}; Adler") == "{in_entry} Adler"
  expect owners_in("{stored}; Roth, 1946, {words}; Adler") == "{in_return} Adler"
  expect owners_in("{stored}, {words}; Adler") == "Roth {after_custody} Adler"
}

test "having been lost after a custody still gives an all-clear with no note, as a known fault" {
  paragraph = "Roth, 1925; stored with Schenker, 1944, having been lost; Aldgate Bank, 1950"
  expect classes_in(paragraph) == "1933–1945 documented" and concerns_in(paragraph).is_empty()
}
