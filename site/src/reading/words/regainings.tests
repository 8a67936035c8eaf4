import ../helpers { owners_in }

// With no earlier loss, and then after one that explains any restitution or recovery.
test "each word for getting a work back makes a gap, a second ownership or neither" {
  (words, alone, after_loss) = each(
    ("restituted", "Roth > Roth", "Roth > Roth"),
    ("repatriated", "Roth > Roth", "Roth > Roth"),
    ("by restitution", "Roth // Roth", "Roth"),
    ("by repatriation", "Roth // Roth", "Roth"),
    ("recovered", "Roth // Roth", "Roth > Roth"),
    ("by recovery", "Roth // Roth", "Roth"),
    ("by Recovery", "Roth", "Roth"),
    ("reacquired", "Roth > Roth", "Roth > Roth"),
    ("repurchased", "Roth > Roth", "Roth > Roth"),
    ("rebought", "Roth > Roth", "Roth > Roth"),
    ("regained", "Roth > Roth", "Roth > Roth"),
    ("reclaimed", "Roth > Roth", "Roth > Roth"),
    ("redeemed", "Roth > Roth", "Roth > Roth"),
  )

  paragraph = "Roth, 1925; stored with Schenker, 1939; Roth, 1946, {words}"
  expect owners_in(paragraph) == alone
  expect owners_in("Six, lost; {paragraph}") == "Six // {after_loss}"
}
