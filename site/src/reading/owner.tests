import ./helpers { classes_in, classes_over, dates_in }

test "the father of the present owner doesn't still have the work" {
  expect classes_in("Acquired by the father of the present owner, 1925.") == "1933–1945 uncertain"
  paragraph =
    "Acquired by the father of the present owner, 1925; by descent to the present owner, 1970."
  expect dates_in(paragraph) == ["acquired in 1925, left in 1970", "acquired in 1970, still held"]
  expect classes_over(paragraph, Years(1925, 2027)) == "1925–2027 documented"
}
