import ../tokens/tokens { span_of, tokenize }

// Each date as "its words = its years".
fn phrases_in(text: Str) -> List<Text> {
  tokens = tokenize(text)
  find_dates(tokens, 2027).map(date => {
    span = span_of(tokens[date.from..date.to])
    "{text[span.from..span.to]} = {date.years.label()}"
  })
}

test "a phrase is found whole, with the years that it could stand for" {
  (phrase, years) = each(
    ("by 1931", "1931"),
    ("until at least 1950", "1950"),
    ("c. 1931", "1926–1936"),
    ("by about 1931", "1926–1936"),
    ("1931/32", "1931–1932"),
    ("1899/00", "1899–1900"),
    ("1931 or 1933", "1931–1933"),
    ("sometime between 1931 and 1935", "1931–1935"),
    ("between 1931–35", "1931–1935"),
    ("in the 1930s", "1930–1939"),
    ("the early 1930’s", "1930–1933"),
    ("mid-1930s", "1933–1936"),
    ("by the late 1930s", "1936–1939"),
    ("early to mid 1930s", "1930–1936"),
    ("the 1800s", "1800–1899"),
    ("late 18th century", "1760–1799"),
    ("by May 12, 1931", "1931"),
    ("by the 12th of Dec. 1931", "1931"),
    ("30 June–2 July 1939", "1939"),
    ("by the spring of 1931", "1931"),
    ("by 12.5.1931", "1931"),
    ("1931-05-12", "1931"),
    ("until his death in 1942", "1942"),
    ("1931, at the latest", "1931"),
    ("1931 (?)", "1931"),
    ("to the present", "2027"),
  )

  expect phrases_in("Roth, Paris, {phrase}") == ["{phrase} = {years}"]
}

test "a range is two dates" {
  expect phrases_in("1931–35") == ["1931 = 1931", "–35 = 1935"]
  expect phrases_in("by 1898-02") == ["by 1898 = 1898", "-02 = 1902"]
  expect phrases_in("1931–12 May 1950") == ["1931 = 1931", "–12 May 1950 = 1950"]
  expect phrases_in("1950s–60s") == ["1950s = 1950–1959", "–60s = 1960–1969"]
  expect phrases_in("1987–present") == ["1987 = 1987", "–present = 2027"]
}

test "a lot, a price or a number out of range isn't a year" {
  text = each("lot 1931", "inv. no. 1931", "for 1500 francs", "£1900", "1,931", "931", "7500")
  expect phrases_in(text).is_empty()
}

expect phrases_in("sold to the present owner").is_empty()
expect phrases_in("lot 12, 1950") == ["1950 = 1950"]
expect phrases_in("Saidie May, 1931") == ["1931 = 1931"]
expect phrases_in("By May, 1931") == ["By May, 1931 = 1931"]
