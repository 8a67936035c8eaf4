import ./entry { Entry }
import ./sketches { bought, held_by, owner, period, semicolon, until, until_at_least }

// A letter for each year from 1930 to 1939.
fn thirties(entries: [Entry]) -> Text {
  timeline = Timeline(entries)
  var letters = ""
  for year in 1930..=1939 { letters.add(verdict_on(timeline, year).label.first_bytes(1)) }
  letters
}

expect thirties([]) == "UUUUUUUUUU"
expect thirties([owner([held_by(1931)])]) == "UDUUUUUUUU"
expect thirties([owner([held_by(1931), until_at_least(1935)])]) == "UDDDDDUUUU"
expect thirties([owner([bought(1931), until(1935)], standing: :unnamed)]) == "UUUUUUUUUU"

test "the mark between two owners decides the years between their dates" {
  expect thirties([owner([bought(1931)], link: semicolon), owner([bought(1936)])]) == "UDDDDDDUUU"
  expect thirties([owner([bought(1931)], link: period), owner([bought(1936)])]) == "UDUUUUDUUU"
}

test "a direct transfer with no date leaves the owner uncertain" {
  expect thirties([owner([bought(1931)], link: semicolon), owner([held_by(1936)])]) == "UDUUUUDUUU"
}

test "a gap with no whole year in it marks the years that it touches" {
  first = owner([bought(1930), until(1934)], link: period)
  expect thirties([first, owner([bought(1934), until(1939)])]) == "DDDDUDDDDD"
  expect thirties([first, owner([bought(1935), until(1939)])]) == "DDDDUUDDDD"
  expect thirties([first, owner([bought(1936), until(1939)])]) == "DDDDDUDDDD"
}

test "only the years between two clashing dates are contradictory" {
  first = owner([bought(1930), until(1936)], link: period)
  expect thirties([first, owner([held_by(1933), until(1939)])]) == "DDDCCCCDDD"
}

test "two different dates for one transfer clash only across a semicolon" {
  second = owner([bought(1936), until(1939)])
  expect thirties([owner([bought(1930), until(1933)], link: semicolon), second]) == "DDDCCCCDDD"
  expect thirties([owner([bought(1930), until(1933)], link: period), second]) == "DDDDUUDDDD"
}
