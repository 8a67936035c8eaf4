import ../dates/dates { find_dates }
import ../names/names { find_name }
import ../tokens/tokens { tokenize }
import ./life_dates { split_life_dates }

fn describe(outcome: Outcome) -> Text {
  statement = match outcome {
    :stated(found) => found
    :life_date(_) => return "life"
    :unread(_) => return "unread"
  }

  kind = match statement.meaning {
    :acquired(_) => "acquired"
    :parted(_) => "parted"
    :held_by(_) => "held by"
    :still_held(_) => "still held"
    :seen(_) => "seen"
    :auctioned(_) => "auctioned"
  }

  "{kind} {statement.meaning.years().label()}{if statement.is_hedged { "?" } else { "" }}"
}

fn meanings_in(clause: Str) -> Text {
  (tokens, lives) = split_life_dates(tokenize(clause))
  dates = find_dates(tokens, 2027)
  name = find_name(tokens, dates) else panic("each of these clauses has a name")
  outcomes = read_dates(Parts { tokens, dates, name, is_auction: false })
  (lives.map(_ => Text("life")) + outcomes.map(describe)).join(", ")
}

test "each phrase gets its meaning" {
  (clause, meaning) = each(
    ("Roth, Paris, 1931", "acquired 1931"),
    ("Roth, Frankfurt am Main 1931", "acquired 1931"),
    ("purchased by Roth in 1931", "acquired 1931"),
    ("sold 1931 to Roth", "acquired 1931"),
    ("Roth, by descent, 1931", "acquired 1931"),
    ("Roth, acquired at the Adler sale, 1931", "acquired 1931"),
    ("Roth, from c. 1931", "acquired 1926–1936"),
    ("Roth, after 1931", "acquired 1932–9999"),
    ("Roth, after May 1931", "acquired 1931–9999"),
    ("Roth, 1931 or later", "acquired 1931–9999"),
    ("Roth, before 1931", "acquired 0–1930"),
    ("Roth, before the 1930s", "acquired 0–1929"),
    ("purchased 1931–32 by Roth", "acquired 1931–1932"),
    ("Roth, until 1950", "parted 1950"),
    ("Roth, sold by his heirs, 1950", "parted 1950"),
    ("Roth, from whom purchased by Adler, 1950", "parted 1950"),
    ("Roth, confiscated by the Gestapo in 1938", "parted 1938"),
    ("Roth, until his death, 1942", "parted 1942"),
    ("Roth, Paris (sale, Drouot, 12 May 1950, lot 4)", "parted 1950"),
    ("Roth, sold by 1950", "parted 0–1950"),
    ("Roth, until 1950–51", "parted 1950–1951"),
    ("Roth, until sometime after 1950", "parted 1951–9999"),
    ("Roth, until at least 1950", "still held 1950"),
    ("Roth, at least until 1950", "still held 1950"),
    ("Roth, until 1950 at least", "still held 1950"),
    ("Roth, still in 1950", "still held 1950"),
    ("Roth, still there in 1950", "still held 1950"),
    ("Roth (1929–d. 1956)", "acquired 1929, parted 1956"),
    ("Roth, in 1931", "seen 1931"),
    ("Roth, between 1931 and 1935", "seen 1931–1935"),
    ("Roth, exhibited Basel, 1931, 1935", "seen 1931, seen 1935"),
    ("Roth, 1931–50", "acquired 1931, parted 1950"),
    ("Roth, from 1931 to 1950", "acquired 1931, parted 1950"),
    ("Roth, by 1931–at least 1950", "held by 1931, still held 1950"),
    ("purchased by Roth, 1931, sold 1950", "acquired 1931, parted 1950"),
    ("Roth, purchased 1920–by 1931", "acquired 1920, parted 0–1931"),
    ("Roth, 1987–present", "acquired 1987, still held 2027"),
  )

  expect meanings_in(clause) == meaning
}

test "by 1931 is never a purchase, however it's put" {
  opening =
    each("Roth, ", "Roth ", "purchased by Roth, ", "sold to Roth, Paris, ", "Roth, acquired ")
  phrase = each(
    "by 1931",
    "By 1931",
    "by May 1931",
    "by May, 1931",
    "by 12 May 1931",
    "by late 1931",
    "by the end of 1931",
    "by at least 1931",
    "from at least 1931",
    "no later than 1931",
    "in or before 1931",
    "1931 or earlier",
    "by the time of the Basel sale in 1931",
  )

  expect meanings_in(opening + phrase) == "held by 1931"
}

test "by 1931 is no purchase when it comes first, or with words that the page doesn't know" {
  clause = each(
    "by 1931, Roth",
    "purchased by 1931 by Roth",
    "Roth, by Whitsun 1931",
    "by Whitsun 1931, Roth",
    "Roth, by the autumn salon of 1931",
  )

  expect meanings_in(clause) == "held by 1931"
}

test "a hedge covers the dates that it's attached to" {
  expect meanings_in("Roth, by 1931, probably until 1950") == "held by 1931, parted 1950?"
  expect meanings_in("Roth, probably 1931–50") == "acquired 1931?, parted 1950?"
  expect meanings_in("Roth, 1931?–50") == "acquired 1931?, parted 1950"
}

test "a vaguer date never says more than a plain one" {
  expect meanings_in("Roth, before 1930s or 1950") == "acquired 0–1949"
  expect meanings_in("Roth, until after the 1920s or 1930s") == "parted 1921–9999"
  expect meanings_in("Roth, before c. 1930s") == "acquired 0–1943"
  expect meanings_in("Roth, 1930 or {each("after 1935", "1935 or later")}") == "acquired 1930–1935?"
}

test "life dates aren't dates of ownership" {
  expect meanings_in("Roth (1870–1942), Paris, by 1931") == "life, held by 1931"
  expect meanings_in("Roth (d. 1942), 1931") == "life, acquired 1931"
  expect meanings_in("purchased from Adler (1850–1925) by Roth, 1920") == "life, acquired 1920"
  expect meanings_in("Roth, Paris (1931–1950)") == "acquired 1931, parted 1950"
}

test "a year that may be about something else is left unread" {
  clause = each(
    "Roth, named in a 1961 letter",
    "Roth, 1200 Fifth Avenue",
    "Roth, who moved to New York in 1941",
    "Roth, not in Paris by 1931",
    "Roth, acquired by Adler, 1950",
    "Roth, whereabouts unknown 1939–45",
    "purchased from Adler (who had it since 1920) by Roth",
  )

  expect meanings_in(clause) == "unread"
}

expect meanings_in("Roth, 1920, Adler, 1935") == "acquired 1920, unread"
