// When an entry is the first to look back on a loss, its owner never gets the work by a direct
// transfer.
import ../helpers { classes_in, concerns_in, dates_in, owners_in }

test "a restituted work had been lost" {
  entry = each(
    "restituted to the heirs of Hugo Roth, 1950",
    "the heirs of Hugo Roth, 1950, by restitution",
  )

  paragraph = "Hugo Roth, 1920; {entry}."
  expect owners_in(paragraph) == "Hugo Roth // the heirs of Hugo Roth"
  expect classes_in(paragraph) == "1933–1945 uncertain" and concerns_in(paragraph).size == 1
}

test "a recovered work had been lost, which explains its restitution" {
  paragraph =
    "Hugo Roth, 1920; recovered by the Allies, 1946; restituted to the heirs of Hugo Roth, 1947."
  expect owners_in(paragraph) == "Hugo Roth // the Allies > the heirs of Hugo Roth"
  expect classes_in(paragraph) == "1933–1945 uncertain" and concerns_in(paragraph).size == 1
}

test "a confiscation that's looked back on comes before the entry, and not after it" {
  paragraph = "Hugo Roth, 1925; Max Adler, 1947, after its confiscation; Aldgate Bank, 1950."
  expect owners_in(paragraph) == "Hugo Roth // Max Adler > Aldgate Bank"
  expect dates_in(paragraph)[1] == "acquired in 1947, left in 1950"
  expect classes_in(paragraph) == "1933–1945 uncertain"
}

test "a stored work that was restituted, or never returned, didn't stay with its owner" {
  (words, owners) = each(
    ("; restituted to Hugo Roth, 1947", "Hugo Roth // Hugo Roth > Aldgate Bank"),
    (", never returned", "Hugo Roth // Aldgate Bank"),
    (", never recovered", "Hugo Roth // Aldgate Bank"),
  )

  paragraph = "Hugo Roth, 1925; stored with Schenker, 1939{words}; Aldgate Bank, 1950."
  expect owners_in(paragraph) == owners and concerns_in(paragraph).size == 1
  expect classes_in(paragraph) == "1933–1939 documented, 1940–1945 uncertain"
}

test "a loss that has been told of makes no second gap or note" {
  paragraph = "Hugo Roth, 1920; confiscated by the ERR, 1941; recovered by the Allies, 1945; "
    + "restituted to the heirs of Hugo Roth, 1947."
  expect owners_in(paragraph) == "Hugo Roth > the ERR > the Allies > the heirs of Hugo Roth"
  expect classes_in(paragraph) == "1933–1945 documented" and concerns_in(paragraph) == [:seizure]
}

test "the years that an owner is said to have had stay documented" {
  paragraph = "Hugo Roth, 1920; Max Adler, 1936–99; restituted to the heirs of Hugo Roth, 1999."
  expect owners_in(paragraph) == "Hugo Roth > Max Adler // the heirs of Hugo Roth"
  expect classes_in(paragraph) == "1933–1945 documented" and concerns_in(paragraph).size == 1
}

// Each "#" is the place for the owner and the date.
const restitutions_and_recoveries: List<Text> = [
  "restituted to #",
  "Restituted by the French state to #",
  "restitution to #",

  "repatriated to #",
  "recovered by #",

  "#, by restitution",
  "# (through restitution)",
  "# [by restitution]",
  "# (restitution)",
  "#, following its recovery",
  "#, to whom the painting was restituted",
  "#, by whom recovered",
]

const earlier_losses: List<Text> = [
  "#, after its confiscation",
  "# (following its seizure)",
  "# [after the theft]",
  "#, after the Nazi confiscation",
  "#, after its confiscation by the Gestapo",
  "#, after its confiscation from Karl Six (1870–1942)",
  "#, after it had been looted",
  "#, after the painting was stolen",
  "#, after being seized",
  "#, having been lost",
  "#, after its loss",
  "#, after its disappearance",
  "#, previously stolen",
  "#, formerly believed lost",
  "#, previous whereabouts unknown",
  "[previously stolen] #",
  "after its confiscation from Karl Six, Vienna, sold to #",
  "purchased after its confiscation by #",
]

const earlier_entries: List<Text> = [
  "Hugo Roth, 1920",
  "Karl Six, 1900; Hugo Roth, by 1920, never confiscated",
  "Hugo Roth, 1920; stored with Schenker, 1930",
  "Hugo Roth, 1920; lent to Weiss, 1925; returned 1930",
]

const sequels: List<Text> = [
  ".",
  "; Aldgate Bank, 1950.",
  ", until 1950; Aldgate Bank.",
  ", sold 1950; Aldgate Bank.",
  ", sold to Weiss; Aldgate Bank.",
  ", lent to Weiss, 1948; Aldgate Bank, 1950.",
]

test "whatever looks back on a loss reads as a period before the entry does, with a note" {
  set_time_limit(120s)
  wording = each(restitutions_and_recoveries + earlier_losses)
  for before in earlier_entries {
    for owner in ["Max Adler, 1947", "Hugo Roth, by 1947"] {
      for sequel in sequels {
        worded = "{before}; {wording.replace("#", owner)}{sequel}"
        plain = "{before}. {owner}{sequel}"
        expect (worded, owners_in(worded)) == (worded, owners_in(plain))
        expect concerns_in(worded).size > concerns_in(plain).size

        // A "by" or a "following" loosens the next date, as it does before any other noun.
        is_loosened = wording is "#, by restitution" | "#, following its recovery"
        if is_loosened and sequel.starts_with(",") { continue }
        expect (worded, dates_in(worded)) == (worded, dates_in(plain))
      }
    }
  }
}

test "a holder who buys after a loss doesn't get the work directly" {
  words = each("after its confiscation", "following its restitution")
  expect owners_in("Roth, 1920; Weiss, on loan 1930, purchased 1947 {words}; Adler")
    == "Roth // Weiss > Adler"
}

expect owners_in("Roth, 1920; by restitution to Adler, 1947") == "Roth // Adler"
expect owners_in("Roth, 1920; his heirs, 1950 (restituted)") == "Roth // his heirs"
expect owners_in("Roth, 1920; after its confiscation, Adler, 1947").starts_with("Roth // ")
expect owners_in("Roth, 1920; Max Adler, 1947, restituted to Adler") == "Roth // Max Adler"
expect concerns_in("Roth, 1920, recovered 1946 by Weiss; Adler") == [:went_elsewhere]
expect owners_in("Roth, 1920; found and recovered by the Allies, 1946").starts_with("Roth // ")

test "an owner whose restitution is in the entry before doesn't get the work directly" {
  words = each(
    "restituted to the heirs of Hugo Roth",
    "by restitution to the heirs of Roth",
    "recovered by the heirs of Hugo Roth",
    "from whom recovered",
  )

  owner = each("Hugo Roth", "Max Adler")
  paragraph = "{owner}, 1920, {words}; the heirs of Hugo Roth, 1950."
  expect owners_in(paragraph) == "{owner} // the heirs of Hugo Roth"
}

test "the date of a loss that's looked back on isn't the owner's" {
  words = each(" in 1938", ", Vienna, 1938", " by the Gestapo, 1938", " (1938)", ", 1938–39")
  for (owner, start) in [("Adler, 1947", "in 1947"), ("Adler", "between 1920 and 1950")] {
    paragraph = "Roth, 1920; {owner}, after its confiscation{words}; Aldgate Bank, 1950."
    expect dates_in(paragraph)[1] == "acquired {start}, left in 1950"
    expect concerns_in(paragraph).has(:unread_year)
  }
}

test "an owner's own loss still makes its gap after them" {
  words = each(
    "after which it was confiscated",
    "after his death confiscated",
    "following the Anschluss seized by the Gestapo",
    "after the Aryanization of his firm",
    "until after its confiscation",
    "and after its confiscation, auctioned",
    "sold after its confiscation",
    "sold 1941, after its confiscation",
    "after its confiscation sold to Adler",
    "after its confiscation with Karl Weiss",
    "after its confiscation stored with Schenker, 1944",
    "following its confiscation in 1938",
    "having lost it in the war",
    "exhibited 1938 after its confiscation",
    "never restituted",
    "not recovered",
  )

  expect owners_in("Karl Six, 1900; Hugo Roth, 1920, {words}; Max Adler, 1950.")
    .starts_with("Karl Six > Hugo Roth // ")
}

// The loss may have come before Roth or after.
expect owners_in("Six; Roth, restituted 1947 after its seizure; Adler") == "Six // Roth // Adler"

// Nobody comes before Roth to have lost it.
expect owners_in("Roth, 1920, after its confiscation, sold in 1939; Adler") == "Roth // Adler"

test "words that look back on no loss of the work make no gap" {
  words = each(
    "after the loss of his wife",
    "invoice previously lost",
    "invoice never recovered",
    "not previously stolen",
    "restitution claim rejected",
  )

  expect owners_in("Roth, 1920; Adler, 1930, {words}; Weiss") == "Roth > Adler > Weiss"
}

test "after any earlier loss, seizure or recovery, a restitution or a recovery adds no gap or note" {
  before = each(
    "Hugo Roth, 1920, lost; Weiss",
    "Hugo Roth, 1920 [looted]; Weiss",
    "Hugo Roth, 1920; whereabouts unknown; Weiss",
    "Hugo Roth, 1920; Weiss, by whom seized",
    "Hugo Roth, 1920; Weiss, after its loss",
    "Hugo Roth, 1920. Recovered by Weiss",
  )

  for wording in restitutions_and_recoveries {
    (worded, plain) = ("{before}; {wording.replace("#", "Adler, 1947")}", "{before}; Adler, 1947")
    expect (worded, owners_in(worded), concerns_in(worded))
      == (worded, owners_in(plain), concerns_in(plain))
  }
}

test "a restitution that brings in no owner after a semicolon gets one note, and no gap" {
  (paragraph, owners) = each(
    ("Restituted to Roth, 1920–50", "Roth"),
    ("Roth, 1920–50. Restituted to Adler", "Roth // Adler"),
    ("Roth, 1920; Adler, 1930, restituted 1999; Weiss", "Roth > Adler > Weiss"),
    ("Roth, 1920–50 [restitution claim]; Weiss", "Roth > Weiss"),
    ("Roth, 1920; stored with Schenker, 1930, restituted; Weiss, 1950", "Roth > Weiss"),
    ("Roth, 1920, recovered after the war; Weiss, 1950", "Roth > Weiss"),
  )

  expect owners_in(paragraph) == owners and concerns_in(paragraph).size == 1
}

test "an earlier restitution doesn't explain a second one" {
  paragraph = "Hugo Roth, 1920; Max Adler, 1930; restituted to Hugo Roth, 1936; Karl Weiss, 1940; "
    + "restituted to the heirs of Hugo Roth, 1950."
  expect owners_in(paragraph)
    == "Hugo Roth > Max Adler // Hugo Roth > Karl Weiss // the heirs of Hugo Roth"
  expect concerns_in(paragraph) == [:lost_earlier, :lost_earlier]
  expect classes_in(paragraph) == "1933–1935 uncertain, 1936–1940 documented, 1941–1945 uncertain"
}

test "a forced sale doesn't explain a restitution" {
  paragraph = "Hugo Roth, 1920; forced sale, Graupe, 1935; Max Adler, 1935; "
    + "restituted to the heirs of Hugo Roth, 1950."
  expect owners_in(paragraph)
    == "Hugo Roth > forced sale, Graupe > Max Adler // the heirs of Hugo Roth"
  expect concerns_in(paragraph) == [:seizure, :lost_earlier]
  expect classes_in(paragraph) == "1933–1935 documented, 1936–1945 uncertain"
}
