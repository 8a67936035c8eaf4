// A semicolon is never a direct transfer from an owner who's said to have lost the work, unless it
// leads to the taker who is named.
import ../../rules/years { Years }
import ../helpers {
  classes_in, classes_over, concerns_in, dates_in, has_contradiction, owners_in, pick,
}

fn after_roth(words: Str) -> Text { "Hugo Roth, 1920, {words}; Max Adler, 1950." }

test "a looted work doesn't stay with its owner" {
  paragraph = after_roth(each("looted during the war", "stolen", "confiscated"))
  expect owners_in(paragraph) == "Hugo Roth // Max Adler"
  expect concerns_in(paragraph) == [:seizure, :went_elsewhere]
  expect classes_in(paragraph) == "1933–1945 uncertain"
}

test "the year of a seizure ends the ownership, and doesn't start the next" {
  paragraph = after_roth("confiscated 1938")
  expect classes_in(paragraph) == "1933–1938 documented, 1939–1945 uncertain"
  expect not has_contradiction(paragraph)
}

test "a taker who is the next owner still gets it directly" {
  paragraph = after_roth("seized by the Gestapo, 1938; the Gestapo, 1938")
  expect owners_in(paragraph) == "Hugo Roth > the Gestapo > Max Adler"
  expect classes_in(paragraph) == "1933–1945 documented"
}

const verbs: List<Text> = [
  "looted", "stolen", "confiscated", "seized", "expropriated", "aryanized", "plundered",
  "requisitioned", "sequestered", "forfeited", "spoliated", "impounded", "nationalized",
]

// Each "@" is the place for a verb.
const seizures: List<Text> = [
  "@",
  "@ during the war",
  "@ in 1935",
  "@ in Vienna, 1935",
  "@ from his home",
  "until @ in 1935",
  "from whom @",
  "where it was @",
  "whose collection was @",
  "reported @",
  "illegally @",
  "probably @",
  "@ by the authorities",
  "@ by unknown persons",
  "@ by the Gestapo",
  "@ by his son",
  "@ by Karl Roth",
  "@ from the above",
  "sold to Adler, but @",
  "until its confiscation",
  "until the theft of 1935",
  "taken by the Nazis",
  "who lost it",
  "sold to Adler, then lost",
]

// None of these makes Adler the taker, or gives the year in which Roth lost the work.
const sequels: List<Text> = [
  "", ", sold 1950", " and sold to Max Adler, 1950", ", found by Max Adler, 1950",
  ", recovered by Adler in 1950", ", restituted 1948", ", until 1950", " (sale, Drouot, 1950)",
]

const holders: List<Text> = [
  "Hugo Roth, 1920, #",
  "Hugo Roth (1870–1950), Berlin, by 1920 (#)",
  "Hugo Roth, since 1920, #",
  "purchased 1920 by Hugo Roth, Berlin, #",
  "(Galerie Roth, Paris, 1920, #)",
]

test "however a work was taken, it goes straight to nobody else, and no later year is documented" (
  verb: u8,
  holder: u8,
  sequel: u8,
) {
  set_time_limit(120s)
  for seizure in seizures {
    words = seizure.replace("@", pick(verbs, verb)) + pick(sequels, sequel)
    paragraph = pick(holders, holder).replace("#", words) + "; Max Adler, 1950."
    expect (paragraph, owners_in(paragraph).ends_with(" // Max Adler")) == (paragraph, true)
    expect (paragraph, concerns_in(paragraph).has(:went_elsewhere)) == (paragraph, true)
    expect (paragraph, classes_over(paragraph, Years(1936, 1945)).contains("documented"))
      == (paragraph, false)
  }
}

test "where a work turned up doesn't date its seizure" {
  words =
    each("in Switzerland in 1946", "Munich Central Collecting Point, 1946", "with Weiss, 1946")
  expect classes_in(after_roth("{each(verbs)}, {words}")) == "1933–1945 uncertain"
}

test "a seizure's own date is used, however it's put" {
  words = each("@ 1938", "@, Vienna, 1938", "until @ in 1938", "@ by the authorities, May 1938")
  expect classes_in(after_roth(words.replace("@", each(verbs))))
    == "1933–1938 documented, 1939–1945 uncertain"
}

test "any taker who's named may be the next owner" {
  taker = each("the Gestapo", "Karl Roth", "his son", "the state")
  words = each("seized by @, 1938", "looted and confiscated by @", "seized in Vienna, 1938, by @")
  expect owners_in(after_roth("{words}; @, 1938".replace("@", taker)))
    == "Hugo Roth > {taker} > Max Adler"
}

test "words that don't take the work from this owner leave the transfer direct" {
  words = each(
    "never confiscated",
    "it was not looted",
    "hidden to avoid confiscation",
    "previously stolen",
    "invoice stolen",
    "purchased at a sale of confiscated art",
    "taken by him to New York",
  )

  expect owners_in(after_roth(words)) == "Hugo Roth > Max Adler"
}

test "an owner hasn't lost the work by being its taker" {
  words = each(
    "seized from the above",
    "seized from Hugo Roth",
    "by whom seized",
    "seized by them",
    "seized by the Gestapo",
  )

  expect owners_in("Hugo Roth, 1920; the Gestapo, 1938, {words}; Max Adler, 1950.")
    == "Hugo Roth > the Gestapo > Max Adler"
}

expect owners_in("Hugo Roth, 1900; Karl Roth, 1920, seized from Roth; Max Adler, 1950.")
  == "Hugo Roth > Karl Roth // Max Adler"

test "a seizure in square brackets counts, though its date doesn't" {
  paragraph = after_roth("[confiscated 1938]")
  expect owners_in(paragraph) == "Hugo Roth // Max Adler"
  expect concerns_in(paragraph) == [:seizure, :went_elsewhere]
  expect classes_in(paragraph) == "1933–1945 uncertain"
}

test "any seizure gives the same gap and note in square brackets, and dates nothing" (
  verb: u8,
  sequel: u8,
) {
  set_time_limit(120s)
  for wording in seizures.map(seizure => seizure + pick(sequels, sequel))
      + ["never @", "invoice @"] {
    words = wording.replace("@", pick(verbs, verb))
    for next in ["Max Adler", "the Gestapo"] {
      bare = "Hugo Roth, 1920, {words}; {next}, 1950."
      bracketed = "Hugo Roth, 1920 [{words}]; {next}, 1950."
      is_gap = owners_in(bare).contains(" // ")
      expect (bracketed, owners_in(bracketed).contains(" // ")) == (bracketed, is_gap)
      expect concerns_in(bracketed).has(:seizure) == concerns_in(bare).has(:seizure)
      expect dates_in(bracketed)
        == dates_in("Hugo Roth, 1920{if is_gap { "." } else { ";" }} {next}, 1950.")
    }
  }
}

test "a seizure that opens the next entry doesn't make its buyer the taker" {
  entry = each("looted during the war and sold to Max Adler", "[whereabouts unknown] Max Adler")
  expect classes_in("Hugo Roth, 1920; {entry}, 1950.") == "1933–1945 uncertain"
}

test "whatever took the work before the next owner is named, the transfer isn't direct" {
  opening = each(
    "@ and sold to",
    "@ in Vienna, then given to",
    "@ from Roth, later purchased by",
    "@,",
    "[@]",
    "[@ by the Gestapo, 1938] sold to",
  )

  paragraph = "Hugo Roth, 1920; {opening.replace("@", each(verbs))} Max Adler, 1950."
  expect owners_in(paragraph) == "Hugo Roth // Max Adler"
  expect classes_in(paragraph) == "1933–1945 uncertain" and concerns_in(paragraph).size == 2
}

test "a seizure that brings in the next owner is a direct transfer" {
  opening = each("@ by", "@ in 1938 by", "@ from Roth by", "looted and @ by", "[@] by")
  expect owners_in("Hugo Roth, 1920; {opening.replace("@", each(verbs))} the Gestapo, 1938.")
    == "Hugo Roth > the Gestapo"
}

expect owners_in("Six; Roth, 1920, seized from the above by the Gestapo; Adler")
  == "Six > Roth // Adler"

expect classes_in("Hugo Roth, 1920; looted in Paris, 1938; Max Adler, 1950.")
  == "1933–1938 documented, 1939–1945 uncertain"
