// A loss is a loss however it's brought in, and only if it's the work's.
import ../helpers { classes_in, concerns_in, dates_in, owners_in }

const owners: List<Text> = [
  "Hugo Roth, 1920#",
  "Hugo Roth, by 1920, Berlin#",
  "1920, Hugo Roth#",
  "(Galerie Roth, 1920#)",
  "Hugo Roth, 1920 [see file#]",
  "Hugo Roth, 1920; stored with Schenker, 1930#",
]

const marks: List<Text> = [", ", " – ", " - ", "—", ": "]

fn paragraphs_with(words: Str) -> List<Text> {
  owners.flat_map(
    owner => marks.map(mark => "{owner.replace("#", mark + words)}; Aldgate Bank, 1950.")
  )
}

// Each "@" is the place for the work.
const losses: List<Text> = [
  "lost",
  "Lost",
  "Believed lost",
  "the painting's whereabouts unknown",
  "Whereabouts unknown",
  "subsequent whereabouts unknown",
  "later location unknown",
  "wartime whereabouts unknown",
  "believed lost",
  "believed destroyed",
  "declared missing",
  "officially declared lost",
  "considered lost",
  "feared destroyed",
  "recorded as missing",
  "since lost",
  "never recovered",
  "never returned",
  "never returned to Roth",
  "@ has never been recovered",
  "not restituted",
  "who lost @",
  "who had lost @ in the war",
  "@ went missing",
  "@ is missing",
  "@ has been lost",
  "after which @ was declared missing",
  "and @ later disappeared",
]

test "any loss, after any mark, makes a gap with a note" {
  set_time_limit(120s)
  for paragraph in paragraphs_with(
    each(losses).replace("@", each("it", "the painting", "the work"))
  ) {
    expect (paragraph, owners_in(paragraph).ends_with(" // Aldgate Bank")) == (paragraph, true)
    expect (paragraph, concerns_in(paragraph)) == (paragraph, [:went_elsewhere])
    expect (paragraph, classes_in(paragraph)) == (paragraph, "1933–1945 uncertain")
  }
}

test "a loss's date reads after any mark as it does after a comma" {
  ending = "{each("lost", "believed missing")}{each(" 1940", " since 1940", " 1939–45")}; Adler"
  (dashed, plain) = ("Roth, 1920–50{each(marks)}{ending}", "Roth, 1920–50, {ending}")
  expect dates_in(dashed) == dates_in(plain) and concerns_in(dashed) == concerns_in(plain)
}

const no_losses: List<Text> = [
  "invoice missing",
  "missing invoice",
  "invoice: missing",
  "sales receipt – lost",
  "who lost the painting's invoice",
  "invoice declared missing",
  "the invoice for the painting is missing",
  "never lost",
  "invoice never returned",
  "never declared missing",
  "not believed lost",
  "who never lost the painting",
  "who lost his fortune",
  "a long-lost study",
  "as a copy of a lost painting",
]

test "no mark makes a loss of words that are about something else" {
  for paragraph in paragraphs_with(each(no_losses)) {
    expect (paragraph, classes_in(paragraph)) == (paragraph, "1933–1945 documented")
  }
}

test "the loss of paperwork makes no gap, and that of a collection does" {
  (words, link, note_count, class) = each(
    ("papers confiscated", ">", 1, "documented"),
    ("certificate never returned", ">", 0, "documented"),
    ("photograph missing", ">", 0, "documented"),
    ("collection confiscated", "//", 2, "uncertain"),
  )

  paragraph = "Hugo Roth, 1920, {words}; Aldgate Bank, 1950."
  expect owners_in(paragraph) == "Hugo Roth {link} Aldgate Bank"
  expect concerns_in(paragraph).size == note_count and classes_in(paragraph) == "1933–1945 {class}"
}
