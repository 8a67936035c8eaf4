// Finds the words of an entry that turn away from its owner and the work, since a date among them
// is no date of ownership.
import ../dates/cues { loose_cue_at }
import ../dates/dates { DatePhrase, is_dated }
import ../tokens/tokens { Token, has_phrase_at, is_capitalized_at, text_at }
import ../words/owner_words { is_kin, kind_of }
import ../words/suffixes { is_suffix }
import ../words/vocabulary { is_verb_at, sense_at }
import ./names { Name, is_lead_in }

// The positions of those words. If the name is a holder's, it's itself another party's.
pub fn find_digressions(
  tokens: [Token],
  dates: [DatePhrase],
  name: Name,
  is_holder: Bool,
) -> Set<Int> {
  Set.of(
    about_other_party(tokens, dates, name, is_holder: is_holder)
      + about_other_matter(tokens, dates, name)
      + about_birth_or_death(tokens, dates)
  )
}

// As in "born in Berlin, 1902", but not "born Weiss, 1931", which has a maiden name.
fn about_birth_or_death(tokens: [Token], dates: [DatePhrase]) -> List<Int> {
  dates.map(date => date.from).filter(from => {
    var at = from - if text_at(tokens, from - 1) == "," { 2 } else { 1 }
    while is_capitalized_at(tokens, at) { at -= 1 }
    has_phrase_at(tokens, at - 1, "born in")
      or has_phrase_at(tokens, at - 1, "died in")
      or (text_at(tokens, at) is "born" | "died" and tokens.get(at + 1).map(kind_of) == :place)
  })
}

// As in "from Weiss, who had bought it in 1925". That runs to the end of its parenthesis, or to the
// owner's name.
pub fn about_other_party(
  tokens: [Token],
  dates: [DatePhrase],
  name: Name,
  is_holder: Bool = false,
) -> List<Int> {
  var found = List<Int>(), has_party = false, depth = 0, depth_of_who: Int? = none
  for at, token in tokens {
    if token.text == "(" { depth += 1 }
    if token.text == ")" { depth -= 1 }
    if at == name.from { has_party = is_holder }
    if at == name.from or depth < (depth_of_who else depth) { depth_of_who = none }
    if not is_dated(dates, at) and brings_in_party(tokens, at) { has_party = true }
    if has_party and token.text is "who" | "which" { depth_of_who = depth_of_who else depth }
    if depth_of_who is not none { found.push(at) }
  }

  found
}

fn brings_in_party(tokens: [Token], at: Int) -> Bool {
  match tokens[at].text {
    "from" | "through" | "via" | "to" => true
    "of" => sense_at(tokens, at - 1) == :inheriting or (at > 0 and is_kin(tokens[at - 1]))
    else => false
  }
}

// As in "director of the Kunsthalle from 1925". That runs to the next comma or verb of transfer.
fn about_other_matter(tokens: [Token], dates: [DatePhrase], name: Name) -> List<Int> {
  var found = List<Int>(), is_opening = true, has_strayed = false
  for at in name.to..tokens.size {
    if is_dated(dates, at) {
      is_opening = false
    } else if tokens[at].text is "," | "(" | ")" | ";" {
      is_opening = true
      has_strayed = false
    } else if is_verb_at(tokens, at) {
      is_opening = false
      has_strayed = false
    } else if is_opening and not is_opener(tokens[at]) {
      is_opening = false
      has_strayed = opens_other_matter(tokens, at)
    }

    if has_strayed { found.push(at) }
  }

  found
}

const openers: List<Text> = [
  "and", "then", "later", "who", "which", "where", "when", "he", "she", "they", "had", "was", "a",
  "an", "the",
]

// Whether the word leaves it to the next one to say what the phrase is about.
fn is_opener(word: Token) -> Bool {
  openers.has(word.text) or (word.casing == :lower and word.text.ends_with("ly"))
}

const words_of_holding: List<Text> = [
  "it", "his", "her", "their", "owned", "owner", "held", "kept", "retained", "remained",
  "remaining", "documented", "there", "dealer", "together", "as", "or", "sometime", "just", "soon",
  "long", "lot",
]

fn opens_other_matter(tokens: [Token], at: Int) -> Bool {
  is_known = words_of_holding.has(tokens[at].text)
    or is_lead_in(tokens, at)
    or sense_at(tokens, at) is not none
    or loose_cue_at(tokens, at) is not none
    or is_suffix(tokens[at..at + 1])
    or has_phrase_at(tokens, at, "date unknown -")
    or text_at(tokens, at + 1) is "de" | "du" | "des"  // As in "château de Ferrières".
  kind_of(tokens[at]) is :plain | :generic and not is_known
}
