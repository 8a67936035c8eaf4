// Reads the words that lead up to a date without being part of it, as "sold by his heirs," does.
import ./cues { Cue }
import ./tokens { Token, has_phrase_at, is_capitalized_at, text_at }
import ./vocabulary { sense_at, senses_in }

// What happened to the owner on the date, as far as a verb says. In "Roth, acquired by Adler,
// 1950" the date is about someone else, which is `unclear`.
pub type Role = unstated | gained | lost | sighted | unclear

pub data Context {
  role: Role = :unstated,
  cues: List<Cue> = [],
  is_hedged: Bool = false,
  // The position of the first word that mattered.
  first_word: Int? = none,
}

// Before the name, every verb of transfer is about the owner getting the work: "sold to Roth".
pub fn context_before_name(words: [Token]) -> Context {
  senses = senses_in(words)
  role: Role = if senses.any(sense => sense.is_transfer()) {
    :gained
  } else if senses.has(:sighting) {
    :sighted
  } else {
    :unstated
  }

  Context {
    role,
    cues: if deadlines_in(words, is_before_name: true).has(true) { [:by] } else { [] },
  }
}

pub fn context_after_name(words: [Token]) -> Context {
  deadlines = deadlines_in(words)
  var context = Context {}
  for at in 0..words.size {
    role = role_at(words, at, context, deadlines)
    cue = if deadlines[at] { some(Cue.by) } else { loose_cue(words[at].text) }
    is_doubt = sense_at(words, at)?.is_doubt() else false
    if role is some(found) { context.role = found }
    if cue is some(found) { context.cues.extend([found, :moment]) }
    if is_doubt { context.is_hedged = true }
    if role is not none or cue is not none or is_doubt {
      context.first_word = context.first_word else at
    }
  }

  if words.any(word => word.text is "not" | "never") { context.role = :unclear }
  context
}

table loose_cue(word: Str) -> Cue? {
  "until" or "till"      => Cue.until
  "still"                => Cue.still
  "before" or "prior"    => Cue.before
  "after" or "following" => Cue.after
  else                   => none
}

// For each word, whether it's the "by" of "by the time of the fair in 1931", and not that of "by
// descent" or "sold by Roth". When in doubt it is, since that reading claims the least.
fn deadlines_in(words: [Token], is_before_name: Bool = false) -> List<Bool> {
  var deadlines = List<Bool>(), expects_agent = false
  for at, word in words {
    follows_verb = expects_agent or sense_at(words, at - 1) == :getting
    is_bare = word.text == "by" and not follows_verb and not is_manner(words, at + 1)
    deadlines.push(is_bare or has_phrase_at(words, at, "by the time"))
    if takes_distant_agent(words, at, is_before_name) { expects_agent = true }
  }

  deadlines
}

// As in "sold at auction by his heirs". Whoever got the work is the owner, so once they've been
// named, the "by" of "acquired in Paris by" has nobody left to bring in.
fn takes_distant_agent(words: [Token], at: Int, is_before_name: Bool) -> Bool {
  if words[at].text == "owned" or has_phrase_at(words, at, "from whom") { return true }
  sense = sense_at(words, at) else return false
  sense.is_verb() and (is_before_name or sense is not :getting | :inheriting)
}

// Whether the word after a "by" says how the work passed, or points back to the owner.
pub fn is_manner(words: [Token], at: Int) -> Bool {
  text_at(words, at) is "whom" | "him" | "her" | "them"
    or sense_at(words, at) is some(:inheriting | :getting)
}

fn role_at(words: [Token], at: Int, so_far: Context, deadlines: [Bool]) -> Role? {
  if has_phrase_at(words, at, "from whom") { return Role.lost }
  next = text_at(words, at + 1)
  names_agent = next == "by" and not is_manner(words, at + 2) and not deadlines[at + 1]
  match try sense_at(words, at) {
    :getting if has_phrase_at(words, at - 2, "from whom") => Role.lost
    :getting => if names_agent { Role.unclear } else { Role.gained }
    :inheriting => if next == "to" { Role.lost } else { Role.gained }
    :giving | :returning if names_agent and is_capitalized_at(words, at + 2) => Role.unclear
    :giving | :returning | :seizing => Role.lost
    :auction if so_far.role == :unstated and so_far.cues.is_empty() => Role.lost
    :sighting => Role.sighted
    else => none
  }
}
