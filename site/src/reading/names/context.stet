// Reads the words that lead up to a date without being part of it, as "sold by his heirs," does.
import ../dates/cues { Cue, is_month, loose_cue_at }
import ../tokens/tokens { Token, has_phrase_at, is_capitalized_at, text_at }
import ../words/owner_words { is_kin, kind_of }
import ../words/vocabulary {
  is_denial, is_doubt_at, is_possessive, is_verb_at, sense_at, senses_in,
}

// What happened to the owner on the date, as far as a verb says. In "Roth, acquired by Adler,
// 1950" the date is about someone else, which is `unclear`.
pub type Role = unstated | gained | lost | sighted | unclear

pub data Context {
  role: Role = :unstated,
  cues: List<Cue> = [],
  is_hedged: Bool = false,
  is_loan: Bool = false,
  // The position of the first word that mattered.
  first_word: Int? = none,
}

// Before the name, every verb of transfer is about the owner getting the work: "sold to Roth".
pub fn context_before_name(words: [Token]) -> Context {
  senses = senses_in(words)
  role: Role = if senses.any(sense => sense.is_transfer()) {
    :gained
  } else if senses.has(:sighting) {
    :sighted
  } else {
    :unstated
  }

  Context {
    role,
    cues: if deadlines_in(words, is_before_name: true).has(true) { [:by] } else { [] },
  }
}

pub fn context_after_name(words: [Token]) -> Context {
  deadlines = deadlines_in(words)
  var context = Context {}, cue_end = 0
  for at in 0..words.size {
    if role_at(words, at, context, deadlines) is some(role) {
      context.role = role
      context.is_loan = words[at].text is "lent" | "loan"
      context.note_word(at)
    }

    if deadlines[at] { context.add_cue(:by, at) }
    if is_doubt_at(words, at) {
      context.is_hedged = true
      context.note_word(at)
    }

    if at >= cue_end { cue_end = context.read_loose_cue(words, at) }
  }

  if words.any(word => is_denial(word.text)) { context.role = :unclear }
  context
}

// For a date that comes before the name, as in "acquired before the fair of 1931 by Roth".
pub fn Context.with_cues_in(take self, words: [Token]) -> Context {
  var at = 0
  while at < words.size { at = @read_loose_cue(words, at) }
  self
}

// Returns the position after the cue, or after the word if there's none.
fn Context.read_loose_cue(edit self, words: [Token], at: Int) -> Int {
  (cue, to) = loose_cue_at(words, at) else return at + 1
  @add_cue(cue, at)
  to
}

// Nothing says how far "around the war in 1939" may be from that year, so it counts as a hedge.
fn Context.add_cue(edit self, cue: Cue, at: Int) {
  if cue == :about { @is_hedged = true } else { @cues.extend([cue, :moment]) }
  @note_word(at)
}

fn Context.note_word(edit self, at: Int) { @first_word = @first_word else at }

// For each word, whether it's the "by" of "by the time of the fair in 1931", and not that of "by
// descent" or "sold by Roth". When in doubt it is, since that reading claims the least.
fn deadlines_in(words: [Token], is_before_name: Bool = false) -> List<Bool> {
  // A "by" that ends the words before the name brings in that name.
  last_word = words.find_last_where(word => word.kind is :word | :number)
  var deadlines = List<Bool>(), expects_agent = false
  for at, word in words {
    follows_verb = expects_agent or sense_at(words, at - 1) == :getting
    deadlines.push(
      word.text == "by"
        and not is_manner(words, at + 1)
        and not (follows_verb and ((is_before_name and last_word == at) or is_agent(words, at + 1)))
    )
    if takes_distant_agent(words, at, is_before_name) { expects_agent = true }
  }

  deadlines
}

const other_agents: List<Text> = [
  "latter", "former", "above", "same", "order", "auction", "authorities", "court", "police",
  "customs", "private", "unknown", "anonymous",
]

// Whether the words after a "by" are someone who could sell or take a work, and not a time.
pub fn is_agent(words: [Token], from: Int) -> Bool {
  length = words[from..].find_where(
    word => word.text is "of" | "in" | "to" | "by" | "," or word.kind == :number
  )
  to = from + (length else words.size - from)

  // As in "by the Adler sale of 1931".
  is_event = text_at(words, to) == "of" and (words.get(to + 1)?.kind else :number) == :number
  if is_event or has_phrase_at(words, from, "the time") { return false }
  for word in words[from..to] {
    if is_month(word.text) { return false }
    if is_someone(word) { return true }
  }

  false
}

fn is_someone(word: Token) -> Bool {
  kind_of(word) is :own | :title | :person | :group | :body | :state | :generic
    or is_kin(word)
    or other_agents.has(word.text)
}

// As in "sold at auction by his heirs". Whoever got the work is the owner, so once they've been
// named, the "by" of "acquired in Paris by" has nobody left to bring in.
fn takes_distant_agent(words: [Token], at: Int, is_before_name: Bool) -> Bool {
  if words[at].text == "owned" or is_from_whom_at(words, at) { return true }
  sense = sense_at(words, at) else return false
  sense.is_verb() and (is_before_name or sense is not :getting | :inheriting)
}

// Whether the word after a "by" says how the work passed, or points back to the owner.
pub fn is_manner(words: [Token], at: Int) -> Bool {
  text_at(words, at) is "whom" | "him" | "her" | "them"
    or sense_at(words, at) is some(:inheriting | :getting)
}

// What the word here says of the owner, if it comes after their name and is the first verb.
pub fn role_of_verb(words: [Token], at: Int) -> Role? {
  if sense_at(words, at) == :getting and is_from_owner(words, at) { return Role.lost }
  role_at(words, at, Context {}, deadlines_in(words))
}

// Whether the verb here is that of "from whom it was purchased" or "from whose estate acquired".
// The owner may be the "he" of "from whom he bought it".
pub fn is_from_owner(words: [Token], verb: Int) -> Bool {
  for at in reverse 0..verb {
    if is_from_whom_at(words, at) { return true }
    if is_verb_at(words, at) or words[at].text is "he" | "she" | "they" | ";" { break }
  }

  false
}

pub fn is_from_whom_at(words: [Token], at: Int) -> Bool {
  match words[at].text {
    "from" => text_at(words, at + 1) is "whom" | "whose" | "where"
    "at" => text_at(words, at + 1) == "whose"
    else => false
  }
}

fn role_at(words: [Token], at: Int, so_far: Context, deadlines: [Bool]) -> Role? {
  if has_phrase_at(words, at, "from whom") { return Role.lost }
  next = text_at(words, at + 1)
  names_agent = next == "by" and not is_manner(words, at + 2) and not deadlines[at + 1]
  match try sense_at(words, at) {
    :getting if has_phrase_at(words, at - 2, "from whom") => Role.lost
    :getting => if names_agent { Role.unclear } else { Role.gained }
    :inheriting if is_owners_gift(words, at) => Role.lost
    :inheriting => if next == "to" { Role.lost } else { Role.gained }
    :giving | :returning if is_given_to_owner(words, at) => Role.gained
    :giving | :returning if names_agent and is_capitalized_at(words, at + 2) => Role.unclear
    :giving | :returning | :seizing => Role.lost
    :auction if so_far.role == :unstated and so_far.cues.is_empty() => Role.lost
    :sighting => Role.sighted
    else => none
  }
}

// As in "his bequest".
fn is_owners_gift(words: [Token], at: Int) -> Bool {
  words[at].text is "gift" | "bequest" and is_possessive(text_at(words, at - 1))
}

// As in "to whom sold" and "bequeathed from the above", but not "given to her son".
fn is_given_to_owner(words: [Token], at: Int) -> Bool {
  next = words.get(at + 3)
  ends_at_her = next?.kind != :word or next?.text is some("in" | "by" | "on" | "from")
  has_phrase_at(words, at - 2, "to whom")
    or has_phrase_at(words, at - 4, "to whom it was")
    or ["to him", "to them", "from the above"].any(phrase => has_phrase_at(words, at + 1, phrase))
    or (has_phrase_at(words, at + 1, "to her") and ends_at_her)
}
