// Collects what was set aside or is worth a look, as an owner or a custody is read.
import ../../rules/entry { Span, Statement }
import ../../rules/meaning { Meaning }
import ../../rules/years { Year, distant_future, distant_past }
import ../dates/dates { is_dated }
import ../dates/numerals { is_other_number, looks_like_year }
import ../losses/seizures { is_seizure_at }
import ../parts/parts { Parts }
import ../parts/statements { Outcome, is_start }
import ../remark { Concern, Remark }
import ../tokens/tokens { Token, is_capitalized_at, span_of, text_at }
import ../words/vocabulary { sense_at }

// `asides` are the words that say nothing about ownership, such as life dates.
pub data Notes { asides: List<Span> = [], remarks: List<Remark> = [] }

// Begins by setting aside these life dates, and whatever is in square brackets.
pub fn Notes.new(lives: [Span], tokens: [Token]) -> Notes {
  Notes { asides: lives + tokens.filter(token => token.kind == :aside).map(token => token.span) }
}

pub fn Notes.point_out(edit self, concern: Concern, words: Span) {
  @remarks.push(Remark { concern, words })
}

pub fn Notes.extend(edit self, other: Notes) {
  @asides.extend(other.asides)
  @remarks.extend(other.remarks)
}

// Returns the statements that can be used, and notes the other dates.
pub fn Notes.sift(edit self, outcomes: [Outcome], this_year: Year) -> List<Statement> {
  claim every statement in result { outcomes.has(:stated(statement)) }

  var usable = List<Statement>()
  for outcome in outcomes {
    match outcome {
      :stated(statement) if statement.meaning.years().first > this_year =>
        @point_out(:future_year, statement.words)
      :stated(statement) => usable.push(statement)
      :life_date(words) => @asides.push(words)
      :unread(words) => @point_out(:unread_year, words)
    }
  }

  usable
}

// Notes each year that's in no date, each word of force, and each buyer who has no entry.
pub fn Notes.check_words(edit self, parts: Parts) {
  for at, token in parts.tokens {
    if looks_like_year(token) and not is_dated(parts.dates, at) {
      if is_other_number(parts.tokens, at) {
        @asides.push(token.span)
      } else {
        @point_out(:unread_year, token.span)
      }
    }

    if suggests_force(parts.tokens, at) { @point_out(:seizure, token.span) }
    if at >= parts.name.to and introduces_buyer(parts, at) {
      @point_out(:another_owner, span_of(parts.tokens[at..at + 3]))
    }
  }
}

fn suggests_force(tokens: [Token], at: Int) -> Bool {
  inside = tokens[at].words_inside()
  for position in 0..inside.size {
    if suggests_force(inside, position) { return true }
  }

  is_seizure_at(tokens, at) or tokens[at].text is "forced" | "duress"
}

// As in "where acquired by Adler".
fn introduces_buyer(parts: Parts, at: Int) -> Bool {
  sense_at(parts.tokens, at) == :getting
    and text_at(parts.tokens, at + 1) == "by"
    and is_capitalized_at(parts.tokens, at + 2)
    and not is_dated(parts.dates, at + 1)
}

// Notes a second start among one owner's statements.
pub fn Notes.check_starts(edit self, statements: [Statement]) {
  starts = statements.filter(statement => gives_start(statement.meaning))
  if starts.get(1) is some(second) { @point_out(:two_owners, second.words) }
}

// "After 1920 and before 1925" is a single start, so an open-ended date isn't counted.
fn gives_start(meaning: Meaning) -> Bool {
  years = meaning.years()
  is_start(meaning) and years.first > distant_past and years.last < distant_future
}
