// Something in the paragraph that the curator should look at, apart from the dates' verdicts.
import ../rules/entry { Span }

pub table Concern | advice: Str {
  guessed_gap     | "The period after this was read as a possible gap. If the same entry goes on, put a comma after it."
  unmatched       | "This has no partner, so it was passed over."
}

pub data Remark { concern: Concern, words: Span }
