// Something in the paragraph that the curator should look at, apart from the years' verdicts.
import ../rules/entry { Span }

pub type Concern =
  | guessed_gap
  | inner_mark
  | unmatched
  | unread_year
  | future_year
  | no_name
  | two_owners
  | another_owner
  | went_elsewhere
  | lost_between
  | lost_earlier
  | restitution
  | held_after_loss
  | other_lender
  | holder_or_owner
  | short_life
  | held_after_death
  | seizure

pub data Remark { concern: Concern, words: Span }

pub table advice(concern: Concern) -> Str {
  :guessed_gap      => "was read as the end of an entry. If the entry goes on, put a comma after it."
  :inner_mark       => "is in parentheses, so it ends no entry. If another owner follows, close them first."
  :unmatched        => "has no partner, so it was passed over."
  :unread_year      => "wasn’t used, since it may not be a date of ownership. If it is, reword it."
  :future_year      => "is in the future, so it wasn’t used."
  :no_name          => "doesn’t say who got the work, so it documents no year."
  :two_owners       => "is a second start for one owner. Is a semicolon or a period missing before it?"
  :another_owner    => "seems to bring in another owner, who needs an entry of their own."
  :went_elsewhere   => "doesn’t lead to the next owner, so the semicolon after it was read as a possible gap."
  :lost_between     => "comes between two owners, so the semicolon before it was read as a possible gap."
  :lost_earlier     => "means that the work had been lost, so the semicolon before whoever got it was read as a possible gap."
  :restitution      => "suggests an earlier loss that the paragraph doesn’t tell of. Who lost the work, and when?"
  :held_after_loss  => "comes after the work left its owner, so it was read as an unnamed owner’s, after a possible gap."
  :other_lender     => "isn’t the owner before, so this was read as an unnamed owner’s. If that’s the owner, add an entry."
  :holder_or_owner  => "was read as the holder. If that’s the owner, say who had the work from them."
  :short_life       => "was read as life dates. If they’re years of ownership, put them after a comma."
  :held_after_death => "has this owner dead before the work left them. Was it with an estate?"
  :seizure          => "suggests a forced loss. A documented year isn’t always a lawful one."
}
