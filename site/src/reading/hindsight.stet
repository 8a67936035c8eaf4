// Finds where an entry looks back on a loss that came before its owner got the work.
import ../rules/entry { Span }
import ../rules/years { distant_future }
import ./context { context_after_name }
import ./dates { DatePhrase, find_dates }
import ./departures { Parties, find_departures }
import ./life_dates { split_life_dates }
import ./names { Name, find_name }
import ./naming { is_circumstance }
import ./restitutions { brings_work_to_owner, is_regaining }
import ./tokens { Token, with_asides_opened }

// `words` say that the owner got the work after a loss.
pub data Hindsight { tokens: List<Token>, words: Span? = none }

// An entry's words, with its life dates taken out and its square brackets opened.
data Story { words: List<Token>, dates: List<DatePhrase>, name: Name }

// Only the first `own_count` tokens are the owner's, if a custody follows them. `unexplained` has
// the restitutions and recoveries that no earlier words explain.
pub fn find_hindsight(tokens: [Token], own_count: Int, unexplained: Set<Span>) -> Hindsight {
  var found = Hindsight { tokens }
  own = with_asides_opened(tokens[..own_count])
  if not own.any(word => unexplained.has(word.span)) { return found }

  story = story_of(tokens)
  end = own[own.size - 1].span.to
  words = story.words[..story.words.partition_point(word => word.span.to <= end)]
  if words.find_where(word => is_regaining(word) and unexplained.has(word.span)) is some(at)
      and story.is_regained_by_owner(at) {
    found.words = words[at].span
  }

  found
}

fn story_of(tokens: [Token]) -> Story {
  written = split_life_dates(tokens).0
  words = with_asides_opened(written)

  // Only the dates' positions and order matter here, and those are the same in any year.
  name = find_name(written, find_dates(written, distant_future))
    else Name { from: written.size, to: written.size }
  from = with_asides_opened(written[..name.from]).size
  Story {
    dates: find_dates(words, distant_future),
    name: Name { from, to: from + name.to - name.from },
    words,
  }
}

// The first word of "found and recovered by the Allies" passes for the name.
fn Story.is_regained_by_owner(self, at: Int) -> Bool {
  at <= @name.from
    or is_circumstance(@words[@name.from..@name.to])
    or (not @has_parted(at) and brings_work_to_owner(@words, @dates, at))
}

// Whether the words before this position have the work leave the owner.
fn Story.has_parted(self, at: Int) -> Bool {
  if at <= @name.to { return false }
  parties = Parties { owner: @words[@name.from..@name.to], previous: [] }
  context_after_name(@words[@name.to..at]).role == :lost
    or not find_departures(@words[..at], @dates, @name.to, parties).is_empty()
}
