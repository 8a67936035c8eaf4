// What the supporting words promise a curator who reads only them, and the order of the owners.
import ./accounts { agrees, side_of }
import ./entry { Entry, Span, passes_directly }
import ./finding { Finding }
import ./grounds { involves, is_finding_on, naming_words, rests_on }
import ./histories { Ownership, has_it_in }
import ./sources { Change, Dating, ceiling_of, floor_of, is_given, is_no_later, years_of }
import ./timeline { Timeline }
import ./years { Year }

// An account of the year that's free to ignore every date and semicolon that isn't quoted.
spec fn fits_words(year: Year, entries: [Entry], words: [Span], account: [Ownership]) -> Bool {
  keeps_quoted_marks(entries, words, account) and every at in 0..entries.size {
    every statement in entries[at].statements {
      if words.has(statement.words) and entries[at].trusts(statement) {
        agrees(year, statement.meaning, account[at])
      }
    }
  }
}

spec fn keeps_quoted_marks(entries: [Entry], words: [Span], account: [Ownership]) -> Bool {
  account.size == entries.size
    and (every owned in account { owned.start <= owned.end })
    and every at in 0..entries.size - 1 {
      if passes_directly(entries[at], entries[at + 1]) and quotes_mark(words, entries[at]) {
        account[at].end == account[at + 1].start
      } else {
        account[at].end <= account[at + 1].start
      }
    }
}

spec fn quotes_mark(words: [Span], entry: Entry) -> Bool {
  entry.link.mark() is some(mark) and words.has(mark)
}

pub proof fn every_year_has_words(timeline: Timeline, year: Year, finding: Finding) {
  require is_finding_on(timeline, year, finding), not timeline.entries.is_empty()
  claim any entry in timeline.entries { finding.words.has(naming_words(entry)) }
}

// The words of a documented year name each owner, and by themselves put the work with them.
pub proof fn words_document_the_year(
  timeline: Timeline,
  year: Year,
  finding: Finding,
  account: [Ownership],
  at: Int,
) {
  require is_finding_on(timeline, year, finding), finding.verdict == :documented
  require fits_words(year, timeline.entries, finding.words, account), finding.owners.has(at)
  claim finding.words.has(timeline.entries[at].name) and has_it_in(account[at], year)

  keeps_quoted_ceiling(timeline, year, finding, account, Change { owner: at, edge: :start })
  keeps_quoted_floor(timeline, year, finding, account, Change { owner: at, edge: :end })
}

// The words of a contradictory year can't all be true, even with the rest of the paragraph left
// out.
pub proof fn words_contradict_the_year(
  timeline: Timeline,
  year: Year,
  finding: Finding,
  account: [Ownership],
) {
  require is_finding_on(timeline, year, finding), finding.verdict == :contradictory
  claim not fits_words(year, timeline.entries, finding.words, account)

  if not fits_words(year, timeline.entries, finding.words, account) { return }
  :clash(window) = finding.reason else return
  at = timeline.tenures.find_where(tenure => tenure.start == window or tenure.end == window)
    else return
  change = Change {
    owner: at,
    edge: if timeline.tenures[at].start == window { :start } else { :end },
  }

  one = floor_of(timeline, change) else return
  other = ceiling_of(timeline, change) else return
  bears_on(timeline, year, finding, one)
  bears_on(timeline, year, finding, other)
  keeps_quoted_date(timeline.entries, year, finding.words, account, one)
  keeps_quoted_date(timeline.entries, year, finding.words, account, other)
  keeps_quoted_order(timeline, year, finding, account, one.change, other.change)
}

proof fn keeps_quoted_floor(
  timeline: Timeline,
  year: Year,
  finding: Finding,
  account: [Ownership],
  change: Change,
) {
  require is_finding_on(timeline, year, finding), finding.verdict == :documented
  require fits_words(year, timeline.entries, finding.words, account)
  require finding.owners.has(change.owner), change.edge == :end
  claim year <= time_of(account, change)

  dating = floor_of(timeline, change) else return
  bears_on(timeline, year, finding, dating)
  keeps_quoted_date(timeline.entries, year, finding.words, account, dating)
  keeps_quoted_order(timeline, year, finding, account, dating.change, change)
}

proof fn keeps_quoted_ceiling(
  timeline: Timeline,
  year: Year,
  finding: Finding,
  account: [Ownership],
  change: Change,
) {
  require is_finding_on(timeline, year, finding), finding.verdict == :documented
  require fits_words(year, timeline.entries, finding.words, account)
  require finding.owners.has(change.owner), change.edge == :start
  claim time_of(account, change) <= year

  dating = ceiling_of(timeline, change) else return
  bears_on(timeline, year, finding, dating)
  keeps_quoted_date(timeline.entries, year, finding.words, account, dating)
  keeps_quoted_order(timeline, year, finding, account, change, dating.change)
}

spec fn time_of(account: [Ownership], change: Change) -> Year {
  require change.owner < account.size

  if change.edge == :start { account[change.owner].start } else { account[change.owner].end }
}

proof fn bears_on(timeline: Timeline, year: Year, finding: Finding, dating: Dating) {
  require is_finding_on(timeline, year, finding), is_given(timeline.entries, dating)
  require rests_on(timeline, finding.reason, finding.owners, dating.statement.words)
  claim finding.words.has(dating.statement.words)
  claim involves(timeline, finding.reason, finding.owners, dating.change.owner)
}

proof fn keeps_quoted_date(
  entries: [Entry],
  year: Year,
  words: [Span],
  account: [Ownership],
  dating: Dating,
) {
  require fits_words(year, entries, words, account)
  require is_given(entries, dating), words.has(dating.statement.words)
  claim side_of(year, years_of(dating).first)
    <= side_of(year, time_of(account, dating.change))
    <= side_of(year, years_of(dating).last)
}

// Any semicolon that it takes to put two involved owners' changes in order is quoted.
proof fn keeps_quoted_order(
  timeline: Timeline,
  year: Year,
  finding: Finding,
  account: [Ownership],
  one: Change,
  other: Change,
) {
  require is_finding_on(timeline, year, finding)
  require keeps_quoted_marks(timeline.entries, finding.words, account)
  require one.owner < account.size,
    other.owner < account.size,
    is_no_later(timeline.entries, one, other)
  require involves(timeline, finding.reason, finding.owners, one.owner)
  require involves(timeline, finding.reason, finding.owners, other.owner)
  claim time_of(account, one) <= time_of(account, other)

  if one.owner < other.owner {
    follows(timeline.entries, finding.words, account, one.owner, other.owner)
  }
}

proof fn follows(entries: [Entry], words: [Span], account: [Ownership], before: Int, after: Int) {
  require keeps_quoted_marks(entries, words, account), 0 <= before < after < account.size
  decreases after
  claim account[before].end <= account[after].start

  if before < after - 1 { follows(entries, words, account, before, after - 1) }
}
