// Puts a finding into words: what's known, what to look for, and the words that it rests on.
import ../reading/paragraph { Reading }
import ../rules/custody { OwnersCustody }
import ../rules/entry { Span }
import ../rules/finding { Finding }
import ../rules/tenure { Window }
import ../rules/years { Years }
import ./wording { capitalized, describe_custody, holder_of, name_of, on_one_line }

// A custody follows its owner's name, or comes last if the year isn't documented with that owner.
pub fn summary_of(reading: Reading, finding: Finding) -> Text {
  others = finding.custodies.filter(held => not finding.owners.has(held.owner))
  reason = describe_reason(reading, finding)
  if others.is_empty() { reason } else { "{reason} ({list_custodies(reading, others)})" }
}

fn list_custodies(reading: Reading, custodies: [OwnersCustody]) -> Text {
  without_repeats(custodies.map(held => describe_custody(reading, held.custody))).join(" and ")
}

// Those who held the work in the finding's year, in the paragraph's order.
pub fn holders_in(reading: Reading, finding: Finding) -> List<Text> {
  without_repeats(finding.custodies.map(held => holder_of(reading, held.custody)))
}

fn without_repeats(texts: [Text]) -> List<Text> { Set.of(texts).keys() }

fn describe_owner(reading: Reading, finding: Finding, at: Int) -> Text {
  own = finding.custodies.filter(held => held.owner == at)
  name_of(reading, at) + if own.is_empty() { "" } else { ", {list_custodies(reading, own)}" }
}

fn describe_reason(reading: Reading, finding: Finding) -> Text {
  owners = finding.owners.map(at => describe_owner(reading, finding, at)).join(", then ")
  match finding.reason {
    :held => "With {owners}"
    :held_beside_gap => "With {owners}, though a possible gap touches this year"
    :held_on_disputed_date => "With {owners}, though one of the dates is disputed"
    :clash(window) => describe_clash(reading, window)
    :gap(at) => "Possible gap between {name_of(reading, at)} and {name_of(reading, at + 1)}"
    :unproven(at) if reading.timeline.entries[at].standing == :doubtful =>
      "Ownership by {name_of(reading, at)} is in doubt"
    :unproven(at) if reading.timeline.entries[at].is_implied => "No owner is named"
    :unproven(at) => "“{capitalized(name_of(reading, at))}” names no owner"
    :undated_transfer(giver, taker) =>
      "Passed from {name_of(reading, giver)} to {name_of(reading, taker)}, but no year is given"
    :before_first_date => "Nothing places the work with anyone this early"
    :after_last_date => "Nothing places the work with anyone this late"
    :no_owners => "No owner is listed"
  }
}

fn describe_clash(reading: Reading, window: Window) -> Text {
  dates = window.dates().sorted_by(span => span.from).map(span => excerpt(reading, [span]))
  if window.earliest.words == window.latest.words { return "“{dates[0]}” ends before it starts" }
  "“{dates[0]}” and “{dates[1]}” can’t both be true"
}

// What would settle the year. It's empty for one that's documented.
pub fn task_of(reading: Reading, finding: Finding) -> Text {
  (holders, task) = (holders_in(reading, finding), task_for_reason(reading, finding))
  if finding.verdict != :uncertain or holders.is_empty() { return task }
  "Ask {holders.join(" and ")} whose the work was. {task}"
}

fn task_for_reason(reading: Reading, finding: Finding) -> Text {
  match finding.reason {
    :held | :held_beside_gap | :held_on_disputed_date => ""
    :clash(_) => "Check each date against its source, and then the order and the punctuation."
    :gap(at) =>
      "Find who had it after {name_of(reading, at)}, and how {name_of(reading, at + 1)} came by it."
    :unproven(at) if reading.timeline.entries[at].standing == :doubtful =>
      "Find a document that confirms this owner, or one that rules them out."
    :unproven(_) => "Find the owner’s name."
    :undated_transfer(giver, taker) if taker > giver + 1 =>
      "Find the date of each transfer between them."
    :undated_transfer(_, _) => "Find the date of the transfer."
    :before_first_date =>
      "Find when {name_of(reading, 0)} got it, and from whom, unless it hadn’t yet been made."
    :after_last_date =>
      "Find where it was. If the last owner still has it, end the paragraph with “to the present”."
    :no_owners => "Paste the work’s provenance."
  }
}

// Quotes these words, which are in the paragraph's order, with "…" for what's left out.
pub fn excerpt(reading: Reading, words: [Span]) -> Text {
  var quoted = "", end = words.first()?.from else 0
  for span in words {
    if span.to <= end { continue }
    if span.from > end {
      skipped = reading.text[end..span.from].replace("(", "").replace(")", "")
      quoted.add(if is_worth_keeping(skipped) { skipped } else { " … " })
    }

    quoted.add(reading.text[max(span.from, end)..span.to])
    end = span.to
  }

  on_one_line(quoted)
}

// A few words such as a place read better than "…". Another date would look like evidence.
fn is_worth_keeping(skipped: Str) -> Bool {
  skipped.size <= 16 and not skipped.bytes.any(byte => byte.is_digit())
}

// An all-clear says how many notes the work has, since it's often read without them.
pub fn headline(period: Years, open_runs: [Years], note_count: Int) -> Text {
  open_count = open_runs.sum(run => run.count())
  notes = if note_count == 0 { "" } else { ", with {count_notes(note_count)} to check" }
  if period.count() == 1 {
    return "{period.first} {if open_count == 0 { "is documented{notes}" } else { "still needs documents" }}"
  }

  if open_count == 0 { return "All {period.count()} years are documented{notes}" }
  "{open_count} of {period.count()} years still {if open_count == 1 { "needs" } else { "need" }} documents"
}

// The headline's short form, for the collection's list.
pub fn status(open_runs: [Years], note_count: Int) -> Text {
  open_count = open_runs.sum(run => run.count())
  if open_count > 0 { return "{open_count.with_noun("year", "years")} open" }
  if note_count == 0 { "documented" } else { "documented, {count_notes(note_count)}" }
}

fn count_notes(count: Int) -> Text { count.with_noun("note", "notes") }

pub fn list_runs(runs: [Years]) -> Text { runs.map(run => run.label()).join(", ") }
