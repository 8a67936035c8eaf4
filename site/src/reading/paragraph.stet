// Reads a whole provenance paragraph.
import ../rules/entry { Span }
import ../rules/timeline { Timeline }
import ../rules/years { Year }
import ./clauses { split_clauses }
import ./drafts { drafts_of }
import ./inner_marks { inner_marks }
import ./lifetimes { remark_on_life }
import ./owner { Owner }
import ./ownerships { by_ownership, read_ownership }
import ./remark { Remark }
import ./restitution_notes { remarks_on_restitutions }
import ./restitutions { find_unexplained }
import ./tokens { tokenize }
import ./typesetting { as_typed }

pub data Reading { text: Text, timeline: Timeline, asides: List<Span>, remarks: List<Remark> }

// `this_year` is what "to the present" stands for.
pub fn read_paragraph(text: Str, this_year: Year) -> Reading {
  var asides = List<Span>(), remarks = List<Remark>()
  end = end_of_paragraph(text)
  if end < text.size { asides.push(Span { from: end, to: text.size }) }

  tokens = tokenize(text[..end])
  has_heading = tokens.first()?.text == "provenance"
  clauses = split_clauses(tokens[if has_heading { 1 } else { 0 }..], edit remarks)
  var owners = List<Owner>()
  unexplained = find_unexplained(clauses)
  ownerships = by_ownership(drafts_of(clauses, unexplained, this_year))
  for at, drafts in ownerships {
    next_entry = if ownerships.get(at + 1) is some(next) { next[0].clause.tokens[..] } else { [] }
    owner = read_ownership(drafts, owners.last(), next_entry, this_year)
    if edit owners.last() is some(previous) { previous.pass_to(owner) }
    owners.push(owner)
  }

  timeline = Timeline(owners.map(owner => owner.entry))
  for at, owner in owners {
    asides.extend(owner.notes.asides)
    remarks.extend(owner.notes.remarks)
    if remark_on_life(text, owner, timeline.tenures[at], this_year) is some(remark) {
      remarks.push(remark)
    }
  }

  remarks.append(remarks_on_restitutions(unexplained, owners))
  for mark in clauses.flat_map(inner_marks) {
    if mark.may_hide_owner {
      remarks.push(Remark { concern: :inner_mark, words: mark.words })
    } else {
      asides.push(mark.words)
    }
  }

  remarks.sort_by(remark => remark.words.from)
  Reading { text, timeline, asides, remarks }
}

// Footnotes are often pasted along with the paragraph. They begin after a blank line, with "[1]" or
// a heading.
fn end_of_paragraph(text: Str) -> Size {
  typed = as_typed(text)
  var at = 0, follows_blank = false
  for line in typed.text.split_inclusive('\n') {
    opening = line.trim().lower_ascii()
    is_note = opening.starts_with("[1]") or opening.cut(':').0 is "note" | "notes"
    if follows_blank and is_note { return typed.as_pasted(at, at).from }
    follows_blank = line.is_blank()
    at += line.size
  }

  text.size
}

pub fn Reading.words(self, span: Span) -> Str { @text[span.from..span.to] }
