// Reads a whole provenance paragraph, in four stages. Each has a folder.
// 1. tokens/ cuts the text into words, numbers and marks.
// 2. clauses/ splits those at the semicolons and periods.
// 3. drafts/ sorts the clauses into owners, each with their custodies and returns.
// 4. owners/ reads each owner's name, dates and notes.
//
// The last three reword the tokens as they go, in the order that tokens/rewording.stet gives. The
// other folders recognize things for any stage that asks: dates/, words/, names/, periods/, losses/
// and parts/. Each of those imports only tokens/ and the ones before it.
import ../rules/entry { Span }
import ../rules/timeline { Timeline }
import ../rules/years { Year }
import ./clauses/clauses { split_clauses }
import ./clauses/inner_marks { inner_marks }
import ./drafts/drafts { drafts_of }
import ./drafts/restitutions { find_unexplained }
import ./owners/lifetimes { remark_on_life }
import ./owners/notes { Notes }
import ./owners/ownerships { read_owners }
import ./owners/restitution_notes { remarks_on_restitutions }
import ./remark { Remark }
import ./tokens/tokens { tokenize }
import ./tokens/typesetting { as_typed }

pub data Reading { text: Text, timeline: Timeline, asides: List<Span>, remarks: List<Remark> }

// `this_year` is what "to the present" stands for.
pub fn read_paragraph(text: Str, this_year: Year) -> Reading {
  var notes = Notes {}
  end = end_of_paragraph(text)
  if end < text.size { notes.asides.push(Span { from: end, to: text.size }) }

  tokens = tokenize(text[..end])
  has_heading = tokens.first()?.text == "provenance"
  clauses = split_clauses(tokens[if has_heading { 1 } else { 0 }..], edit notes.remarks)
  unexplained = find_unexplained(clauses)
  drafts = drafts_of(clauses, unexplained, this_year)
  owners = read_owners(drafts, this_year)
  timeline = Timeline(owners.map(owner => owner.entry))

  for at, owner in owners {
    notes.extend(owner.notes)
    if remark_on_life(text, owner, timeline.tenures[at], this_year) is some(remark) {
      notes.remarks.push(remark)
    }
  }

  notes.remarks.append(remarks_on_restitutions(unexplained, owners))
  for mark in clauses.flat_map(inner_marks) {
    if mark.may_hide_owner {
      notes.point_out(:inner_mark, mark.words)
    } else {
      notes.asides.push(mark.words)
    }
  }

  Notes { asides, remarks } = take notes
  Reading { text, timeline, asides, remarks: remarks.sorted_by(remark => remark.words.from) }
}

// Footnotes are often pasted along with the paragraph. They begin after a blank line, with "[1]" or
// a heading.
fn end_of_paragraph(text: Str) -> Size {
  typed = as_typed(text)
  var at = 0, follows_blank = false
  for line in typed.text.split_inclusive('\n') {
    opening = line.trim().lower_ascii()
    is_note = opening.starts_with("[1]") or opening.cut(':').0 is "note" | "notes"
    if follows_blank and is_note { return typed.as_pasted(at, at).from }
    follows_blank = line.is_blank()
    at += line.size
  }

  text.size
}

pub fn Reading.words(self, span: Span) -> Str { @text[span.from..span.to] }
