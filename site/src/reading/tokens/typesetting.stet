// Undoes the ligatures, soft hyphens and broken words of text that's pasted from a PDF.
import unicode
import ../../rules/entry { Span }

// `origins` has the place in the pasted text for each byte of `text`, and then for its end.
pub type Typed { pub readonly text: Text, origins: List<Size> }

// What was dropped goes with the words before it, so words that touch still do.
pub fn Typed.as_pasted(self, from: Int, to: Int) -> Span {
  Span { from: @origins[from], to: @origins[to] }
}

const soft_hyphen: Char = '\u{ad}'

pub fn as_typed(pasted: Str) -> Typed {
  var text = "", origins = List<Size>(), floor = 0, follows_lower = false
  for (at, char) in unicode.char_indices(pasted) {
    if at < floor { continue }
    if follows_lower and (char is '-' | '‐' | '‑' or char == soft_hyphen) {
      from = at + char.utf8_size()
      floor = from + (length_of_break(text, pasted[from..]) else 0)
      if floor > from { continue }
    }

    if char == soft_hyphen { continue }
    if char is '\u{fb00}'..='\u{fb06}' | 'Ĳ' | 'ĳ' {
      text.add(unicode.nfkc("{char}"))
    } else {
      text.push_char(char)
    }

    origins.grow_by(text.size - origins.size, at)
    if unicode.category(char) != :nonspacing_mark { follows_lower = unicode.is_lower(char) }
  }

  origins.push(pasted.size)
  Typed { text, origins }
}

// If the hyphen between these only breaks a word at a line's end, gives the bytes until it goes on.
fn length_of_break(before: Str, after: Str) -> Size? {
  (blank, rest) = unicode.split_prefix_where(after, char => char.is_space() or char == soft_hyphen)
  ends_line = blank.has('\n') or blank.has('\r') or blank.contains("\u{2028}")
  goes_on = not unicode.split_prefix_where(rest, unicode.is_lower).0.is_empty()
  if ends_line and goes_on and not is_own_hyphen(before, rest) { blank.size } else { none }
}

// As in "great-aunt" and "son-in-law", which would be no relatives without it.
fn is_own_hyphen(before: Str, after: Str) -> Bool {
  word = unicode.split_suffix_where(before, unicode.is_letter).1.lower_ascii()
  (word is "great" | "half" and relatives.any(relative => after.starts_with(relative)))
    or (after.strip_prefix("in-") is some(rest) and rest.trim().starts_with("law"))
    or (word == "in" and after.starts_with("law"))
}

const relatives: List<Text> = [
  "great", "grand", "aunt", "uncle", "niece", "nephew", "brother", "sister",
]
