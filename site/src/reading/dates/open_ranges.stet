// Tells the dash of a range that has no usable start, as in "?–1946", from that of "Roth – 1946".
import ../tokens/tokens { Token, has_phrase_at, is_capitalized_at, text_at }
import ./cues { is_time_of_year }
import ./numerals { looks_like_year }

// A date follows the dash, and none comes just before it.
pub fn is_open_range(tokens: [Token], dash: Int) -> Bool {
  // A "by" is left for the date to find, even in "by –1946".
  claim if text_at(tokens, dash - 1) == "by" { not result }

  if text_at(tokens, dash - 1) == "by" { return false }
  if text_at(tokens, dash - 1) is "," | "(" or ends_in_start(tokens[..dash]) { return true }
  if tokens[dash].span.to != tokens[dash + 1].span.from { return false }

  // The dash touches its year, as in "Berlin–1946" and "dealer –1946", but not "Dec-1946".
  before = tokens.get(dash - 1) else return true
  word = if before.text == "." { dash - 2 } else { dash - 1 }
  before.span.to < tokens[dash].span.from
    or (is_capitalized_at(tokens, word) and not is_time_of_year(tokens[word].text))
}

// Whether the words end in what stands for a year, as "unknown", "19xx" and "[1935]" do. "Price
// unknown" doesn't.
fn ends_in_start(words: [Token]) -> Bool {
  at = words.size - 1
  last = words.get(at) else return false
  if last.kind == :aside {
    inside = last.words_inside()
    return inside.any(looks_like_year) or ends_in_start(inside)
  }

  match last.text {
    "?" | "undated" => true
    "unknown" => text_at(words, at - 1) == "date" or words.get(at - 1)?.casing != :lower
    "date" => text_at(words, at - 1) == "unknown"
    "." => has_phrase_at(words, at - 3, "n . d") or text_at(words, at - 1) is "(" | "."
    else => last.kind == :number and last.text.ends_with("x")
  }
}
