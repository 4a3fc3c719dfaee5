// Finds an answer's length among a clue's words. A pointer may end with one, and the layout keeps
// one with the word before it.
import unicode

// "Word" needs one of these before it to be a length, since "(first word)" counts nothing.
const counts: List<Text> = [
  "single", "one", "two", "three", "four", "five", "six", "seven", "eight", "nine", "ten",
]

// Takes a length such as "(2,3)", "[5]" or "(two words)" off the end of a clue.
pub fn without_length(text: Str) -> Str {
  bare = text.trim_suffix(".")
  (words, some(length)) =
    bare.cut_last(if bare.ends_with("]") { '[' } else { '(' }) else return text
  is_closed = length.ends_with(")") or length.ends_with("]")
  if is_closed and is_length(length) { words.trim() } else { text }
}

// Whether the text after an opening bracket is a length.
fn is_length(text: Str) -> Bool {
  if text.bytes.first() is some('0'..='9') { return true }
  words = unicode.split_where(text, it => not unicode.is_word_char(it)).map(it => it.lower_ascii())
  for at in 1..words.size {
    is_count = counts.has(words[at - 1]) or words[at - 1].to_int() is not none
    if words[at] == "words" or (is_count and words[at] is "word" | "wd" | "wds") { return true }
  }

  false
}

// For each length among a clue's words, the positions of the word before it and of its own last.
// Two lengths in a row both go with the word before the first.
pub fn lengths_in(text: Str) -> List<(Int, Int)> {
  words = text.words().list()
  var spans = List<(Int, Int)>(), opening: Int? = none
  for index, word in words {
    if index > 0 and word[0] is '(' | '[' { opening = index }
    if not word.has(')') and not word.has(']') { continue }
    start = opening.take() else continue
    if not is_length(words[start..=index].join(" ")[1..]) { continue }
    before = if spans.last() is some((first, last)) and last == start - 1 {
      first
    } else {
      start - 1
    }

    spans.push((before, index))
  }

  spans
}
