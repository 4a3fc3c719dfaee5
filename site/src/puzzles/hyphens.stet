// What counts as a hyphen, both when a clue is read and when a word is broken.

// Word processors and web pages use all of these for one.
const hyphens: List<Text> = ["-", "‐", "‑", "–"]

pub fn is_hyphen(symbol: Char) -> Bool { hyphens.has("{symbol}") }

// The rest of the text, if it begins with a hyphen.
pub fn after_hyphen(text: Str) -> Str? {
  first = text.first_chars(1)
  if hyphens.has(first) { text[first.size..] } else { none }
}
