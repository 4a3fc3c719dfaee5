// Reads a pasted list of clues, before it's matched with a grid.
import unicode
import ./grid { Direction }

// An entry's number as a clue gives it. Only the first of a clue's is sure to have a direction.
pub data Reference { number: Int, direction: Direction? }

pub fn Reference.name(self) -> Text {
  if @direction is some(direction) { "{@number} {direction.label}" } else { "{@number}" }
}

// A clue as it was pasted. It has `links` if its answer goes on into other entries, as in "5, 12".
pub data Listed { number: Int, direction: Direction, links: List<Reference>, text: Text }

pub data ClueList { clues: List<Listed>, stray_lines: List<Text> }

const digits = ascii_set("0123456789")
const length_symbols = ascii_set("0123456789,- ")

// "And" is left out, since that's how a clue's own words would begin.
const conjunctions: List<Text> = ["&", "and", "AND"]

// "Down" with a capital and a space before it is left alone, since a clue may begin with that word.
const direction_suffixes: List<(Text, Direction)> = [
  ("-Across", :across), ("-across", :across), (" across", :across), ("ac", :across), ("a", :across),
  ("A", :across), ("-Down", :down), ("-down", :down), (" down", :down), ("dn", :down), ("d", :down),
  ("D", :down),
]

pub fn read(text: Str) -> ClueList {
  var list = ClueList { clues: [], stray_lines: [] }
  var heading: Direction? = none
  var can_continue = false
  for raw_line in unicode.nfc(text).lines() {
    line = unicode.words(raw_line).join(" ")
    if line.is_empty() { continue }

    if heading_of(line) is some(direction) {
      (heading, can_continue) = (direction, false)
    } else if read_clue(line, heading) is some(clue) {
      list.clues.push(clue)
      can_continue = true
    } else if can_continue {
      // A long clue often arrives broken over several lines.
      edit last = list.clues[list.clues.size - 1]
      last.text = "{last.text} {line}".trim()
    } else {
      list.stray_lines.push(line)
    }
  }

  list
}

// Reads "Across", "DOWN:", "<ACROSS>", "Clues down" and the like.
pub fn heading_of(line: Str) -> Direction? {
  words =
    unicode.trim_where(line, symbol => not unicode.is_letter(symbol) and not symbol.is_digit())
  Direction.from_name(words.lower_ascii().replace("clues", "").trim())
}

fn read_clue(line: Str, heading: Direction?) -> Listed? {
  (first, after_first) = try read_reference(line, allows_space: heading is none)
  direction = try (if first.direction is none { heading } else { first.direction })
  var links = List<Reference>(), rest = after_first
  while read_link(rest) is some((link, after_link)) {
    links.push(link)
    rest = after_link
  }

  text =
    rest.strip_prefix(".") else (rest.strip_prefix(")") else (rest.strip_prefix(":") else rest))

  // Otherwise it's a word such as "1920s", at the start of a line that continues a clue.
  if text.size == rest.size and not ends_number(rest) { return none }
  Listed { number: first.number, direction, links, text: text.trim() }
}

fn read_link(text: Str) -> (Reference, Str)? {
  (link, rest) = try read_reference(try after_joiner(text), allows_space: true)

  // In "4 and 20th-century art", the clue's words have begun.
  if text.starts_with(" ") and not ends_number(rest) { return none }
  (link, rest)
}

// The text from the next number on, if what comes first joins two numbers, as "&" or ", and" does.
fn after_joiner(text: Str) -> Str? {
  start = text.trim()
  var rest = (start.strip_prefix(",") else start.trim_prefix("/")).trim()
  if conjunctions.first_where(word => rest.starts_with(word)) is some(conjunction) {
    rest = rest[conjunction.size..].trim()
  }

  if rest.size < start.size and rest.skip(0, digits) > 0 { rest } else { none }
}

// Reads a number, and its direction if one follows. Returns them with the rest of the text.
fn read_reference(text: Str, allows_space: Bool) -> (Reference, Str)? {
  end = text.skip(0, digits)
  number = try text[..end].to_int()
  rest = text[end..]
  for (suffix, direction) in direction_suffixes {
    if suffix.starts_with(" ") and not allows_space { continue }
    if rest.strip_prefix(suffix) is some(after) and ends_number(after) {
      return (Reference { number, direction }, after)
    }
  }

  (Reference { number, direction: none }, rest)
}

fn ends_number(rest: Str) -> Bool {
  rest.is_empty() or rest[0] is ' ' | '.' | ')' | ':' | ',' | '/' or after_joiner(rest) is not none
}

// The entry that a clue points to, if all that it says is "See 5" or "See 17-Across (4)".
pub fn pointer_in(text: Str) -> Reference? {
  lower = without_length(text).lower_ascii()
  (reference, rest) = try read_reference(try lower.strip_prefix("see "), allows_space: true)
  if rest is "" | "." { reference } else { none }
}

// Takes a length such as "(5)", "(2,3)" or "(4-5)" off the end of a clue.
fn without_length(text: Str) -> Str {
  (words, some(tail)) = text.trim_suffix(".").cut_last('(') else return text
  length = (tail.strip_suffix(")") else return text).replace("–", "-")
  is_length = length.skip(0, digits) > 0 and length.skip(0, length_symbols) == length.size
  if is_length { words.trim() } else { text }
}
