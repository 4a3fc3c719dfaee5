// Reads the numbers by which a clue names entries: those that it begins with, those after "With",
// and those after "See".
import unicode
import ./grid { Direction }
import ./hyphens { after_hyphen }
import ./lengths { without_length }
import ./unseen

// An entry's number as a clue gives it. Only the first of a clue's is sure to have a direction.
// A linked number `is_spelled` if its direction was written as a word, and `is_in_words` if it
// comes after "With".
pub data Reference {
  number: Int,
  direction: Direction?,
  is_spelled: Bool = false,
  is_in_words: Bool = false,
}

pub fn Reference.name(self) -> Text {
  if @direction is some(direction) { "{@number} {direction.label}" } else { "{@number}" }
}

const digits = ascii_set("0123456789")
const letters = ascii_set_where(symbol => symbol is 'a'..='z' | 'A'..='Z')

// "And" is left out, since that's how a clue's own words would begin.
pub const conjunctions: List<Text> = ["&", "and", "AND"]

// These can follow any number. " Down" can't, since a clue with one number may begin with that
// word.
const direction_suffixes: List<(Text, Direction)> = [
  ("-Across", :across), ("-across", :across), (" across", :across), ("ac", :across), ("a", :across),
  ("A", :across), ("-Down", :down), ("-down", :down), (" down", :down), ("dn", :down), ("d", :down),
  ("D", :down),
]

pub fn links_in(line: Str) -> List<Reference> {
  (_, rest) = read_linked(line) else return []
  read_links(rest).0
}

// Reads the numbers that follow a clue's first. Returns them with the rest of the text.
pub fn read_links(text: Str) -> (List<Reference>, Str) {
  var links = List<Reference>(), rest = text
  while after_joiner(rest) is some(next) and read_linked(next) is some((link, after_link)) {
    if not link.is_spelled and not ends_number(after_link) { break }
    links.push(link)
    rest = after_link
  }

  (links, rest)
}

// The text from the next number on, if what comes first joins two numbers, as "&" or ", and" does.
pub fn after_joiner(text: Str) -> Str? {
  start = text.trim()
  var rest = (start.strip_prefix(",") else start.trim_prefix("/")).trim()
  if conjunctions.first_where(word => rest.starts_with(word)) is some(conjunction) {
    rest = rest[conjunction.size..].trim()
  }

  if rest.size < start.size and rest.skip(0, digits) > 0 { rest } else { none }
}

// Reads a number of a link. The word Across or Down after it, in any capitals, is its direction.
pub fn read_linked(text: Str) -> (Reference, Str)? {
  end = text.skip(0, digits)
  number = try text[..end].to_int()

  // A line that's wrapped after a hyphen leaves a space there.
  rest = (after_hyphen(text[end..]) else text[end..]).trim_prefix(" ")
  word_end = rest.skip(0, letters)
  (word, after) = (rest[..word_end], rest[word_end..])
  if Direction.from_name(word.lower_ascii()) is some(direction) and ends_word(after) {
    return (Reference { number, direction, is_spelled: true }, after)
  }

  // In capitals, these may begin the clue's words, as in "AC/DC hit".
  if word is "ac" | "dn" and ends_number(after) {
    return (Reference { number, direction: if word == "ac" { :across } else { :down } }, after)
  }

  read_reference(text, allows_space: false)
}

// "Down's" and "Down-to-earth" are other words than "Down".
fn ends_word(rest: Str) -> Bool {
  next = rest.first_chars(1).char_list().first() else return true
  not (unicode.is_letter(next) or next.is_digit() or next is '-' | '\'' | '’')
}

// Reads a number, and its direction if one follows. Returns them with the rest of the text.
pub fn read_reference(text: Str, allows_space: Bool) -> (Reference, Str)? {
  end = text.skip(0, digits)
  number = try text[..end].to_int()
  rest = text[end..]
  for (suffix, direction) in direction_suffixes {
    if suffix.starts_with(" ") and not allows_space { continue }
    if rest.strip_prefix(suffix) is some(after) and ends_number(after) {
      return (Reference { number, direction }, after)
    }
  }

  (Reference { number, direction: none }, rest)
}

pub fn ends_number(rest: Str) -> Bool {
  rest.is_empty() or rest[0] is ' ' | '.' | ')' | ':' | ',' | '/' or after_joiner(rest) is not none
}

// Reads numbers among a clue's words, up to the last that `can_end` them, given the text after it.
// One that ends in a hyphen shares the next direction, as in "29- and 37-Across".
fn read_series(text: Str, can_end: fn(Reference, Str) -> Bool) -> List<Reference> {
  var series = List<Reference>(), sharers = List<Int>(), size = 0, next = text
  while read_linked(next) is some((reference, rest)) {
    if reference.direction is not none {
      while sharers.pop() is some(at) { series[at].direction = reference.direction }
    } else if after_hyphen(rest) is not none {
      sharers.push(series.size)
    }

    series.push(reference)
    if can_end(reference, rest) { size = series.size }
    next = after_joiner(after_hyphen(rest) else rest) else break
  }

  series[..size]
}

// The entries that a clue links to by words such as "With 29- and 37-Across, a motto".
pub fn links_after_with(words: Str) -> List<Reference> {
  (first, some(rest)) = words.cut(' ') else return []
  if not unseen.strip(first).equals_no_case_ascii("with") { return [] }
  series = read_series(unseen.strip(rest).trim(), (last, after) => {
    last.direction is not none and after.trim().first_chars(1) is "," | ":"
  })

  series.map(reference => Reference { ..reference, is_in_words: true })
}

// The entry that a clue points to, if all that it says is "See 5" or "(See 17-Across) (4)".
pub fn pointer_in(text: Str) -> Reference? { pointer_numbers(text).first() }

// All the numbers that a pointer gives, as in "See 33, 52". Any other clue has none.
pub fn pointer_numbers(text: Str) -> List<Reference> {
  visible = unseen.strip(text).lower_ascii()
  words =
    without_length(visible).trim_prefix("(").trim_prefix("[").strip_prefix("see ") else return []
  (numbers, _) = unicode.split_suffix_where(words, symbol => symbol is '.' | ')' | ']')
  read_series(numbers.trim_prefix("clue ").trim_prefix("clues "), (_, after) => after.is_empty())
}
