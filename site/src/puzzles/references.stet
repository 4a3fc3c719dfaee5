// Reads the numbers by which a clue names entries: those that it begins with, those after "With",
// and those after "See".
import unicode
import ./grid { Direction }
import ./hyphens { after_hyphen }
import ./lengths { without_length }
import ./unseen

// An entry's number as a clue gives it. Only the first of a clue's is sure to have a direction.
// A linked number `is_spelled` if its direction was written as a word, and `is_in_words` if it
// comes after "With".
pub data Reference {
  number: Int,
  direction: Direction?,
  is_spelled: Bool = false,
  is_in_words: Bool = false,
}

pub fn Reference.name(self) -> Text {
  if @direction is some(direction) { "{@number} {direction.label}" } else { "{@number}" }
}

const digits = ascii_set("0123456789")
const letters = ascii_set_where(symbol => symbol is 'a'..='z' | 'A'..='Z')

// "And" is left out, since that's how a clue's own words would begin.
const conjunctions: List<Text> = ["&", "and", "AND"]

// How a direction follows its number. One that's `spelled` or `apart` is the next word, after any
// hyphen and any space, and only a `spelled` one can be in any capitals. The others are exact.
type Manner = spelled | apart | attached | spaced

// Every way to write a direction. The first that matches is taken.
table Suffix       | across: Str | down: Str | manner: Manner {
  word             | "across"    | "down"    | :spelled
  // In capitals, these may begin the clue's words, as in "AC/DC hit".
  short_word       | "ac"        | "dn"      | :apart
  two_letters      | "ac"        | "dn"      | :attached
  small_letter     | "a"         | "d"       | :attached
  capital          | "A"         | "D"       | :attached
  hyphenated       | "-Across"   | "-Down"   | :attached
  small_hyphenated | "-across"   | "-down"   | :attached
  small_word       | " across"   | " down"   | :spaced
}

// Where a number stands. Those after "With" and "See" are read as a link's are.
type Place = in_link | alone | alone_with_no_heading

// A clue with one number may begin with a direction's name, as in "4 Down in the dumps".
table counts(manner: Manner, place: Place) -> Bool {
  :attached          | _                      => true
  :spelled or :apart | :in_link               => true
  :spaced            | :alone_with_no_heading => true
  _                  | _                      => false
}

// Reads a number, and its direction if one follows. Returns them with the rest of the text.
fn read_reference(text: Str, place: Place) -> (Reference, Str)? {
  end = text.skip(0, digits)
  number = try text[..end].to_int()
  (direction, suffix, rest) = read_direction(text[end..], place)
    else return (Reference { number, direction: none }, text[end..])
  (Reference { number, direction, is_spelled: suffix.manner == :spelled }, rest)
}

// Reads the direction at the start of the text. Returns it with how it's written, and the rest.
fn read_direction(text: Str, place: Place) -> (Direction, Suffix, Str)? {
  (word, after_word) = next_word(text)

  // However a direction is written, it begins with its own initial, which most words don't.
  direction: Direction = match try word.bytes.first() {
    'a' | 'A' => :across
    'd' | 'D' => :down
    else => return none
  }

  for suffix in Suffix.all {
    if not counts(suffix.manner, place) { continue }
    written = if direction == :across { suffix.across } else { suffix.down }
    rest = match suffix.manner {
      :spelled if word.equals_no_case_ascii(written) and ends_word(after_word) => after_word
      :apart if word == written and ends_number(after_word) => after_word
      :attached | :spaced if text.strip_prefix(written) is some(after) and ends_number(after) =>
        after
      else => continue
    }

    return (direction, suffix, rest)
  }

  none
}

// The letters after any hyphen, and the text after them. A line that's wrapped after a hyphen
// leaves a space there.
fn next_word(text: Str) -> (Str, Str) {
  rest = (after_hyphen(text) else text).trim_prefix(" ")
  end = rest.skip(0, letters)
  (rest[..end], rest[end..])
}

// Reads the numbers that a line begins with, if there are two or more. Returns them with the rest.
pub fn read_link(line: Str) -> (List<Reference>, Str)? {
  var (first, rest) = try read_reference(line, :in_link)
  var links = List<Reference>()
  while after_joiner(rest) is some(next) and read_reference(next, :in_link) is some((link, after)) {
    if not link.is_spelled and not ends_number(after) { break }
    links.push(link)
    rest = after
  }

  if links.is_empty() { none } else { ([first] + links, rest) }
}

// Reads the link or the one number that a clue begins with. Returns them with the rest of the line.
pub fn read_opening(line: Str, has_heading: Bool) -> (List<Reference>, Str)? {
  (numbers, rest) = read_link(line) else try read_alone(line, has_heading)

  // A line that continues a clue may begin with a word such as "1920s" or "3,000s".
  is_whole = numbers[numbers.size - 1].is_spelled
    or rest.starts_with(" ")
    or (ends_number(rest) and after_joiner(rest) is none)
  if is_whole { (numbers, rest) } else { none }
}

fn read_alone(line: Str, has_heading: Bool) -> (List<Reference>, Str)? {
  (number, rest) =
    try read_reference(line, if has_heading { :alone } else { :alone_with_no_heading })
  ([number], rest)
}

pub fn is_joiner(text: Str) -> Bool { text is "," | "/" or conjunctions.has(text) }

// The text from the next number on, if what comes first joins two numbers, as "&" or ", and" does.
fn after_joiner(text: Str) -> Str? {
  start = text.trim()
  var rest = (start.strip_prefix(",") else start.trim_prefix("/")).trim()
  if conjunctions.first_where(word => rest.starts_with(word)) is some(conjunction) {
    rest = rest[conjunction.size..].trim()
  }

  if rest.size < start.size and rest.skip(0, digits) > 0 { rest } else { none }
}

// "Down's" and "Down-to-earth" are other words than "Down".
fn ends_word(rest: Str) -> Bool {
  next = rest.first_chars(1).char_list().first() else return true
  not (unicode.is_letter(next) or next.is_digit() or next is '-' | '\'' | '’')
}

fn ends_number(rest: Str) -> Bool {
  rest.is_empty() or rest[0] is ' ' | '.' | ')' | ':' | ',' | '/' or after_joiner(rest) is not none
}

// Reads numbers among a clue's words, up to the last that `can_end` them, given the text after it.
// One that ends in a hyphen shares the next direction, as in "29- and 37-Across".
fn read_series(text: Str, can_end: fn(Reference, Str) -> Bool) -> List<Reference> {
  var series = List<Reference>(), sharers = List<Int>(), size = 0, next = text
  while read_reference(next, :in_link) is some((reference, rest)) {
    if reference.direction is not none {
      while sharers.pop() is some(at) { series[at].direction = reference.direction }
    } else if after_hyphen(rest) is not none {
      sharers.push(series.size)
    }

    series.push(reference)
    if can_end(reference, rest) { size = series.size }
    next = after_joiner(after_hyphen(rest) else rest) else break
  }

  series[..size]
}

// The entries that a clue links to by words such as "With 29- and 37-Across, a motto".
pub fn links_after_with(words: Str) -> List<Reference> {
  (first, some(rest)) = words.cut(' ') else return []
  if not unseen.strip(first).equals_no_case_ascii("with") { return [] }
  series = read_series(unseen.strip(rest).trim(), (last, after) => {
    last.direction is not none and after.trim().first_chars(1) is "," | ":"
  })

  series.map(reference => Reference { ..reference, is_in_words: true })
}

// Whether the words stop where a With clue would name an entry, as "With" and "With 29- and" do. To
// find out, it reads them with a made-up last entry, which needs a direction and a comma.
pub fn awaits_with_entry(words: Str) -> Bool {
  links_after_with("{words} 1a,").size > links_after_with(words).size
}

// The entry that a clue points to, if all that it says is "See 5" or "(See 17-Across) (4)".
pub fn pointer_in(text: Str) -> Reference? { pointer_numbers(text).first() }

// All the numbers that a pointer gives, as in "See 33, 52". Any other clue has none.
pub fn pointer_numbers(text: Str) -> List<Reference> {
  visible = unseen.strip(text).lower_ascii()
  words =
    without_length(visible).trim_prefix("(").trim_prefix("[").strip_prefix("see ") else return []
  (numbers, _) = unicode.split_suffix_where(words, symbol => symbol is '.' | ')' | ']')
  read_series(numbers.trim_prefix("clue ").trim_prefix("clues "), (_, after) => after.is_empty())
}

// Whether the words are a pointer that stops after a joiner, as "See 33," does. To find out, it
// reads them with a made-up number, which mustn't be the only one, since "See" can be a whole clue.
pub fn awaits_pointer_number(words: Str) -> Bool { pointer_numbers("{words} 1").size > 1 }
