// Reads a pasted list of clues, before it's matched with a grid.
import unicode
import ./grid { Direction }
import ./hyphens { after_hyphen }
import ./lengths { without_length }
import ./unseen

// An entry's number as a clue gives it. Only the first of a clue's is sure to have a direction.
// A linked number `is_spelled` if its direction was written as a word, and `is_in_words` if it
// comes after "With".
pub data Reference {
  number: Int,
  direction: Direction?,
  is_spelled: Bool = false,
  is_in_words: Bool = false,
}

pub fn Reference.name(self) -> Text {
  if @direction is some(direction) { "{@number} {direction.label}" } else { "{@number}" }
}

// A clue as it was pasted. It has `links` if its answer goes on into other entries, as in "5, 12"
// or "5 With 12-Across, a motto".
pub data Listed {
  number: Int,
  direction: Direction,
  is_spelled: Bool,
  links: List<Reference>,
  has_colon: Bool,
  text: Text,
  // The lines under its first that were joined to its text.
  wrapped_lines: List<Text> = [],
  // The line straight under it, if that was read as a heading but doesn't seem to begin a list.
  doubtful_heading: Text? = none,
}

pub fn Listed.name(self) -> Text { "{@number} {@direction.label}" }

pub data ClueList { clues: List<Listed>, headings: List<Direction>, stray_lines: List<Text> }

pub fn ClueList.stray_faults(self) -> List<Text> {
  @stray_lines.map(line => "“{line}” isn't a numbered clue under Across or Down.")
}

pub fn ClueList.repeated_heading_faults(self) -> List<Text> {
  Direction.all.filter_map(direction => {
    count = @headings.count(it => it == direction)
    if count < 2 { return none }
    times = if count == 2 { "twice" } else { "{count} times" }
    some(
      "The heading {direction.label} comes {times}. One of them may belong to the clue above it."
    )
  })
}

pub fn ClueList.doubtful_heading_faults(self) -> List<Text> {
  @clues.filter_map(clue => {
    line = try clue.doubtful_heading
    some(
      "“{line}” may belong to the clue for {clue.name()}. Put it on that clue's line, or leave a blank line above it."
    )
  })
}

const digits = ascii_set("0123456789")
const letters = ascii_set_where(symbol => symbol is 'a'..='z' | 'A'..='Z')

// "And" is left out, since that's how a clue's own words would begin.
const conjunctions: List<Text> = ["&", "and", "AND"]

// These can follow any number. " Down" can't, since a clue with one number may begin with that
// word.
const direction_suffixes: List<(Text, Direction)> = [
  ("-Across", :across), ("-across", :across), (" across", :across), ("ac", :across), ("a", :across),
  ("A", :across), ("-Down", :down), ("-down", :down), (" down", :down), ("dn", :down), ("d", :down),
  ("D", :down),
]

pub fn read(text: Str) -> ClueList {
  var list = ClueList { clues: [], headings: [], stray_lines: [] }
  var heading: Direction? = none
  var can_continue = false
  lines = lines_of(text)
  for index, line in lines {
    if line.is_empty() {
      can_continue = false
    } else if heading_of(line) is some(direction)
        and not (can_continue and is_wrapped_word(line, heading, lines[index + 1..])) {
      if can_continue {
        edit last = list.clues[list.clues.size - 1]
        if not begins_list(direction, heading, last, lines[index + 1..]) {
          last.doubtful_heading = line
        }
      }

      list.headings.push(direction)
      (heading, can_continue) = (direction, false)
    } else if read_clue(line, heading) is some(clue)
        and not (can_continue
          and continues_words(list.clues[list.clues.size - 1], lines[index..])) {
      list.clues.push(clue)
      can_continue = true
    } else if can_continue {
      // A long clue often arrives broken over several lines.
      edit last = list.clues[list.clues.size - 1]
      if not last.text.is_empty() { last.text.add(" ") }
      last.text.add(line)
      last.wrapped_lines.push(line)
    } else {
      list.stray_lines.push(line)
    }
  }

  for edit clue in list.clues { clue.links.append(links_after_with(clue.text)) }

  list
}

// Under a clue, "down" in small letters is one of its words, unless it begins the other list.
fn is_wrapped_word(line: Str, heading: Direction?, below: [Text]) -> Bool {
  if line != line.lower_ascii() { return false }
  next = below.first_where(it => not it.is_empty()) else return true
  heading_of(line) == heading or read_clue(next, heading_of(line)) is none
}

// Whether a heading is needed by the next clue, or else parts an earlier heading's clues from its
// own.
fn begins_list(direction: Direction, earlier: Direction?, above: Listed, below: [Text]) -> Bool {
  next = below.first_where(it => not it.is_empty()) else return false
  if read_clue(next, direction)?.direction != direction { return false }
  read_clue(next, earlier)?.direction != direction
    or (earlier is not none and above.direction != direction)
}

// Whether these lines begin with more of the entries that a clue's words name, as "37-Across, a
// motto" does under "With 29- and", or "52" under "See 33,".
fn continues_words(clue: Listed, lines: [Text]) -> Bool {
  if pointer_numbers("{clue.text} 1").size > 1 { return true }

  // "3a: With" is a whole clue above "4a: Soaked".
  if clue.has_colon and clue.text.equals_no_case_ascii("with") and lines[0].has(':') {
    return false
  }

  linked = links_after_with(clue.text).size
  awaits_entry = links_after_with("{clue.text} 1a,").size > linked
  awaits_entry and links_after_with("{clue.text} {lines.join(" ")}").size > linked
}

// The lines with their spaces tidied, and with all the numbers of each link on one of them.
fn lines_of(text: Str) -> List<Text> {
  var lines = List<Text>()
  for raw_line in text.lines() {
    line = unseen.tidy(raw_line)
    if lines.last() is some(above) and continues_link(above, line) {
      lines[lines.size - 1].add(" {line}")
    } else {
      lines.push(line)
    }
  }

  lines
}

fn continues_link(above: Str, line: Str) -> Bool {
  // A line such as "4 &" is a whole clue, whose answer might be AMPERSAND.
  if above.cut(' ').1 is some(words) and (words is "," | "/" or conjunctions.has(words)) {
    return false
  }

  links_in("{above} {line}") != links_in(above) and heading_of(line) is none
}

fn links_in(line: Str) -> List<Reference> {
  (_, rest) = read_linked(line) else return []
  read_links(rest).0
}

// Reads "Across", "DOWN:", "<ACROSS>", "Clues down" and the like.
pub fn heading_of(line: Str) -> Direction? {
  words =
    unicode.trim_where(line, symbol => not unicode.is_letter(symbol) and not symbol.is_digit())
  Direction.from_name(words.lower_ascii().replace("clues", "").trim())
}

fn read_clue(line: Str, heading: Direction?) -> Listed? {
  var (first, after_first) = try read_linked(line)
  var (links, rest) = read_links(after_first)

  // A clue with one number may begin with a direction's name, as in "4 Down in the dumps".
  if links.is_empty() {
    (first, rest) = try read_reference(line, allows_space: heading is none)
  }

  direction = try (if first.direction is none { heading } else { first.direction })

  // A line that continues a clue may begin with a word such as "1920s" or "3,000s".
  is_clue = (links.last() else first).is_spelled
    or rest.starts_with(" ")
    or (ends_number(rest) and after_joiner(rest) is none)
  if not is_clue { return none }

  // Exactly three dots are the clue's own, and not a full stop.
  is_ellipsis = rest.starts_with("...") and not rest.starts_with("....")
  text = if rest.first_chars(1) is "." | ")" | ":" and not is_ellipsis { rest[1..] } else { rest }
  Listed {
    number: first.number,
    direction,
    is_spelled: first.is_spelled,
    links,
    has_colon: rest.starts_with(":"),
    text: text.trim(),
  }
}

// Reads the numbers that follow a clue's first. Returns them with the rest of the text.
fn read_links(text: Str) -> (List<Reference>, Str) {
  var links = List<Reference>(), rest = text
  while after_joiner(rest) is some(next) and read_linked(next) is some((link, after_link)) {
    if not link.is_spelled and not ends_number(after_link) { break }
    links.push(link)
    rest = after_link
  }

  (links, rest)
}

// The text from the next number on, if what comes first joins two numbers, as "&" or ", and" does.
fn after_joiner(text: Str) -> Str? {
  start = text.trim()
  var rest = (start.strip_prefix(",") else start.trim_prefix("/")).trim()
  if conjunctions.first_where(word => rest.starts_with(word)) is some(conjunction) {
    rest = rest[conjunction.size..].trim()
  }

  if rest.size < start.size and rest.skip(0, digits) > 0 { rest } else { none }
}

// Reads a number of a link. The word Across or Down after it, in any capitals, is its direction.
fn read_linked(text: Str) -> (Reference, Str)? {
  end = text.skip(0, digits)
  number = try text[..end].to_int()

  // A line that's wrapped after a hyphen leaves a space there.
  rest = (after_hyphen(text[end..]) else text[end..]).trim_prefix(" ")
  word_end = rest.skip(0, letters)
  (word, after) = (rest[..word_end], rest[word_end..])
  if Direction.from_name(word.lower_ascii()) is some(direction) and ends_word(after) {
    return (Reference { number, direction, is_spelled: true }, after)
  }

  // In capitals, these may begin the clue's words, as in "AC/DC hit".
  if word is "ac" | "dn" and ends_number(after) {
    return (Reference { number, direction: if word == "ac" { :across } else { :down } }, after)
  }

  read_reference(text, allows_space: false)
}

// "Down's" and "Down-to-earth" are other words than "Down".
fn ends_word(rest: Str) -> Bool {
  next = rest.first_chars(1).char_list().first() else return true
  not (unicode.is_letter(next) or next.is_digit() or next is '-' | '\'' | '’')
}

// Reads a number, and its direction if one follows. Returns them with the rest of the text.
fn read_reference(text: Str, allows_space: Bool) -> (Reference, Str)? {
  end = text.skip(0, digits)
  number = try text[..end].to_int()
  rest = text[end..]
  for (suffix, direction) in direction_suffixes {
    if suffix.starts_with(" ") and not allows_space { continue }
    if rest.strip_prefix(suffix) is some(after) and ends_number(after) {
      return (Reference { number, direction }, after)
    }
  }

  (Reference { number, direction: none }, rest)
}

fn ends_number(rest: Str) -> Bool {
  rest.is_empty() or rest[0] is ' ' | '.' | ')' | ':' | ',' | '/' or after_joiner(rest) is not none
}

// Reads numbers among a clue's words, up to the last that `can_end` them, given the text after it.
// One that ends in a hyphen shares the next direction, as in "29- and 37-Across".
fn read_series(text: Str, can_end: fn(Reference, Str) -> Bool) -> List<Reference> {
  var series = List<Reference>(), sharers = List<Int>(), size = 0, next = text
  while read_linked(next) is some((reference, rest)) {
    if reference.direction is not none {
      while sharers.pop() is some(at) { series[at].direction = reference.direction }
    } else if after_hyphen(rest) is not none {
      sharers.push(series.size)
    }

    series.push(reference)
    if can_end(reference, rest) { size = series.size }
    next = after_joiner(after_hyphen(rest) else rest) else break
  }

  series[..size]
}

// The entries that a clue links to by words such as "With 29- and 37-Across, a motto".
fn links_after_with(words: Str) -> List<Reference> {
  (first, some(rest)) = words.cut(' ') else return []
  if not unseen.strip(first).equals_no_case_ascii("with") { return [] }
  series = read_series(unseen.strip(rest).trim(), (last, after) => {
    last.direction is not none and after.trim().first_chars(1) is "," | ":"
  })

  series.map(reference => Reference { ..reference, is_in_words: true })
}

// The entry that a clue points to, if all that it says is "See 5" or "(See 17-Across) (4)".
pub fn pointer_in(text: Str) -> Reference? { pointer_numbers(text).first() }

// All the numbers that a pointer gives, as in "See 33, 52". Any other clue has none.
pub fn pointer_numbers(text: Str) -> List<Reference> {
  visible = unseen.strip(text).lower_ascii()
  words =
    without_length(visible).trim_prefix("(").trim_prefix("[").strip_prefix("see ") else return []
  (numbers, _) = unicode.split_suffix_where(words, symbol => symbol is '.' | ')' | ']')
  read_series(numbers.trim_prefix("clue ").trim_prefix("clues "), (_, after) => after.is_empty())
}
