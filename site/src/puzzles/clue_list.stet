// Reads a pasted list of clues, before it's matched with a grid.
import unicode
import ./grid { Direction }
import ./references { Reference, links_after_with, pointer_numbers }
import ./unseen

// A clue as it was pasted. It has `links` if its answer goes on into other entries, as in "5, 12"
// or "5 With 12-Across, a motto".
pub data Listed {
  number: Int,
  direction: Direction,
  is_spelled: Bool,
  links: List<Reference>,
  has_colon: Bool,
  text: Text,
  // The lines under its first that were joined to its text.
  wrapped_lines: List<Text> = [],
  // The line straight under it, if that was read as a heading but doesn't seem to begin a list.
  doubtful_heading: Text? = none,
}

pub fn Listed.name(self) -> Text { "{@number} {@direction.label}" }

pub data ClueList { clues: List<Listed>, headings: List<Direction>, stray_lines: List<Text> }

pub fn ClueList.stray_faults(self) -> List<Text> {
  @stray_lines.map(line => "“{line}” isn't a numbered clue under Across or Down.")
}

pub fn ClueList.repeated_heading_faults(self) -> List<Text> {
  Direction.all.filter_map(direction => {
    count = @headings.count(it => it == direction)
    if count < 2 { return none }
    times = if count == 2 { "twice" } else { "{count} times" }
    some(
      "The heading {direction.label} comes {times}. One of them may belong to the clue above it."
    )
  })
}

pub fn ClueList.doubtful_heading_faults(self) -> List<Text> {
  @clues.filter_map(clue => {
    line = try clue.doubtful_heading
    some(
      "“{line}” may belong to the clue for {clue.name()}. Put it on that clue's line, or leave a blank line above it."
    )
  })
}

pub fn read(text: Str) -> ClueList {
  var list = ClueList { clues: [], headings: [], stray_lines: [] }
  var heading: Direction? = none
  var can_continue = false
  lines = lines_of(text)
  for index, line in lines {
    if line.is_empty() {
      can_continue = false
    } else if heading_of(line) is some(direction)
        and not (can_continue and is_wrapped_word(line, heading, lines[index + 1..])) {
      if can_continue {
        edit last = list.clues[list.clues.size - 1]
        if not begins_list(direction, heading, last, lines[index + 1..]) {
          last.doubtful_heading = line
        }
      }

      list.headings.push(direction)
      (heading, can_continue) = (direction, false)
    } else if read_clue(line, heading) is some(clue)
        and not (can_continue
          and continues_words(list.clues[list.clues.size - 1], lines[index..])) {
      list.clues.push(clue)
      can_continue = true
    } else if can_continue {
      // A long clue often arrives broken over several lines.
      edit last = list.clues[list.clues.size - 1]
      if not last.text.is_empty() { last.text.add(" ") }
      last.text.add(line)
      last.wrapped_lines.push(line)
    } else {
      list.stray_lines.push(line)
    }
  }

  for edit clue in list.clues { clue.links.append(links_after_with(clue.text)) }

  list
}

// Under a clue, "down" in small letters is one of its words, unless it begins the other list.
fn is_wrapped_word(line: Str, heading: Direction?, below: [Text]) -> Bool {
  if line != line.lower_ascii() { return false }
  next = below.first_where(it => not it.is_empty()) else return true
  heading_of(line) == heading or read_clue(next, heading_of(line)) is none
}

// Whether a heading is needed by the next clue, or else parts an earlier heading's clues from its
// own.
fn begins_list(direction: Direction, earlier: Direction?, above: Listed, below: [Text]) -> Bool {
  next = below.first_where(it => not it.is_empty()) else return false
  if read_clue(next, direction)?.direction != direction { return false }
  read_clue(next, earlier)?.direction != direction
    or (earlier is not none and above.direction != direction)
}

// Whether these lines begin with more of the entries that a clue's words name, as "37-Across, a
// motto" does under "With 29- and", or "52" under "See 33,".
fn continues_words(clue: Listed, lines: [Text]) -> Bool {
  if pointer_numbers("{clue.text} 1").size > 1 { return true }

  // "3a: With" is a whole clue above "4a: Soaked".
  if clue.has_colon and clue.text.equals_no_case_ascii("with") and lines[0].has(':') {
    return false
  }

  linked = links_after_with(clue.text).size
  awaits_entry = links_after_with("{clue.text} 1a,").size > linked
  awaits_entry and links_after_with("{clue.text} {lines.join(" ")}").size > linked
}

// The lines with their spaces tidied, and with all the numbers of each link on one of them.
fn lines_of(text: Str) -> List<Text> {
  var lines = List<Text>()
  for raw_line in text.lines() {
    line = unseen.tidy(raw_line)
    if lines.last() is some(above) and continues_link(above, line) {
      lines[lines.size - 1].add(" {line}")
    } else {
      lines.push(line)
    }
  }

  lines
}

fn continues_link(above: Str, line: Str) -> Bool {
  // A line such as "4 &" is a whole clue, whose answer might be AMPERSAND.
  if above.cut(' ').1 is some(words) and references.is_joiner(words) { return false }
  links_in("{above} {line}") != links_in(above) and heading_of(line) is none
}

// The numbers after a line's first.
fn links_in(line: Str) -> List<Reference> {
  (numbers, _) = references.read_link(line) else return []
  numbers[1..]
}

// Reads "Across", "DOWN:", "<ACROSS>", "Clues down" and the like.
pub fn heading_of(line: Str) -> Direction? {
  words =
    unicode.trim_where(line, symbol => not unicode.is_letter(symbol) and not symbol.is_digit())
  Direction.from_name(words.lower_ascii().replace("clues", "").trim())
}

fn read_clue(line: Str, heading: Direction?) -> Listed? {
  (numbers, rest) = try references.read_opening(line, has_heading: heading is not none)
  first = numbers[0]
  direction = try (if first.direction is none { heading } else { first.direction })

  // Exactly three dots are the clue's own, and not a full stop.
  is_ellipsis = rest.starts_with("...") and not rest.starts_with("....")
  text = if rest.first_chars(1) is "." | ")" | ":" and not is_ellipsis { rest[1..] } else { rest }
  Listed {
    number: first.number,
    direction,
    is_spelled: first.is_spelled,
    links: numbers[1..],
    has_colon: rest.starts_with(":"),
    text: text.trim(),
  }
}
