// Reads a pasted list of clues, before it's matched with a grid.
import unicode
import ./grid { Direction }
import ./references { Reference, links_after_with }
import ./unseen

// A clue as it was pasted. It has `links` if its answer goes on into other entries, as in "5, 12"
// or "5 With 12-Across, a motto".
pub data Listed {
  number: Int,
  direction: Direction,
  is_spelled: Bool,
  links: List<Reference>,
  has_colon: Bool,
  text: Text,
  // The lines under its first that were joined to its text.
  wrapped_lines: List<Text> = [],
  // The line straight under it, if that was read as a heading but doesn't seem to begin a list.
  doubtful_heading: Text? = none,
}

pub fn Listed.name(self) -> Text { "{@number} {@direction.label}" }

pub data ClueList { clues: List<Listed>, headings: List<Direction>, stray_lines: List<Text> }

pub fn ClueList.stray_faults(self) -> List<Text> {
  @stray_lines.map(line => "“{line}” isn't a numbered clue under Across or Down.")
}

pub fn ClueList.repeated_heading_faults(self) -> List<Text> {
  Direction.all.filter_map(direction => {
    count = @headings.count(it => it == direction)
    if count < 2 { return none }
    times = if count == 2 { "twice" } else { "{count} times" }
    some(
      "The heading {direction.label} comes {times}. One of them may belong to the clue above it."
    )
  })
}

pub fn ClueList.doubtful_heading_faults(self) -> List<Text> {
  @clues.filter_map(clue => {
    line = try clue.doubtful_heading
    some(
      "“{line}” may belong to the clue for {clue.name()}. Put it on that clue's line, or leave a blank line above it."
    )
  })
}

// What a line is. A long clue often arrives broken over several, and all but its first are
// `wrapped`. A `doubtful_heading` may be the last word of the clue above it.
type Role =
  | blank
  | heading(Direction)
  | doubtful_heading(Direction)
  | clue(Listed)
  | wrapped
  | stray

pub fn read(text: Str) -> ClueList {
  var list = ClueList { clues: [], headings: [], stray_lines: [] }
  var is_under_clue = false
  lines = lines_of(text)
  for index, line in lines {
    heading = list.headings.last()
    role = if is_under_clue {
      role_under(list.last_clue(), lines[index..], heading)
    } else {
      role_alone(line, heading)
    }

    is_under_clue = role is :clue(_) | :wrapped
    match take role {
      :blank => {}
      :heading(direction) => list.headings.push(direction)
      :doubtful_heading(direction) => {
        list.headings.push(direction)
        list.last_clue().doubtful_heading = line
      }
      :clue(clue) => list.clues.push(clue)
      :wrapped => list.last_clue().add_line(line)
      :stray => list.stray_lines.push(line)
    }
  }

  for edit clue in list.clues { clue.links.append(links_after_with(clue.text)) }

  list
}

fn ClueList.last_clue(self) -> edit Listed { @clues[@clues.size - 1] }

fn Listed.add_line(edit self, line: Str) {
  if not @text.is_empty() { @text.add(" ") }
  @text.add(line)
  @wrapped_lines.push(line)
}

// What a line looks like, with no clue straight above it.
fn role_alone(line: Str, heading: Direction?) -> Role {
  if line.is_empty() { return :blank }
  if heading_of(line) is some(direction) { return :heading(direction) }
  :clue(read_clue(line, heading) else return :stray)
}

// What the first of these lines is, straight under a clue that it may be more of.
fn role_under(above: Listed, lines: [Text], heading: Direction?) -> Role {
  (line, below) = (lines[0], lines[1..])
  role = role_alone(line, heading)
  match role {
    :heading(_) if is_wrapped_word(line, heading, below) => :wrapped
    :heading(direction) if not begins_list(direction, heading, above, below) =>
      :doubtful_heading(direction)
    :clue(_) if continues_words(above, lines) => :wrapped
    :stray => :wrapped
    else => role
  }
}

// Under a clue, "down" in small letters is one of its words, unless it begins the other list.
fn is_wrapped_word(line: Str, heading: Direction?, below: [Text]) -> Bool {
  if line != line.lower_ascii() { return false }
  next = below.first_where(it => not it.is_empty()) else return true
  heading_of(line) == heading or read_clue(next, heading_of(line)) is none
}

// Whether a heading is needed by the next clue, or else parts an earlier heading's clues from its
// own.
fn begins_list(direction: Direction, earlier: Direction?, above: Listed, below: [Text]) -> Bool {
  next = below.first_where(it => not it.is_empty()) else return false
  if read_clue(next, direction)?.direction != direction { return false }
  read_clue(next, earlier)?.direction != direction
    or (earlier is not none and above.direction != direction)
}

// Whether these lines begin with more of the entries that a clue's words name, as "37-Across, a
// motto" does under "With 29- and", or "52" under "See 33,".
fn continues_words(clue: Listed, lines: [Text]) -> Bool {
  if references.awaits_pointer_number(clue.text) { return true }

  // "3a: With" is a whole clue above "4a: Soaked".
  if clue.has_colon and clue.text.equals_no_case_ascii("with") and lines[0].has(':') {
    return false
  }

  // The lines have to finish what was begun, or else the first of them is the next clue.
  references.awaits_with_entry(clue.text)
    and links_after_with("{clue.text} {lines.join(" ")}").size > links_after_with(clue.text).size
}

// The lines with their spaces tidied, and with all the numbers of each link on one of them.
fn lines_of(text: Str) -> List<Text> {
  var lines = List<Text>()
  for raw_line in text.lines() {
    line = unseen.tidy(raw_line)
    if lines.last() is some(above) and continues_link(above, line) {
      lines[lines.size - 1].add(" {line}")
    } else {
      lines.push(line)
    }
  }

  lines
}

fn continues_link(above: Str, line: Str) -> Bool {
  // A line such as "4 &" is a whole clue, whose answer might be AMPERSAND.
  if above.cut(' ').1 is some(words) and references.is_joiner(words) { return false }
  links_in("{above} {line}") != links_in(above) and heading_of(line) is none
}

// The numbers after a line's first.
fn links_in(line: Str) -> List<Reference> {
  (numbers, _) = references.read_link(line) else return []
  numbers[1..]
}

// Reads "Across", "DOWN:", "<ACROSS>", "Clues down" and the like.
pub fn heading_of(line: Str) -> Direction? {
  words =
    unicode.trim_where(line, symbol => not unicode.is_letter(symbol) and not symbol.is_digit())
  Direction.from_name(words.lower_ascii().replace("clues", "").trim())
}

fn read_clue(line: Str, heading: Direction?) -> Listed? {
  (numbers, rest) = try references.read_opening(line, has_heading: heading is not none)
  first = numbers[0]
  direction = try (if first.direction is none { heading } else { first.direction })

  // Exactly three dots are the clue's own, and not a full stop.
  is_ellipsis = rest.starts_with("...") and not rest.starts_with("....")
  text = if rest.first_chars(1) is "." | ")" | ":" and not is_ellipsis { rest[1..] } else { rest }
  Listed {
    number: first.number,
    direction,
    is_spelled: first.is_spelled,
    links: numbers[1..],
    has_colon: rest.starts_with(":"),
    text: text.trim(),
  }
}
