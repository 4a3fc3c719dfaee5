// Matches a list of clues with a grid, so that each clue knows the squares of its answer.
import unicode
import ./area { Area, Square, touches_each_side }
import ./clue_list { Listed, Reference }
import ./grid { Direction, Entry, Grid }

pub type Clue {
  pub readonly direction: Direction,
  pub readonly number: Int,
  // What's printed before the text, such as "5" or "5, 12".
  pub readonly label: Text,
  // What it's called away from its list, such as "5, 12 Across" or "5 Across, 12 Down".
  pub readonly name: Text,
  pub readonly text: Text,
  // All the squares of its answer, in every entry that it runs through.
  pub readonly squares: List<Square>,
  pub readonly area: Area,
}
  claim every square in @squares { @area.has(square) }
  claim touches_each_side(@squares, @area)

pub type Puzzle {
  pub readonly title: Text,
  pub readonly grid: Grid,
  pub readonly entries: List<Entry>,
  // The Across clues and then the Down ones, each in order.
  pub readonly clues: List<Clue>,
}

// What the editor has to mend before a puzzle can be laid out.
pub data Faults { messages: List<Text> }

// A listed clue, with the positions of its answer's entries among the grid's. Its own comes first.
// A pointer's `leader` is the position of the clue that has its words.
data Matched { listed: Listed, entries: List<Int>, leader: Int? = none }

pub fn read(title: Str, grid_text: Str, clue_text: Str) -> Puzzle {
  cells = grid.read(grid_text) catch problem { fail Faults { messages: [problem.message()] } }
  entries = cells.entries()
  if entries.is_empty() {
    fail Faults { messages: ["The grid has no room for an answer."] }
  }

  list = clue_list.read(clue_text)
  var faults = list.stray_lines.map(line => "“{line}” isn't a numbered clue under Across or Down.")
  var matches = match_all(list.clues, entries, edit faults)
  faults.append(missing_clues(matches, entries))
  if not faults.is_empty() { fail Faults { messages: faults } }

  link_pointers(edit matches, entries)
  var clues = matches.map(matched => clue_for(matched, matches, entries))
  clues.sort_by(clue => (Int(clue.direction), clue.number))
  Puzzle { title: unicode.words(unicode.nfc(title)).join(" "), grid: cells, entries, clues }
}

fn match_all(clues: [Listed], entries: [Entry], edit faults: List<Text>) -> List<Matched> {
  var matches = List<Matched>()
  for listed in clues {
    name = "{listed.number} {listed.direction.label}"
    own = position_of(entries, listed.number, listed.direction) else {
      faults.push("There's a clue for {name}, but the grid has no such answer.")
      continue
    }

    if matches.any(other => other.entries[0] == own) { faults.push("{name} has two clues.") }
    if listed.text.is_empty() { faults.push("The clue for {name} has no words.") }
    var answer: List<Int> = [own]
    for link in listed.links {
      match resolve(entries, link, listed.direction, besides: answer) {
        some(position) => answer.push(position)
        none => faults.push("{name} goes on into {link.name()}, but the grid has no such answer.")
      }
    }

    if clue_list.pointer_in(listed.text) is some(pointer)
        and pointer.direction is some(direction)
        and position_of(entries, pointer.number, direction) is none {
      faults.push("{name} points to {pointer.name()}, but the grid has no such answer.")
    }

    matches.push(Matched { listed, entries: answer })
  }

  matches
}

fn position_of(entries: [Entry], number: Int, direction: Direction) -> Int? {
  entries.find_where(entry => entry.number == number and entry.direction == direction)
}

// By custom, a bare number runs the same way as the clue that names it, if there's such an entry.
fn resolve(entries: [Entry], reference: Reference, usual: Direction, besides: [Int]) -> Int? {
  if reference.direction is some(given) { return position_of(entries, reference.number, given) }
  Direction.all
    .sorted_by(direction => direction != usual)
    .filter_map(direction => position_of(entries, reference.number, direction))
    .first_where(position => not besides.has(position))
}

fn missing_clues(matches: [Matched], entries: [Entry]) -> List<Text> {
  clued = Set.of(matches.flat_map(matched => matched.entries))
  var messages = List<Text>()
  for direction in Direction.all {
    var numbers = List<Text>()
    for position, entry in entries {
      if entry.direction == direction and not clued.has(position) { numbers.push("{entry.number}") }
    }

    if not numbers.is_empty() {
      messages.push("There's no clue for {numbers.join(", ")} {direction.label}.")
    }
  }

  messages
}

// The position of the clue that `matched` sends the solver to, if all that it says is "See 5".
fn target_of(matched: Matched, matches: [Matched], entries: [Entry]) -> Int? {
  pointer = try clue_list.pointer_in(matched.listed.text)
  own = matched.entries[0]
  claimant = matches.find_where(other => {
    other.listed.number == pointer.number
      and (pointer.direction is none or pointer.direction == other.listed.direction)
      and other.entries[1..].has(own)
  })

  if claimant is not none { return claimant }

  // An entry that has no clue of its own is in the middle of another clue's answer.
  target = try resolve(entries, pointer, matched.listed.direction, besides: [own])
  own_clue = matches.find_where(other => other.entries[0] == target)
  if own_clue is not none {
    own_clue
  } else {
    matches.find_where(other => other.entries.has(target))
  }
}

// Follows the pointer at `start`, and any that it leads to, as far as a clue that has words.
fn leader_of(start: Int, targets: [Int?], matches: [Matched]) -> Int? {
  var at = try targets[start]

  // With any more steps than this, the pointers go round in a circle.
  for _ in matches { at = targets[at] else break }

  if clue_list.pointer_in(matches[at].listed.text) is none { at } else { none }
}

// An entry whose clue is "See 5" holds part of the answer to 5, even if 5 doesn't say so.
fn link_pointers(edit matches: List<Matched>, entries: [Entry]) {
  targets = matches.map(matched => target_of(matched, matches, entries))
  for index in 0..matches.size {
    leader = leader_of(index, targets, matches) else continue
    added = matches[index].entries.filter(own => not matches[leader].entries.has(own))
    matches[leader].entries.append(added)
    matches[index].leader = leader
  }
}

// A pointer is followed by the words of the clue that it points to, which may be on another spread.
fn clue_for(matched: Matched, matches: [Matched], entries: [Entry]) -> Clue {
  listed = matched.listed
  var text = listed.text, answer: [Int] = matched.entries
  if matched.leader is some(leader) {
    text = "{text.strip_suffix(".") else text}: {matches[leader].listed.text}"
    answer = matches[leader].entries
  }

  named = matched.entries[..=listed.links.size].map(position => entries[position])
  var label = name_among(named[0], listed.direction, listed.is_spelled)
  for index, link in listed.links {
    label.add(", {name_among(named[index + 1], listed.direction, link.is_spelled)}")
  }

  squares = answer.flat_map(position => entries[position].squares)
  Clue {
    direction: listed.direction,
    number: listed.number,
    label,
    name: full_name(named, listed.direction),
    text,
    area: area.around(squares),
    squares,
  }
}

// What an entry is called in the list of clues that run in `direction`. A direction that was
// spelled out is always kept.
fn name_among(entry: Entry, direction: Direction, is_spelled: Bool) -> Text {
  if entry.direction == direction and not is_spelled {
    "{entry.number}"
  } else {
    "{entry.number} {entry.direction.label}"
  }
}

fn full_name(named: [Entry], direction: Direction) -> Text {
  if named.all(entry => entry.direction == direction) {
    "{named.map(entry => "{entry.number}").join(", ")} {direction.label}"
  } else {
    named.map(entry => "{entry.number} {entry.direction.label}").join(", ")
  }
}
