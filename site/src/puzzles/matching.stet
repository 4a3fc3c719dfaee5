// Matches each pasted clue with the grid's entries that its numbers name.
import ./clue_list { Listed }
import ./grid { Direction, Entry }
import ./references { Reference }

// A listed clue, with the positions of its answer's entries among the grid's. Its own comes first.
// A pointer's `leader` is the position of the clue that has its words.
pub data Matched { listed: Listed, entries: List<Int>, leader: Int? = none }

pub spec fn are_positions(answer: [Int], entries: [Entry]) -> Bool {
  every position in answer { 0 <= position < entries.size }
}

// Whether an answer has an entry with this number, and with this direction if there is one.
pub spec fn includes(answer: [Int], entries: [Entry], number: Int, direction: Direction?) -> Bool {
  any position in answer { is_named(position, entries, number, direction) }
}

pub spec fn is_named(position: Int, entries: [Entry], number: Int, direction: Direction?) -> Bool {
  entries.get(position) is some(entry)
    and entry.number == number
    and (direction is none or direction == entry.direction)
}

// Whether an answer has every entry that a pasted clue names.
pub spec fn answers_to(answer: [Int], entries: [Entry], listed: Listed) -> Bool {
  are_positions(answer, entries)
    and includes(answer, entries, listed.number, listed.direction)
    and every link in listed.links { includes(answer, entries, link.number, link.direction) }
}

pub spec fn are_unlinked(matches: [Matched], entries: [Entry]) -> Bool {
  every matched in matches {
    matched.leader is none and are_positions(matched.entries, entries)
  }
}

spec fn are_matches_of(matches: [Matched], clues: [Listed], entries: [Entry]) -> Bool {
  matches.size == clues.size and every index, matched in matches {
    matched.listed == clues[index]
      and not matched.listed.text.is_empty()
      and answers_to(matched.entries, entries, matched.listed)
  }
}

pub fn match_all(clues: [Listed], entries: [Entry], edit faults: List<Text>) -> List<Matched> {
  claim are_unlinked(result, entries)
  claim if faults.is_empty() { are_matches_of(result, clues, entries) }

  var matches = List<Matched>()
  for listed in clues {
    name = listed.name()
    own = position_of(entries, listed.number, listed.direction) else {
      faults.push("There's a clue for {name}, but the grid has no such answer.")
      continue
    }

    if matches.any(other => other.entries[0] == own) { faults.push("{name} has two clues.") }
    if listed.text.is_empty() { faults.push("The clue for {name} has no words.") }
    var answer: List<Int> = [own]
    for at, link in listed.links {
      invariant are_positions(answer, entries) and answer.has(own)
      invariant if faults.is_empty() {
        every done in listed.links[..at] { includes(answer, entries, done.number, done.direction) }
      }

      match resolve(entries, link, listed.direction, besides: answer) {
        some(position) => answer.push(position)
        none => faults.push("{name} goes on into {link.name()}, but the grid has no such answer.")
      }
    }

    matches.push(Matched { listed, entries: answer })
  }

  matches
}

pub fn position_of(entries: [Entry], number: Int, direction: Direction) -> Int? {
  entries.find_where(entry => entry.number == number and entry.direction == direction)
}

// By custom, a bare number runs the same way as the clue that names it, if there's such an entry.
pub fn resolve(entries: [Entry], reference: Reference, usual: Direction, besides: [Int]) -> Int? {
  claim if result is some(position) {
    is_named(position, entries, reference.number, reference.direction)
  }

  if reference.direction is some(given) { return position_of(entries, reference.number, given) }
  Direction.all
    .sorted_by(direction => direction != usual)
    .filter_map(direction => position_of(entries, reference.number, direction))
    .first_where(position => not besides.has(position))
}

pub spec fn covers_all(matches: [Matched], entries: [Entry]) -> Bool {
  every position in 0..entries.size {
    any matched in matches { matched.entries.has(position) }
  }
}

pub fn missing_clues(matches: [Matched], entries: [Entry]) -> List<Text> {
  claim if result.is_empty() { covers_all(matches, entries) }

  clued = Set.of(matches.flat_map(matched => matched.entries))
  missing_in(:across, clued, entries) + missing_in(:down, clued, entries)
}

fn missing_in(direction: Direction, clued: Set<Int>, entries: [Entry]) -> List<Text> {
  claim if result.is_empty() {
    every position, entry in entries { entry.direction != direction or clued.has(position) }
  }

  var numbers = List<Text>()
  for position, entry in entries {
    if entry.direction == direction and not clued.has(position) { numbers.push("{entry.number}") }
  }

  if numbers.is_empty() { return [] }
  ["There's no clue for {numbers.join(", ")} {direction.label}."]
}
