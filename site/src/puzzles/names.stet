// What clues and answers are called, in the book and in messages.
import ./clue_list { Listed }
import ./grid { Direction, Entry }
import ./puzzle { Clue, Puzzle }

// What's printed before a clue's words. `named` has its own entry, and then one for each link.
pub fn label_of(listed: Listed, named: [Entry]) -> Text {
  var label = name_among(named[0], listed.direction, listed.is_spelled)
  for index, link in listed.links {
    if link.is_in_words { continue }
    label.add(", {name_among(named[index + 1], listed.direction, link.is_spelled)}")
  }

  label
}

// What an entry is called in the list of clues that run in `direction`. A direction that was
// spelled out is always kept.
fn name_among(entry: Entry, direction: Direction, is_spelled: Bool) -> Text {
  if entry.direction == direction and not is_spelled {
    "{entry.number}"
  } else {
    "{entry.number} {entry.direction.label}"
  }
}

// What some entries are called away from their list. One can be named twice, as in "1, 53 With
// 53-Across, a motto".
pub fn full_name(with_repeats: [Entry], direction: Direction) -> Text {
  named = Set.of(with_repeats).keys()
  if named.all(entry => entry.direction == direction) {
    "{named.map(entry => "{entry.number}").join(", ")} {direction.label}"
  } else {
    named.map(entry => "{entry.number} {entry.direction.label}").join(", ")
  }
}

// What a clue's whole answer is called, with the entries that only point to it. The first clue that
// has those entries gives their order, so that an answer has one name.
pub fn answer_name(puzzle: Puzzle, clue: Clue) -> Text {
  answer = Set.of(clue.entries)
  first =
    puzzle.clues.first_where(it => it.area == clue.area and Set.of(it.entries) == answer) else clue
  entries = first.entries.map(position => puzzle.entries[position])
  full_name(entries, entries[0].direction)
}
