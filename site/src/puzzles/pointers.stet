// Follows each clue that says only "See 5" to the clue that has its words.
import ./clue_list { Listed }
import ./grid { Direction, Entry }
import ./matching { Matched, are_positions, are_unlinked, includes, is_named }
import ./references { Reference, pointer_in, pointer_numbers }

pub spec fn has_all(answer: [Int], positions: [Int]) -> Bool {
  every position in positions { answer.has(position) }
}

// Whether any clue that this one points to is no pointer, and has all of this one's entries.
pub spec fn is_linked(matched: Matched, matches: [Matched], entries: [Entry]) -> Bool {
  if matched.leader is some(leader) {
    0 <= leader < matches.size
      and pointer_in(matches[leader].listed.text) is none
      and are_positions(matches[leader].entries, entries)
      and has_all(matches[leader].entries, matched.entries)
  }
}

// An entry whose clue is "See 5" holds part of the answer to 5, even if 5 doesn't say so.
pub fn follow(matches: [Matched], entries: [Entry]) -> List<Matched> {
  proved require are_unlinked(matches, entries)
  claim keeps_entries(result, matches)
  claim every matched in result { are_positions(matched.entries, entries) }
  claim every matched in result { is_linked(matched, result, entries) }

  targets = matches.map(matched => target_of(matched, matches, entries))
  var linked: List<Matched> = matches
  for index in 0..matches.size {
    // A leader is never a pointer, so a pointer's entries don't grow once it has been linked.
    invariant every at, matched in linked {
      if matched.leader is some(leader) {
        targets[at] is not none
          and 0 <= leader < linked.size
          and pointer_in(matches[leader].listed.text) is none
          and has_all(linked[leader].entries, matched.entries)
      }
    }

    leader = leader_of(index, targets, matches) else continue
    linked[leader].entries = joined(linked[leader].entries, linked[index].entries)
    linked[index].leader = leader
  }

  linked
}

spec fn keeps_entries(linked: [Matched], matches: [Matched]) -> Bool {
  linked.size == matches.size and every index, matched in matches {
    linked[index].listed == matched.listed and has_all(linked[index].entries, matched.entries)
  }
}

fn joined(answer: [Int], more: [Int]) -> List<Int> {
  claim has_all(result, answer) and has_all(result, more)
  claim every position in result { answer.has(position) or more.has(position) }

  answer + more.filter(position => not answer.has(position))
}

// The position of the clue that `matched` sends the solver to, if all that it says is "See 5".
fn target_of(matched: Matched, matches: [Matched], entries: [Entry]) -> Int? {
  pointer = try pointer_in(matched.listed.text)
  own = matched.entries[0]
  claimant = matches.find_where(other => {
    other.listed.number == pointer.number
      and (pointer.direction is none or pointer.direction == other.listed.direction)
      and other.entries[1..].has(own)
  })

  if claimant is not none { return claimant }

  // An entry that has no clue of its own is in the middle of another clue's answer.
  target = try matching.resolve(entries, pointer, matched.listed.direction, besides: [own])
  own_clue = matches.find_where(other => other.entries[0] == target)
  if own_clue is not none {
    own_clue
  } else {
    matches.find_where(other => other.entries.has(target))
  }
}

// Follows the pointer at `start`, and any that it leads to, as far as a clue that has words.
fn leader_of(start: Int, targets: [Int?], matches: [Matched]) -> Int? {
  claim if result is some(leader) {
    0 <= leader < matches.size
      and targets.get(leader) is some(none)
      and targets.get(start) is some(some(_))
      and pointer_in(matches[leader].listed.text) is none
  }

  var at = try targets[start]

  // With any more steps than this, the pointers go round in a circle.
  for _ in matches { at = targets[at] else break }

  if targets[at] is none and pointer_in(matches[at].listed.text) is none { at } else { none }
}

pub spec fn has_later_numbers(answer: [Int], entries: [Entry], pointer: Listed) -> Bool {
  every at, given in pointer_numbers(pointer.text) {
    at == 0 or includes(answer, entries, given.number, given.direction)
  }
}

// What's wrong with a clue, if it's a pointer with no words to repeat, or a number from elsewhere.
pub fn fault_in(matched: Matched, matches: [Matched], entries: [Entry]) -> Text? {
  claim if result is none and pointer_in(matched.listed.text) is not none {
    matched.leader is some(leader)
      and has_later_numbers(matches[leader].entries, entries, matched.listed)
  }

  numbers = pointer_numbers(matched.listed.text)
  first = try numbers.first()
  opening = "{matched.listed.name()} points to"
  if meanings(first, entries).is_empty() {
    return "{opening} {first.name()}, but the grid has no such answer."
  }

  leader = matches[matched.leader else return "{opening} {first.name()}, which leads to no words."]
  for at in 1..numbers.size {
    possible = meanings(numbers[at], entries)
    found = possible.count(position => leader.entries.has(position))

    // As in a link, "1, 1" means both of the entries that have that number.
    is_repeat = numbers[..at].any(earlier => earlier.number == numbers[at].number)
    if found == 0 or (is_repeat and found < possible.size) {
      return "{opening} {numbers[at].name()}, which isn't part of the answer to {leader.listed.name()}."
    }
  }

  none
}

// The positions of the entries that a reference could mean.
fn meanings(reference: Reference, entries: [Entry]) -> List<Int> {
  claim every position in result {
    is_named(position, entries, reference.number, reference.direction)
  }

  Direction.all
    .filter(direction => reference.direction is none or reference.direction == direction)
    .filter_map(direction => matching.position_of(entries, reference.number, direction))
}

// A pointer is followed by the words of the clue that it points to, which may be on another spread.
pub fn printed_words(matched: Matched, matches: [Matched]) -> Text {
  own = matched.listed.text
  leader = matched.leader else return own
  pointing = if own.ends_with("...") { own[..] } else { own.trim_suffix(".") }
  "{pointing}: {matches[leader].listed.text}"
}
