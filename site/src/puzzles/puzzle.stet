// A puzzle that has been read and found sound, in which each clue knows the squares of its answer.
import unicode
import ./area { Area, Square, touches_each_side }
import ./clue_list { Listed }
import ./collection { Draft }
import ./grid { Direction, Entry, Grid, longest_side }
import ./matching { Matched, answers_to, are_positions, covers_all, includes }
import ./names
import ./pointers { has_all, has_later_numbers, is_linked }
import ./references { pointer_in }
import ./spoilers
import ./theme { Theme }

// A square has at most one number.
pub type ClueNumber = Int where 1 <= it <= longest_side * longest_side

pub type Clue {
  pub readonly direction: Direction,
  pub readonly number: ClueNumber,
  // What's printed before the text, such as "5" or "5, 12".
  pub readonly label: Text,
  // What it's called away from its list, such as "5, 12 Across" or "5 Across, 12 Down".
  pub readonly name: Text,
  pub readonly text: Text,
  // The entries of its answer, as positions among the puzzle's.
  pub readonly entries: List<Int>,
  // All the squares of its answer, in every entry that it runs through.
  pub readonly squares: List<Square>,
  pub readonly area: Area,
}
  claim every square in @squares { @area.has(square) }
  claim touches_each_side(@squares, @area)

pub type Puzzle {
  pub readonly title: Text,
  pub readonly theme: Theme,
  pub readonly grid: Grid,
  pub readonly entries: List<Entry>,
  // The Across clues and then the Down ones, each in order.
  pub readonly clues: List<Clue>,
}
  // The entries are the grid's runs of white squares: all of them, and each of them whole.
  claim not @entries.is_empty()
  claim every entry in @entries { @grid.is_entry(entry) }
  claim every start: Square { @grid.has_runs_from(@entries, start) }
  // Every entry is in the answer to some clue.
  claim every position in 0..@entries.size {
    any clue in @clues { clue.entries.has(position) }
  }
  claim every clue in @clues { has_whole_answer(clue, @entries) }

pub fn Puzzle.without_preamble(self) -> Puzzle {
  Puzzle { ..self, theme: Theme { ..@theme, setter: "", note: [] } }
}

// Whether a clue's answer has the entry that it's numbered for, and its squares are those of its
// entries and no others.
pub spec fn has_whole_answer(clue: Clue, entries: [Entry]) -> Bool {
  are_positions(clue.entries, entries)
    and includes(clue.entries, entries, clue.number, clue.direction)
    and clue.squares == clue.entries.flat_map(position => entries[position].squares)
}

spec fn stands_for(clue: Clue, entries: [Entry], listed: Listed) -> Bool {
  clue.number == listed.number
    and clue.direction == listed.direction
    and answers_to(clue.entries, entries, listed)
}

// Whether a pointer's clue ends with the words of a pasted clue that's no pointer. It has that
// one's entries, and an entry for each of its own numbers after the first.
spec fn is_followed(clue: Clue, entries: [Entry], pointer: Listed, clues: [Listed]) -> Bool {
  has_later_numbers(clue.entries, entries, pointer) and any other in clues {
    has_own_words(other)
      and clue.text.ends_with(other.text)
      and answers_to(clue.entries, entries, other)
  }
}

spec fn has_own_words(listed: Listed) -> Bool {
  not listed.text.is_empty() and pointer_in(listed.text) is none
}

// What the editor has to mend before a puzzle can be laid out.
pub data Faults { messages: List<Text> }

pub fn read(draft: Draft) -> Puzzle {
  // Every clue that was read from the text is kept, with each entry that it names.
  claim if succeeds {
    every listed in clue_list.read(draft.clues).clues {
      any clue in result.clues { stands_for(clue, result.entries, listed) }
    }
  }

  // No pointer is left without words to solve.
  claim if succeeds {
    every listed in clue_list.read(draft.clues).clues {
      has_own_words(listed) or any clue in result.clues {
        stands_for(clue, result.entries, listed)
          and is_followed(clue, result.entries, listed, clue_list.read(draft.clues).clues)
      }
    }
  }

  claim if succeeds { result.theme == theme.read(draft) }

  cells = grid.read(draft.grid) catch problem { fail Faults { messages: [problem.message()] } }
  entries = cells.entries()
  if entries.is_empty() {
    fail Faults { messages: ["The grid has no room for an answer."] }
  }

  themed = theme.read(draft)
  clues = clues_for(sound_matches(draft.clues, themed.note, cells, entries), entries)
  title = unicode.words(unicode.nfc(draft.title)).join(" ")
  Puzzle { title, theme: themed, grid: cells, entries, clues }
}

// Whether each clue has words and the entries that it names, and each pointer leads to such a clue.
spec fn are_sound(matches: [Matched], entries: [Entry]) -> Bool {
  every matched in matches {
    not matched.listed.text.is_empty()
      and answers_to(matched.entries, entries, matched.listed)
      and is_linked(matched, matches, entries)
      and if pointer_in(matched.listed.text) is not none {
        matched.leader is some(leader)
          and has_later_numbers(matches[leader].entries, entries, matched.listed)
      }
  }
}

// Matches the clues with the grid, or fails with every mistake, in the order that they're shown.
fn sound_matches(text: Str, note: [Text], cells: Grid, entries: [Entry]) -> List<Matched> {
  claim if succeeds { covers_all(result, entries) and are_sound(result, entries) }
  claim if succeeds {
    result.map(matched => matched.listed) == clue_list.read(text).clues
  }

  list = clue_list.read(text)
  var faults = list.stray_faults()
  faults.append(spoilers.grid_among_clues(text, list, cells))
  faults.append(list.repeated_heading_faults())
  matches = pointers.follow(matching.match_all(list.clues, entries, edit faults), entries)
  faults.append(matches.filter_map(matched => pointers.fault_in(matched, matches, entries)))
  faults.append(matches.flat_map(matched => spoilers.in_clue(matched, matches, cells, entries)))
  faults.append(matching.missing_clues(matches, entries))
  faults.append(spoilers.in_note(note, cells))

  // A list that's only half typed has such headings too, so these come after all else is mended.
  if faults.is_empty() { faults.append(list.doubtful_heading_faults()) }
  if not faults.is_empty() { fail Faults { messages: faults } }

  matches
}

fn clues_for(matches: [Matched], entries: [Entry]) -> List<Clue> {
  proved require covers_all(matches, entries)
  proved require every matched in matches { answers_to(matched.entries, entries, matched.listed) }
  proved require every matched in matches { is_linked(matched, matches, entries) }
  claim every clue in result { has_whole_answer(clue, entries) }
  claim every position in 0..entries.size {
    any clue in result { clue.entries.has(position) }
  }

  claim every matched in matches {
    any clue in result {
      stands_for(clue, entries, matched.listed) and repeats_leader(clue, matched, matches)
    }
  }

  clues = matches.map(matched => clue_for(matched, matches, entries))

  clues.sorted_by(clue => (Int(clue.direction), clue.number))
}

spec fn repeats_leader(clue: Clue, matched: Matched, matches: [Matched]) -> Bool {
  if matched.leader is some(leader) {
    clue.entries == matches[leader].entries and clue.text.ends_with(matches[leader].listed.text)
  }
}

fn clue_for(matched: Matched, matches: [Matched], entries: [Entry]) -> Clue {
  proved require answers_to(matched.entries, entries, matched.listed)
  proved require is_linked(matched, matches, entries)
  claim has_whole_answer(result, entries) and stands_for(result, entries, matched.listed)
  claim has_all(result.entries, matched.entries)

  // A clue that repeats another's words has that one's answer. Any other keeps its own words.
  claim repeats_leader(result, matched, matches)
  claim if matched.leader is none {
    result.entries == matched.entries and result.text == matched.listed.text
  }

  listed = matched.listed
  answer = if matched.leader is some(leader) { matches[leader].entries } else { matched.entries }
  named = matched.entries[..=listed.links.size].map(position => entries[position])
  squares = answer.flat_map(position => entries[position].squares)
  Clue {
    direction: listed.direction,
    number: ClueNumber(listed.number),
    label: names.label_of(listed, named),
    name: names.full_name(named, listed.direction),
    text: pointers.printed_words(matched, matches),
    entries: answer,
    area: area.around(squares),
    squares,
  }
}
