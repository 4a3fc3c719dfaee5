// Matches a list of clues with a grid, so that each clue knows the squares of its answer.
import unicode
import ./area { Area, Square, touches_each_side }
import ./clue_list { Listed, Reference, where_it_goes }
import ./collection { Draft }
import ./grid { Direction, Entry, Grid, longest_side }
import ./theme { Theme }
import ./unseen

// A square has at most one number.
pub type ClueNumber = Int where 1 <= it <= longest_side * longest_side

pub type Clue {
  pub readonly direction: Direction,
  pub readonly number: ClueNumber,
  // What's printed before the text, such as "5" or "5, 12".
  pub readonly label: Text,
  // What it's called away from its list, such as "5, 12 Across" or "5 Across, 12 Down".
  pub readonly name: Text,
  pub readonly text: Text,
  // The entries of its answer, as positions among the puzzle's.
  pub readonly entries: List<Int>,
  // All the squares of its answer, in every entry that it runs through.
  pub readonly squares: List<Square>,
  pub readonly area: Area,
}
  claim every square in @squares { @area.has(square) }
  claim touches_each_side(@squares, @area)

pub type Puzzle {
  pub readonly title: Text,
  pub readonly theme: Theme,
  pub readonly grid: Grid,
  pub readonly entries: List<Entry>,
  // The Across clues and then the Down ones, each in order.
  pub readonly clues: List<Clue>,
}
  // The entries are the grid's runs of white squares: all of them, and each of them whole.
  claim not @entries.is_empty()
  claim every entry in @entries { @grid.is_entry(entry) }
  claim every start: Square { @grid.has_runs_from(@entries, start) }
  // Every entry is in the answer to some clue.
  claim every position in 0..@entries.size {
    any clue in @clues { clue.entries.has(position) }
  }
  claim every clue in @clues { has_whole_answer(clue, @entries) }

pub fn Puzzle.without_preamble(self) -> Puzzle {
  Puzzle { ..self, theme: Theme { ..@theme, setter: "", note: [] } }
}

// What a clue's whole answer is called, with the entries that only point to it. The first clue that
// has those entries gives their order, so that an answer has one name.
pub fn Puzzle.answer_name(self, clue: Clue) -> Text {
  answer = Set.of(clue.entries)
  first = @clues.first_where(it => it.area == clue.area and Set.of(it.entries) == answer) else clue
  entries = first.entries.map(position => @entries[position])
  full_name(entries, entries[0].direction)
}

// Whether a clue's answer has the entry that it's numbered for, and its squares are those of its
// entries and no others.
pub spec fn has_whole_answer(clue: Clue, entries: [Entry]) -> Bool {
  are_positions(clue.entries, entries)
    and includes(clue.entries, entries, clue.number, clue.direction)
    and clue.squares == clue.entries.flat_map(position => entries[position].squares)
}

spec fn are_positions(answer: [Int], entries: [Entry]) -> Bool {
  every position in answer { 0 <= position < entries.size }
}

// Whether an answer has an entry with this number, and with this direction if there is one.
spec fn includes(answer: [Int], entries: [Entry], number: Int, direction: Direction?) -> Bool {
  any position in answer { is_named(position, entries, number, direction) }
}

spec fn is_named(position: Int, entries: [Entry], number: Int, direction: Direction?) -> Bool {
  entries.get(position) is some(entry)
    and entry.number == number
    and (direction is none or direction == entry.direction)
}

// Whether an answer has every entry that a pasted clue names.
spec fn answers_to(answer: [Int], entries: [Entry], listed: Listed) -> Bool {
  are_positions(answer, entries)
    and includes(answer, entries, listed.number, listed.direction)
    and every link in listed.links { includes(answer, entries, link.number, link.direction) }
}

spec fn stands_for(clue: Clue, entries: [Entry], listed: Listed) -> Bool {
  clue.number == listed.number
    and clue.direction == listed.direction
    and answers_to(clue.entries, entries, listed)
}

// Whether a pointer's clue ends with the words of a pasted clue that's no pointer. It has that
// one's entries, and an entry for each of its own numbers after the first.
spec fn is_followed(clue: Clue, entries: [Entry], pointer: Listed, clues: [Listed]) -> Bool {
  has_later_numbers(clue.entries, entries, pointer) and any other in clues {
    has_own_words(other)
      and clue.text.ends_with(other.text)
      and answers_to(clue.entries, entries, other)
  }
}

spec fn has_own_words(listed: Listed) -> Bool {
  not listed.text.is_empty() and clue_list.pointer_in(listed.text) is none
}

spec fn has_later_numbers(answer: [Int], entries: [Entry], pointer: Listed) -> Bool {
  every at, given in clue_list.pointer_numbers(pointer.text) {
    at == 0 or includes(answer, entries, given.number, given.direction)
  }
}

// What the editor has to mend before a puzzle can be laid out.
pub data Faults { messages: List<Text> }

// A listed clue, with the positions of its answer's entries among the grid's. Its own comes first.
// A pointer's `leader` is the position of the clue that has its words.
data Matched { listed: Listed, entries: List<Int>, leader: Int? = none }

pub fn read(draft: Draft) -> Puzzle {
  // Every clue that was read from the text is kept, with each entry that it names.
  claim if succeeds {
    every listed in clue_list.read(draft.clues).clues {
      any clue in result.clues { stands_for(clue, result.entries, listed) }
    }
  }

  // No pointer is left without words to solve.
  claim if succeeds {
    every listed in clue_list.read(draft.clues).clues {
      has_own_words(listed) or any clue in result.clues {
        stands_for(clue, result.entries, listed)
          and is_followed(clue, result.entries, listed, clue_list.read(draft.clues).clues)
      }
    }
  }

  claim if succeeds { result.theme == theme.read(draft) }

  cells = grid.read(draft.grid) catch problem { fail Faults { messages: [problem.message()] } }
  entries = cells.entries()
  if entries.is_empty() {
    fail Faults { messages: ["The grid has no room for an answer."] }
  }

  list = clue_list.read(draft.clues)
  var faults = list.stray_lines.map(line => "“{line}” isn't a numbered clue under Across or Down.")

  // Straight under a clue, a solution would be printed as its words, facing the puzzle.
  if faults.is_empty() and cells.find_lookalike(draft.clues) is some(row) {
    faults.push(
      "The clues have a grid among them, from “{row}” on. A solution goes in the Grid box."
    )
  }

  faults.append(repeated_headings(list.headings))
  matches = link_pointers(match_all(list.clues, entries, edit faults), entries)
  faults.append(matches.filter_map(matched => pointer_fault(matched, matches, entries)))
  faults.append(matches.flat_map(matched => spoilers(matched, matches, cells, entries)))
  faults.append(missing_clues(matches, entries))
  themed = theme.read(draft)
  faults.append(themed.spoilers(cells))

  // A list that's only half typed has such headings too, so these come after all else is mended.
  if faults.is_empty() { faults.append(list.clues.filter_map(heading_fault)) }
  if not faults.is_empty() { fail Faults { messages: faults } }

  clues = clues_for(matches, entries)
  title = unicode.words(unicode.nfc(draft.title)).join(" ")
  Puzzle { title, theme: themed, grid: cells, entries, clues }
}

fn repeated_headings(headings: [Direction]) -> List<Text> {
  Direction.all.filter_map(direction => {
    count = headings.count(it => it == direction)
    if count < 2 { return none }
    times = if count == 2 { "twice" } else { "{count} times" }
    some(
      "The heading {direction.label} comes {times}. One of them may belong to the clue above it."
    )
  })
}

fn heading_fault(listed: Listed) -> Text? {
  line = try listed.doubtful_heading
  "“{line}” may belong to the clue for {listed.name()}. Put it on that clue's line, or leave a blank line above it."
}

spec fn are_unlinked(matches: [Matched], entries: [Entry]) -> Bool {
  every matched in matches {
    matched.leader is none and are_positions(matched.entries, entries)
  }
}

spec fn are_matches_of(matches: [Matched], clues: [Listed], entries: [Entry]) -> Bool {
  matches.size == clues.size and every index, matched in matches {
    matched.listed == clues[index]
      and not matched.listed.text.is_empty()
      and answers_to(matched.entries, entries, matched.listed)
  }
}

fn match_all(clues: [Listed], entries: [Entry], edit faults: List<Text>) -> List<Matched> {
  claim are_unlinked(result, entries)
  claim if faults.is_empty() { are_matches_of(result, clues, entries) }

  var matches = List<Matched>()
  for listed in clues {
    name = listed.name()
    own = position_of(entries, listed.number, listed.direction) else {
      faults.push("There's a clue for {name}, but the grid has no such answer.")
      continue
    }

    if matches.any(other => other.entries[0] == own) { faults.push("{name} has two clues.") }
    if listed.text.is_empty() { faults.push("The clue for {name} has no words.") }
    var answer: List<Int> = [own]
    for at, link in listed.links {
      invariant are_positions(answer, entries) and answer.has(own)
      invariant if faults.is_empty() {
        every done in listed.links[..at] { includes(answer, entries, done.number, done.direction) }
      }

      match resolve(entries, link, listed.direction, besides: answer) {
        some(position) => answer.push(position)
        none => faults.push("{name} goes on into {link.name()}, but the grid has no such answer.")
      }
    }

    matches.push(Matched { listed, entries: answer })
  }

  matches
}

fn position_of(entries: [Entry], number: Int, direction: Direction) -> Int? {
  entries.find_where(entry => entry.number == number and entry.direction == direction)
}

// By custom, a bare number runs the same way as the clue that names it, if there's such an entry.
fn resolve(entries: [Entry], reference: Reference, usual: Direction, besides: [Int]) -> Int? {
  claim if result is some(position) {
    is_named(position, entries, reference.number, reference.direction)
  }

  if reference.direction is some(given) { return position_of(entries, reference.number, given) }
  Direction.all
    .sorted_by(direction => direction != usual)
    .filter_map(direction => position_of(entries, reference.number, direction))
    .first_where(position => not besides.has(position))
}

spec fn covers_all(matches: [Matched], entries: [Entry]) -> Bool {
  every position in 0..entries.size {
    any matched in matches { matched.entries.has(position) }
  }
}

fn missing_clues(matches: [Matched], entries: [Entry]) -> List<Text> {
  claim if result.is_empty() { covers_all(matches, entries) }

  clued = Set.of(matches.flat_map(matched => matched.entries))
  missing_in(:across, clued, entries) + missing_in(:down, clued, entries)
}

fn missing_in(direction: Direction, clued: Set<Int>, entries: [Entry]) -> List<Text> {
  claim if result.is_empty() {
    every position, entry in entries { entry.direction != direction or clued.has(position) }
  }

  var numbers = List<Text>()
  for position, entry in entries {
    if entry.direction == direction and not clued.has(position) { numbers.push("{entry.number}") }
  }

  if numbers.is_empty() { return [] }
  ["There's no clue for {numbers.join(", ")} {direction.label}."]
}

// The position of the clue that `matched` sends the solver to, if all that it says is "See 5".
fn target_of(matched: Matched, matches: [Matched], entries: [Entry]) -> Int? {
  pointer = try clue_list.pointer_in(matched.listed.text)
  own = matched.entries[0]
  claimant = matches.find_where(other => {
    other.listed.number == pointer.number
      and (pointer.direction is none or pointer.direction == other.listed.direction)
      and other.entries[1..].has(own)
  })

  if claimant is not none { return claimant }

  // An entry that has no clue of its own is in the middle of another clue's answer.
  target = try resolve(entries, pointer, matched.listed.direction, besides: [own])
  own_clue = matches.find_where(other => other.entries[0] == target)
  if own_clue is not none {
    own_clue
  } else {
    matches.find_where(other => other.entries.has(target))
  }
}

// Follows the pointer at `start`, and any that it leads to, as far as a clue that has words.
fn leader_of(start: Int, targets: [Int?], matches: [Matched]) -> Int? {
  claim if result is some(leader) {
    0 <= leader < matches.size
      and targets.get(leader) is some(none)
      and targets.get(start) is some(some(_))
      and clue_list.pointer_in(matches[leader].listed.text) is none
  }

  var at = try targets[start]

  // With any more steps than this, the pointers go round in a circle.
  for _ in matches { at = targets[at] else break }

  if targets[at] is none and clue_list.pointer_in(matches[at].listed.text) is none {
    at
  } else {
    none
  }
}

// What's wrong with a clue, if it's a pointer with no words to repeat, or a number from elsewhere.
fn pointer_fault(matched: Matched, matches: [Matched], entries: [Entry]) -> Text? {
  claim if result is none and clue_list.pointer_in(matched.listed.text) is not none {
    matched.leader is some(leader)
      and has_later_numbers(matches[leader].entries, entries, matched.listed)
  }

  numbers = clue_list.pointer_numbers(matched.listed.text)
  first = try numbers.first()
  opening = "{matched.listed.name()} points to"
  if meanings(first, entries).is_empty() {
    return "{opening} {first.name()}, but the grid has no such answer."
  }

  leader = matches[matched.leader else return "{opening} {first.name()}, which leads to no words."]
  for at in 1..numbers.size {
    possible = meanings(numbers[at], entries)
    found = possible.count(position => leader.entries.has(position))

    // As in a link, "1, 1" means both of the entries that have that number.
    is_repeat = numbers[..at].any(earlier => earlier.number == numbers[at].number)
    if found == 0 or (is_repeat and found < possible.size) {
      return "{opening} {numbers[at].name()}, which isn't part of the answer to {leader.listed.name()}."
    }
  }

  none
}

// The positions of the entries that a reference could mean.
fn meanings(reference: Reference, entries: [Entry]) -> List<Int> {
  claim every position in result {
    is_named(position, entries, reference.number, reference.direction)
  }

  Direction.all
    .filter(direction => reference.direction is none or reference.direction == direction)
    .filter_map(direction => position_of(entries, reference.number, direction))
}

// The signs that a clue would be printed with some of the solution, facing the grid.
fn spoilers(matched: Matched, matches: [Matched], cells: Grid, entries: [Entry]) -> List<Text> {
  name = matched.listed.name()
  var faults = matched.listed.answer_lines.map(
    line => "“{line}” would be printed as part of the clue for {name}. {where_it_goes(line)}"
  )

  squares = entries[matched.entries[0]].squares
  letters = cells.spell(squares)
  if letters.char_count() == squares.size and has_word(printed_words(matched, matches), letters) {
    faults.push("The clue for {name} would be printed with its answer, {letters}.")
  }

  faults
}

fn has_word(text: Str, word: Str) -> Bool {
  unicode.split_where(unseen.strip(text), it => not unicode.is_word_char(it)).has(word)
}

// A pointer is followed by the words of the clue that it points to, which may be on another spread.
fn printed_words(matched: Matched, matches: [Matched]) -> Text {
  own = matched.listed.text
  leader = matched.leader else return own
  pointing = if own.ends_with("...") { own[..] } else { own.trim_suffix(".") }
  "{pointing}: {matches[leader].listed.text}"
}

fn clues_for(matches: [Matched], entries: [Entry]) -> List<Clue> {
  proved require covers_all(matches, entries)
  proved require every matched in matches { answers_to(matched.entries, entries, matched.listed) }
  proved require every matched in matches { is_linked(matched, matches, entries) }
  claim every clue in result { has_whole_answer(clue, entries) }
  claim every position in 0..entries.size {
    any clue in result { clue.entries.has(position) }
  }

  claim every matched in matches {
    any clue in result {
      stands_for(clue, entries, matched.listed) and repeats_leader(clue, matched, matches)
    }
  }

  clues = matches.map(matched => clue_for(matched, matches, entries))

  clues.sorted_by(clue => (Int(clue.direction), clue.number))
}

spec fn repeats_leader(clue: Clue, matched: Matched, matches: [Matched]) -> Bool {
  if matched.leader is some(leader) {
    clue.entries == matches[leader].entries and clue.text.ends_with(matches[leader].listed.text)
  }
}

spec fn has_all(answer: [Int], positions: [Int]) -> Bool {
  every position in positions { answer.has(position) }
}

// Whether any clue that this one points to is no pointer, and has all of this one's entries.
spec fn is_linked(matched: Matched, matches: [Matched], entries: [Entry]) -> Bool {
  if matched.leader is some(leader) {
    0 <= leader < matches.size
      and clue_list.pointer_in(matches[leader].listed.text) is none
      and are_positions(matches[leader].entries, entries)
      and has_all(matches[leader].entries, matched.entries)
  }
}

// An entry whose clue is "See 5" holds part of the answer to 5, even if 5 doesn't say so.
fn link_pointers(matches: [Matched], entries: [Entry]) -> List<Matched> {
  proved require are_unlinked(matches, entries)
  claim keeps_entries(result, matches)
  claim every matched in result { are_positions(matched.entries, entries) }
  claim every matched in result { is_linked(matched, result, entries) }

  targets = matches.map(matched => target_of(matched, matches, entries))
  var linked: List<Matched> = matches
  for index in 0..matches.size {
    // A leader is never a pointer, so a pointer's entries don't grow once it has been linked.
    invariant every at, matched in linked {
      if matched.leader is some(leader) {
        targets[at] is not none
          and 0 <= leader < linked.size
          and clue_list.pointer_in(matches[leader].listed.text) is none
          and has_all(linked[leader].entries, matched.entries)
      }
    }

    leader = leader_of(index, targets, matches) else continue
    linked[leader].entries = joined(linked[leader].entries, linked[index].entries)
    linked[index].leader = leader
  }

  linked
}

spec fn keeps_entries(linked: [Matched], matches: [Matched]) -> Bool {
  linked.size == matches.size and every index, matched in matches {
    linked[index].listed == matched.listed and has_all(linked[index].entries, matched.entries)
  }
}

fn joined(answer: [Int], more: [Int]) -> List<Int> {
  claim has_all(result, answer) and has_all(result, more)
  claim every position in result { answer.has(position) or more.has(position) }

  answer + more.filter(position => not answer.has(position))
}

fn clue_for(matched: Matched, matches: [Matched], entries: [Entry]) -> Clue {
  proved require answers_to(matched.entries, entries, matched.listed)
  proved require is_linked(matched, matches, entries)
  claim has_whole_answer(result, entries) and stands_for(result, entries, matched.listed)
  claim has_all(result.entries, matched.entries)

  // A clue that repeats another's words has that one's answer. Any other keeps its own words.
  claim repeats_leader(result, matched, matches)
  claim if matched.leader is none {
    result.entries == matched.entries and result.text == matched.listed.text
  }

  listed = matched.listed
  answer = if matched.leader is some(leader) { matches[leader].entries } else { matched.entries }
  named = matched.entries[..=listed.links.size].map(position => entries[position])
  var label = name_among(named[0], listed.direction, listed.is_spelled)
  for index, link in listed.links {
    if link.is_in_words { continue }
    label.add(", {name_among(named[index + 1], listed.direction, link.is_spelled)}")
  }

  squares = answer.flat_map(position => entries[position].squares)
  Clue {
    direction: listed.direction,
    number: ClueNumber(listed.number),
    label,
    name: full_name(named, listed.direction),
    text: printed_words(matched, matches),
    entries: answer,
    area: area.around(squares),
    squares,
  }
}

// What an entry is called in the list of clues that run in `direction`. A direction that was
// spelled out is always kept.
fn name_among(entry: Entry, direction: Direction, is_spelled: Bool) -> Text {
  if entry.direction == direction and not is_spelled {
    "{entry.number}"
  } else {
    "{entry.number} {entry.direction.label}"
  }
}

// An entry can be named twice, as in "1, 53 With 53-Across, a motto".
fn full_name(with_repeats: [Entry], direction: Direction) -> Text {
  named = Set.of(with_repeats).keys()
  if named.all(entry => entry.direction == direction) {
    "{named.map(entry => "{entry.number}").join(", ")} {direction.label}"
  } else {
    named.map(entry => "{entry.number} {entry.direction.label}").join(", ")
  }
}
