// Refuses a solution that was pasted among the clues or in the note, where it would be printed
// facing the grid. There are three signs of one, and no other text can be told from a clue's words:
// lines that would make the grid, a line that announces answers, and a clue's own answer.
import unicode
import ./clue_list { ClueList }
import ./grid { Entry, Grid }
import ./matching { Matched }
import ./pointers
import ./unseen

// `list` is what was read from the `text`.
pub fn grid_among_clues(text: Str, list: ClueList, cells: Grid) -> List<Text> {
  // Unless they're straight under a clue, its rows are already reported as stray lines.
  if not list.stray_lines.is_empty() { return [] }
  row = top_of_lookalike(text, cells) else return []
  ["The clues have a grid among them, from “{row}” on. A solution goes in the Grid box."]
}

pub fn in_clue(matched: Matched, matches: [Matched], cells: Grid, entries: [Entry]) -> List<Text> {
  name = matched.listed.name()
  var faults = announcements(matched.listed.wrapped_lines, "the clue for {name}")

  // An entry that lacks a letter has no answer to give away.
  squares = entries[matched.entries[0]].squares
  letters = cells.spell(squares)
  if letters.char_count() == squares.size
      and has_word(pointers.printed_words(matched, matches), letters) {
    faults.push("The clue for {name} would be printed with its answer, {letters}.")
  }

  faults
}

// A note may have an answer among its words, since a setter may mean to give a start.
pub fn in_note(note: [Text], cells: Grid) -> List<Text> {
  var faults = announcements(note, "the note")

  // A blank line doesn't end a note, so it wouldn't keep a grid's rows from being printed.
  if top_of_lookalike(note.filter(line => not line.is_empty()).join("\n"), cells) is some(row) {
    faults.push("The note has a grid in it, from “{row}” on. A solution goes in the Grid box.")
  }

  faults
}

// The first of any lines that would make a grid of this one's size. One alone may be just a word.
fn top_of_lookalike(text: Str, cells: Grid) -> Text? {
  size = cells.area()
  if size.rows() < 2 { return none }
  var rows = List<Text>()
  for line in unicode.nfc(text).lines() {
    if grid.as_row(line, size.columns()) is some(row) { rows.push(row) } else { rows.clear() }
    if rows.size == size.rows() { return rows[0] }
  }

  none
}

// A mistake for each line such as "SOLUTION" or "Answers: 1 CAT", which would be part of `place`.
fn announcements(lines: [Text], place: Str) -> List<Text> {
  lines.filter_map(line => {
    label = unseen.strip(line.cut(':').0).trim()
    advice = try advice_for(label.lower_ascii())

    // In small letters, it's just one of the words.
    if label[0] is not 'A'..='Z' { return none }
    some("“{line}” would be printed as part of {place}. {advice}")
  })
}

table advice_for(label: Str) -> Str? {
  "answer" or "answers" or "solution" or "solutions" => "Answers go in the Grid box."
  "explanation" or "explanations" => "That goes in the Explanation box."
  else                            => none
}

fn has_word(text: Str, word: Str) -> Bool {
  unicode.split_where(unseen.strip(text), it => not unicode.is_word_char(it)).has(word)
}
