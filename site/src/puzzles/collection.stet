// Many puzzles in one text, which is how they're pasted together and how they're saved to a file.
// Each has a "Title:" line, any "By:", "Note:" and "Explanation:" lines, its grid and its clues.
import json { Json }
import unicode
import ./clue_list
import ./unseen { looks_blank }

// A puzzle as the editor typed it, mistakes and all.
pub data Draft {
  title: Text = "",
  grid: Text = "",
  clues: Text = "",
  setter: Text = "",
  note: Text = "",
  explanation: Text = "",
}

pub Draft is Json

const setter_label = "By:"
const note_label = "Note:"
const explanation_label = "Explanation:"
const grid_label = "Grid:"
const clues_label = "Clues:"

pub fn read(text: Str) -> List<Draft> {
  var lines = text.trim_prefix("\u{feff}").lines()
  var drafts = List<Draft>()
  while lines.find_last_where(line => title_in(line) is not none) is some(start) {
    drafts.push(draft_of(title_in(lines[start]) else "", lines[start + 1..]))
    lines.truncate(start)
  }

  if lines.any(line => not looks_blank(line)) { drafts.push(draft_of("", lines)) }
  drafts.reversed()
}

fn title_in(line: Str) -> Str? { unicode.trim(try after_label("Title:", line)) }

// The rest of a line, if it begins with this label in any capitals.
fn after_label(label: Str, line: Str) -> Str? {
  (word, some(rest)) = unseen.skip(line).cut(':') else return none
  if word.trim().equals_no_case_ascii(label.trim_suffix(":")) {
    rest.trim_prefix(" ")
  } else {
    none
  }
}

// Below the top of the grid, a label is just text, as a clue's wrapped line may be.
fn draft_of(title: Str, lines: [Str]) -> Draft {
  start =
    lines.find_where(line => not looks_blank(line) and not is_about_theme(line)) else lines.size
  above = lines[..start]
  setters = above.filter_map(line => after_label(setter_label, line))
  Draft {
    ..unthemed_draft(title, lines[start..]),
    setter: setters
      .filter(name => not looks_blank(name))
      .map(name => unicode.trim(name))
      .join(", "),
    note: above.filter_map(line => after_label(note_label, line)).join("\n"),
    explanation: above.filter_map(line => after_label(explanation_label, line)).join("\n"),
  }
}

fn is_about_theme(line: Str) -> Bool {
  [setter_label, note_label, explanation_label].any(label => after_label(label, line) is not none)
}

// The clues begin at the first numbered line, or at the heading just above it. No earlier line is
// taken for a heading, since a row of a grid can spell ACROSS or DOWN.
fn unthemed_draft(title: Str, lines: [Str]) -> Draft {
  if labeled_draft(title, lines) is some(draft) { return draft }

  var start = lines.find_where(is_numbered) else lines.size
  if lines[..start].find_last_where(line => not looks_blank(line)) is some(above)
      and clue_list.heading_of(lines[above]) is not none {
    start = above
  }

  Draft { title, grid: lines[..start].join("\n").trim(), clues: lines[start..].join("\n").trim() }
}

fn is_numbered(line: Str) -> Bool { unseen.skip(line).bytes.first()?.is_digit() else false }

// A puzzle whose every line says which box it's from.
fn labeled_draft(title: Str, lines: [Str]) -> Draft? {
  grid = lines.filter_map(line => line.strip_prefix(grid_label)?.trim_prefix(" "))
  clues = lines.filter_map(line => line.strip_prefix(clues_label)?.trim_prefix(" "))
  if grid.size + clues.size < lines.count(line => not looks_blank(line)) { return none }
  Draft { title, grid: grid.join("\n"), clues: clues.join("\n") }
}

pub fn write(drafts: [Draft]) -> Text { drafts.map(text_of).join("\n") }

// The grid and the clues only get labels if they would be misread, as a clue's "title: Emma" would.
fn text_of(draft: Draft) -> Text {
  (grid, clues) = (draft.grid.trim(), draft.clues.trim())
  top = "Title: {draft.title}\n"
    + labeled(setter_label, draft.setter)
    + labeled(note_label, draft.note)
    + labeled(explanation_label, draft.explanation)
  plain = "{top}\n{grid}\n\n{clues}\n"
  if read(plain) is [back] and back.grid == grid and back.clues == clues { return plain }
  "{top}\n{labeled(grid_label, grid)}\n{labeled(clues_label, clues)}"
}

fn labeled(label: Str, text: Str) -> Text {
  if text.is_empty() { "" } else { "{label} {text.replace("\n", "\n{label} ")}\n" }
}
