// Many puzzles in one text, which is how they're pasted together and how they're saved to a file.
// Each has a "Title:" line, then its grid, and then its clues.
import json { Json }
import unicode
import ./clue_list
import ./unseen { looks_blank }

// A puzzle as the editor typed it, mistakes and all.
pub data Draft { title: Text = "", grid: Text = "", clues: Text = "" }

pub Draft is Json

const grid_label = "Grid:"
const clues_label = "Clues:"

pub fn read(text: Str) -> List<Draft> {
  var lines = text.trim_prefix("\u{feff}").lines()
  var drafts = List<Draft>()
  while lines.find_last_where(line => title_in(line) is not none) is some(start) {
    drafts.push(draft_of(title_in(lines[start]) else "", lines[start + 1..]))
    lines.truncate(start)
  }

  if lines.any(line => not looks_blank(line)) { drafts.push(draft_of("", lines)) }
  drafts.reversed()
}

fn title_in(line: Str) -> Str? {
  (label, some(title)) = unseen.skip(line).cut(':') else return none
  if label.trim().equals_no_case_ascii("title") { unicode.trim(title) } else { none }
}

// The clues begin at the first numbered line, or at the heading just above it. No earlier line is
// taken for a heading, since a row of a grid can spell ACROSS or DOWN.
fn draft_of(title: Str, lines: [Str]) -> Draft {
  if labeled_draft(title, lines) is some(draft) { return draft }

  var start = lines.find_where(is_numbered) else lines.size
  if lines[..start].find_last_where(line => not looks_blank(line)) is some(above)
      and clue_list.heading_of(lines[above]) is not none {
    start = above
  }

  Draft { title, grid: lines[..start].join("\n").trim(), clues: lines[start..].join("\n").trim() }
}

fn is_numbered(line: Str) -> Bool { unseen.skip(line).bytes.first()?.is_digit() else false }

// A puzzle whose every line says which box it's from.
fn labeled_draft(title: Str, lines: [Str]) -> Draft? {
  grid = lines.filter_map(line => line.strip_prefix(grid_label)?.trim_prefix(" "))
  clues = lines.filter_map(line => line.strip_prefix(clues_label)?.trim_prefix(" "))
  if grid.size + clues.size < lines.count(line => not looks_blank(line)) { return none }
  Draft { title, grid: grid.join("\n"), clues: clues.join("\n") }
}

pub fn write(drafts: [Draft]) -> Text { drafts.map(text_of).join("\n") }

// The lines only get labels if they would be misread, as a clue's "title: Emma" would.
fn text_of(draft: Draft) -> Text {
  (grid, clues) = (draft.grid.trim(), draft.clues.trim())
  plain = "Title: {draft.title}\n\n{grid}\n\n{clues}\n"
  if read(plain) is [back] and back.grid == grid and back.clues == clues { return plain }
  "Title: {draft.title}\n\n{labeled(grid_label, grid)}\n{labeled(clues_label, clues)}"
}

fn labeled(label: Str, text: Str) -> Text { text.lines().map(line => "{label} {line}\n").join("") }
