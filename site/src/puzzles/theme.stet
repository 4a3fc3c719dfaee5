// Reads the By, Note and Explanation boxes.
import unicode
import ./collection { Draft }
import ./unseen { tidy }

// The note and the explanation are lines, and have none if their boxes look empty.
pub data Theme { setter: Text, note: List<Text>, explanation: List<Text> }

pub fn read(draft: Draft) -> Theme {
  Theme {
    setter: setter_in(draft.setter),
    note: lines_of(draft.note),
    explanation: lines_of(draft.explanation),
  }
}

// The book prints its own "By", so one that was typed before the name is left out.
fn setter_in(text: Str) -> Text {
  (word, rest) = unicode.split_prefix_where(unseen.skip(text), it => not it.is_space())
  tidy(if word.equals_no_case_ascii("by") and not rest.is_empty() { rest } else { text })
}

// Blank lines are kept, except at either end.
fn lines_of(text: Str) -> List<Text> {
  lines = text.lines().map(line => tidy(line))
  first = lines.find_where(line => not line.is_empty()) else return []
  last = lines.find_last_where(line => not line.is_empty()) else return []
  lines[first..=last]
}

// The lines that go under the title on every spread: the setter's, and then the note's.
pub fn Theme.preamble(self) -> List<Text> {
  claim result.ends_with(@note)
    and result.size == @note.size + if @setter.is_empty() { 0 } else { 1 }
  claim @setter.is_empty() or result[0].ends_with(@setter)

  if @setter.is_empty() { @note } else { ["By {@setter}"] + @note }
}
