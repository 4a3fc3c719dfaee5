// Makes a heading or a guide fit in a few lines, by an ellipsis or by a shorter wording.
import ./format { Format, Style }
import ./measure { width }
import ./spelling { spell }
import ./wrapping { wrap }

pub spec fn is_cut_short(lines: [Text]) -> Bool {
  lines.last() is some(line) and line.ends_with("…")
}

// Whether these lines are one of the wordings in full, or else show that they were cut short.
pub spec fn spell_one_of(lines: [Text], wordings: [Text]) -> Bool {
  is_cut_short(lines) or any wording in wordings { spell(lines, wording) }
}

// Wraps a heading to at most `most` lines, and ends it with an ellipsis if it had more.
pub fn abridge(format: Format, style: Style, text: Str, room: Int, most: Int) -> List<Text> {
  claim 1 <= result.size <= most
  claim spell(result, text) or is_cut_short(result)

  var lines = wrap(format, style, text, room)
  if lines.size <= most { return lines }

  lines.truncate(most)
  shorter = wrap(format, style, lines[most - 1], room - width(format, style, "…"))
  lines[most - 1] = "{shorter[0]}…"
  lines
}

// Wraps the first of these wordings that fits in `most` lines. Type can't shrink, so words have to.
pub fn first_to_fit(
  format: Format,
  style: Style,
  wordings: [Text],
  room: Int,
  most: Int,
) -> List<Text> {
  require not wordings.is_empty()
  claim 1 <= result.size <= most and spell_one_of(result, wordings)

  fitting = wordings.first_where(text => wrap(format, style, text, room).size <= most)
  abridge(format, style, fitting else wordings[wordings.size - 1], room, most)
}
