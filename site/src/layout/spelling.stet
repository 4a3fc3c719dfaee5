// What it means for wrapped lines to have all of a text. This is only for proofs.

// All of some text but its white space.
pub spec fn unspaced(text: [u8]) -> [u8] { text.filter(byte => not byte.is_space()) }

// All of some text but its white space and its hyphens.
pub spec fn bare(text: [u8]) -> [u8] { unspaced(text).filter(byte => byte != '-') }

// Whether these lines have every character of the text, in order, and no others but added hyphens.
pub spec fn spell(lines: [Text], text: [u8]) -> Bool { carry(lines, unspaced(text)) }

// The same as `spell`, for one paragraph after another.
pub spec fn spell_all(lines: [Text], paragraphs: [Text]) -> Bool {
  carry(lines, paragraphs.flat_map(it => unspaced(it)))
}

// The lines as they'd be without their added hyphens.
pub spec data Uncut { lines: List<Text> }

// Whether these lines have just these characters, once any hyphens that were added are taken off.
pub spec fn carry(lines: [Text], letters: [u8]) -> Bool {
  any uncut: Uncut { is_uncut(uncut, lines, letters) }
}

pub spec fn is_uncut(uncut: Uncut, lines: [Text], letters: [u8]) -> Bool {
  are_hyphenated(lines, uncut.lines) and uncut.lines.flat_map(line => unspaced(line)) == letters
}

// A hyphen can only be added at the end of a line, and not of the last.
spec fn are_hyphenated(lines: [Text], uncut: [Text]) -> Bool {
  lines.size == uncut.size and every at, line in lines {
    line == uncut[at] or (at < lines.size - 1 and line.bytes == uncut[at].bytes + "-".bytes)
  }
}

pub proof fn hyphenated_lines_carry(lines: [Text], uncut: Uncut, letters: [u8]) {
  require is_uncut(uncut, lines, letters)
  claim carry(lines, letters)
}

pub proof fn plain_lines_carry(lines: [Text]) {
  claim carry(lines, lines.flat_map(line => unspaced(line)))
}

pub proof fn joined_lines_carry(above: [Text], start: [u8], below: [Text], end: [u8]) {
  require carry(above, start) and carry(below, end)
  claim carry(above + below, start + end)

  prove every first: Uncut {
    every second: Uncut {
      if is_uncut(first, above, start) and is_uncut(second, below, end) {
        carry(above + below, start + end)
      }
    }
  } by {
    hyphenated_lines_carry(above + below, Uncut { lines: first.lines + second.lines }, start + end)
  }
}

// The prover uses this by itself, wherever it meets `spell`.
pub proof fn lines_keep_letters(lines: [Text], text: [u8]) {
  about spell(lines, text)

  require spell(lines, text)

  claim lines.flat_map(line => bare(line)) == bare(text)
  claim if lines.last() is some(last) { unspaced(text).ends_with(unspaced(last)) }
  claim if lines is [only] { unspaced(only) == unspaced(text) }

  prove every uncut: Uncut {
    if is_uncut(uncut, lines, unspaced(text)) { lines.flat_map(line => bare(line)) == bare(text) }
  } by {
    flat_map_same(lines, line => bare(line), uncut.lines, line => bare(line))
    bare_lines(uncut.lines)
  }
}

proof fn bare_lines(lines: [Text]) {
  claim lines.flat_map(line => bare(line))
    == lines.flat_map(line => unspaced(line)).filter(byte => byte != '-')

  if not lines.is_empty() {
    bare_lines(lines[1..])
    prove lines == [lines[0]] + lines[1..]
  }
}
