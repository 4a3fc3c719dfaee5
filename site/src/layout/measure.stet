// Measures text, and breaks it into lines.
import unicode
import ./format { Format, Style }
import ./letter_widths { widest, width_of }

// How wide some text is, in thousandths of its type's size.
pub spec fn breadth(text: [u8], is_bold: Bool) -> Int {
  claim result >= 0

  utf8_chars(text).sum(code => code_width(code, is_bold))
}

spec fn code_width(code: Int, is_bold: Bool) -> Int {
  claim 0 <= result <= widest

  if 0 <= code < 0x11_0000 and Char.of(u32(code)) is some(symbol) {
    width_of(symbol, is_bold)
  } else {
    0
  }
}

pub spec fn fits(format: Format, style: Style, text: [u8], room: Int) -> Bool {
  breadth(text, style.is_bold) * format.em(style) <= 1000 * room
}

pub spec fn fits_any_letter(format: Format, style: Style, room: Int) -> Bool {
  widest * format.em(style) <= 1000 * room
}

// All of some text but its white space.
pub spec fn unspaced(text: [u8]) -> [u8] { text.filter(byte => not byte.is_space()) }

// Whether these lines have every character of the text, in order, and no others.
pub spec fn spell(lines: [Text], text: [u8]) -> Bool {
  lines.flat_map(line => unspaced(line)) == unspaced(text)
}

fn thousandths(text: Str, is_bold: Bool) -> Int {
  claim result == breadth(text, is_bold)

  var total = 0
  for symbol in text.chars {
    invariant total + breadth(_rest, is_bold) == breadth(text, is_bold)

    total += width_of(symbol, is_bold)
  }

  total
}

pub fn width(format: Format, style: Style, text: Str) -> Int {
  claim result >= 0 and fits(format, style, text, result)
  claim 1000 * (result - 1) < widest * text.size * format.em(style)

  proof utf8_chars_size(text)
  prove breadth(text, style.is_bold) <= widest * text.size
  (thousandths(text, style.is_bold) * format.em(style)).ceil_div(1000)
}

// Breaks text into lines that are no wider than `room`. Each of the `ties` has the positions of two
// words, which stay on one line with those between them if they fit on one.
pub fn wrap(
  format: Format,
  style: Style,
  text: Str,
  room: Int,
  ties: [(Int, Int)] = [],
) -> List<Text> {
  claim not result.is_empty() and spell(result, text)
  claim if fits_any_letter(format, style, room) {
    every line in result { fits(format, style, line, room) }
  }

  limit = room * 1000 / format.em(style)
  words = text.words().list()
  var setter = Setter { is_bold: style.is_bold, limit }
  for index, word in words {
    invariant setter.letters() == words[..index].flat_map(it => unspaced(it))

    for (first, last) in ties {
      if first == index { setter.make_room(words[first..=last].join(" ")) }
    }

    setter.add_word(word)
  }

  proof words_keep_letters(text)
  setter.finish()
}

// Whether these lines have every character of the paragraphs, in order, and no others.
pub spec fn spell_all(lines: [Text], paragraphs: [Text]) -> Bool {
  lines.flat_map(line => unspaced(line)) == paragraphs.flat_map(it => unspaced(it))
}

// Wraps each paragraph from the start of a line. An empty one leaves a blank line.
pub fn wrap_all(format: Format, style: Style, paragraphs: [Text], room: Int) -> List<Text> {
  claim spell_all(result, paragraphs)
  claim if fits_any_letter(format, style, room) {
    every line in result { fits(format, style, line, room) }
  }

  var lines = List<Text>()
  for paragraph in paragraphs { lines.append(wrap(format, style, paragraph, room)) }

  lines
}

// Fills one line after another. `used` is how wide the unfinished one is.
type Setter { is_bold: Bool, limit: Int, lines: List<Text> = [], line: Text = "", used: Int = 0 }
  claim @used == breadth(@line, @is_bold) and @used <= max(@limit, widest)
  claim every line in @lines { breadth(line, @is_bold) <= max(@limit, widest) }

spec fn Setter.letters(self) -> [u8] { @lines.flat_map(line => unspaced(line)) + unspaced(@line) }

spec fn Setter.has_added(self, before: Setter, text: [u8]) -> Bool {
  @is_bold == before.is_bold
    and @limit == before.limit
    and @letters() == before.letters() + unspaced(text)
}

// Ends the line, if this phrase is too long for the rest of it but not for the next.
fn Setter.make_room(edit self, phrase: Str) {
  claim @has_added(old self, "")

  needed = thousandths(phrase, @is_bold)
  if @used > 0 and needed <= @limit < @used + thousandths(" ", @is_bold) + needed { @end_line() }
}

fn Setter.add_word(edit self, word: Str) {
  claim @has_added(old self, word)

  pieces = pieces_of(word, @is_bold, @limit)
  for index, piece in pieces {
    invariant @letters() == (old self).letters() + pieces[..index].flat_map(it => unspaced(it))

    @add_piece(piece, if index == 0 and not @line.is_empty() { " " } else { "" })
  }
}

fn Setter.add_piece(edit self, piece: Str, space: Str) {
  proved require breadth(piece, @is_bold) <= max(@limit, widest) and unspaced(space).is_empty()
  claim @has_added(old self, piece)

  (before, needed) = (thousandths(space, @is_bold), thousandths(piece, @is_bold))
  if @used + before + needed <= @limit { @add(space, before) } else if @used > 0 { @end_line() }

  @add(piece, needed)
}

fn Setter.add(edit self, piece: Str, needed: Int) {
  proved require needed == breadth(piece, @is_bold) and @used + needed <= max(@limit, widest)
  claim @has_added(old self, piece) and @used == old @used + needed

  @line.add(piece)
  @used += needed
}

fn Setter.end_line(edit self) {
  claim @has_added(old self, "") and @used == 0

  @lines.push(replace(edit @line, ""))
  @used = 0
}

fn Setter.finish(take self) -> List<Text> {
  claim not result.is_empty() and result.flat_map(line => unspaced(line)) == (old self).letters()
  claim every line in result { breadth(line, old @is_bold) <= max(old @limit, widest) }

  @end_line()
  @lines
}

// A word stays whole, unless it's too long for any line.
fn pieces_of(word: Str, is_bold: Bool, limit: Int) -> List<Text> {
  claim spell(result, word)
  claim every piece in result { breadth(piece, is_bold) <= max(limit, widest) }

  if thousandths(word, is_bold) <= limit { return [word] }

  var setter = Setter { is_bold, limit }
  for symbol in word.chars {
    invariant setter.letters() + unspaced(_rest) == unspaced(word)

    setter.add_piece("{symbol}", "")
  }

  setter.finish()
}

proof fn words_keep_letters(text: [u8]) {
  decreases text.size
  claim text.word_list().flat_map(word => unspaced(word)) == unspaced(text)

  start = text.word_start(0)
  prove unspaced(text[..start]).is_empty()
  if start == text.size { return }
  end = text.word_end(start + 1)
  words_keep_letters(text[end..])
  prove unspaced(text)
    == unspaced(text[..start]) + unspaced(text[start..end]) + unspaced(text[end..])
}

pub spec fn is_cut_short(lines: [Text]) -> Bool {
  lines.last() is some(line) and line.ends_with("…")
}

// Whether these lines are one of the wordings in full, or else show that they were cut short.
pub spec fn spell_one_of(lines: [Text], wordings: [Text]) -> Bool {
  is_cut_short(lines) or any wording in wordings { spell(lines, wording) }
}

// Wraps a heading to at most `most` lines, and ends it with an ellipsis if it had more.
pub fn abridge(format: Format, style: Style, text: Str, room: Int, most: Int) -> List<Text> {
  claim 1 <= result.size <= most
  claim spell(result, text) or is_cut_short(result)

  var lines = wrap(format, style, text, room)
  if lines.size <= most { return lines }

  lines.truncate(most)
  edit last = lines[most - 1]
  while not last.is_empty() and width(format, style, "{last}…") > room {
    last = unicode.first_graphemes(last, unicode.grapheme_count(last) - 1).trim()
  }

  last.add("…")
  lines
}

// Wraps the first of these wordings that fits in `most` lines. Type can't shrink, so words have to.
pub fn first_to_fit(
  format: Format,
  style: Style,
  wordings: [Text],
  room: Int,
  most: Int,
) -> List<Text> {
  require not wordings.is_empty()
  claim 1 <= result.size <= most and spell_one_of(result, wordings)

  fitting = wordings.first_where(text => wrap(format, style, text, room).size <= most)
  abridge(format, style, fitting else wordings[wordings.size - 1], room, most)
}
