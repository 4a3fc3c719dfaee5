// Breaks text into lines.
import unicode
import ../puzzles/hyphens { is_hyphen }
import ./format { Format, Style }
import ./letter_widths { widest, width_of }
import ./measure { breadth, fits, thousandths }
import ./spelling { Uncut, carry, spell, spell_all, unspaced }

const hyphen_width = width_of('-', true)

// A line needs room for any letter and a hyphen.
const least_room = widest + hyphen_width

pub spec fn fits_any_letter(format: Format, style: Style, room: Int) -> Bool {
  least_room * format.em(style) <= 1000 * room
}

// Breaks text into lines that are no wider than `room`. Each of the `ties` has the positions of two
// words, which stay on one line with those between them if they fit on one.
pub fn wrap(
  format: Format,
  style: Style,
  text: Str,
  room: Int,
  ties: [(Int, Int)] = [],
) -> List<Text> {
  claim not result.is_empty() and spell(result, text)
  claim if fits_any_letter(format, style, room) {
    every line in result { fits(format, style, line, room) }
  }

  limit = room * 1000 / format.em(style)
  words = text.words().list()
  var filler = LineFiller { is_bold: style.is_bold, limit }
  for index, word in words {
    invariant filler.letters() == words[..index].flat_map(it => unspaced(it))

    for (first, last) in ties {
      if first == index { filler.make_room(words[first..=last].join(" ")) }
    }

    filler.add_word(word)
  }

  proof words_keep_letters(text)
  filler.finish()
}

// Wraps each paragraph from the start of a line. An empty one leaves a blank line.
pub fn wrap_all(format: Format, style: Style, paragraphs: [Text], room: Int) -> List<Text> {
  claim spell_all(result, paragraphs)
  claim if fits_any_letter(format, style, room) {
    every line in result { fits(format, style, line, room) }
  }

  var lines = List<Text>()
  for index, paragraph in paragraphs {
    wrapped = wrap(format, style, paragraph, room)
    proof spelling.joined_lines_carry(
      lines,
      paragraphs[..index].flat_map(it => unspaced(it)),
      wrapped,
      unspaced(paragraph),
    )
    lines.append(wrapped)
  }

  lines
}

// A finished line. If it `is_cut`, it's printed with a hyphen that the text doesn't have.
data Filled { text: Text, is_cut: Bool }

fn Filled.printed(self) -> Text {
  if @is_cut { "{@text}-" } else { @text }
}

// Fills one line after another. `used` is how wide the unfinished one is.
type LineFiller {
  is_bold: Bool,
  limit: Int,
  lines: List<Filled> = [],
  line: Text = "",
  used: Int = 0,
}
  claim @used == breadth(@line, @is_bold) and @used <= max(@limit, least_room)
  claim every line in @lines { breadth(line.printed(), @is_bold) <= max(@limit, least_room) }

spec fn LineFiller.letters(self) -> [u8] {
  @lines.flat_map(line => unspaced(line.text)) + unspaced(@line)
}

spec fn LineFiller.has_added(self, before: LineFiller, text: [u8]) -> Bool {
  @is_bold == before.is_bold
    and @limit == before.limit
    and @letters() == before.letters() + unspaced(text)
}

// Ends the line, if this phrase is too long for the rest of it but not for the next.
fn LineFiller.make_room(edit self, phrase: Str) {
  claim @has_added(old self, "")

  needed = thousandths(phrase, @is_bold)
  if @used > 0 and needed <= @limit < @used + thousandths(" ", @is_bold) + needed { @end_line() }
}

// A word stays whole, unless it's too long for any line.
fn LineFiller.add_word(edit self, word: Str) {
  claim @has_added(old self, word)

  fragments: List<Text> = if thousandths(word, @is_bold) <= @limit {
    [word]
  } else {
    split_at_hyphens(word)
  }

  for index, fragment in fragments {
    invariant @letters() == (old self).letters() + fragments[..index].flat_map(it => unspaced(it))

    @add_fragment(fragment, if index == 0 and not @line.is_empty() { " " } else { "" })
  }
}

fn LineFiller.add_fragment(edit self, fragment: Str, space: Str) {
  proved require unspaced(space).is_empty()
  claim @has_added(old self, fragment)

  (before, needed) = (thousandths(space, @is_bold), thousandths(fragment, @is_bold))
  if @used + before + needed <= @limit { @add(space, before) } else if @used > 0 { @end_line() }

  if needed <= @limit { @add(fragment, needed) } else { @add_with_cuts(fragment) }
}

// Cuts a fragment as late on each line as leaves room for a hyphen, until the rest of it fits.
fn LineFiller.add_with_cuts(edit self, fragment: Str) {
  proved require @used == 0
  claim @has_added(old self, fragment)

  letters = split_into_letters(fragment, @is_bold, @limit - hyphen_width)
  var rest = thousandths(fragment, @is_bold)
  for index, letter in letters {
    invariant @letters() == (old self).letters() + letters[..index].flat_map(it => unspaced(it))
    invariant rest == letters[index..].sum(it => breadth(it, @is_bold))
    invariant index > 0 or @used == 0

    // The line always has room left for a hyphen, or else for all the rest.
    invariant @used + min(rest, hyphen_width) <= max(@limit, least_room)

    needed = thousandths(letter, @is_bold)
    if index > 0 and @used + min(rest, needed + hyphen_width) > @limit {
      @end_line(is_cut: not letters[index - 1].ends_with("-"))
    }

    @add(letter, needed)
    rest -= needed
  }
}

fn LineFiller.add(edit self, fragment: Str, needed: Int) {
  proved require needed == breadth(fragment, @is_bold) and @used + needed <= max(@limit, least_room)
  claim @has_added(old self, fragment) and @used == old @used + needed

  @line.add(fragment)
  @used += needed
}

fn LineFiller.end_line(edit self, is_cut: Bool = false) {
  proved require not is_cut or @used + hyphen_width <= max(@limit, least_room)
  claim @has_added(old self, "") and @used == 0

  @lines.push(Filled { text: replace(edit @line, ""), is_cut })
  @used = 0
}

fn LineFiller.finish(take self) -> List<Text> {
  claim not result.is_empty() and carry(result, (old self).letters())
  claim every line in result { breadth(line, old @is_bold) <= max(old @limit, least_room) }

  @end_line()
  lines = @lines.map(line => line.printed())
  spec uncut = @lines.map(line => line.text)
  proof flat_map_same(uncut, line => unspaced(line), @lines, line => unspaced(line.text))
  proof spelling.hyphenated_lines_carry(lines, Uncut { lines: uncut }, (old self).letters())
  lines
}

// Splits a word into fragments after its own hyphens, but not between two, or after one that it
// begins with.
fn split_at_hyphens(word: Str) -> List<Text> {
  claim result.flat_map(fragment => unspaced(fragment)) == unspaced(word)

  var fragments = List<Text>(), fragment = "", has_letter = false, may_end = false
  for symbol in word.chars {
    invariant fragments.flat_map(it => unspaced(it)) + unspaced(fragment) + unspaced(_rest)
      == unspaced(word)

    if is_hyphen(symbol) {
      may_end = has_letter
    } else {
      if may_end { fragments.push(replace(edit fragment, "")) }
      (has_letter, may_end) = (true, false)
    }

    fragment.add("{symbol}")
  }

  fragments.push(fragment)
  fragments
}

// Splits a fragment into its letters and figures. Each keeps the accents, stops and hyphens that
// follow it, as far as `limit` allows, so that none of those begins a line.
fn split_into_letters(fragment: Str, is_bold: Bool, limit: Int) -> List<Text> {
  claim result.flat_map(letter => unspaced(letter)) == unspaced(fragment)
  claim result.sum(letter => breadth(letter, is_bold)) == breadth(fragment, is_bold)
  claim every letter in result { breadth(letter, is_bold) <= max(limit, widest) }

  var letters = List<Text>(), letter = ""
  for symbol in fragment.chars {
    invariant letters.flat_map(it => unspaced(it)) + unspaced(letter) + unspaced(_rest)
      == unspaced(fragment)
    invariant letters.sum(it => breadth(it, is_bold))
        + breadth(letter, is_bold)
        + breadth(_rest, is_bold)
      == breadth(fragment, is_bold)

    is_new = unicode.is_letter(symbol) or unicode.is_digit(symbol)
    if not letter.is_empty() and (is_new or thousandths("{letter}{symbol}", is_bold) > limit) {
      letters.push(replace(edit letter, ""))
    }

    letter.add("{symbol}")
  }

  letters.push(letter)
  letters
}

// Whether each word of the text, and each fragment of one, that's whole in `others` is whole in
// these lines too.
pub fn keeps_words_whole(lines: [Text], others: [Text], text: Str) -> Bool {
  broken = text.words().list().filter(word => not is_whole_in(lines, word))
  broken.all(word => {
    not is_whole_in(others, word)
      and split_at_hyphens(word)
        .all(fragment => is_whole_in(lines, fragment) or not is_whole_in(others, fragment))
  })
}

fn is_whole_in(lines: [Text], word: Str) -> Bool { lines.any(line => line.contains(word)) }

proof fn words_keep_letters(text: [u8]) {
  decreases text.size
  claim text.word_list().flat_map(word => unspaced(word)) == unspaced(text)

  start = text.word_start(0)
  prove unspaced(text[..start]).is_empty()
  if start == text.size { return }
  end = text.word_end(start + 1)
  words_keep_letters(text[end..])
}
