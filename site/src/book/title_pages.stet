// The pages that are mostly a title: the first, and the one before the solutions.
import ../layout/format { Format, Style, plain }
import ../layout/furniture
import ../layout/marks { Block }
import ../layout/measure
import ../layout/shortening
import ../layout/wrapping
import ./page { Page, lettered_tile }

pub fn cover(format: Format, title: Str) -> Page {
  block = title_block(format, title, "In type of {format.smallest_type} points or more")
  extra = furniture.growth_for_letters(format, has_circles: false)
  emblem = 5 * format.square(extra)
  gap = 2 * format.line_height(plain)
  if emblem > format.body_width() or block.height + gap + emblem > format.body_height() {
    return centered(format, block)
  }

  var page = Page {}
  top = (format.body_height() - block.height - gap - emblem) * 2 / 5
  add_emblem(edit page, format, (format.body_width() - emblem) / 2, top, extra)
  page.add_block(block, top + emblem + gap)
  page
}

pub fn before_solutions(format: Format) -> Page {
  centered(format, title_block(format, "Solutions", "They begin when you turn this page."))
}

fn centered(format: Format, block: Block) -> Page {
  var page = Page {}
  page.add_block(block, (format.body_height() - block.height) * 2 / 5)
  page
}

// The title is at twice the smallest type, unless that would break a word or take too many lines.
fn title_block(format: Format, title: Str, subtitle: Str) -> Block {
  room = format.body_width()
  styles =
    [2, 1, 0].map(halves => Style { extra: Size(format.smallest_type * halves / 2), is_bold: true })
  style = styles.first_where(it => {
    title.words().list().all(word => measure.width(format, it, word) <= room)
      and wrapping.wrap(format, it, title, room).size <= 4
  }) else styles[2]

  var block = Block {}
  block.add(
    format,
    style,
    shortening.abridge(format, style, title, room, 4),
    x: room / 2,
    anchor: :middle,
  )
  block.height += furniture.gap(format)
  block.add(
    format,
    plain,
    wrapping.wrap(format, plain, subtitle, room),
    x: room / 2,
    anchor: :middle,
  )
  block
}

// LARGE and PRINT, crossing at their R.
fn add_emblem(edit page: Page, format: Format, left: Int, top: Int, extra: Size) {
  side = format.square(extra)
  for row, letters in ["  P  ", "LARGE", "  I  ", "  N  ", "  T  "] {
    for column, letter in letters.bytes {
      if letter == ' ' { continue }
      page.tiles.push(
        lettered_tile(format, left + column * side, top + row * side, extra, Char(letter))
      )
    }
  }
}
