// Measures how wide text is.
import ./format { Format, Style }
import ./letter_widths { widest, width_of }

// How wide some text is, in thousandths of its type's size.
pub spec fn breadth(text: [u8], is_bold: Bool) -> Int {
  claim result >= 0

  utf8_chars(text).sum(code => code_width(code, is_bold))
}

spec fn code_width(code: Int, is_bold: Bool) -> Int {
  claim 0 <= result <= widest

  if 0 <= code < 0x11_0000 and Char.of(u32(code)) is some(symbol) {
    width_of(symbol, is_bold)
  } else {
    0
  }
}

pub spec fn fits(format: Format, style: Style, text: [u8], room: Int) -> Bool {
  breadth(text, style.is_bold) * format.em(style) <= 1000 * room
}

pub fn thousandths(text: Str, is_bold: Bool) -> Int {
  claim result == breadth(text, is_bold)

  var total = 0
  for symbol in text.chars {
    invariant total + breadth(_rest, is_bold) == breadth(text, is_bold)

    total += width_of(symbol, is_bold)
  }

  total
}

pub fn width(format: Format, style: Style, text: Str) -> Int {
  claim result >= 0 and fits(format, style, text, result)
  claim 1000 * (result - 1) < widest * text.size * format.em(style)

  proof utf8_chars_size(text)
  prove breadth(text, style.is_bold) <= widest * text.size
  (thousandths(text, style.is_bold) * format.em(style)).ceil_div(1000)
}
