// How wide each character is in Arial, and so in Helvetica and Liberation Sans, which match it.
// Widths are in thousandths of the type's size, rounded up.
import unicode

// No character is given more room than this.
pub const widest = 1400

type Width = Int where 1 <= it <= widest

// Each row has a regular width, a bold one, and the characters that have them.
const rows: List<(Width, Width, Text)> = [
  (191, 238, "'"),
  (223, 278, "ijlįĵĺļłſ‘’‚"),
  (260, 280, "|¦"),
  (278, 278, " ,./I\\·ÌÍÎÏìíîïĨĩĪīĬĭĮİı"),
  (278, 334, "!:;[]ftţŧ"),
  (292, 386, "ľ"),
  (334, 334, "()-`¡¨²³´¸¹‹›"),
  (334, 390, "r\{}ŕŗř"),
  (334, 480, "ŀ"),
  (334, 500, "“”„"),
  (351, 351, "•"),
  (355, 475, "\""),
  (366, 366, "º"),
  (371, 371, "ª"),
  (375, 480, "ť"),
  (390, 390, "*"),
  (400, 400, "°"),
  (444, 557, "ĳ"),
  (470, 584, "^"),
  (500, 500, "zźżž♪"),
  (500, 557, "JcksvxyçýÿćĉċčĴķĸśŝşšŷ"),
  (538, 557, "¶"),
  (549, 549, "±÷"),
  (553, 553, "¯"),
  (557, 557, "#$0123456789_ae¢£¤¥§«»àáâãäåèéêëāăąēĕėęě–†€"),
  (557, 611, "?LbdghnopquðñòóôõöùúûüþđĝğġģĥħĹĻĽĿŁńņňŋōŏőũūŭůűų"),
  (577, 577, "µ"),
  (584, 584, "+<=>~¬×−"),
  (605, 709, "ŉ"),
  (611, 611, "FTZ¿ßøŢŤŦŹŻŽ"),
  (615, 719, "ď"),
  (667, 667, "EPSVXYÈÉÊËÝÞĒĔĖĘĚŚŜŞŠŶŸ"),
  (667, 723, "&ABKÀÁÂÃÄÅĀĂĄĶ"),
  (723, 723, "CDHNRUÇÐÑÙÚÛÜĆĈĊČĎĐĤĦŃŅŇŔŖŘŨŪŬŮŰŲ"),
  (723, 778, "wŵ"),
  (724, 724, "Ŋ"),
  (735, 785, "Ĳ"),
  (737, 737, "©®"),
  (778, 778, "GOQÒÓÔÕÖØĜĞĠĢŌŎŐ"),
  (834, 834, "M¼½¾"),
  (834, 890, "m"),
  (890, 890, "%æ"),
  (944, 944, "WœŴ"),
  (1000, 1000, "ÆŒ—…™←→"),
  (1016, 976, "@"),
]

const widths = by_character()

fn by_character() -> Map<Char, (Width, Width)> {
  var found = Map<Char, (Width, Width)>()
  for (regular, bold, symbols) in rows {
    for symbol in symbols.chars { found[symbol] = (regular, bold) }
  }

  found
}

// Any other character gets as much room as a very wide letter or an emoji, so that its line ends
// early rather than running over.
pub fn width_of(symbol: Char, is_bold: Bool) -> Int {
  claim 1 <= result <= widest

  (regular, bold) = widths.get(symbol)
    else return if unicode.is_letter(symbol) { 1100 } else { widest }
  if is_bold { bold } else { regular }
}
