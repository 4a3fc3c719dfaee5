// Text that's copied from a web page may have no-break spaces, or characters of no width at all.
import unicode

// A line from its first visible character on. Its end is left alone, since an emoji may finish with
// an invisible character.
pub fn skip(line: Str) -> Str {
  unicode.split_prefix_where(
    line,
    it => unicode.trim("{it}").is_empty() or unicode.is_default_ignorable(it),
  ).1
}

pub fn looks_blank(line: Str) -> Bool { skip(line).is_empty() }

// The text without its characters of no width.
pub fn strip(text: Str) -> Text {
  unicode.split_where(text, unicode.is_default_ignorable).join("")
}

// The text as it's printed: on one line, with a single space between its words.
pub fn tidy(text: Str) -> Text { unicode.words(skip(unicode.nfc(text))).join(" ") }
