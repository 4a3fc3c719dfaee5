import ./format { plain }
import ./length { point }
import ./measure { ten_point, width }

test "a line takes as many words as fit" {
  expect wrap(ten_point, plain, "11 22 33", 26 * point) == ["11 22", "33"]
  expect wrap(ten_point, plain, "11 22 33", 25 * point) == ["11", "22", "33"]
  expect wrap(ten_point, plain, "", 25 * point) == [""]
}

test "a word that's longer than a line is cut, with a hyphen, until the rest fits" {
  expect wrap(ten_point, plain, "1 234567890 1", 23 * point) == ["1", "234-", "567-", "890", "1"]
  expect wrap(ten_point, plain, "2345678", 23 * point) == ["234-", "5678"]
}

test "such a word breaks after its own hyphens first, and one that fits a line doesn't" {
  hyphen = each("-", "–")
  expect wrap(ten_point, plain, "1 2{hyphen}345{hyphen}67", 26 * point)
    == ["1 2{hyphen}", "345{hyphen}", "67"]
  expect wrap(ten_point, plain, "11 2{hyphen}34", 26 * point) == ["11", "2{hyphen}34"]
}

test "no hyphen, stop or accent is parted from the letter before it" {
  expect wrap(ten_point, plain, "12--345", 23 * point) == ["12--", "345"]
  expect wrap(ten_point, plain, "1234–5", 26 * point) == ["123-", "4–5"]
  expect wrap(ten_point, plain, "1234?", 26 * point) == ["123-", "4?"]
  expect wrap(ten_point, plain, "1234\u{20dd}", 26 * point) == ["123-", "4\u{20dd}"]
  expect wrap(ten_point, plain, "-1234", 23 * point) == ["-12-", "34"]
}

test "a row of hyphens gains none" {
  expect wrap(ten_point, plain, "-".repeat(11), 23 * point) == ["-----", "------"]
}

test "tied words go on to the next line together, unless they're too long for it" {
  expect wrap(ten_point, plain, "11 22 33", 26 * point, ties: [(1, 2)]) == ["11", "22 33"]
  expect wrap(ten_point, plain, "11 22 333", 26 * point, ties: [(1, 2)]) == ["11 22", "333"]
  expect wrap(ten_point, plain, "11 22 33", 26 * point, ties: [(0, 1)]) == ["11 22", "33"]
}

// Whether the lines make up the text, if a hyphen may be taken off the end of any but the last.
fn can_spell(lines: [Text], text: Str) -> Bool {
  if lines.size == 1 or lines.sum(line => line.size) <= text.size { return lines.join("") == text }
  starts = [some(lines[0][..]), lines[0].strip_suffix("-")].filter_map(start => start)
  starts.any(start => text.strip_prefix(start) is some(rest) and can_spell(lines[1..], rest))
}

test "wrapping loses no letter, and no line runs over" (
  words: List<Text>,
  extra: u8,
  is_bold: Bool,
) {
  style = Style { is_bold }
  text = words.join(" ")
  room = 18 * point + Int(extra) * 100
  lines = wrap(ten_point, style, text, room)
  expect can_spell(lines.map(line => line.replace(" ", "")), text.words().list().join(""))
  expect lines.all(line => width(ten_point, style, line) <= room)
}

type Word = i | am | mill | window | illimitable

// The claims leave out white space, and would let a line end early.
test "words stay whole and apart, and a line only ends when the next word won't fit" (
  words: List<Word>,
  extra: u8,
  is_bold: Bool,
) {
  (style, room) = (Style { is_bold }, (50 + Int(extra)) * point)
  text = words.map(word => word.name).join(" ")
  lines = wrap(ten_point, style, text, room)
  expect lines.join(" ") == text
  for index in 1..lines.size {
    expect width(ten_point, style, "{lines[index - 1]} {lines[index].cut(' ').0}") > room
  }
}
