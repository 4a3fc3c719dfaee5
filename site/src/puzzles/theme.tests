test "line breaks are kept, and so are blank lines except at either end" {
  text = "\n Read  the\tcircles. \r\n\u{a0}\ne\u{301}\n\n"
  lines: List<Text> = ["Read the circles.", "", "é"]
  expect read(Draft { setter: " Tabby,\nRex ", note: text, explanation: text })
    == Theme { setter: "Tabby, Rex", note: lines, explanation: lines }
}

test "a box that looks empty is empty" {
  blank = each("", " \n", "\u{200b}\n\u{a0}")
  expect read(Draft { setter: blank, note: blank, explanation: blank })
    == Theme { setter: "", note: [], explanation: [] }
}

test "a setter is the same with or without By before it, in any capitals and spacing" {
  name = each("Tabby", "Byron", "By-the-by", "Stand by Me", "By", "")
  lead = each("", "\u{200b} ") + each("By", "by", "BY", "bY") + each(" ", "\u{a0}", " \t ")
  expect read(Draft { setter: name }).setter == name
  expect read(Draft { setter: lead + name }).setter == name
}
