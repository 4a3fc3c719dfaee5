// These read the book back from the page, and hold it to the brief's rules without the layout's
// help.
import test_tabs { BrowserTab, css, open_tab }
import ./layout/format { Format, Style }
import ./layout/length { point }
import ./layout/measure
import ./puzzles/sample

with test_tabs

// Each clue that's in view, as its number and then its words.
fn clues_in_view(tab: BrowserTab) -> List<Text> {
  tab.texts(css(".clue")).map(text => text.replace(" ", ""))
}

test "every clue is printed once, beside its own numbered square, and no letters are" {
  set_time_limit(120s)
  tab = open_tab("/")
  (paper, points, millimeters) = each(("A4 (210 × 297 mm)", 22, 14), ("A5 (148 × 210 mm)", 14, 10))
  tab.type("Page size", paper)
  tab.type("Smallest type", "{points}")
  tab.type("Smallest square", "{millimeters}")
  tab.click("Open at page 1")
  var printed = List<Text>()
  while tab.is_enabled("Next spread") {
    tab.click("Next spread")
    for size in 1..points {
      expect tab.count(css(".sheet text[font-size='{size}']")) == 0
    }

    clues = clues_in_view(tab)
    if clues.is_empty() { continue }
    numbers = tab.texts(css(".tile text"))
    expect numbers.all(number => number.to_int() is not none)
    for label in tab.texts(css(".clue text:first-child")) {
      expect label.split_text(", ").list().all(number => numbers.has(number))
    }

    printed.append(clues)
  }

  pasted = sample.drafts()
    .flat_map(draft => draft.clues.lines().map(line => line.replace(" ", "")))
    .filter(line => not ["", "Across", "Down"].has(line))
    .map(line => if line == "52See33" {
      "{line}:Rembrandt'sbest-knownpainting,after“The”(5,5)"
    } else {
      line
    })

  expect printed.sorted() == pasted.sorted()
}

test "an answer that crosses the fold has all its squares in view" {
  tab = open_tab("/")
  tab.type("Smallest square", "14")
  tab.click("Open at page 8")
  tab.hover(css(".clue text", text: "11"))
  expect (tab.count(css("[data-page='8'] .lit")), tab.count(css("[data-page='9'] .lit"))) == (7, 8)
}

test "the browser's type is no wider than it was measured" {
  tab = open_tab("/")
  tab.resize(1360, 860)
  is_bold = each(false, true)
  if is_bold { tab.click("Bold clues") }
  tab.click("Puzzles")
  tab.click("Enlarge where there's room")
  tab.type("Grid", "AB")
  words = [
    "AVATAR", "Wolf's", "fjord", "Œuvre", "naïve—“Łódź”", "1,234.56%", "Жизнь", "ψυχή", "€&@½?",
  ]
  tab.type("Clues", "")
  tab.paste("Clues", "Across\n1 {words.join(" ").repeat(4)}")
  tab.click("See it in the book")
  pixels_per_point = tab.bounding_box(css("[data-page='4']")).width / 595.276
  lines = tab.texts(css(".clue text"))
  boxes = tab.bounding_boxes(css(".clue text"))
  expect lines.size > 4
  for index in 1..lines.size {
    measured = F64(measure.width(Format {}, Style { is_bold }, lines[index])) / F64(point)
    expect boxes[index].width / pixels_per_point <= measured + 1.0
  }
}

test "every screen fits a phone" {
  tab = open_tab("/")
  tab.resize(390, 800)
  tab.click(each("Puzzles", "Fitting", "Book"))
  expect not tab.overflows_horizontally(css("html"))
}

test "on a laptop, no screen's work is cut off or has to be scrolled sideways" {
  tab = open_tab("/")
  tab.resize(each(1280, 1440), 720)
  tab.click(each("Puzzles", "Fitting", "Book"))
  expect not tab.overflows_horizontally(
    css("html, main, [role=tabpanel] > *, div:has(> table), th, td")
  )
}

test "nothing that a person does breaks the page" {
  set_time_limit(120s)
  tab = open_tab("/")
  tab.click(each("Puzzles", "Fitting", "Book"))
  tab.run_random_steps(60)
}

test "a saved project that can't be read gives way to the samples" {
  tab = open_tab("/")
  tab.store(
    :local,
    "large-print",
    `{"title": "Mine", "format": {"smallest_type": 2}, "items": [], "next_id": 1}`,
  )
  tab.reload()
  expect tab.value("Smallest type") == "18" and tab.is_visible("Sunday Jumbo, part 1 of 2")
}

test "work is saved where it outlasts a crash, and carries on from what was saved elsewhere" {
  tab = open_tab("/")
  tab.store(
    :local,
    "large-print",
    `{"title": "Mine", "format": {}, "items": [{"id": 1, "draft": {"title": "Old"}}], "next_id": 2}`,
  )
  tab.reload()
  tab.type("Book title", "Still mine")
  expect tab.stored(:unsent, "large-print")?.contains("Still mine") else false
  tab.reload()
  tab.click("Puzzles")
  expect tab.value("Book title") == "Still mine" and tab.texts(css(".pick b")) == ["Old"]
}

test "work that was saved before there were themed puzzles still opens" {
  tab = open_tab("/")
  draft = `{"title": "Old", "grid": "OX", "clues": "1a Beast"}`
  items = `[{"id": 1, "draft": ` + draft + "}]"
  tab.store(
    :unsent,
    "large-print",
    `{"title": "Mine", "format": {}, "next_id": 2, "items": ` + items + "}",
  )
  tab.reload()
  tab.click("Puzzles")
  expect tab.texts(css(".pick b, .pick .status")) == ["Old", "One spread"]
  expect ["By", "Note", "Explanation"].all(label => tab.value(label) == "")
}

test "the editor is told if her saved work couldn't be read, in either place, and only then" {
  tab = open_tab("/")
  notice = "The work that's saved in this browser couldn't be read, so this isn't it."
  expect not tab.is_visible(notice)
  is_older = each(true, false)
  tab.store(if is_older { :local } else { :unsent }, "large-print", `{"title": "Mi`)
  tab.reload()
  expect tab.is_visible(notice)
  tab.type("Book title", "Afresh")
  tab.reload()
  expect not tab.is_visible(notice)
}
