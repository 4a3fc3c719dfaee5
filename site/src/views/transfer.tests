import test_tabs { BrowserTab, css, open_tab }
import ./screens { open_screen }

with test_tabs

const two_puzzles = "Title: Hi\nHI\nAcross\n1 Hello\n\nTitle: Half done\nON\nAcross\n2 Not off"

test "a pasted collection is added at the end, mistakes and all" {
  tab = open_screen("Puzzles")
  tab.click("Paste or open many")
  expect tab.is_disabled("Add 0 puzzles")
  tab.type("Collection", two_puzzles)
  tab.click("Add 2 puzzles")
  expect tab.texts(css(".pick b"))[5..] == ["Hi", "Half done"]
  expect tab.texts(css(".pick .status"))[5..] == ["One spread", "Needs mending"]
  expect tab.value("Title") == "Hi" and tab.count(css("dialog")) == 0
}

test "canceling adds nothing" {
  tab = open_screen("Puzzles")
  tab.click("Paste or open many")
  tab.type("Collection", two_puzzles)
  tab.click("Cancel")
  expect tab.count(css(".pick")) == 5
}

test "Escape doesn't throw away what was pasted" {
  tab = open_screen("Puzzles")
  tab.click("Paste or open many")
  tab.type("Collection", two_puzzles)
  tab.press("escape")
  expect tab.count(css("dialog")) == 0
  tab.click("Paste or open many")
  expect tab.value("Collection") == two_puzzles
}

type Leaving = escape | other_screen | reload | cancel | add

test "what was pasted is kept until it's added or canceled, however the dialog is left" {
  tab = open_screen("Puzzles")
  tab.click("Paste or open many")
  tab.type("Collection", two_puzzles)
  leaving = Leaving.all[each(0..5)]
  match leaving {
    :escape => tab.press("escape")
    :other_screen => {
      tab.press("escape")
      tab.click("Book")
    }
    :reload => tab.reload()
    :cancel => tab.click("Cancel")
    :add => tab.click("Add 2 puzzles")
  }

  tab.click("Puzzles")
  tab.click("Paste or open many")
  expect tab.value("Collection") == if leaving is :cancel | :add { "" } else { two_puzzles }
}

test "a saved file brings back the same book" {
  tab = open_screen("Puzzles")
  before = tab.texts(css(".pick"))
  tab.click("Save as a text file")
  tab.click("Remove all")
  tab.click("Remove 5 puzzles")
  expect tab.count(css(".pick")) == 0 and tab.is_disabled("Save as a text file")

  saved = tab.downloads()[0]
  tab.add_file(saved.name, "text/plain", saved.body)
  tab.click("Paste or open many")
  tab.drop_files(css(".drop-zone"), ["puzzles.txt"])
  tab.click("Add 5 puzzles")
  expect tab.texts(css(".pick")) == before
}

const themed_farm = """
  Title: On the Farm
  by: Tabby
  By: Rex
  Note: Read the circles.
  NOTE: They name a river.
  Explanation: The Exe, nearly.
  CAT#
  O#O(X)
  W(E)T#
  Across
  1 Mouser
  3 Beast
  4 Soaked
  Down
  1 Dairy animal
  2 Toddler
  """

fn open_with_themed_farm() -> BrowserTab {
  tab = open_screen("Puzzles")
  for _ in tab.texts(css(".pick")) { tab.click("Remove") }

  tab.click("Paste or open many")
  tab.type("Collection", themed_farm)
  tab.click("Add 1 puzzle")
  tab
}

fn boxes(tab: BrowserTab) -> List<Text> {
  ["Title", "By", "Note", "Explanation", "Grid", "Clues"].map(label => tab.value(label))
}

test "a pasted puzzle's setter, note, circles and explanation each reach their place in the book" {
  tab = open_with_themed_farm()
  tab.click("Book")
  tab.click("Open at page 1")
  var pages = List<Text>(), circles = List<(Int, Text)>()
  for number in 1..=8 {
    if number % 2 == 0 { tab.click("Next spread") }
    page = "[data-page='{number}']"
    pages.push(tab.texts(css("{page} .matter text")).join("|"))
    circled = tab.texts(css("{page} .tile:has(.ring)"))
    circles.append(circled.map(text => (number, text)))
  }

  expect pages[2] == "3|Contents|On the Farm|4|By Tabby, Rex|Solution on page 8"
  expect pages[3] == "4|On the Farm|By Tabby, Rex|Read the circles.|They name a river."
  expect pages[7] == "8|Solutions|On the Farm|Puzzle on page 4|The Exe, nearly."
  expect pages.count(page => page.contains("Exe")) == 1 and tab.is_disabled("Next spread")
  expect circles == [(5, ""), (5, ""), (8, "X"), (8, "E")]
}

test "a themed puzzle's boxes are the same after a reload, and after it's saved and opened" {
  tab = open_with_themed_farm()
  before = boxes(tab)
  expect before[..5] == [
    "On the Farm",
    "Tabby, Rex",
    "Read the circles.\nThey name a river.",
    "The Exe, nearly.",
    "CAT#\nO#O(X)\nW(E)T#",
  ]
  tab.reload()
  tab.click("Puzzles")
  expect boxes(tab) == before

  tab.click("Save as a text file")
  tab.click("Remove")
  saved = tab.downloads()[0]
  tab.add_file(saved.name, "text/plain", saved.body)
  tab.click("Paste or open many")
  tab.drop_files(css(".drop-zone"), ["puzzles.txt"])
  tab.click("Add 1 puzzle")
  expect boxes(tab) == before
}

test "files without titles stay separate puzzles, and one that isn't text is named" {
  tab = open_screen("Puzzles")
  tab.add_file("a.txt", "text/plain", "HI\nAcross\n1 Hello".bytes)
  tab.add_file("b.puz", "application/octet-stream", [0xff, 0xfe, 0xc0])
  tab.add_file("c.txt", "text/plain", "ON\nAcross\n1 Not off".bytes)
  tab.click("Paste or open many")
  tab.drop_files(css(".drop-zone"), ["a.txt", "b.puz", "c.txt"])
  expect tab.is_visible("b.puz isn't a text file in UTF-8.") and tab.is_enabled("Add 2 puzzles")
}

test "Remove all asks first, and Cancel and Escape keep every puzzle" {
  tab = open_screen("Puzzles")
  tab.click("Remove all")
  expect tab.is_visible("Remove 5 puzzles?")
  if each(true, false) { tab.press("escape") } else { tab.click("Cancel") }

  expect tab.count(css("dialog")) == 0
  tab.reload()
  tab.click("Puzzles")
  expect tab.count(css(".pick")) == 5
}

test "after agreeing there are no puzzles, and Undo brings them all back" {
  tab = open_screen("Puzzles")
  before = tab.texts(css(".pick"))
  tab.click("Remove all")
  tab.click("Remove 5 puzzles")
  expect tab.count(css(".pick")) == 0
  tab.click("Undo")
  expect tab.texts(css(".pick")) == before
}

test "a puzzle that another tab adds while the question is open isn't removed" {
  (first, second) = (open_screen("Puzzles"), open_screen("Puzzles"))
  first.click("Remove all")
  second.click("Add a puzzle")
  second.type("Title", "New")
  first.click("Remove 5 puzzles")
  expect first.texts(css(".pick b")) == ["New"] and second.texts(css(".pick b")) == ["New"]
}

test "no one press of any button among the puzzles loses more than one of them" {
  set_time_limit(120s)
  labels =
    open_screen("Puzzles").texts(css(".editor button:not(.pick)")).filter(it => not it.is_blank())
  expect labels.has("Remove all")
  var harmful = List<Text>()
  for label in labels {
    tab = open_tab("/", browser: label)
    tab.click("Puzzles")
    tab.click(label)
    tab.reload()
    tab.click("Puzzles")
    if tab.count(css(".pick")) < 4 { harmful.push(label) }
    tab.close()
  }

  expect harmful == []
}

test "undoing the removal of all keeps a puzzle that was added since" {
  tab = open_screen("Puzzles")
  tab.click("Remove all")
  tab.click("Remove 5 puzzles")
  tab.click("Add a puzzle")
  tab.type("Title", "New")
  tab.click("Undo")
  expect tab.texts(css(".pick b"))
    == ["Warming Up", "Tea Break", "The Long Way Round", "Sunday Jumbo", "Running Rings", "New"]
}

test "a saved file brings back a puzzle whose own lines look like a title or a heading" {
  (grid, clues) = each(
    ("EMMA", "Across\n1 Novel with a name for its\ntitle: by Austen"),
    ("SEED\n####\nDOWN", "1a Pip\n2a Fluff"),
  )
  tab = open_screen("Puzzles")
  tab.type("Grid", grid)
  tab.type("Clues", clues)
  tab.click("Save as a text file")
  tab.click("Remove all")
  tab.click("Remove 5 puzzles")

  saved = tab.downloads()[0]
  tab.add_file(saved.name, "text/plain", saved.body)
  tab.click("Paste or open many")
  tab.drop_files(css(".drop-zone"), ["puzzles.txt"])
  tab.click("Add 5 puzzles")
  expect (tab.value("Grid"), tab.value("Clues")) == (grid, clues)
}

test "a collection can be indented with no-break spaces, and a title of them is no title" {
  tab = open_screen("Puzzles")
  tab.click("Paste or open many")
  tab.type(
    "Collection",
    "Title: Hi\nHI\nAcross\n\u{a0}1 Hello\n\n\u{feff}Title: On\nON\n1a Not off",
  )
  tab.click("Add 2 puzzles")
  expect tab.texts(css(".pick .status"))[5..] == ["One spread", "One spread"]
  tab.type("Title", "\u{a0}")
  expect tab.texts(css(".pick b"))[5..] == ["Puzzle 6", "On"]
}
