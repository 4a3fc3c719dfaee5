// Follows the "Pages in front" setting to every screen that gives a page's number.
import test_tabs { BrowserTab, becomes_true, css, open_tab }
import ./screens { place, read_page }

with test_tabs

const refusal = "Use a whole number from 0 to 999."

fn enter(tab: BrowserTab, text: Str) {
  tab.type("Pages in front", text)
  tab.press("enter")
}

fn open_with(in_front: Int) -> BrowserTab {
  tab = open_tab("/")
  enter(tab, "{in_front}")
  tab
}

test "the contents, the guides, the headings and the solutions carry on from the pages in front" {
  tab = open_with(10)
  expect read_page(tab, 13)
    == [
      "13|Contents",
      "Warming Up|14|Solution on page 30",
      "Tea Break|16|Solution on page 30",
      "The Long Way Round|18|In 2 parts. Solution on page 31",
      "Sunday Jumbo|22|In 2 parts. Solution on page 32",
      "Running Rings|26|By Cassini|Solution on page 33",
    ].join("|")
  expect read_page(tab, 22).ends_with("part 2 (page 24).")
  expect read_page(tab, 23) == "23|Part 1 of 2 · Solution on page 32"
  expect read_page(tab, 28) == "28|Notes"
  expect read_page(tab, 30).starts_with("30|Solutions|Warming Up|Puzzle on page 14|")
  expect read_page(tab, 32).starts_with("32|Solutions|Sunday Jumbo|Across, from page 22|")
}

test "Puzzles and Fitting give the volume's pages, and lead to them" {
  tab = open_with(10)
  tab.click("Puzzles")
  tab.click(css(".pick b", text: "Tea Break"))
  expect tab.texts(css(".verdict p")) == ["One spread, from page 16. The solution is on page 30."]
  tab.click("See it in the book")
  expect place(tab) == "Pages 16–17 Tea Break"
  tab.click("Fitting")
  expect tab.texts(css("tbody td"))[26..28] == ["22–25", "32"]
  tab.click("Sunday Jumbo")
  expect tab.texts(css(".parts b")) == ["Pages 22–23", "Pages 24–25"]
  tab.click("Open part 2")
  expect place(tab) == "Pages 24–25 Sunday Jumbo, part 2 of 2"
}

test "page numbers can run to four figures" {
  tab = open_with(998)
  contents = read_page(tab, 1001)
  expect contents.starts_with("1001|Contents|Warming Up|1002|")
    and contents.ends_with("Running Rings|1014|By Cassini|Solution on page 1021")
  expect read_page(tab, 1021).starts_with("1021|Solutions|") and tab.is_disabled("Next spread")
}

test "Fitting doesn't cut them short" {
  tab = open_with(998)
  tab.resize(1280, 720)
  tab.click("Fitting")
  expect tab.texts(css("tbody td"))[5] == "1002–1003"
  expect not tab.overflows_horizontally(css(".results, th, td, .parts b"))
}

test "the book is leafed through from our own first page, and stays open at the same place" {
  tab = open_with(10)
  expect place(tab) == "Pages 22–23 Sunday Jumbo, part 1 of 2"
  captions = tab.texts(css(".filmstrip small"))
  expect captions.size == 12 and captions[..3] == ["Cover", "Contents", "Warming Up"]
  tab.click("Open at page 11")
  expect place(tab) == "Page 11 Cover"
  expect tab.is_disabled("Previous spread") and tab.count(css(".sheet")) == 1
  tab.press_in("The open book", "left")
  expect place(tab) == "Page 11 Cover"
  tab.press_in("The open book", "right")
  expect place(tab) == "Pages 12–13 Instructions and contents"
  enter(tab, "100")
  expect place(tab) == "Pages 102–103 Instructions and contents"
  enter(tab, "0")
  expect place(tab) == "Pages 2–3 Instructions and contents"
}

test "after an odd number, a blank page faces the cover, and clues still face their squares" {
  tab = open_with(3)
  expect read_page(tab, 4) == "" and read_page(tab, 5).starts_with("Crosswords in Large Print")
  expect place(tab) == "Pages 4–5 Cover" and tab.is_disabled("Previous spread")
  expect read_page(tab, 7).starts_with("7|Contents|Warming Up|8|Solution on page 24|")
  expect read_page(tab, 8) == "8|Warming Up" and place(tab) == "Pages 8–9 Warming Up"
  expect tab.count(css(".clue")) == 8 and tab.count(css(".tile")) == 49
}

test "before printing, the page says how many go in front, if any, and counts only ours" {
  blank = "The first is blank, since it's the back of page 1. If you print ours on sheets of their own, leave it out, or the grids won't face their clues."
  (in_front, count, said) = each(
    (0, 23, ""),
    (10, 23, "10 pages go in front, from the publisher. Ours are pages 11 to 33."),
    (1, 24, "1 page goes in front, from the publisher. Ours are pages 2 to 25. {blank}"),
  )
  tab = open_with(in_front)
  tab.click("Print the book")
  expect tab.texts(css(".checklist li"))[2..].join("") == said
  expect tab.is_visible("Print {count} pages")
}

test "only our own pages are printed, in order" {
  (in_front, last) = each((10, 33), (3, 27))
  tab = open_with(in_front)
  tab.set_printing(true)
  expect becomes_true(5s, () => tab.count(css(".printout .sheet")) == last - in_front)
  expect tab.attribute(css(".printed-page:first-child .sheet"), "data-page") == "{in_front + 1}"
  expect tab.texts(css(".printed-page:last-child .matter text"))[0] == "{last}"
}

test "anything but a whole number from 0 to 999 is refused, and the book stays as it was" {
  set_time_limit(120s)
  tab = open_with(10)
  expect not tab.is_visible(refusal)
  enter(tab, each("1000", "-2", "2.5", "ten", "", "1e2", "1 2", "9".repeat(30)))
  expect tab.is_visible(refusal) and read_page(tab, 14) == "14|Warming Up"
  tab.reload()
  expect tab.value("Pages in front") == "10" and read_page(tab, 14) == "14|Warming Up"
}

test "a number that's in range takes the refusal away" {
  tab = open_with(-1)
  expect tab.is_visible(refusal)
  enter(tab, " 999 ")
  expect not tab.is_visible(refusal) and read_page(tab, 1004) == "1004|Warming Up"
}

test "a refusal doesn't move the settings below it from under the pointer" {
  set_time_limit(120s)
  tab = open_tab("/")
  tab.resize(each(390, 1280), 900)
  tab.type("Page size", "Another size")
  tab.type(each("Pages in front", "Width in mm"), "")
  tab.click("Gray blocks, to save ink")
  expect tab.count(css(".settings [role=alert]")) == 1
    and tab.is_checked("Gray blocks, to save ink")
}

test "it starts at 0, in work that was saved before there was such a setting too" {
  tab = open_tab("/")
  expect tab.value("Pages in front") == "0"
  enter(tab, "10")
  tab.store(:unsent, "large-print", `{"title": "Mine", "format": {}, "items": [], "next_id": 1}`)
  tab.reload()
  expect tab.value("Book title") == "Mine" and tab.value("Pages in front") == "0"
}

test "the saved text file doesn't have it" {
  tab = open_tab("/")
  tab.click("Puzzles")
  tab.click("Save as a text file")
  enter(tab, "10")
  tab.click("Save as a text file")
  expect tab.downloads()[1].body == tab.downloads()[0].body
}

test "two tabs keep each other's settings, and so does a change that makes a puzzle fit" {
  (tab, other) = (open_tab("/"), open_tab("/"))
  tab.type("Pages in front", "10")
  other.type("Smallest square", "23")
  tab.press("enter")
  expect becomes_true(5s, () => other.value("Pages in front") == "10")
  expect tab.value("Smallest square") == "23"
  other.click("See why")
  other.click(css(".verdict button:first-child"))
  expect other.count(css(".verdict.printed")) == 1 and other.value("Pages in front") == "10"
}
