import ./bound { words_on }

fn pages(format: Format, title: Str, entries: [Listing], in_front: PagesInFront = 0) -> List<Page> {
  Front(format, title, entries, in_front).with_contents(entries)
}

const listings: List<Listing> = [
  Listing { title: "Mini", parts: 1, page: 4, solution_page: none },
  Listing { title: "Jumbo", parts: 3, page: 6, solution_page: 14 },
]

test "the cover and the instructions come before the contents" {
  front = pages(Format {}, "Autumn Puzzles", listings)
  expect front.size == 3
  expect words_on(front[0]) == ["Autumn Puzzles", "In type of 18 points or more"]
  expect words_on(front[1])[..2] == ["2", "How to use"]
  expect words_on(front[2]) == [
    "3",
    "Contents",
    "Mini",
    "4",
    "No solution given",
    "Jumbo",
    "6",
    "In 3 parts. Solution on page 14",
  ]
}

test "the contents give a setter under the title, cut to one line" {
  (setter, credit) = each(
    ("Tabby, Rex", "By Tabby, Rex"),
    ("Tabby ".repeat(20), "By {"Tabby ".repeat(7)}Tabby…"),
    ("W".repeat(40), "By {"W".repeat(27)}-…"),
  )
  contents = pages(Format {}, "A", [Listing { ..listings[0], setter }, listings[1]])[2]
  expect words_on(contents)[2..7] == ["Mini", "4", credit, "No solution given", "Jumbo"]

  // The dots still lead from the title.
  leader = contents.strokes.first_where(it => it.weight == :dotted) else panic("there are dots")
  expect leader.from.1 == contents.lines[2].y + Format {}.em(bold)
}

test "parts are only explained in a book that has some" {
  expect words_on(pages(Format {}, "A", listings)[1]).any(line => line.contains("shaded"))
  expect not words_on(pages(Format {}, "A", listings[..1])[1]).any(line => line.contains("shaded"))
}

test "long contents run on, and a page of notes keeps the first puzzle on a left-hand page" {
  front = pages(Format {}, "A", List.filled(20, listings[1]))
  expect front[1..].map(page => page.lines[1].text)
    == ["How to use", "Contents", "Contents", "Notes"]
  expect front.sum(page => words_on(page).count(line => line == "Jumbo")) == 20
}

test "the numbers carry on from the publisher's, after a blank page if the cover needs one" {
  (in_front, blanks) = each((10, 0), (9, 1))
  front = pages(Format {}, "A", List.filled(20, listings[1]), in_front: in_front)
  expect front[..blanks].all(page => page == Page {})
  expect front[blanks..].map(page => words_on(page)[..2].join(" | ")) == [
    "A | In type of 18 points or more",
    "12 | How to use",
    "13 | Contents",
    "14 | Contents",
    "15 | Notes",
  ]
}

test "the number of pages doesn't depend on the page numbers" (
  format: Format,
  titles: List<Text>,
  page: u16,
) {
  if not format.is_usable() { return }
  blank = titles.map(title => Listing { title, parts: 2, page: 0, solution_page: none })
  numbered = blank.map(listing => Listing { ..listing, page, solution_page: Int(page) })
  expect pages(format, "A", blank).size == pages(format, "A", numbered).size
}

// Whether a space would fit between two bold lines that are set from opposite margins.
fn are_apart(format: Format, first: Line, second: Line) -> Bool {
  measure.width(format, bold, "{first.text} {second.text}") <= format.body_width()
}

test "in the contents, a title doesn't run into a page number of four figures or five" {
  (format, title) = (Format {}, "The Great Big Bumper New Year Crossword Number 12")
  listing = Listing { title, parts: 1, page: each(1004, 10_004), solution_page: none }
  [.., words, number, _] = pages(format, "A", [listing])[2].lines else panic("it's listed")
  expect are_apart(format, words, number)
}

type Figures = Int where 1 <= it <= 5

test "any title stays apart from its page's number, in the contents and in a heading" (
  format: Format,
  letters: u8,
  figures: Figures,
) {
  if not format.is_usable() { return }
  (title, number) = ("i".repeat(Int(letters) + 1), 10.pow(figures - 1))
  entry = entry_for(format, Listing { title, parts: 1, page: number, solution_page: none }).lines
  expect are_apart(format, entry[entry.size - 3], entry[entry.size - 2])

  var headed = Page {}
  headed.add_heading(format, number, furniture.title_lines(format, title))
  expect are_apart(format, headed.lines[0], headed.lines[1])
}
