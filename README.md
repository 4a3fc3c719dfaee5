# Puzzles into Large Print

A web page that turns ordinary crosswords into a printable large-print book, in which a solver never
turns a page to read a clue. It runs in the browser with no server, and keeps your work there. It's
written in Stet, whose pages are experimental, and it has only been tried in Chromium.

    stet run    # serves it at http://127.0.0.1:8080

## Using it

It opens on four sample puzzles.

1. **Puzzles.** Paste each grid and its clues, or a whole collection at once. Mistakes are listed as
   you type. "Save as a text file" keeps the puzzles, but not the settings.
2. **Settings.** Choose the page size, the smallest type and the smallest square.
3. **Fitting** shows what each stage found: how many lines the clues take, which arrangements were
   tried, and how the puzzle was divided. An unfit puzzle says why, and offers changes that would
   make it fit.
4. **Book** shows the spreads. Print it at 100% on both sides of the paper, or save it as a PDF.

```
Title: On the Farm
CAT#
O#OX
WET#
Across
1 Mouser
3,2 Calf
4 Soaked
Down
1 Dairy animal
2 See 3
```

`#` is a black square, and a dot is an empty one. In a grid that has letters and no `#`, a dot is
black, as in Across Lite. A grid can be up to 50 squares each way. Barred grids and squares that hold
several letters aren't supported.

A blank line ends a clue. After one, a line that's neither a heading nor a numbered clue is a mistake
to mend. **Text directly under a clue joins it,** since that's how a long clue is wrapped. So a
setter's name or a solution with no blank line above it is printed as part of the clue.

### Answers that run on

- **A link** is several numbers at the start of a clue, joined by a comma, `/`, `&` or `and`, as in
  `33, 52`, `33 & 52` or `1, 2, and 3`. `AND` joins too, but `And` begins the clue's words. The later
  entries need no clues of their own. The numbers can be wrapped, though a line such as `4 &` is a
  whole clue, and a line that says only Across or Down is a heading.
- **A direction** is the word Across or Down, in any capitals, straight after any number of a link,
  as in `3, 2 Down` or `3 ACROSS & 2-down`. It's printed once, with its number. Any number can have
  `a`, `A`, `ac`, `d`, `D` or `dn` against it instead, as in `3, 2d`, and that's only printed for an
  entry that runs the other way. If the grid has no such entry, that's a mistake to mend.
- **A colon or a full stop** ends the numbers. A linked clue needs one if its own words begin with
  Across or Down, as in `4, 3: Down and out`. So does a clue whose words would read as a link, such
  as `4: Down, 2 to go`. A clue with one number, such as `4 Down in the dumps`, needs none.
- **A pointer** is a clue that says only `See 33`, perhaps with a direction, a full stop or a length
  in round brackets, such as `(5)`, `(2,3)` or `(4-5)`. Its entry is part of 33's answer, even if 33
  doesn't say so. It's printed as `See 33 (5):` and then the words of clue 33. It may point to any
  entry of the answer. If it gives a direction, the grid has to have that entry. Otherwise a pointer
  that leads to no words is printed as it is. So are other mentions of a clue, which may point to
  another spread.
- **A bare number that the grid has both ways** means the entry that runs the same way as the clue
  that names it, unless that one is already in the answer. So under Across, `4, 1` means 1 Across,
  and `1, 1` goes on into 1 Down. After `See`, a clue that links to the pointer's entry comes first.
  A wrong guess may go unreported, so give the direction.

## The rules that it keeps

- **Type and squares never shrink below the minimums.** That includes the numbers in the squares,
  the page numbers, the guides and the solutions.
- **Every clue shares a spread with all the squares of its answer,** or the puzzle is reported as
  unfit and left out. An answer that runs on, as in "3,2" or "See 3", counts as one.
- **A solution never faces its own puzzle.** There's a whole spread between any puzzle and any
  solution, so it can't show through the paper either.

Where the brief is silent, it does this:

- A puzzle gets one spread if it can. If not, its whole grid is repeated with some of the clues each
  time, and failing that it's cut into overlapping sections. The search looks for few spreads and few
  letters to copy, but may not find the fewest.
- Each part has a map and names the pages that share its squares. Shared squares have a dot, and
  those that only another part uses are shaded.
- A grid crosses the fold only for an answer that's wider than a page. That can be turned off.
- Squares are raised above the minimum if their numbers would leave no room to write. With room to
  spare, squares grow up to double and clues by up to half, unless that's turned off.
- A solution that's too large for a page is printed as a list of answers. A grid with any empty
  square has no solution.
- A page has to hold 12 lines that are 12 ems long, or there's no book.

## What's proved

These hold for every input, whenever the layout finishes. `site/src/book/promises.stet` has those
that are about pages.

- Any size of type or square that a book can describe is at least the chosen minimum. That the
  drawing and the printout use those sizes is only tested.
- Every clue of a puzzle that's in the book is placed on one of its pages. All of that clue's squares
  are placed on that page or the one facing it, inside the margins. Working out a clue's squares
  from the pasted text is only tested.
- A puzzle is only called unfit if the arranging stage can't set one of its clues on a spread by
  itself. That this stage finds room where there is some is only tested.
- No solution is placed on a puzzle's spread, or on the next one.
- Blocks that are poured into a column stay inside it, each below the one before.

## What's only tested

- Reading grids, clues and collections. Links are made up and written in the forms above, and each
  clue has to come back with its words and its whole answer. Made-up lists check that a blank
  line ends a clue.
- Reusing the layout of a puzzle that hasn't changed.
- Measuring text. It goes by Arial's widths, which Helvetica and Liberation Sans share, and gives
  other alphabets generous room. On a device with none of those fonts, lines may run long.
- That nothing overlaps or runs into a margin, on generated puzzles and page sizes.
- The contents, the guides and the solutions, which page tests read back.
- That each screen fits a phone, and a window that's 1280 pixels wide.
- Printing. `test/print.py` prints four books to PDF in Chromium, one of 238 pages, and measures
  their type and squares. They're right to within Chromium's rounding, under 0.005 pt or mm. The page
  can't stop a printer that's told to scale, so the book has a square to check with a ruler.

To run it all: `stet prove --thorough && stet test --thorough --scripts`.

## The code

| In site/src | |
|-|-|
| puzzles/ | Reads pasted text |
| layout/ | Measures, arranges and divides one puzzle |
| book/ | Binds the puzzles, and works out each page |
| desk.stet, navigation.stet, project.stet | The state, and what's saved |
| views/ | The screens |

It uses Stet's look, tabs, dialogs, toasts, icons, uploads, data_table, sortable and zoomable. It
leaves extra/panes, since the settings have one natural width and go below the work on a phone, and
extra/undo, since a removal has its own Undo and the text fields have the browser's.
