# Puzzles into Large Print

A web page that turns ordinary crosswords into a printable large-print book, in which a solver never
turns a page to read a clue. It runs in the browser with no server, and keeps your work there. It's
written in Stet, whose pages are experimental, and it has only been tried in Chromium.

    stet run    # serves it at http://127.0.0.1:8080

## Using it

It opens on five sample puzzles. The last is themed.

1. **Puzzles.** Paste each grid and its clues, or a whole collection at once. Mistakes are listed as
   you type. "Save as a text file" keeps the puzzles, but not the settings. If a puzzle's lines
   would be misread in the file, each is written after `Grid:` or `Clues:`.
2. **Settings.** Choose the page size, the smallest type and the smallest square, and say how many
   pages the volume has in front of ours.
3. **Fitting** shows what each stage found: how many lines the clues take, which arrangements were
   tried, and how the puzzle was divided. An unfit puzzle says why, and offers changes that would
   make it fit.
4. **Book** shows the spreads. Point at a clue, or Tab to it, to see its squares. Print it at 100% on
   both sides of the paper, or save it as a PDF.

Your work outlasts a reload or a crash of the browser, and the page says if it can't be saved or read.
A collection that's pasted but not yet added stays with its tab until you add it or cancel.
While files are being read, the dialog says so, and Add can't be pressed. Escape lets the reading go on,
and Cancel drops them all, read or not. A reload drops those that were chosen together, unless all of
them had been read.

"Remove all" asks first, and removes just the puzzles that it counted. A removal can be undone for ten
seconds, but not past a reload.

```
Title: On the Farm
CAT#
O#OX
WET#
Across
1 Mouser
3,2 Calf
4 Soaked
Down
1 Dairy animal
2 See 3
```

`#` is a black square, and a dot is an empty one. In a grid that has letters and no `#`, a dot is
black, as in Across Lite. A grid can be up to 50 squares each way. Barred grids and squares that hold
several letters aren't supported.

A blank line ends a clue. After one, a line that's neither a heading nor a numbered clue is a mistake
to mend. **Text directly under a clue joins it,** since that's how a long clue is wrapped. These are
mistakes too, since they may put the solution in front of the solver:

- Two or more lines that would make a grid of the puzzle's size, with or without brackets.
- A line that would join a clue, and is the word Answer, Answers, Solution, Solutions, Explanation or
  Explanations, alone or before a colon. The word has a capital, or is all capitals.
- A clue that has the letters of its own entry as a whole word in capitals, if the grid gives them
  all. `CAT's` has the word CAT. For a pointer, that includes the words that it repeats.

**No other text can be told from a clue's words,** so it's printed facing the grid. That goes for a
setter's name, `Key: 1 CAT` under another clue, `1 Mouser : cat`, the later entries of a linked answer,
and `1 Mouser : CAT` in a grid that has no letters.

A wrapped line that begins with a number, such as `4 legs`, is read as a clue. That goes unreported if
4 is linked to and has no clue of its own.

A line that says only Across or Down is a heading. In small letters and straight under a clue, it's one
of the clue's words instead, unless it changes the direction and a numbered clue comes next. A heading
may be the last word of the clue above it, as in "Watership Down", so it's a mistake if it comes twice.
One that comes once is a mistake straight under a clue if no clue of its direction comes next, or
if the next gives its own direction and the heading isn't parting an earlier heading's clues from its
own. A blank line above it mends that.

### Pages in front

- **Pages in front** is how many pages of its own a publisher puts before ours, from 0 to 999. They
  aren't printed or counted, and our numbering carries on from theirs. "Before you print" says how many
  there are, if any.
- **It's taken on Enter, or on leaving the box.** Anything else, or an empty box, is refused, and the
  book stays as it was.
- **After an odd number, our first page is blank,** since it's the back of the publisher's last. It's
  printed and counted, and keeps each grid facing its clues. Leave it out if ours are printed on sheets
  of their own, as "Before you print" says.
- **It doesn't change which puzzles fit, or how they're divided.** Longer page numbers may give a
  guide or a heading a shorter wording, or a solution's heading another line.

### Themed puzzles

```
Title: On the Farm
By: Tabby
Note: Read the circles.
Note: They name a river.
Explanation: The Exe, nearly.
CAT#
O#O(X)
W(E)T#
Across
…
```

- **By and Note** are printed whole, in the clues' type, under the title on the left-hand page of
  each of the puzzle's spreads. They count in the fitting. If they don't fit on the page, or leave a
  clue and its squares no room, the puzzle is unfit, and the reason says if it would fit without
  them. The contents give the setter too, cut to one line.
- **"By" is printed once.** If the By box begins with that word, in any capitals, and a space, ours takes
  its place. The box keeps what was typed. With no name after it, there's no By line.
- **A note can't give the answers.** The first two mistakes in the list above are mistakes in a note
  too, even with blank lines among the grid's rows. So three lines of one four-letter word each are
  refused for the farm. Any other words in a note are printed, even `Start with CAT`, since a setter
  may mean to give a start.
- **Round brackets** in a row circle the squares between them. It's a mistake if they're unmatched,
  nested or empty, or hold a black square. A solution that's a list has each run of circled letters
  in brackets, as in `(OAS)IS`.
- **An explanation** is printed whole, straight after the solution, and has a heading on each page
  that it runs on to. With no solution it isn't printed, and Puzzles says so.
- **Line breaks** in a note or an explanation are kept. So are blank lines, except at either end.
- **In a collection,** lines that begin `By:`, `Note:` or `Explanation:`, in any capitals, fill those
  boxes if they come between the title and the grid. Each line has its own label, and several `By:`
  lines are joined with commas.

### Answers that run on

- **A link** is several numbers at the start of a clue, joined by a comma, `/`, `&` or `and`, as in
  `33, 52`, `33 & 52` or `1, 2, and 3`. `AND` joins too, but `And` begins the clue's words. The later
  entries need no clues of their own. The numbers can be wrapped, though a line such as `4 &` is a
  whole clue, and a heading is never one of them.
- **A direction** is the word Across or Down, in any capitals, straight after any number of a link,
  as in `3, 2 Down` or `3 ACROSS & 2-down`. It's printed once, with its number. Any number can have
  `a`, `A`, `ac`, `d`, `D` or `dn` against it instead, as in `3, 2d`, and in a link `ac` or `dn` can
  follow a space. Those are only printed for an entry that runs the other way. If the grid has no
  such entry, that's a mistake to mend.
- **A colon or a full stop** ends the numbers. A linked clue needs one if its own words begin with
  Across or Down, as in `4, 3: Down and out`. So does a clue whose words would read as a link, such
  as `4: Down, 2 to go`. A clue with one number, such as `4 Down in the dumps`, needs none.
  Exactly three dots straight after the numbers are the clue's own, as in `3...and cart`.
- **A With clue** is a link too. Its words begin with `With`, in any capitals, then entries that are
  joined as a link's are, and then a comma or a colon, as in `49 With 29- and 37-Across, a motto`. The
  last entry needs a direction. A number that ends in a hyphen shares the next direction after it, so
  in `With 1- and 3-Across and 2-Down,` it's 1 Across. The clue is printed as it was written. Its
  entries can be wrapped, though `3a: With` is a whole clue above a line such as `4a: Soaked`.
- **A pointer** is a clue that says only `See 33`, `See clue 33` or `(See 33)`, perhaps with a
  direction, a full stop or a length. A length is in round or square brackets, and begins with a
  figure or counts words, as in `(2,3)`, `[5]`, `(one word)` or `(two wds.)`. A pointer's entry is part
  of 33's answer, even if 33 doesn't say so. It's printed as `See 33 (5):` and then the words of
  clue 33. It may point to any entry of the answer. If it gives a direction, the grid has to have that
  entry. It may give several numbers, written as a With clue's are, as in `See 33, 52`. It's then
  followed by the first, and it's a mistake if another isn't in that answer. So is a pointer that leads
  to no words, whether its entry is missing or it goes round in a circle. That goes for `See 1984` too.
- **A bare number that the grid has both ways** means the entry that runs the same way as the clue
  that names it, unless that one is already in the answer. So under Across, `4, 1` means 1 Across,
  and `1, 1` goes on into 1 Down. After `See`, a clue that links to the pointer's entry comes first.
  A wrong guess may go unreported, so give the direction.
- **Any other mention,** such as `Mate of 1-Down` or `With 4 legs, a beast`, isn't part of the answer.
  It's printed as it is, and the entry may be on another spread.

## The rules that it keeps

- **Type and squares never shrink below the minimums.** That includes the numbers in the squares,
  the page numbers, the guides and the solutions.
- **Every clue shares a spread with all the squares of its answer,** or the puzzle is reported as
  unfit and left out. An answer that runs on, as in "3,2", "With 2-Down," or "See 3", counts as
  one.
- **A solution never faces its own puzzle.** There's a whole spread between any puzzle and any
  solution, so it can't show through the paper either. Answers that are pasted among the clues are
  only refused in the forms above.
- **Every page number in the book or on a screen is that page's number in the finished volume,** where
  even pages are on the left. With no pages in front, the cover is page 1.
- **An explanation is kept as far from every puzzle as a solution is.**
- **Every spread that has one of a puzzle's clues has the whole of its note.**
- **A square is circled wherever it's drawn if the editor circled it,** and never otherwise.
- **Every column of clues begins with ACROSS or DOWN.**
- **No line ends inside a word without a hyphen,** and breaking a word loses no letter.
- **A length stays with the word before it,** whenever the two fit on one line.
- **A printout has the book's pages, and nothing else,** whatever is on the screen.
- **Add brings in the puzzles of every chosen file that can be read,** and Cancel leaves none.
- **No pointer is printed without the words of the clue that it leads to.**
- **No heading takes a word away from a printed clue,** unless the word stands just where a missing
  heading would be, and so can't be told from it.

Where the brief is silent, it does this:

- A puzzle gets one spread if it can. If not, its whole grid is repeated with some of the clues each
  time, and failing that it's cut into overlapping sections. The search looks for few spreads and few
  letters to copy, but may not find the fewest.
- Each part has a map and names the pages that share its squares. Shared squares have a dot, and
  those that only another part uses are shaded. A guide keeps its size, so if the pages are too many
  to name, it gives the first and the last, as in "See pages 6 to 40".
- A clue is never split between columns or pages, and an answer that runs on is shown as one
  rectangle of the grid. A puzzle is unfit if a clue and its rectangle don't fit on a spread beside
  the headings and a guide. So joining the first and last Across entries of Sunday Jumbo makes it
  unfit on A4, though each would fit.
- A reason about an answer's size names all of its entries, with those that only point to it, and is
  given once.
- A pointer may be on another spread than its clue. Each has all the squares and words, but only the
  clue lists the answer's entries, and it doesn't name one that only points to it.
- A grid crosses the fold only for an answer that's wider than a page. That can be turned off.
- Squares are raised above the minimum if their numbers would leave no room to write. With room to
  spare, squares grow up to double and clues by up to half, unless that's turned off.
- Enlarging stops before it would break a word, or cut a piece of one, that's whole at the smallest type.
  A word that's too wide for its line even then breaks after its own hyphens, and an en dash counts as
  one. Only a piece that's still too wide is cut, wherever the line is full, and a hyphen is added.
- A title that needs more than two lines over a puzzle or a solution, or four on the cover or in the
  contents, ends with an ellipsis. That comes after a whole word, or else after a hyphen.
- A circle breaks off around its square's number, and a shared square's dot moves inside it. A
  solution's squares are raised if a circle would touch a letter.
- A solution that's too large for a page is printed as a list of answers. A grid with any empty
  square has no solution.
- A page has to hold 12 lines that are 12 ems long, or there's no book.
- The page brings no font. On a device without Arial, Helvetica or Liberation Sans, lines may run
  long, by 15% in DejaVu Sans.

## What's proved

These hold for every input and any number of pages in front, whenever the layout and the drawing
finish. `site/src/book/promises.stet` joins them up, page by page. They all stop at the same places:

- **They begin once the text has been read.** Reading collections, grids, brackets, clues, links and the
  other boxes is only tested, and so is numbering the grid.
- **They end at the list of what to draw on each page.** That the screen and the printout show just
  that, unscaled, is only tested. So are the figures and the messages on the screens.
- **"Has every character" means in a list of lines, in order,** with nothing added but a hyphen at the
  end of a line. That each line goes below the one before it, with the right spaces and line breaks,
  and that nothing overlaps, is only tested. So is where words are broken, and that each cut, and
  nothing else, gets a hyphen.
- **"Inside the margins" trusts the sizes** of the paper, its margins and the letters, which are only
  tested.

**Clues and their squares**

- A puzzle's entries are the grid's runs of two or more white squares: all of them, and each whole.
  Every entry is in the answer to some clue.
- Every clue is kept. Its answer has all the squares of its own entry, and of an entry for each number
  that it links to. Choosing which entry a bare number means is only tested.
- Every pointer ends with the words of a clue that's no pointer, and has all of that clue's entries. It
  also has an entry for each of its own numbers after the first. Recognizing a pointer, and choosing the
  clue that it leads to, are only tested.
- Every clue of a puzzle that's in the book is drawn on one of its pages. Each square of its answer is
  drawn on that page or the one facing it, white and inside the margins.
- A drawn clue has every character of the numbers and words that the puzzle holds for it, inside the
  margins. That those are the ones that were pasted is only tested, as is keeping a length with its word.
- Each square on a puzzle's page has its number, if any, and never a letter.
- Each clue is given ACROSS or DOWN, or else follows a clue of its direction in the same column. That
  the heading is drawn just above the clue is only tested.

**Themed puzzles**

- The left-hand page of each of a puzzle's spreads has every character of its By line and its note, in
  lines that fit inside the margins. Their type, and where they go across the page, are only tested.
- A square on a puzzle's page or in a solution's grid has a circle if the editor's grid has one there,
  and never otherwise. The preview, the maps on Fitting, and that a circle is clear of the number, the
  dot and the letter, are only tested.
- If a puzzle has a solution, every character of its explanation is drawn among the solutions. If not,
  none is. That it comes straight after the solution, and is on no other page, is only tested.

**Sizes**

- All type and every square is at least the chosen minimum, even after rounding, and a page's drawing is
  no larger than the paper.
- Each square and line of type is where the layout put it, to a thousandth of a point. For ACROSS and
  DOWN, that's only tested.

**Page numbers and solutions**

- Each of our pages is headed with its number in the volume, except the cover, a blank page before it,
  and the solutions' title page.
- No puzzle, solution or explanation is put among the publisher's pages, or after our last.
- The contents have an entry for every puzzle, with the number of its first page. Below that come any
  setter and the page where its solution begins, though the proof lets those two lines be cut short with
  an ellipsis. That the solution's page never is cut off is only tested. So is that a puzzle's title is
  printed, here or anywhere else.
- The parts that are found for a guide are just those that share a square with its own, each with the
  right page. Wording and printing the guide are only tested, as is "Solution on page 18" in a heading.
- Every puzzle in the book whose grid is filled in has its solution drawn, under a heading that gives
  the puzzle's page. That's each letter in its square, or else each entry's number and letters, with
  each run of circled ones in brackets. That such a list says Across and Down rightly, and has a
  hyphen only where an answer is cut, is only tested.
- No solution or explanation is on any puzzle's spread, or on the next one. Refusing answers that were
  pasted among the clues or in a note is only tested.

**Puzzles that are left out**

- Each puzzle is in the book, or is unfit, or couldn't be read. A layout that's reused is always one of
  that same puzzle, for the same settings. That a sound puzzle can be read, and that the editor is told
  of those that are left out, are only tested.
- A puzzle is only called unfit if it has a clue that a spread has no room for, even alone. That's room
  for the clue and one rectangle around its answer, beside the headings, By, Note and a guide, by the
  sums in `site/src/layout/room.stet`. That text is wrapped, and squares are raised for their numbers, no
  more than they need to be is only tested.
- With any change that's offered for a puzzle, that puzzle is no longer unfit. Finding a change when
  there is one is only tested, as are the reasons, including "It would fit without the note."

## What's only tested

Besides what's named above:

- Reading grids, clues and collections. Links, With clues and pointers are made up and written in the
  forms above, and each clue has to come back with its words and its whole answer, or be refused if it
  leads nowhere. Made-up lists check that a blank line ends a clue, that wrapping and headings lose no
  word, and that answers among the clues are refused just as above. Made-up collections have to come
  back from a saved file as they were typed.
- That "Remove all" asks first, and that no other button among the puzzles removes more than one.
- Opening files. `test/open_files.py` holds each file back, and presses the dialog's buttons at random
  meanwhile.
- That the layout finishes. Whatever the dividing stage proposes is checked on every call, and if it
  found no division for a puzzle that has room, the layout would stop with a panic.
- Measuring text. It goes by Arial's widths, which Helvetica and Liberation Sans share, and gives
  other alphabets generous room. A few rare characters, such as Ǆ and ‱, are wider still.
- That nothing overlaps, and that headings, guides, contents, solutions and explanations stay out of
  the margins, on generated puzzles and page sizes.
- The page numbers as they're worded, and the dots in shared squares. Tests follow them through
  generated books, and through one of over a thousand of the narrowest pages. A heading leaves room
  for a number of five figures.
- That pages in front don't change the fitting, which is never given their number.
- That each screen fits a phone, and a window that's 1280 pixels wide. In narrower ones, the table on
  Fitting scrolls sideways. That no control lies over another is tried with up to 40 puzzles, and the
  buttons under the list with 300.
- Saving. The tests ask for the storage that outlasts a crash, and killing Chromium was tried by hand.
- Printing. `test/print.py` prints six books to PDF in Chromium, one of 238 pages, and measures
  their type and squares. They're right to within Chromium's rounding, under 0.005 pt or mm. Other
  tests print with each dialog and notice up. The page can't stop a printer that's told to scale, so
  the book has a square to check with a ruler.

To run it all: `stet prove --thorough && stet test --thorough --scripts`.

## The code

| In site/src | |
|-|-|
| puzzles/ | Reads pasted text |
| layout/ | Measures, arranges and divides one puzzle |
| book/ | Binds the puzzles, and works out each page |
| desk.stet, navigation.stet, project.stet | The state, and what's saved |
| views/ | The screens |

It uses Stet's look, tabs, dialogs, toasts, icons, uploads, data_table, sortable and zoomable. It
leaves extra/panes, since the settings have one natural width and go below the work on a phone, and
extra/undo, since a removal has its own Undo and the text fields have the browser's.
