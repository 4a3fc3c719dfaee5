# Puzzles into Large Print

This web page turns ordinary crosswords into a large-print book for solvers with low vision. You paste
in the grids and clues, and choose how small the type and the squares may be. Every clue is then put on
the same two facing pages, or *spread*, as all the squares of its answer, so nobody turns a page to
read one.

It runs in your browser with no server, and keeps your work there. To start it, run `stet run` in this
folder, and open http://127.0.0.1:8080.

## From pasted puzzles to a printed book

1. Go to **Puzzles**. The page opens with five samples, the last of them themed. Press "Remove all"
   to clear them.
2. Press "Paste or open many", paste your puzzles or open their text files, and press Add. You can
   also press "Add a puzzle", and fill in its boxes. Any mistakes are listed as you type.
3. Choose the page size, the smallest type and the smallest square in the settings.
4. Look at **Fitting** to see how each puzzle was measured, arranged and divided. A puzzle that can't
   fit is called *unfit*, and the page says why, and offers changes that would make it fit.
5. Leaf through **Book**. Point at a clue, or Tab to it, to see its squares.
6. Press "Print the book". Print at 100% on both sides of the paper, or save it as a PDF.

Try it by pasting this in step 2. Each `#` is a black square.

```
Title: On the Farm
CAT#
O#OX
WET#
Across
1 Mouser
3 Beast
4 Soaked
Down
1 Dairy animal
2 Toddler
```

Puzzles says "One spread, from page 4. The solution is on page 8." The book has eight A4 pages. It
begins with a cover, instructions and the contents. Page 4 has the clues, and page 5 has the empty
grid. A page for notes and a title page then keep the solution out of sight, on page 8.

A themed puzzle can have a setter, a note, circled squares and an explanation. This one also has an
answer that runs on from 3 Across into 2 Down.

```
Title: On the Farm
By: Tabby
Note: Read the circles.
Note: They name a river.
Explanation: The Exe, nearly.
CAT#
O#O(X)
W(E)T#
Across
1 Mouser
3,2 Calf
4 Soaked
Down
1 Dairy animal
2 See 3
```

Its book has the same eight pages. "By Tabby" and the note are above the clues on page 4, where 2 Down
reads "See 3: Calf". Two squares are circled on page 5, and "The Exe, nearly." follows the solution.

## What's proved, and what's only tested

*Proved* means that the compiler has checked it for every puzzle and every setting. *Tested* means that
it has been tried on many examples, so an unusual puzzle could still go wrong.

The proofs cover the middle of the job, whenever the layout finishes. They begin once your text has been
read, and end at the list of what to draw on each page. Where they say that some text is *whole*, its
lines have every character in order, with nothing added but a hyphen at the end of a line.

| About | Proved | Only tested |
|-|-|-|
| Sizes | No type or square is below your minimum, even after rounding, and no page is drawn larger than the paper. Squares and lines are where the layout put them, to a thousandth of a point. | Where ACROSS and DOWN are drawn. |
| Answers | Every run of two or more white squares, and nothing else, is an entry, and is in some clue's answer. Every clue is kept, with its own entry and one for each number that it links to. | Numbering the grid, and which entry a bare number means. |
| Clues | Every clue of a puzzle in the book is printed whole, inside the margins. Each square of its answer is on that spread, white and inside the margins. | That its numbers and words are the ones that you pasted, and that a length stays with its word. |
| "See 5" | Such a pointer ends with the words of a clue that's no pointer. It has all of that clue's entries, and one for each of its own numbers after the first. | Recognizing a pointer, and choosing the clue that it leads to. |
| ACROSS and DOWN | Each clue is given its heading, or follows a clue of its direction in the same column. | That the heading is just above the clue. |
| Squares | A puzzle's square has its number, if any, and never a letter. There and in a solution's grid, it's circled just if you circled it. | The preview, the maps on Fitting, the dots in shared squares, and that a circle is clear of what's in its square. |
| By and Note | Both are whole on the left-hand page of each of the puzzle's spreads, in lines that fit inside the margins. | Their type, and where they go across the page. |
| Solutions | Every filled grid in the book has its solution, under a heading that gives the puzzle's page. That's each letter in its square, or each entry's number and letters, with circled runs in brackets. | That a list says Across and Down rightly, and has a hyphen only where an answer is cut. |
| Explanations | One is whole among the solutions if its puzzle has a solution, and otherwise it isn't among them. | That it comes straight after the solution, and is on no other page. |
| Hiding solutions | No solution or explanation is on any puzzle's spread, or on the next. | Refusing answers that were pasted among the clues or in a note. |
| Page numbers | Each of our pages has its number in the volume, except the cover, a blank page before it and the solutions' title page. No puzzle, solution or explanation is among the publisher's pages, or after our last. | That pages in front don't change the fitting. |
| Contents | Every puzzle in the book is listed with its first page. Below come any setter and the solution's page, though the proof lets those two end with an ellipsis. | That the solution's page never is cut off, and that a title is printed, here or anywhere else. |
| Guides | The parts that are found for a guide are just those that share a square with its own, each with the right page. | Wording and printing the guide, and "Solution on page 18" in a heading. |
| Missing puzzles | Each puzzle is in the book, or is unfit, or couldn't be read. A layout that's reused is of the same puzzle and settings. | That a sound puzzle can be read, and that you're told of any that's left out. |
| Unfit puzzles | A puzzle is only unfit if a spread has no room for one of its clues and the rectangle around its answer, beside the headings, By, Note and a guide. Any change that's offered makes that puzzle fit. | That text is wrapped, and squares are raised, no more than they need to be. Finding a change when there is one, and the reasons that are given. |

These are only tested too:

- **Reading** collections, grids, brackets, clues, links and the other boxes.
- **That the layout finishes.** Each division of a puzzle is checked as it's made. If none were found for
  a puzzle that has room, the layout would stop with an error.
- **The sizes of the paper, its margins and the letters,** which the proofs trust.
- **How the lines sit.** That's their order, spaces and breaks, that each cut word and no other gains a
  hyphen, that nothing overlaps, and that headings, guides, contents, solutions and explanations stay
  out of the margins.
- **The screens,** with their figures and messages, and that they and the printout show just the list of
  what to draw. They're tried in windows as narrow as a phone's, and with long lists of puzzles.
- **Saving, opening files and removing puzzles.** Killing the browser was tried by hand.
- **Printing.** Six books, one of 238 pages, are printed to PDF, and their type and squares are right to
  within 0.005 pt or mm.

## The exact rules

### Grids and clues

- `#` is a black square, and a dot is an empty one. In a grid that has letters and no `#`, a dot is
  black, as in Across Lite. A grid can be up to 50 squares each way.
- **Round brackets** in a row circle the squares between them. It's a mistake if they're unmatched,
  nested or empty, or hold a black square.
- **Text directly under a clue joins it,** since that's how a long clue is wrapped. A blank line ends a
  clue. After one, a line that's neither a heading nor a numbered clue is a mistake.
- **A heading** is a line that says only Across or Down. In small letters and straight under a clue,
  it's one of the clue's words instead, unless it changes the direction and a numbered clue comes next.
- **No heading takes a word away from a clue,** as in "Watership Down", unless the word stands just where
  a missing heading would be. So a heading is a mistake if it comes twice. One that comes once is a
  mistake straight under a clue if no clue of its direction comes next, or if the next gives its own
  direction and the heading isn't parting an earlier heading's clues from its own. A blank line above it
  mends that.

### Solutions that are pasted by mistake

These would be printed facing the grid, so they're mistakes. No other text can be told from a clue's
words or a note's.

- Among the clues or in a note, two or more lines that would make a grid of the puzzle's size, with or
  without brackets. So three lines of one four-letter word each are refused for the farm. In a note,
  blank lines among them make no difference.
- In a note or joining a clue, a line that's the word Answer, Answers, Solution, Solutions, Explanation
  or Explanations, alone or before a colon. The word has a capital, or is all capitals.
- A clue that has the letters of its own entry as a whole word in capitals, if the grid gives them all.
  `CAT's` has the word CAT. For a pointer, that includes the words that it repeats. A note can say
  `Start with CAT`, since a setter may mean to give a start.

### Answers that run on

- **A link** is several numbers at the start of a clue, joined by a comma, `/`, `&` or `and`, as in
  `33, 52`, `33 & 52` or `1, 2, and 3`. `AND` joins too, but `And` begins the clue's words. The later
  entries need no clues of their own. The numbers can be wrapped, though a line such as `4 &` is a
  whole clue, and a heading is never one of them.
- **A direction** is the word Across or Down, in any capitals, straight after any number of a link,
  as in `3, 2 Down` or `3 ACROSS & 2-down`. It's printed once, with its number. Any number can have
  `a`, `A`, `ac`, `d`, `D` or `dn` against it instead, as in `3, 2d`, and in a link `ac` or `dn` can
  follow a space. Those are only printed for an entry that runs the other way. It's a mistake if the
  grid has no such entry.
- **A colon or a full stop** ends the numbers. A linked clue needs one if its own words begin with
  Across or Down, as in `4, 3: Down and out`. So does a clue whose words would read as a link, such
  as `4: Down, 2 to go`. A clue with one number, such as `4 Down in the dumps`, needs none.
  Exactly three dots straight after the numbers are the clue's own, as in `3...and cart`.
- **A With clue** is a link too. Its words begin with `With`, in any capitals, then entries that are
  joined as a link's are, and then a comma or a colon, as in `49 With 29- and 37-Across, a motto`. The
  last entry needs a direction. A number that ends in a hyphen shares the next direction after it, so
  in `With 1- and 3-Across and 2-Down,` it's 1 Across. The clue is printed as it was written. Its
  entries can be wrapped, though `3a: With` is a whole clue above a line such as `4a: Soaked`.
- **A pointer** is a clue that says only `See 33`, `See clue 33` or `(See 33)`, perhaps with a
  direction, a full stop or a length. Its entry is part of 33's answer, even if 33 doesn't say so, and
  it may point to any entry of that answer. It may give several numbers, written as a With clue's are,
  as in `See 33, 52`. It's then followed by the first, and it's a mistake if another isn't in that answer.
- **A pointer is always printed with its clue's words,** as in "See 3 (2,3): Calf". So it's a mistake if
  it goes round in a circle, or if the grid lacks the entry that it names, as with `See 1984` or a wrong
  direction. It may be on another spread than its clue. Each has all the squares, but only the clue lists
  the entries, and it doesn't name one that only points to it.
- **A length** is in round or square brackets, and begins with a figure or counts words, as in `(2,3)`,
  `[5]`, `(one word)` or `(two wds.)`. In any clue, it stays with the word before it whenever the two
  fit on one line.
- **A bare number that the grid has both ways** means the entry that runs the same way as the clue
  that names it, unless that one is already in the answer. So under Across, `4, 1` means 1 Across,
  and `1, 1` goes on into 1 Down. After `See`, a clue that links to the pointer's entry comes first.
  A wrong guess may go unreported, so give the direction.
- **Any other mention,** such as `Mate of 1-Down` or `With 4 legs, a beast`, isn't part of the answer.
  It's printed as it is, and the entry may be on another spread.

### Fitting

- **Type and squares never shrink below the minimums.** That includes the numbers in the squares, the
  page numbers, the guides and the solutions. Squares are raised if their numbers would leave no room to
  write. A page has to hold 12 lines that are 12 ems long, or there's no book.
- **Every clue shares a spread with all the squares of its answer,** or the puzzle is reported as unfit
  and left out. A clue is never split between columns or pages, and an answer that runs on is one
  rectangle of the grid. By and Note have to fit on the page, and the clue and its rectangle beside them,
  the headings and a guide. So joining the first and last Across entries of Sunday Jumbo makes it unfit
  on A4, though each would fit.
- **The reasons** say if an unfit puzzle would fit without its By line and note. One about an answer's
  size names all of its entries, with those that only point to it, and is given once.
- **A puzzle gets one spread if it can.** If not, its whole grid is repeated with some of the clues each
  time, and failing that it's cut into overlapping sections. The search looks for few spreads and few
  letters to copy, but may not find the fewest.
- **A grid crosses the fold** only for an answer that's wider than a page. That can be turned off.
- **With room to spare,** squares grow up to double and clues by up to half, unless that's turned off.
  That stops before it would break a word, or cut a piece of one, that's whole at the smallest type.

### The printed pages

- **Every column of clues begins with ACROSS or DOWN.**
- **Each part of a divided puzzle has a guide,** with a map and the pages that share its squares. A guide
  keeps its size, so if those are too many to name, it gives the first and the last, as in "See pages 6
  to 40". Shared squares have a dot, and those that only another part uses are shaded.
- **No line ends inside a word without a hyphen,** and breaking a word loses no letter. A word that's
  too wide for its line breaks after its own hyphens, and an en dash counts as one. Only a piece that's
  still too wide is cut, wherever the line is full, and a hyphen is added.
- **A long title ends with an ellipsis** if it needs more than two lines over a puzzle or a solution, or
  four on the cover or in the contents. That comes after a whole word, or else after a hyphen.
- **By and Note** are printed whole, in the clues' type, under the title on the left-hand page of each of
  the puzzle's spreads. The contents give the setter too, cut to one line.
- **"By" is printed once.** If the By box begins with that word, in any capitals, and a space, ours takes
  its place. The box keeps what was typed. With no name after it, there's no By line.
- **Line breaks** in a note or an explanation are kept. So are blank lines, except at either end.
- **A square is circled wherever it's drawn if you circled it,** and never otherwise. A circle breaks off
  around its square's number, and a shared square's dot moves inside it. A solution's squares are raised
  if a circle would touch a letter.
- **There's a whole spread between any puzzle and any solution or explanation,** so neither faces a
  puzzle or shows through the paper.
- **A solution** that's too large for a page is a list of answers, with each run of circled letters in
  brackets, as in `(OAS)IS`. A grid with any empty square has no solution.
- **An explanation** is printed whole, straight after the solution, and has a heading on each page that
  it runs on to. With no solution it isn't printed, and Puzzles says so.
- **A printout has the book's pages and nothing else,** whatever is on the screen.

### Page numbers

- **Every page number, in the book or on a screen, is that page's number in the finished volume,** where
  even pages are on the left. With no pages in front, the cover is page 1. A heading has room for five
  figures.
- **Pages in front** is how many pages a publisher puts before ours, from 0 to 999. They aren't printed
  or counted, and "Before you print" says how many there are, if any. The number is taken on Enter, or on
  leaving the box. Anything else, or an empty box, is refused, and the book stays as it was.
- **After an odd number, our first page is blank,** since it's the back of the publisher's last. It's
  printed and counted, and keeps each grid facing its clues. Leave it out if ours are printed on sheets
  of their own, as "Before you print" says.
- **Pages in front don't change which puzzles fit, or how they're divided.** Longer page numbers may give
  a guide or a heading a shorter wording, or a solution's heading another line.

### Saving and opening

- **Your work outlasts a reload or a crash of the browser,** and the page says if it can't be saved or read.
- **"Save as a text file"** keeps the puzzles, but not the settings. If a puzzle's lines would be misread
  in the file, each is written after `Grid:` or `Clues:`.
- **In a collection,** each `Title:` line begins a puzzle. Lines that begin `By:`, `Note:` or
  `Explanation:`, in any capitals, fill those boxes if they come between the title and the grid. Each line
  has its own label, and several `By:` lines are joined with commas.
- **A collection stays with its tab until you add it or cancel.** Add brings in the puzzles of every chosen
  file that can be read, and Cancel leaves none, read or not. While files are being read, the dialog says
  so, and Add can't be pressed. Escape lets the reading go on. A reload drops files that were chosen
  together, unless all of them had been read.
- **"Remove all" asks first,** and removes just the puzzles that it counted. No other button removes more
  than one. A removal can be undone for ten seconds, but not past a reload.

## Limits that you may meet

Most of these come with no warning.

- **Some links aren't followed,** so the other entry may be on another spread: `*With 29-Across,`,
  `With 29-A,`, `With 29-Across` with no comma, `After 29-Across,` and `(with 29 Across)`. Under Across,
  `49 & 37 Dn.` is linked to 37 Across if there is one, so write `dn.` or `Down`.
- **Nor are some pointers,** which are printed with no words to solve: `See 33-A`, `See 33 (Across)` and
  `See No. 2`.
- **Some pasted answers are printed facing the grid:** `1 Cold treat (ICE CREAM)` for ICECREAM,
  `1 Mouser : cat`, `1 Mouser : CAT` in a grid that has no letters, and the later entries of a linked
  answer. So are `Key: 1 CAT`, `Answer key: 1 CAT` and `explanation: ox` in a note or under another clue,
  where a setter's name is printed too.
- **Some wrapped lines are misread.** `4 legs` is read as a clue, which goes unreported if 4 is linked to
  and has no clue of its own. In a collection, `title: small child` starts a new puzzle. `Well-` above
  `known` is printed as "Well- known", and a soft hyphen there parts the word too.
- **A file whose lines end in a carriage return alone,** as on old Macs, becomes one puzzle's title.
- **A failed save may be reported only once.** After Dismiss, later changes can go unsaved in silence.
- **Pasting over a puzzle's clues can't be undone** once you've looked at Book.
- **A change that's offered for one puzzle can make another unfit,** and its button doesn't say so.
- **Long titles that differ only at the end** get the same heading. Untitled puzzles skip a number for
  one that's left out. Part 1 of a divided puzzle needn't have 1 Across.
- **The browser's own Print skips "Before you print",** and so its advice about a blank first page. No
  page can stop a printer that's told to scale, so the book has a square to check with a ruler.
- **The page brings no font.** Without Arial, Helvetica or Liberation Sans, lines may run long, by 15% in
  DejaVu Sans. Other alphabets get generous room, but a few characters, such as Ǆ and ‱, are wider still.

Barred grids and squares that hold several letters aren't supported, and files have to be in UTF-8. Below
1280 pixels, the table on Fitting scrolls sideways. The page has only been tried in Chromium.

Three bugs are known:

1. **A refusal stays after the right number.** With 10 pages in front, enter `ten` and then `10`, and the
   box still says "Use a whole number". The width and the height do the same. The book is right.
2. **Two Undos can swap puzzles.** Remove Warming Up and then Tea Break, and undo them in that order. Tea
   Break then comes first.
3. **In a narrow window, "See why" may not show why.** With ten puzzles at 1024 × 768, the mistake is below
   the list, so you have to scroll to it. The same goes for a puzzle's boxes when you click it.

## For a programmer

It's written in Stet, whose pages are experimental. To run every check, use
`stet prove --thorough && stet test --thorough --scripts`.

| In site/src | |
|-|-|
| puzzles/ | Reads pasted text, starting from puzzle.stet. spoilers.stet has every reason for refusing a solution. |
| layout/ | Measures, arranges and divides one puzzle. room.stet has the sums by which "no room" is proved. |
| book/ | Binds the puzzles, and works out each page. promises.stet joins up the proofs. |
| desk.stet, navigation.stet, project.stet | The state, and what's saved |
| views/ | The screens |

The tests' shared helpers are in puzzles/made_up.tests, book/bound.tests, book/blemishes.tests and
views/screens.tests. The scripts in test/ print and open files in Chromium.

It uses Stet's look, tabs, dialogs, toasts, icons, uploads, data_table, sortable and zoomable. It
leaves extra/panes, since the settings have one natural width and go below the work on a phone, and
extra/undo, since a removal has its own Undo and the text fields have the browser's.
