# Reviews

## 2027-01-09, at e1d5864

### What was tried

The built page was driven in Chromium. Nothing was wrong with these:

- 300 generated books (505 puzzles, 5,719 pages) with random pages, minimums, notes, explanations and
  pages in front. Each was read back from the printout, and checked for sizes, margins, overlaps, each
  clue's squares, the dots, the guides and the contents.
- PDFs on 57 page sizes, in dark mode, and with a large minimum font set in the browser.
- Grids of 50 × 50, and 300 grids of 21 × 21. No change took much over two seconds.
- Two tabs, a reload, a killed browser, reordering, a double click on Remove and on Add, opening a file
  twice, and saving, removing everything and opening the file again.

About 80 odd clues and grids, long lists of puzzles and failed saves gave the rest.

### Bugs, worst first

Each starts from the five samples and the opening settings. The farm is README.md's.

1. **With ten puzzles, the list covers "Save as a text file", "Paste or open many" and "Remove all".**
   - Input: in a window of 1280 × 720, go to Puzzles, and paste and add 15 farms. Look for the three
     buttons, and scroll to the end of the list.
   - Right: they can be seen and clicked, as with five puzzles. Nearly every real book is this long,
     and the text file is the only way to keep a copy of the puzzles outside the browser.
   - Did: they're behind the ninth and tenth puzzles, and scroll with them. A click on "Paste or open
     many" chose Farm 4. Only a sliver of "Save as a text file" shows, between two rows. Tab still
     reaches them. All three are covered from 10 puzzles at 1280 × 720, from 9 at 1366 × 650 and from
     16 at 1920 × 1080. Windows that are 1024 or 390 wide are fine.
2. **The notice that work couldn't be saved is printed on every page of the book.**
   - Input: block sites from saving data in Chromium's settings, or fill the site's storage. Change the
     book's title, leave the notice where it is, and print.
   - Right: only the book is printed, with no type under 18 pt. Someone who can't save has all the more
     reason to print.
   - Did: all 23 pages of the PDF have "Your changes couldn't be saved on this device. Dismiss" at
     the foot, in 11.25 pt type. In the print view it's over the guide on page 12. Pressing Dismiss
     first gives a clean book.
3. **A pointer whose length is `(one word)` is printed with no words.**
   - Input: on B5, change Sunday Jumbo's `33,52` to `33`, and `52 See 33` to `52 See 33 (one word)`.
   - Right: it has the words of clue 33 and all ten squares, as it does with `(two words)`. README.md
     allows a length that "counts words", and says that no pointer is printed without its clue's words.
   - Did: the puzzle is accepted, and 52 says only "See 33 (one word)", a spread after clue 33. On A4,
     changing just clue 52 loses the words too.
4. **A refusal stays after the right number is typed.**
   - Input: with 10 pages in front, enter `ten`, and then enter `10`.
   - Right: the refusal goes, since 10 is in range.
   - Did: the box has 10, and still says "Use a whole number from 0 to 999." It stays on leaving the box
     and on changing screens. "Width in mm" does the same with `21` and then `210`. The book is right.
5. **Undoing two removals can swap the puzzles.**
   - Input: remove Warming Up and then Tea Break. Press Warming Up's Undo, and then Tea Break's.
   - Right: the book is as it was.
   - Did: Tea Break now comes before Warming Up.

### Gaps, for the owner to decide

README.md allows these or is silent on them. None gives a warning, unless it says so.

- **Other ways to write a link aren't followed.** In Sunday Jumbo, `49 *With 29-Across, a motto` is
  printed on the spread that doesn't have 29 Across. A star is how American papers mark a theme clue. So
  are `With 29-A,`, `With 29-Across` with no comma, `After 29-Across,` and `(with 29 Across)`.
  `49 & 37 Dn.` is linked to 37 Across, though `dn.` is read rightly.
- **Nor are other ways to write a pointer.** `See 33-A`, `See 33 (Across)` and `See No. 2` are printed
  with no words to solve. Should a clue that's only "See" and a number in some other form be a mistake?
- **A failed save may be reported only once.** After Dismiss, the next change wasn't saved either, and
  nothing said so.
- **Long titles are cut to two lines** over a puzzle and its solution. On A5 at 24 pt, "The Sunday General
  Knowledge Crossword, Number 1234" and "… 1235" get the same headings, and their solutions differ only
  by "Puzzle on page".
- **Text that's pasted over a puzzle's clues can't be undone** once the editor has looked at Book.
- **The browser's own Print skips "Before you print".** With 3 pages in front, the PDF begins with the
  blank page, and nothing has said that printing it on both sides parts every grid from its clues.
- **Limits that the owner has accepted are still there.** `Answer key: 1 CAT, 3 OX, 4 WET` under a clue,
  and the note `Key: 1 CAT, 3 OX`, are printed facing the grid. So is `explanation: ox` in small letters
  under a clue, though a collection takes that label in any capitals above the grid. `1, 4 Pet with` above
  a wrapped `4 legs` is printed as two clues.
