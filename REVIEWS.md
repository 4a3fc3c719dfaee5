# Reviews

## 2027-01-09, at e1d5864

### What was tried

The built page was driven in Chromium. Nothing was wrong with these:

- 300 generated books (505 puzzles, 5,719 pages) with random pages, minimums, notes, explanations and
  pages in front. Each was read back from the printout, and checked for sizes, margins, overlaps, each
  clue's squares, the dots, the guides and the contents.
- PDFs on 57 page sizes, in dark mode, and with a large minimum font set in the browser.
- Grids of 50 × 50, and 300 grids of 21 × 21. No change took much over two seconds.
- Two tabs, a reload, a killed browser, reordering, a double click on Remove and on Add, opening a file
  twice, and saving, removing everything and opening the file again.

About 80 odd clues and grids, long lists of puzzles and failed saves gave the rest.

### Bugs, worst first

Each starts from the five samples and the opening settings. The farm is README.md's.

1. **With ten puzzles, the list covers "Save as a text file", "Paste or open many" and "Remove all".**
   - Input: in a window of 1280 × 720, go to Puzzles, and paste and add 15 farms. Look for the three
     buttons, and scroll to the end of the list.
   - Right: they can be seen and clicked, as with five puzzles. Nearly every real book is this long,
     and the text file is the only way to keep a copy of the puzzles outside the browser.
   - Did: they're behind the ninth and tenth puzzles, and scroll with them. A click on "Paste or open
     many" chose Farm 4. Only a sliver of "Save as a text file" shows, between two rows. Tab still
     reaches them. All three are covered from 10 puzzles at 1280 × 720, from 9 at 1366 × 650 and from
     16 at 1920 × 1080. Windows that are 1024 or 390 wide are fine.
2. **The notice that work couldn't be saved is printed on every page of the book.**
   - Input: block sites from saving data in Chromium's settings, or fill the site's storage. Change the
     book's title, leave the notice where it is, and print.
   - Right: only the book is printed, with no type under 18 pt. Someone who can't save has all the more
     reason to print.
   - Did: all 23 pages of the PDF have "Your changes couldn't be saved on this device. Dismiss" at
     the foot, in 11.25 pt type. In the print view it's over the guide on page 12. Pressing Dismiss
     first gives a clean book.
3. **A pointer whose length is `(one word)` is printed with no words.**
   - Input: on B5, change Sunday Jumbo's `33,52` to `33`, and `52 See 33` to `52 See 33 (one word)`.
   - Right: it has the words of clue 33 and all ten squares, as it does with `(two words)`. README.md
     allows a length that "counts words", and says that no pointer is printed without its clue's words.
   - Did: the puzzle is accepted, and 52 says only "See 33 (one word)", a spread after clue 33. On A4,
     changing just clue 52 loses the words too.
4. **A refusal stays after the right number is typed.**
   - Input: with 10 pages in front, enter `ten`, and then enter `10`.
   - Right: the refusal goes, since 10 is in range.
   - Did: the box has 10, and still says "Use a whole number from 0 to 999." It stays on leaving the box
     and on changing screens. "Width in mm" does the same with `21` and then `210`. The book is right.
5. **Undoing two removals can swap the puzzles.**
   - Input: remove Warming Up and then Tea Break. Press Warming Up's Undo, and then Tea Break's.
   - Right: the book is as it was.
   - Did: Tea Break now comes before Warming Up.

### Gaps, for the owner to decide

README.md allows these or is silent on them. None gives a warning, unless it says so.

- **Other ways to write a link aren't followed.** In Sunday Jumbo, `49 *With 29-Across, a motto` is
  printed on the spread that doesn't have 29 Across. A star is how American papers mark a theme clue. So
  are `With 29-A,`, `With 29-Across` with no comma, `After 29-Across,` and `(with 29 Across)`.
  `49 & 37 Dn.` is linked to 37 Across, though `dn.` is read rightly.
- **Nor are other ways to write a pointer.** `See 33-A`, `See 33 (Across)` and `See No. 2` are printed
  with no words to solve. Should a clue that's only "See" and a number in some other form be a mistake?
- **A failed save may be reported only once.** After Dismiss, the next change wasn't saved either, and
  nothing said so.
- **Long titles are cut to two lines** over a puzzle and its solution. On A5 at 24 pt, "The Sunday General
  Knowledge Crossword, Number 1234" and "… 1235" get the same headings, and their solutions differ only
  by "Puzzle on page".
- **Text that's pasted over a puzzle's clues can't be undone** once the editor has looked at Book.
- **The browser's own Print skips "Before you print".** With 3 pages in front, the PDF begins with the
  blank page, and nothing has said that printing it on both sides parts every grid from its clues.
- **Limits that the owner has accepted are still there.** `Answer key: 1 CAT, 3 OX, 4 WET` under a clue,
  and the note `Key: 1 CAT, 3 OX`, are printed facing the grid. So is `explanation: ox` in small letters
  under a clue, though a collection takes that label in any capitals above the grid. `1, 4 Pet with` above
  a wrapped `4 legs` is printed as two clues.

## 2027-01-09, a second look, at a5665e4

The code is the same as above, so those bugs still stand, and aren't repeated here.

### What was tried

The built page was driven in Chromium, where the first review didn't go. Nothing was wrong with these:

- 2,400 random clicks and changes, shared between two tabs. There was no panic, and after each 200 both
  tabs had the same book as a fresh one.
- Going Back to the page, and waking a frozen tab, after another tab had changed the work.
- Printing with each dialog open, with an Undo showing, zoomed in, in high contrast and from a phone's
  width. A book of 513 pages took 18 seconds.
- Files with Windows line ends, a byte order mark, form feeds, no-break spaces, indents or double spacing.
  Those in UTF-16 or Windows-1252 are refused by name.
- Typing in the middle of a clue, a composed accent, Ctrl+Z, and numbers too large for an integer.

Long words, many files at once, narrow windows and the changes offered for unfit puzzles gave the rest.
PDFs were measured, and not looked at.

### Bugs, worst first

Each starts from the five samples and the opening settings. The farm is TICKET.md's.

1. **Words are cut in two, with no hyphen, though there's room to keep them whole.**
   - Input: add the farm with the clue `1 Telecommunications pet`, and choose A5 and 24 pt. Or, with no
     setting changed, make Sunday Jumbo's 8 Across `Saturday-morning-television cat (7)`.
   - Right: a line ends between words, or after a hyphen. README.md has clues grow only "with room to
     spare", and with "Enlarge where there's room" off, the farm's clue is whole on one line. A reader
     with low vision takes the pieces for two words, and in a cryptic clue that changes the wordplay.
   - Did: the farm's clue grows to 36 pt, and is printed as "Telecommunicatio" over "ns pet". The Jumbo's
     is "Saturday-morning-televisio" over "n cat (7)". In Greek and Russian, everyday words are cut after
     11 letters in that clue: `Государственный` is "Государстве" over "нный". Nothing warns the editor.
2. **Add or Cancel, pressed while files are being read, deals with only some of them.**
   - Input: make 100 files, each with The Long Way Round under its own title. Choose them all in "Open
     text files", and press Add after two seconds. Start again, and press Cancel instead.
   - Right: Add brings in all 100, or waits, or says that some were left. After Cancel none is left, since
     README.md keeps a collection only "until you add it or cancel".
   - Did: the dialog closed, and 55 were added, with no message. The only sign that it was still reading
     was the rising number on the button. The other 45 turn up if the dialog is opened again. After
     Cancel, it opened again with 44 of the canceled puzzles, and a file opened next joins them.
3. **Opening many files takes minutes, where the same puzzles in one file take a second.**
   - Input: as in 2, with 365 files, which is a year of daily puzzles.
   - Right: a few seconds. One file that has all 365 is read in 0.7 seconds.
   - Did: it took 98 seconds to offer "Add 365 puzzles", and 100 files took 9. With Sunday Jumbo, 50 files
     took 4 seconds, 100 took 14 and 200 took 50.
4. **In a narrower window, "See why" doesn't show why.**
   - Input: in a window of 1024 × 768, paste and add ten farms, the last without `3 Beast`. Go to Book,
     and press "See why".
   - Right: that puzzle's mistake is in view, as it is at 1280 × 720.
   - Did: it showed the top of the list, where every puzzle is sound. The faulty one and its message were
     both below the window, the message by 476 pixels. Clicking a puzzle doesn't bring its boxes into
     view either. With ten puzzles in all, the message is also out of sight on a phone, and at
     1093 × 615, which is a 1366 × 768 laptop at 125%.

### Gaps, for the owner to decide

README.md allows these or is silent on them. None gives a warning, unless it says so.

- **An answer of several words gets past the check for answers.** `1 Cold treat (ICE CREAM)` is printed
  facing ICECREAM's squares. An editor who pastes clues with their answers, and mends each mistake that's
  listed, will still print these.
- **A change that's offered for one puzzle can put another out of the book.** On US Letter with 23 mm
  squares, Tea Break offers "Use A4", which makes The Long Way Round unfit. It's then marked Unfit, but
  the button didn't say so.
- **A hyphen at the end of a pasted line gains a space,** which is common in text from a PDF. `Well-` above
  `known` is printed as "Well- known". A soft hyphen there parts the word in two.
- **In a collection, a wrapped line that begins `title:` starts a new puzzle.** With `2 Word in a film` above
  `title: small child` as the farm's last clue, the farm is accepted, and the clue stops at "film". The only
  sign is an empty puzzle called "small child", which needs mending.
- **A file whose lines end in a carriage return alone,** as on old Macs, looks right in the dialog. But the five
  samples are offered as "Add 1 puzzle", and the whole file becomes its title.
- **Untitled puzzles skip a number for one that's left out,** so the contents go from "Puzzle 1" to "Puzzle 3".
- **Part 1 needn't be where the puzzle begins.** On US Letter, Sunday Jumbo's is the top right of the grid,
  and 1 Across is in part 2.
