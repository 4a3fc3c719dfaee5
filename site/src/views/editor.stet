// The list of puzzles, and the form in which one is pasted and mended.
import icons { Icon }
import extra/sortable { Sortable }
import ../desk
import ../navigation
import ../project { Item }
import ../puzzles/collection { Draft }
import ./transfer { CollectionButtons }
import ./grid_preview { GridPreview }
import ./verdicts { Faults, Status, Unfit, summary }

pub view Editor() {
  <div class="editor">
    <Shelf/>
    if navigation.chosen is some(item) {
      <PuzzleForm key={item.id} item={item}/>
    } else {
      <div class="empty">
        <h2>"There are no puzzles yet"</h2>
        <p>"Add one, and paste in its grid and its clues."</p>
      </div>
    }
  </div>
}

view Shelf() {
  fn add_puzzle() {
    navigation.choose(desk.add(Draft {}))
    Window.focus("puzzle-title")
  }

  <section class="shelf" aria-label="Puzzles in this book">
    <button on.click={add_puzzle()}><Icon name={icons.plus}/>"Add a puzzle"</button>
    <Sortable
      items={desk.items}
      id={item => item.id}
      name={item => desk.name_of(item.id)}
      label="Order of puzzles"
      by_handle_only
      on.move={desk.reorder(value)}
    >
      view row(item) {
        <button
          class="plain pick"
          aria-label="Edit {desk.name_of(item.id)}"
          aria-current={if navigation.chosen?.id == item.id { some("true") } else { none }}
          on.click={navigation.choose(item.id)}
        >
          <b>{desk.name_of(item.id)}</b>
          if desk.verdict_on(item.id) is some(verdict) { <Status verdict={verdict}/> }
        </button>
      }
    </Sortable>
    <CollectionButtons/>
  </section>
}

view PuzzleForm(item: Item) {
  <section class="puzzle-form" aria-label="The chosen puzzle">
    <div class="title-row">
      <label>
        "Title"
        <input
          id="puzzle-title"
          placeholder={desk.name_of(item.id)}
          value={item.draft.title}
          on.input={desk.revise(item.id, :title, value)}
        />
      </label>
      <button class="ghost" on.click={desk.remove(item.id)}>
        <Icon name={icons.trash_2}/>"Remove"
      </button>
    </div>
    <div aria-live="polite"><Outcome item={item}/></div>
    <ThemeFields item={item}/>
    <div class="fields">
      <div class="stack">
        <label>
          "Grid"
          <textarea
            aria-label="Grid"
            class="grid-text"
            wrap="off"
            spellcheck="false"
            autocapitalize="off"
            placeholder={"CAT#\nO#OX\nWET#"}
            value={item.draft.grid}
            on.input={desk.revise(item.id, :grid, value)}
          ></textarea>
          <small>
            "A line for each row, with # for a black square. Give the letters, or dots if there's no solution. To circle squares, put round brackets around them, as in (CA)T#."
          </small>
        </label>
        <GridPreview text={item.draft.grid}/>
      </div>
      <label>
        "Clues"
        <textarea
          aria-label="Clues"
          class="clue-text"
          placeholder={
            "Across\n1 Mouser\n3 Beast in a yoke\n4 Soaked\n\nDown\n1 Dairy animal\n2 Toddler"
          }
          value={item.draft.clues}
          on.input={desk.revise(item.id, :clues, value)}
        ></textarea>
        <small>"Numbered, under Across and Down. Write “5, 12” for an answer that runs on."</small>
      </label>
    </div>
  </section>
}

view ThemeFields(item: Item) {
  <div class="theme-fields">
    <label class="setter">
      "By"
      <input value={item.draft.setter} on.input={desk.revise(item.id, :setter, value)}/>
    </label>
    <label>
      "Note"
      <textarea
        aria-label="Note"
        rows="2"
        value={item.draft.note}
        on.input={desk.revise(item.id, :note, value)}
      ></textarea>
      <small>"Any instructions, to print on each of the puzzle's spreads."</small>
    </label>
    <label>
      "Explanation"
      <textarea
        aria-label="Explanation"
        rows="2"
        value={item.draft.explanation}
        on.input={desk.revise(item.id, :explanation, value)}
      ></textarea>
      <small>"The theme, if there is one, to print after the solution."</small>
    </label>
  </div>
}

view Outcome(item: Item) {
  if item.draft.grid.is_blank() and item.draft.clues.is_blank() {
    <p class="verdict">"Paste a grid and its clues below."</p>
    return
  }

  if desk.edition is none {
    <p class="verdict unfit">
      "This page is too small for {desk.format.smallest_type} pt type, so puzzles can't be checked."
    </p>
    return
  }

  verdict = desk.verdict_on(item.id) else return

  match verdict {
    :faulty(messages) => <Faults messages={messages}/>
    :unfit(puzzle, clues) => <Unfit puzzle={puzzle} clues={clues}/>
    :printed(position) => {
      book = desk.edition?.book else return
      printed = book.plans[position].job.puzzle
      <div class="verdict printed">
        <p>
          <strong>"{summary(verdict)}, from page {book.listings[position].page}. "</strong>
          if book.listings[position].solution_page is some(page) {
            "The solution is on page {page}."
          } else if printed.grid.has_letters() {
            "Some squares have no letter, so no solution is printed."
          } else {
            "The grid has no letters, so no solution is printed."
          }
          if not printed.grid.is_solved() and not printed.theme.explanation.is_empty() {
            " The explanation isn't printed either."
          }
        </p>
        <button class="small" on.click={navigation.open_book_at(:part(item.id, 0))}>
          "See it in the book"
        </button>
      </div>
    }
  }
}
