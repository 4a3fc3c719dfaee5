// A table of how every puzzle fared, over the stages that the chosen one went through.
import fields
import extra/data_table
import ../book/edition { Edition }
import ../desk
import ../layout/format { Style }
import ../navigation
import ./stages { Stages }
import ./verdicts { Faults, Status, Unfit }

// A puzzle that's left out has only its id and its title.
data Row {
  id: Int,
  title: Text,
  grid: Text = "",
  clues: Text = "",
  squares: Text = "",
  pages: Text = "",
  solution: Text = "",
}

Row is fields.Fields

fn row_for(edition: Edition, id: Int) -> Row {
  title = desk.name_of(id)
  some(:printed(position)) = desk.verdict_on(id) else return Row { id, title }
  (job, listing) = (edition.book.plans[position].job, edition.book.listings[position])
  Row {
    id,
    title,
    grid: "{job.puzzle.grid.area().columns()} × {job.puzzle.grid.area().rows()}",
    clues: "{job.format.points(Style { extra: job.scale.type_extra })} pt",
    squares: "{job.format.square_millimeters(job.scale.square_extra)} mm",
    pages: "{listing.page}–{listing.page + 2 * listing.parts - 1}",
    solution: listing.solution_page.map(page => "{page}") else "None",
  }
}

// The rows stay in the book's order. The widths come to 900 pixels, which leaves room for the
// settings and two scroll bars in a window of 1280.
fn column(field: Str, label: Str, width: data_table.Width = 96) -> data_table.Column {
  data_table.column(field, label, sortable: false, width: width, has_data: field != "result")
}

pub view Fitting(edition: Edition) {
  live columns = [
    column("title", "Puzzle", width: 216),
    column("result", "Result", width: 180),
    column("grid", "Grid"),
    column("clues", "Clue type"),
    column("squares", "Squares"),
    column("pages", "Pages", width: 120),
    column("solution", "Solution"),
  ]
  live rows = desk.items.map(item => row_for(edition, item.id))
  live table = data_table.table(@rows, row => "{row.id}", @columns, is_paged: false)

  <div class="fitting">
    <data_table.Table table={@table} label="How each puzzle fared" class="results">
      view cell(row, field) {
        match field {
          "title" => <button
            class="link row-link"
            aria-current={if navigation.chosen?.id == row.id { some("true") } else { none }}
            on.click={navigation.choose(row.id)}
          >
            {row.title}
          </button>
          "result" => if desk.verdict_on(row.id) is some(verdict) { <Status verdict={verdict}/> }
          else => "{@table.cell_text(row, field)}"
        }
      }
    </data_table.Table>
    if navigation.chosen is some(item) and desk.verdict_on(item.id) is some(verdict) {
      <h2>{desk.name_of(item.id)}</h2>
      match verdict {
        :printed(position) => <Stages
          plan={edition.book.plans[position]}
          listing={edition.book.listings[position]}
          on.open={navigation.open_book_at(:part(item.id, value))}
        />
        :unfit(puzzle, clues) => <Unfit puzzle={puzzle} clues={clues}/>
        :faulty(messages) => <Faults messages={messages}/>
      }
    }
  </div>
}
