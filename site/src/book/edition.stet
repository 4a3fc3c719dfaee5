// Takes the editor's drafts through every stage, to a book and a verdict on each draft.
import ../layout/format { Format }
import ../layout/plan { Plan, misfits, plan }
import ../puzzles/collection { Draft }
import ../puzzles/puzzle { Puzzle }
import ./book { Book, bind }

// A draft that's `printed` has this position among the book's plans.
pub type Verdict = printed(Int) | unfit(Puzzle, clues: List<Int>) | faulty(messages: List<Text>)

pub data Edition { book: Book, verdicts: List<Verdict> }

pub fn publish(format: Format, title: Str, drafts: [Draft]) -> Edition {
  claim result.book.format == format

  // No puzzle goes missing. Each is in the book, or else there's a reason to report.
  claim result.verdicts.size == drafts.size
  claim every verdict in result.verdicts { is_accounted_for(verdict, result.book.plans, format) }

  var plans = List<Plan>(), verdicts = List<Verdict>()
  for position, draft in drafts {
    read = puzzle.read(title_of(draft, position), draft.grid, draft.clues) catch faults {
      verdicts.push(:faulty(faults.messages))
      continue
    }

    planned = plan(read, format) catch unfit {
      verdicts.push(:unfit(read, unfit.clues))
      continue
    }

    verdicts.push(:printed(plans.size))
    plans.push(planned)
  }

  Edition {
    book: bind(format, if title.is_blank() { "Crosswords" } else { title }, plans),
    verdicts,
  }
}

spec fn is_accounted_for(verdict: Verdict, plans: [Plan], format: Format) -> Bool {
  match verdict {
    :printed(position) => 0 <= position < plans.size
    :unfit(puzzle, _) => not misfits(puzzle, format).is_empty()
    :faulty(_) => true
  }
}

pub fn title_of(draft: Draft, position: Int) -> Text {
  if draft.title.is_blank() { "Puzzle {position + 1}" } else { draft.title.trim() }
}
