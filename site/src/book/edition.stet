// Takes the editor's drafts through every stage, to a book and a verdict on each draft.
import ../layout/format { Format }
import ../layout/plan { Plan, can_fit, have_no_room, plan }
import ../puzzles/collection { Draft }
import ../puzzles/puzzle { Puzzle }
import ../puzzles/unseen { looks_blank }
import ./book { Book, bind }
import ./front { PagesInFront }

// A draft that's `printed` has this position among the book's plans.
pub type Verdict = printed(Int) | unfit(Puzzle, clues: List<Int>) | faulty(messages: List<Text>)

// The drafts are kept, each with the title that it was given, to tell later which have changed.
pub type Edition {
  pub readonly book: Book,
  drafts: List<Draft>,
  pub readonly verdicts: List<Verdict>,
}
  // Each verdict is about its own draft, even if its plan was reused.
  claim @verdicts.size == @drafts.size
  claim every at, verdict in @verdicts { is_about(verdict, @drafts[at], @book.plans) }

spec fn is_about(verdict: Verdict, draft: Draft, plans: [Plan]) -> Bool {
  match verdict {
    :printed(position) => plans.get(position) is some(it) and reads_as(draft, it.job.puzzle)
    :unfit(read, _) => reads_as(draft, read)
    :faulty(_) => puzzle.read(draft) fails _
  }
}

spec fn reads_as(draft: Draft, expected: Puzzle) -> Bool {
  puzzle.read(draft) returns read and read == expected
}

// A draft that hasn't changed since the `earlier` edition keeps its plan, so that typing in one
// puzzle of a hundred stays quick.
pub fn publish(
  format: Format,
  title: Str,
  drafts: [Draft],
  pages_in_front: PagesInFront = 0,
  earlier: Edition? = none,
) -> Edition {
  claim result.book.format == format and result.book.pages_in_front == pages_in_front

  // No puzzle goes missing. Each is in the book, or else there's a reason to report.
  claim result.verdicts.size == drafts.size
  claim every at, draft in drafts {
    result.drafts.get(at) is some(it) and it == Draft { ..draft, title: it.title }
  }

  claim every verdict in result.verdicts { is_accounted_for(verdict, result.book.plans, format) }

  titled =
    List.filled_by(drafts.size, at => Draft { ..drafts[at], title: title_of(drafts[at], at) })
  var plans = List<Plan>(), verdicts = List<Verdict>()
  for index, draft in titled {
    invariant verdicts.size == index
    invariant every at, verdict in verdicts { is_about(verdict, titled[at], plans) }

    // Plans are only ever added, so an earlier verdict's position stays good.
    invariant every verdict in verdicts { is_accounted_for(verdict, plans, format) }

    if earlier is some(edition) and edition.plan_for(draft, format) is some(kept) {
      verdicts.push(:printed(plans.size))
      plans.push(kept)
      continue
    }

    read = puzzle.read(draft) catch faults {
      verdicts.push(:faulty(faults.messages))
      continue
    }

    planned = plan(read, format) catch unfit {
      verdicts.push(:unfit(read, unfit.clues))
      continue
    }

    verdicts.push(:printed(plans.size))
    plans.push(planned)
  }

  book = bind(format, if looks_blank(title) { "Crosswords" } else { title }, plans, pages_in_front)
  Edition { book, drafts: titled, verdicts }
}

fn Edition.plan_for(self, draft: Draft, format: Format) -> Plan? {
  claim if result is some(kept) {
    kept.job.format == format and reads_as(draft, kept.job.puzzle)
  }

  if @book.format != format { return none }
  :printed(position) = @verdicts[try @drafts.find(draft)] else return none
  @book.plans[position]
}

spec fn is_accounted_for(verdict: Verdict, plans: [Plan], format: Format) -> Bool {
  match verdict {
    :printed(position) => 0 <= position < plans.size
    :unfit(puzzle, clues) =>
      not can_fit(puzzle, format) and not clues.is_empty() and have_no_room(puzzle, format, clues)
    :faulty(_) => true
  }
}

pub fn title_of(draft: Draft, position: Int) -> Text {
  if looks_blank(draft.title) { "Puzzle {position + 1}" } else { draft.title.trim() }
}
