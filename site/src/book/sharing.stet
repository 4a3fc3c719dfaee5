// Which parts of a puzzle use each square, so that a solver can be told where letters carry over.
import ../layout/plan { Plan }
import ../puzzles/area { Area, Square }

pub type Sharing { users: Map<Square, List<Int>> }

pub fn Sharing.new(plan: Plan) -> Sharing {
  var users = Map<Square, List<Int>>()
  for index, clue in plan.job.puzzle.clues {
    for square in clue.squares {
      edit parts = users.get_or_insert(square, [])
      if not parts.has(plan.part_of[index]) { parts.push(plan.part_of[index]) }
    }
  }

  Sharing { users }
}

// The parts that have a clue whose answer runs through this square.
pub fn Sharing.users_of(self, square: Square) -> List<Int> { @users.get(square) else [] }

// The other parts that use any of this one's squares, in order.
pub fn Sharing.neighbors(self, part: Int) -> List<Int> {
  var found = List<Int>()
  for _, parts in @users {
    if parts.has(part) {
      found.extend(parts.filter(other => other != part and not found.has(other)))
    }
  }

  found.sorted()
}

// How many squares have a letter to copy from one part to another.
pub fn Sharing.shared_squares(self) -> Int { @users.count((_, parts) => parts.size > 1) }

// Where a part's answers lie, which is less than it shows if the whole grid is repeated.
pub fn answers_area(plan: Plan, part: Int) -> Area {
  area.around(plan.parts[part].clues.flat_map(set => plan.job.puzzle.clues[set.clue].squares))
}
