// Which parts of a puzzle use each square, so that a solver can be told where letters carry over.
import ../layout/plan { Plan }
import ../puzzles/area { Area, Square }

pub type Sharing { users: Map<Square, List<Int>> }

// Whether a part has a clue whose answer runs through this square.
pub spec fn uses(plan: Plan, part: Int, square: Square) -> Bool {
  uses_among(plan, plan.part_of.size, part, square)
}

// The same, going by just the first `count` clues.
spec fn uses_among(plan: Plan, count: Int, part: Int, square: Square) -> Bool {
  any index, clue in plan.job.puzzle.clues {
    index < count and plan.part_of[index] == part and clue.squares.has(square)
  }
}

pub spec fn Sharing.has(self, part: Int, square: Square) -> Bool {
  @users.get(square) is some(parts) and parts.has(part)
}

pub fn Sharing.new(plan: Plan) -> Sharing {
  claim every part: Int {
    every square: Square { result.has(part, square) == uses(plan, part, square) }
  }

  var sharing = Sharing { users: Map() }
  for index, clue in plan.job.puzzle.clues {
    invariant every part: Int {
      every square: Square {
        sharing.has(part, square) == uses_among(plan, index, part, square)
      }
    }

    sharing.add(plan.part_of[index], clue.squares)
  }

  sharing
}

fn Sharing.add(edit self, user: Int, squares: [Square]) {
  claim @has_added(old self, user, squares)

  for index, square in squares {
    invariant @has_added(old self, user, squares[..index])

    edit parts = @users.get_or_insert(square, [])
    if not parts.has(user) { parts.push(user) }
  }
}

spec fn Sharing.has_added(self, before: Sharing, user: Int, squares: [Square]) -> Bool {
  every part: Int {
    every square: Square {
      @has(part, square) == (before.has(part, square) or (part == user and squares.has(square)))
    }
  }
}

// The parts that have a clue whose answer runs through this square.
pub fn Sharing.users_of(self, square: Square) -> List<Int> {
  claim every part: Int { result.has(part) == @has(part, square) }

  @users.get(square) else []
}

// The other parts that use any of this one's squares, in order.
pub fn Sharing.neighbors(self, part: Int) -> List<Int> {
  claim every other in result {
    other != part and any square: Square { @has(part, square) and @has(other, square) }
  }

  claim every other: Int {
    every square: Square {
      if other != part and @has(part, square) and @has(other, square) { result.has(other) }
    }
  }

  var found = List<Int>()
  for _, parts in @users {
    invariant every other in found {
      other != part and any _, both in @users { both.has(part) and both.has(other) }
    }

    invariant every square, both in @users {
      if not _rest.has(square) and both.has(part) {
        every other in both { other == part or found.has(other) }
      }
    }

    if parts.has(part) {
      found.extend(parts.filter(other => other != part and not found.has(other)))
    }
  }

  found.sorted()
}

// How many squares have a letter to copy from one part to another.
pub fn Sharing.shared_squares(self) -> Int { @users.count((_, parts) => parts.size > 1) }

// Where a part's answers lie, which is less than it shows if the whole grid is repeated.
pub fn answers_area(plan: Plan, part: Int) -> Area {
  area.around(plan.parts[part].clues.flat_map(set => plan.job.puzzle.clues[set.clue].squares))
}
