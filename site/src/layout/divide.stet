// The dividing stage, which shares a puzzle's clues among spreads. It looks for few spreads, and
// then for few letters to copy between them. It only proposes groups, and no rule depends on its
// choices.
import ../puzzles/area { Area, Square }
import ../puzzles/puzzle { Clue }
import ./arrange { Job }

// Positions among a puzzle's clues, in order.
type Group = List<Int>

// Which clue a new group is built around. Neither is always better, so both are tried.
type Start = topmost | longest

// The number of each clue's part, counting from the top left. Each clue has to fit on a spread
// alone.
pub fn divide(job: Job) -> List<Int> {
  attempts = Start.all.map(start => dissolve_spare(job, gather(job, start)))
  var groups = copy attempts.min_by(attempt => attempt.size) else panic("there are two attempts")
  settle(job, edit groups)
  groups.sort_by(group => reading_order(job, group))
  part_numbers(groups, job.puzzle.clues.size)
}

fn part_numbers(groups: [Group], clue_count: Int) -> List<Int> {
  var part_of = List.filled(clue_count, 0)
  for number, group in groups {
    for clue in group { part_of[clue] = number }
  }

  part_of
}

fn fits(job: Job, group: Group) -> Bool { job.arrangement_for(group) is not none }

fn including(group: Group, clue: Int) -> Group {
  var larger = group
  larger.insert(group.partition_point(other => other < clue), clue)
  larger
}

// Twice the middle row and column, which keeps them whole.
fn middle(area: Area) -> (Int, Int) { (area.top + area.bottom, area.left + area.right) }

// Sections whose middles are in the same third of the grid's height count as side by side.
fn reading_order(job: Job, group: Group) -> (Int, Int, Int) {
  row = group.sum(clue => middle(job.puzzle.clues[clue].area).0) / group.size
  column = group.sum(clue => middle(job.puzzle.clues[clue].area).1) / group.size
  if job.cut == :repeated { return (row, column, 0) }
  (3 * row / (2 * job.puzzle.grid.area().rows()), column, row)
}

// Fills one spread after another, each with a starting clue and as many near it as will fit.
fn gather(job: Job, start: Start) -> List<Group> {
  clues = job.puzzle.clues
  var remaining = List.filled_by(clues.size, index => index)
  remaining.sort_by(index => priority(clues[index], start))
  var groups = List<Group>()
  while remaining.first() is some(first) {
    window = best_window(job, first, remaining)
    row = middle(clues[first].area).0
    var group: Group = [first]
    nearby = remaining[1..].filter(index => window.covers(clues[index].area))
    for index in nearby.sorted_by(it => (middle(clues[it].area).0 - row).abs()) {
      larger = including(group, index)
      if fits(job, larger) { group = larger }
    }

    remaining = remaining.filter(index => not group.has(index))
    groups.push(group)
  }

  groups
}

fn priority(clue: Clue, start: Start) -> (Int, Int, Int) {
  match start {
    :topmost => (clue.area.top, clue.area.left, 0)
    :longest => (-max(clue.area.rows(), clue.area.columns()), clue.area.top, clue.area.left)
  }
}

// Of the largest windows on the grid that show the first answer, the one that shows the most of the
// remaining ones. Long answers count for more, since fewer windows can take them.
fn best_window(job: Job, first: Int, remaining: [Int]) -> Area {
  clues = job.puzzle.clues
  whole = job.puzzle.grid.area()
  needed = clues[first].area
  (most_rows, most_columns) = job.reach(job.needs_fold([first]))
  (rows, columns) = (min(most_rows, whole.rows()), min(most_columns, whole.columns()))
  var best = needed, best_score = 0
  for top in max(0, needed.bottom - rows)..=min(needed.top, whole.bottom - rows) {
    for left in max(0, needed.right - columns)..=min(needed.left, whole.right - columns) {
      window = Area { top, left, bottom: top + rows, right: left + columns }
      score =
        remaining.sum(it => if window.covers(clues[it].area) { clues[it].squares.size } else { 0 })
      if score > best_score { (best, best_score) = (window, score) }
    }
  }

  best
}

// Drops each group whose clues can all find room in the others. The last ones are the leftovers.
fn dissolve_spare(job: Job, take groups: List<Group>) -> List<Group> {
  for index in reverse 0..groups.size {
    var others = copy groups
    spare = others.remove(index)
    if spare.all(clue => rehouse(job, edit others, clue)) { groups = others }
  }

  groups
}

fn rehouse(job: Job, edit groups: List<Group>, clue: Int) -> Bool {
  home = groups.find_where(group => fits(job, including(group, clue))) else return false
  groups[home] = including(groups[home], clue)
  true
}

// Moves clues one at a time to the groups whose answers they cross most, so that there are fewer
// letters to copy, while keeping the groups about the same size. Every move lowers that cost, so
// this ends.
fn settle(job: Job, edit groups: List<Group>) {
  clues = job.puzzle.clues
  crossings = crossings_of(clues)
  var part_of = part_numbers(groups, clues.size), has_moved = true
  while has_moved {
    has_moved = false
    for clue in 0..clues.size {
      from = part_of[clue]
      to = better_home(job, groups, clue, from, crossings[clue].map(other => part_of[other]))
        else continue
      groups[from].retain(other => other != clue)
      groups[to] = including(groups[to], clue)
      (part_of[clue], has_moved) = (to, true)
    }
  }
}

// Evening out two groups that differ by an average group's size is worth this many copied letters.
const worth_of_balance = 8

// `crossed` has the group of each answer that crosses this clue's.
fn better_home(job: Job, groups: [Group], clue: Int, from: Int, crossed: [Int]) -> Int? {
  var best: Int? = none, best_gain = 0
  for to, group in groups {
    if to == from or not crossed.has(to) { continue }
    fewer_copies = crossed.count(it => it == to) - crossed.count(it => it == from)
    more_even = groups[from].size - 1 - group.size
    gain = fewer_copies * job.puzzle.clues.size + worth_of_balance * more_even * groups.size
    if gain > best_gain and fits(job, including(group, clue)) { (best, best_gain) = (to, gain) }
  }

  rest = groups[from].filter(other => other != clue)
  if best is none or rest.is_empty() or not fits(job, rest) { return none }
  best
}

// For each clue, the other clues that share a square with it, once for each such square.
fn crossings_of(clues: [Clue]) -> List<List<Int>> {
  var users = Map<Square, List<Int>>()
  for index, clue in clues {
    for square in clue.squares { users.get_or_insert(square, []).push(index) }
  }

  var crossings = List.filled(clues.size, List<Int>())
  for _, sharing in users {
    for index in sharing {
      crossings[index].extend(sharing.filter(other => other != index))
    }
  }

  crossings
}
