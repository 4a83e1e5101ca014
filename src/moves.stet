// Draws the random moves that the searches try. None of them changes an announced week.
import random { Rng }
import ./board { Board, Substitution }

// When a week only just meets its diets, it may take a second trade to make up for the first.
const second_trade_chance = 0.2

fn random_week(board: Board, edit rng: Rng) -> Size {
  board.unannounced_weeks[rng.below(board.unannounced_weeks.size)]
}

fn random_recipe(board: Board, week: Size, edit rng: Rng) -> Size {
  board.menus[week][rng.below(board.menus[week].size)]
}

// Adds to the move, if the week is unannounced and has just one of the two recipes.
fn trade(board: Board, week: Size, a: Size, b: Size, edit move: List<Substitution>) {
  has_a = board.has(week, a)
  if has_a == board.has(week, b) or board.is_announced(week) { return }
  move.push(Substitution {
    week,
    removed: if has_a { a } else { b },
    added: if has_a { b } else { a },
  })
}

// Trades each pair over a run of weeks that includes these two. When recipes return as soon as they
// may, one can only move if its returns move with it.
fn trade_over_run(
  board: Board,
  weeks: (Size, Size),
  pairs: [(Size, Size)],
  edit rng: Rng,
  edit move: List<Substitution>,
) {
  first = if rng.chance(0.5) { 0 } else { min(weeks.0, weeks.1) }
  last = if rng.chance(0.5) { board.menus.size - 1 } else { max(weeks.0, weeks.1) }
  for (a, b) in pairs {
    for week in first..=last { trade(board, week, a, b, edit move) }
  }
}

// Sets `move` to a random one in which recipes trade places. It may be empty.
pub fn draw_exchange(board: Board, edit rng: Rng, edit move: List<Substitution>) {
  require not board.unannounced_weeks.is_empty()

  move.clear()
  here = random_week(board, edit rng)
  there = random_week(board, edit rng)
  if here == there { return }
  a = random_recipe(board, here, edit rng)
  b = random_recipe(board, there, edit rng)
  if rng.chance(0.5) {
    return trade_over_run(board, (here, there), [(a, b)], edit rng, edit move)
  }

  for week in [here, there] { trade(board, week, a, b, edit move) }

  if rng.chance(second_trade_chance) {
    c = random_recipe(board, here, edit rng)
    d = random_recipe(board, there, edit rng)
    if c == a or c == b or d == a or d == b { return }
    for week in [here, there] { trade(board, week, c, d, edit move) }
  }
}

// Sets `move` to a random one in which some or all of one week's recipes trade places with
// another's. Diets and cuisines can keep each of them from moving alone. It may be empty.
pub fn draw_group_exchange(board: Board, edit rng: Rng, edit move: List<Substitution>) {
  require not board.unannounced_weeks.is_empty()

  move.clear()
  here = random_week(board, edit rng)
  there = random_week(board, edit rng)
  var leaving = board.menus[here].filter(recipe => not board.has(there, recipe))
  var arriving = board.menus[there].filter(recipe => not board.has(here, recipe))
  if leaving.is_empty() { return }
  rng.shuffle(edit leaving)
  rng.shuffle(edit arriving)
  size = if rng.chance(0.5) { leaving.size } else { 1 + rng.below(leaving.size) }
  pairs = List.filled_by(size, position => (leaving[position], arriving[position]))
  if rng.chance(0.5) {
    return trade_over_run(board, (here, there), pairs, edit rng, edit move)
  }

  for (a, b) in pairs {
    for week in [here, there] { trade(board, week, a, b, edit move) }
  }
}

// Sets `move` to a random one in which a recipe gives way to any that remains. It may be empty.
pub fn draw_replacement(board: Board, edit rng: Rng, edit move: List<Substitution>) {
  require not board.unannounced_weeks.is_empty()

  move.clear()
  week = random_week(board, edit rng)
  a = random_recipe(board, week, edit rng)
  b = board.remaining[rng.below(board.remaining.size)]
  if rng.chance(0.5) {
    trade(board, week, a, b, edit move)
  } else {
    trade_over_run(board, (week, week), [(a, b)], edit rng, edit move)
  }
}
