// The search for menus that keep the rules and the cuisine limit, and replace few of a baseline's
// servings. It ignores waste.
import random
import ./availability
import ./board { Board, Substitution }
import ./cooling { Cooling }
import ./moves
import ./season { Menu, Season }

// The search is tried with each of these sets of charges in turn, until one leaves nothing wrong.
// The first stays close to the rotation and preserves its cycle, which is hard to find again when
// few recipes are spare. The others get past announced weeks that the cycle doesn't fit.
table Round | heat: F64 | clash: Int | shortfall: Int | excess: Int | over_ceiling: Int
    | replaced: Int {
  careful    | 0.5 | 1000 | 12 | 6 | 3 | 2
  loose      | 3.0 | 12   | 12 | 6 | 3 | 2
  rules_only | 3.0 | 12   | 12 | 0 | 0 | 0
}

fn Round.score(self, board: Board) -> Int {
  @clash * board.clashes
    + @shortfall * board.shortfall
    + @excess * board.excess
    + @over_ceiling * board.over_ceiling
    + @replaced * board.replaced
}

// Lower is better. The rules come first, then cuisines, then keeping the baseline's servings.
pub data Rank { faults: Int, over_ceiling: Int, excess: Int, replaced: Int }
pub Rank is Ordered

fn rank(board: Board) -> Rank {
  Rank {
    faults: board.faults(),
    over_ceiling: board.over_ceiling,
    excess: board.excess,
    replaced: board.replaced,
  }
}

pub data Attempt { menus: List<Menu>, rank: Rank }

// Puts the announced weeks back, and makes each other menu full of remaining recipes, with none
// twice.
pub fn filled(season: Season, rotation: [Menu]) -> List<Menu> {
  remaining = availability.remaining(season)
  var menus = List<Menu>()
  for number, week in season.weeks {
    var menu = Set.of(rotation[number]).keys().filter(recipe => remaining.has(recipe))
    for recipe in remaining {
      if menu.size < season.recipes_per_week { menu.push_unique(recipe) }
    }

    menu.truncate(Size(season.recipes_per_week))
    menus.push(week.announced else menu)
  }

  menus
}

fn run_round(round: Round, take board: Board, effort: Size, edit best: Attempt) {
  proved require best.menus.size == board.menus.size
  claim best.menus.size == (old best).menus.size

  steps = effort * board.unannounced_places()
  var cooling = Cooling(round.heat, round.heat / 8.0, steps)
  var rng = random.new(1), move = List<Substitution>()
  for _ in 0..steps {
    if best.rank == Rank { faults: 0, over_ceiling: 0, excess: 0, replaced: 0 } { return }
    cooling.step()
    if rng.chance(0.5) {
      moves.draw_exchange(board, edit rng, edit move)
    } else {
      moves.draw_replacement(board, edit rng, edit move)
    }

    before = round.score(board)
    board.apply(move)
    if rank(board) < best.rank { best = Attempt { menus: board.menus, rank: rank(board) } }
    if not cooling.accepts(round.score(board) - before, edit rng) { board.undo(move) }
  }
}

// Replaces one recipe at a time, for as long as that improves the rank.
pub fn settled(season: Season, menus: [Menu], baseline: [Menu]) -> Attempt {
  claim result.menus.size == menus.size

  var board = Board(season, menus, baseline)
  loop {
    before = rank(board)
    for week in copy board.unannounced_weeks {
      for place in 0..season.recipes_per_week { improve_place(edit board, week, place) }
    }

    if rank(board) == before { return Attempt { menus: board.menus, rank: before } }
  }
}

fn improve_place(edit board: Board, week: Size, place: Int) {
  for added in copy board.remaining {
    if board.menus[week].has(added) { continue }
    move = [Substitution { week, removed: board.menus[week][place], added }]
    before = rank(board)
    board.apply(move)
    if rank(board) >= before { board.undo(move) }
  }
}

// Runs the rounds that care for variety, until one keeps the rules and the cuisine limit.
fn search_with_variety(board: Board, effort: Size) -> Attempt {
  claim result.menus.size == board.menus.size

  var best = Attempt { menus: board.menus, rank: rank(board) }
  for round in [Round.careful, :loose] {
    run_round(round, board, effort, edit best)
    if best.rank.faults == 0 and best.rank.excess == 0 { break }
  }

  best
}

// Returns the best menus that it finds, which may still break a rule.
pub fn search(season: Season, start: [Menu], baseline: [Menu], effort: Size) -> Attempt {
  claim result.menus.size == start.size

  board = Board(season, start, baseline)
  var best = search_with_variety(board, effort)
  if best.rank.faults > 0 {
    run_round(:rules_only, board, effort, edit best)

    // That round was blind to variety, so the others have to win it back.
    if best.rank.faults == 0 {
      best = search_with_variety(Board(season, best.menus, baseline), effort)
    }
  }

  settled(season, best.menus, baseline)
}
