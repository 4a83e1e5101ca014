// The search for menus that keep the rules and the cuisine limit, and replace few of a baseline's
// servings. It ignores waste.
import ./availability
import ./board { Board, Substitution }
import ./moves
import ./round { Round }
import ./season { Menu, Season }

// A round starts at its heat, and charges this much for each of the board's counts. `careful` stays
// near the rotation and preserves its cycle, which is hard to find again when few recipes are
// spare. The others get past announced weeks that the cycle doesn't fit.
table Charges | heat: F64 | clash: Int | shortfall: Int | excess: Int | over_ceiling: Int
    | replaced: Int {
  careful    | 0.5 | 1000 | 12 | 6 | 3 | 2
  loose      | 3.0 | 12   | 12 | 6 | 3 | 2
  rules_only | 3.0 | 12   | 12 | 0 | 0 | 0
}

// A round ends at this part of its heat.
const final_heat = 0.125

// The part of the moves that are exchanges. The rest are replacements.
const exchange_chance = 0.5

fn Charges.score(self, board: Board) -> Int {
  @clash * board.clashes
    + @shortfall * board.shortfall
    + @excess * board.excess
    + @over_ceiling * board.over_ceiling
    + @replaced * board.replaced
}

// Lower is better. The rules come first, then cuisines, then keeping the baseline's servings.
pub data Rank { faults: Int, over_ceiling: Int, excess: Int, replaced: Int }
pub Rank is Ordered

const flawless = Rank { faults: 0, over_ceiling: 0, excess: 0, replaced: 0 }

fn rank(board: Board) -> Rank {
  Rank {
    faults: board.faults(),
    over_ceiling: board.over_ceiling,
    excess: board.excess,
    replaced: board.replaced,
  }
}

pub data Attempt { menus: List<Menu>, rank: Rank }

// Puts the announced weeks back, and makes each other menu full of remaining recipes, with none
// twice.
pub fn filled(season: Season, rotation: [Menu]) -> List<Menu> {
  remaining = availability.remaining(season)
  var menus = List<Menu>()
  for number, week in season.weeks {
    var menu = Set.of(rotation[number]).keys().filter(recipe => remaining.has(recipe))
    for recipe in remaining {
      if menu.size < season.recipes_per_week { menu.push_unique(recipe) }
    }

    menu.truncate(Size(season.recipes_per_week))
    menus.push(week.announced else menu)
  }

  menus
}

// Runs one round from this board, and updates `best` whenever it comes across a better rank.
fn lower_charges(charges: Charges, take board: Board, effort: Size, edit best: Attempt) {
  proved require best.menus.size == board.menus.size
  claim best.menus.size == (old best).menus.size

  var round = Round(charges.heat, charges.heat * final_heat, effort * board.unannounced_places())
  var move = List<Substitution>()
  while best.rank != flawless and round.next_step() {
    if round.rng.chance(exchange_chance) {
      moves.draw_exchange(board, edit round.rng, edit move)
    } else {
      moves.draw_replacement(board, edit round.rng, edit move)
    }

    before = charges.score(board)
    board.apply(move)
    if rank(board) < best.rank { best = Attempt { menus: board.menus, rank: rank(board) } }
    if not round.accepts(charges.score(board) - before) { board.undo(move) }
  }
}

// Replaces one recipe at a time, for as long as that improves the rank.
pub fn settled(season: Season, menus: [Menu], baseline: [Menu]) -> Attempt {
  claim result.menus.size == menus.size

  var board = Board(season, menus, baseline)
  loop {
    before = rank(board)
    for week in copy board.unannounced_weeks {
      for place in 0..season.recipes_per_week { improve_place(edit board, week, place) }
    }

    if rank(board) == before { return Attempt { menus: board.menus, rank: before } }
  }
}

fn improve_place(edit board: Board, week: Size, place: Int) {
  for added in copy board.remaining {
    if board.menus[week].has(added) { continue }
    move = [Substitution { week, removed: board.menus[week][place], added }]
    before = rank(board)
    board.apply(move)
    if rank(board) >= before { board.undo(move) }
  }
}

// Runs the rounds that care for variety, until one keeps the rules and the cuisine limit.
fn search_with_variety(board: Board, effort: Size) -> Attempt {
  claim result.menus.size == board.menus.size

  var best = Attempt { menus: board.menus, rank: rank(board) }
  for charges in [Charges.careful, :loose] {
    lower_charges(charges, board, effort, edit best)
    if best.rank.faults == 0 and best.rank.excess == 0 { break }
  }

  best
}

// Returns the best menus that it finds, which may still break a rule.
pub fn search(season: Season, start: [Menu], baseline: [Menu], effort: Size) -> Attempt {
  claim result.menus.size == start.size

  board = Board(season, start, baseline)
  var best = search_with_variety(board, effort)
  if best.rank.faults > 0 {
    lower_charges(:rules_only, board, effort, edit best)

    // That round was blind to variety, so the others have to win it back.
    if best.rank.faults == 0 {
      best = search_with_variety(Board(season, best.menus, baseline), effort)
    }
  }

  settled(season, best.menus, baseline)
}
