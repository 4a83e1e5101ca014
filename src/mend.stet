// Changes a rotation that breaks a rule, or crowds a cuisine, while replacing few of its servings.
import random
import ./board { Board, Substitution }
import ./cooling { Cooling }
import ./season { Menu, Season }

// What a round of the search charges for each thing that it counts.
table Round  | fault: Int | crowding: Int | replaced: Int {
  gentle     | 12         | 6             | 2
  free       | 12         | 6             | 0
  rules_only | 12         | 0             | 0
}

fn Round.score(self, board: Board) -> Int {
  @fault * board.faults + @crowding * board.crowding + @replaced * board.replaced
}

// Lower is better. The rules come first, then cuisines, then keeping the rotation's servings.
fn rank(board: Board) -> (Int, Int, Int) { (board.faults, board.crowding, board.replaced) }

// Puts the announced weeks back, and makes each other menu full, with no recipe twice.
fn filled(season: Season, rotation: [Menu]) -> List<Menu> {
  var menus = List<Menu>()
  for number, week in season.weeks {
    var menu = Set.of(rotation[number]).keys()
    for recipe in 0..season.recipes.size {
      if menu.size < season.recipes_per_week { menu.push_unique(recipe) }
    }

    menu.truncate(Size(season.recipes_per_week))
    menus.push(week.announced else menu)
  }

  menus
}

// Returns the best menus that it finds, which may still break a rule. The season must have no
// obstacle. Each round tries `effort` moves for each place on an open menu.
pub fn mend(season: Season, rotation: [Menu], effort: Size) -> List<Menu> {
  var board = Board(season, filled(season, rotation))
  var best = copy board.menus, best_rank = rank(board)
  var rng = random.new(1), move = List<Substitution>()
  steps = effort * board.open_slots()
  for round in Round.all {
    if best_rank.0 == 0 and (best_rank.1 == 0 or round.crowding == 0) { break }
    var cooling = Cooling(3.0, 0.3, steps)
    for _ in 0..steps {
      if best_rank == (0, 0, 0) { break }
      cooling.step()
      if rng.chance(0.5) {
        board.draw_exchange(edit rng, edit move)
      } else {
        board.draw_replacement(edit rng, edit move)
      }

      before = round.score(board)
      board.apply(move)
      if rank(board) < best_rank {
        best = board.menus
        best_rank = rank(board)
      }

      if not cooling.accepts(round.score(board) - before, edit rng) { board.undo(move) }
    }
  }

  best
}
