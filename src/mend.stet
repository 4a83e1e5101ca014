// Changes a rotation that breaks a rule, or the cuisine limit, while replacing few of its servings.
import random
import ./availability
import ./board { Board, Substitution }
import ./cooling { Cooling }
import ./moves
import ./season { Menu, Season, Week }

// The search is tried with each of these sets of charges in turn, until one leaves nothing wrong.
// The first stays close to the rotation and preserves its cycle, which is hard to find again when
// few recipes are spare. The others get past announced weeks that the cycle doesn't fit.
table Round | heat: F64 | clash: Int | shortfall: Int | excess: Int | over_ceiling: Int
    | replaced: Int {
  careful    | 0.5 | 1000 | 12 | 6 | 3 | 2
  loose      | 3.0 | 12   | 12 | 6 | 3 | 2
  rules_only | 3.0 | 12   | 12 | 0 | 0 | 0
}

fn Round.score(self, board: Board) -> Int {
  @clash * board.clashes
    + @shortfall * board.shortfall
    + @excess * board.excess
    + @over_ceiling * board.over_ceiling
    + @replaced * board.replaced
}

// Lower is better. The rules come first, then cuisines, then keeping the rotation's servings.
data Rank { faults: Int, over_ceiling: Int, excess: Int, replaced: Int }
Rank is Ordered

fn rank(board: Board) -> Rank {
  Rank {
    faults: board.faults(),
    over_ceiling: board.over_ceiling,
    excess: board.excess,
    replaced: board.replaced,
  }
}

data Attempt { menus: List<Menu>, rank: Rank }

// Puts the announced weeks back, and makes each other menu full of remaining recipes, with none
// twice.
fn filled(season: Season, rotation: [Menu]) -> List<Menu> {
  remaining = availability.remaining(season)
  var menus = List<Menu>()
  for number, week in season.weeks {
    var menu = Set.of(rotation[number]).keys().filter(recipe => remaining.has(recipe))
    for recipe in remaining {
      if menu.size < season.recipes_per_week { menu.push_unique(recipe) }
    }

    menu.truncate(Size(season.recipes_per_week))
    menus.push(week.announced else menu)
  }

  menus
}

fn run_round(round: Round, take board: Board, effort: Size, edit best: Attempt) {
  proved require best.menus.size == board.menus.size
  claim best.menus.size == (old best).menus.size

  steps = effort * board.unannounced_places()
  var cooling = Cooling(round.heat, round.heat / 8.0, steps)
  var rng = random.new(1), move = List<Substitution>()
  for _ in 0..steps {
    if best.rank == Rank { faults: 0, over_ceiling: 0, excess: 0, replaced: 0 } { return }
    cooling.step()
    if rng.chance(0.5) {
      moves.draw_exchange(board, edit rng, edit move)
    } else {
      moves.draw_replacement(board, edit rng, edit move)
    }

    before = round.score(board)
    board.apply(move)
    if rank(board) < best.rank { best = Attempt { menus: board.menus, rank: rank(board) } }
    if not cooling.accepts(round.score(board) - before, edit rng) { board.undo(move) }
  }
}

// Replaces one recipe at a time, for as long as that improves the rank.
fn settled(season: Season, menus: [Menu], baseline: [Menu]) -> Attempt {
  claim result.menus.size == menus.size

  var board = Board(season, menus, baseline)
  loop {
    before = rank(board)
    for week in copy board.unannounced_weeks {
      for place in 0..season.recipes_per_week { improve_place(edit board, week, place) }
    }

    if rank(board) == before { return Attempt { menus: board.menus, rank: before } }
  }
}

fn improve_place(edit board: Board, week: Size, place: Int) {
  for added in copy board.remaining {
    if board.menus[week].has(added) { continue }
    move = [Substitution { week, removed: board.menus[week][place], added }]
    before = rank(board)
    board.apply(move)
    if rank(board) >= before { board.undo(move) }
  }
}

fn search(season: Season, start: [Menu], baseline: [Menu], effort: Size) -> Attempt {
  claim result.menus.size == start.size

  var board = Board(season, start, baseline)
  var best = Attempt { menus: start, rank: rank(board) }
  for round in Round.all {
    if round is :rules_only and best.rank.faults == 0 { break }
    run_round(round, board, effort, edit best)
    if best.rank.faults > 0 { continue }

    // This round was blind to variety, so the others have to win it back.
    if round is :rules_only { return search(season, best.menus, baseline, effort) }
    if best.rank.excess == 0 { break }
  }

  settled(season, best.menus, baseline)
}

// Short seasons that are much easier to solve than this one, and whose menus can be repeated to
// fill it. There are none unless it's longer than the wait.
fn openings(season: Season) -> List<List<Week>> {
  wait = season.repeat_after_weeks
  if wait >= season.weeks.size { return [] }

  // With no recipe to spare, each returns as soon as it may. An announced week then decides every
  // week that's a multiple of the wait from it, however far off, so it takes its place in the
  // cycle.
  var cycle = copy season.weeks[..wait]
  for number, week in season.weeks {
    announced = week.announced else continue
    var menu = copy announced
    make_repeatable(season, edit menu, cycle[number % wait].announced else [], announced)
    cycle[number % wait] = Week { ..week, announced: menu }
  }

  // After the last announced week, each can always repeat an earlier one.
  last_announced = season.weeks.find_last_where(week => week.announced is not none) else 0
  if last_announced < wait or last_announced == season.weeks.size - 1 { return [cycle] }
  [cycle, copy season.weeks[..last_announced + 1]]
}

// An announced recipe that's off the menus can't be repeated, so it gives way to one of these, if
// any remains and isn't `taken`.
fn make_repeatable(season: Season, edit menu: Menu, stand_ins: [Size], taken: [Size]) {
  remaining = availability.remaining(season)
  var spare = stand_ins.filter(recipe => remaining.has(recipe) and not taken.has(recipe))
  for edit recipe in menu {
    if not remaining.has(recipe) and spare.pop() is some(stand_in) { recipe = stand_in }
  }
}

// Solves the opening alone, and repeats it. Then it wins back the variety of `start`.
fn search_from(opening: [Week], season: Season, start: [Menu], effort: Size) -> Attempt {
  claim result.menus.size == season.weeks.size

  short_season = Season { ..season, weeks: opening }
  short_start = filled(short_season, start)
  var menus = search(short_season, short_start, short_start, effort).menus
  last_cycle = opening.size - season.repeat_after_weeks
  for week in last_cycle..opening.size {
    served = menus[last_cycle..].flat_map(menu => menu)
    make_repeatable(season, edit menus[week], availability.remaining(season), served)
  }

  for week in opening.size..start.size { menus.push(menus[week - season.repeat_after_weeks]) }

  // Clashes with announced weeks are settled first, since the search would break up the cycle.
  search(season, settled(season, filled(season, menus), start).menus, start, effort)
}

// Returns the best menus that it finds, which may still break a rule. The season must have no
// obstacle. Each round tries `effort` moves for each place on an unannounced menu.
pub fn mend(season: Season, rotation: [Menu], effort: Size) -> List<Menu> {
  claim result.size == season.weeks.size

  start = filled(season, rotation)
  var best = search(season, start, start, effort)
  for opening in openings(season) {
    if best.rank.faults == 0 { break }
    attempt = search_from(opening, season, start, effort)
    if attempt.rank < best.rank { best = attempt }
  }

  best.menus
}
