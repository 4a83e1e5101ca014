import random
import ./moves
import ./rules
import ./testing/generators { Shape, planted, with_closed_weeks }
import ./testing/measures { excess, most_alike, servings }

test "the running counts match a recount after each move, and undo restores them" (seed: Int) {
  start = planted(seed, Shape { weeks: 6, per_week: 3, wait: 2, recipes: 12 })
  menus = start.menus
  drawn = if each(false, true) { with_closed_weeks(seed, start.season) } else { start.season }
  season = Season { ..drawn, max_per_cuisine: each(drawn.max_per_cuisine, 1) }
  var board = Board(season, menus, baseline: menus)
  var rng = random.new(seed)
  var move = List<Substitution>()
  if board.unannounced_weeks.is_empty() { return }
  for _ in 0..40 {
    before = (board.menus, board.faults(), board.excess, board.replaced)
    match rng.below(3) {
      0 => moves.draw_exchange(board, edit rng, edit move)
      1 => moves.draw_group_exchange(board, edit rng, edit move)
      else => moves.draw_replacement(board, edit rng, edit move)
    }

    board.apply(move)

    recounted = Board(season, board.menus, baseline: menus)
    expect (board.faults() == 0) == (rules.first_breach(season, board.menus) is none)
    expect board.faults() == recounted.faults()
    expect board.excess == excess(season, board.menus)
    ceiling = max(season.max_per_cuisine, most_alike(season, menus))
    expect board.over_ceiling == excess(Season { ..season, max_per_cuisine: ceiling }, board.menus)
    var lost = servings(season, menus)
    for recipe in servings(season, board.menus) {
      if lost.find(recipe) is some(position) { _ = lost.remove(position) }
    }

    expect board.replaced == lost.size
    expect recounted.replaced == lost.size and recounted.over_ceiling == board.over_ceiling

    if board.faults() > 1 {
      board.undo(move)
      expect (board.menus, board.faults(), board.excess, board.replaced) == before
    }
  }
}
