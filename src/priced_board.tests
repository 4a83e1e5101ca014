import random
import ./legacy
import ./moves
import ./rules
import ./testing/generators { Shape, planted, with_shelf_lives }

test "the price is the board's, whether a move is applied, refused or undone" (seed: Int) {
  start = planted(seed, Shape { weeks: 5, per_week: 3, wait: 2, recipes: 10 })
  season = with_shelf_lives(seed, start.season)
  forecast = legacy.forecast(season)
  var priced = PricedBoard(season, forecast, start.menus)
  var rng = random.new(seed), move = List<Substitution>()
  for _ in 0..priced.board.unannounced_places() {
    before = copy priced.board.menus
    moves.draw_replacement(priced.board, edit rng, edit move)
    if rng.chance(0.2) {
      priced.apply(move)
    } else if not priced.apply_if(move, board => board.faults() == 0) {
      expect priced.board.menus == before
    } else if rng.chance(0.5) {
      priced.undo(move)
      expect priced.board.menus == before
    } else {
      expect rules.are_valid(season, priced.board.menus)
    }

    expect priced.cents() == Estimate(season, forecast, priced.board.menus).cents
  }
}
