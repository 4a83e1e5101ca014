// A board and the estimate of its waste, which are always for the same menus.
import ./board { Board, Substitution }
import ./estimate { Estimate }
import ./legacy { Forecast }
import ./season { Menu, Season }

pub type PricedBoard { pub readonly board: Board, estimate: Estimate }

// These menus are the board's baseline too.
pub fn PricedBoard.new(season: read Season, forecast: read Forecast, menus: [Menu]) -> PricedBoard {
  PricedBoard {
    board: Board(season, menus, baseline: menus),
    estimate: Estimate(season, forecast, menus),
  }
}

pub fn PricedBoard.cents(self) -> i128 { @estimate.cents }

pub fn PricedBoard.apply(edit self, move: [Substitution]) {
  @board.apply(move)
  @estimate.apply(move)
}

// Applies the move if the board that it leads to is allowed, and returns whether it did. Pricing is
// the slow part, so a move that isn't allowed is never priced.
pub fn PricedBoard.apply_if(
  edit self,
  move: [Substitution],
  is_allowed: fn(Board) -> Bool,
) -> Bool {
  @board.apply(move)
  if not is_allowed(@board) {
    @board.undo(move)
    return false
  }

  @estimate.apply(move)
  true
}

// The move has to be the last one that was applied.
pub fn PricedBoard.undo(edit self, move: [Substitution]) {
  @estimate.undo(move)
  @board.undo(move)
}
