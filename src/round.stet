// A round is one run of simulated annealing. It takes some moves that make things worse, and fewer
// as it cools. The mending search and the exchanges are both made of rounds.
import random { Rng }

// Every round draws the same numbers, so that a file and an effort always give the same menus.
const seed = 1

pub type Round { pub rng: Rng, steps_left: Int, temperature: F64, cooling: F64 }

// Cools from `hot` to `cold` in `steps` steps. Both are in the units of the search's score.
pub fn Round.new(hot: F64, cold: F64, steps: Int) -> Round {
  require hot >= cold and cold > 0.0

  Round {
    rng: random.new(seed),
    steps_left: steps,
    temperature: hot,
    cooling: (cold / hot).pow(1.0 / F64(max(steps, 1))),
  }
}

// Begins the next step, or returns false if the round is over.
pub fn Round.next_step(edit self) -> Bool {
  if @steps_left <= 0 { return false }
  @steps_left -= 1
  @temperature *= @cooling
  true
}

// Whether to keep a move that raises the score by this much.
pub fn Round.accepts(edit self, rise: i128) -> Bool {
  rise <= 0 or @rng.float() < (-F64(rise) / @temperature).exp()
}
