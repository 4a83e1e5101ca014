// Simulated annealing: a search takes some moves that make things worse, and fewer as it goes on.
import random { Rng }

pub type Cooling { temperature: F64, factor: F64 }

// Cools from `hot` to `cold` in `steps` steps. Both are in the units of the search's score.
pub fn Cooling.new(hot: F64, cold: F64, steps: Int) -> Cooling {
  require hot >= cold and cold > 0.0

  Cooling { temperature: hot, factor: (cold / hot).pow(1.0 / F64(max(steps, 1))) }
}

pub fn Cooling.step(edit self) { @temperature *= @factor }

pub fn Cooling.accepts(self, rise: i128, edit rng: Rng) -> Bool {
  rise <= 0 or rng.float() < (-F64(rise) / @temperature).exp()
}
