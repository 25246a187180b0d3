// The numbers that a fit moves. No other module knows how they're laid out for the optimizer.
import ../curve { Curve }
import ../likelihood { Derivatives, Normal }
import ../optimize { Curvature, Evaluation }

// Where one population's abilities lie. Fitting the logarithm keeps the spread above zero.
pub data Position { mean: F64 = 0.0, log_spread: F64 = 0.0 }

pub fn Position.abilities(self) -> Normal { Normal { mean: @mean, spread: @log_spread.exp() } }

pub data Parameters {
  curves: List<Curve>,        // One for each question.
  positions: List<Position>,  // One for each population.
  log_stretch: F64? = none,   // Only a fit around a bank can have a stretch.
}

// The optimizer takes pairs: each question's sharpness and intercept, then each population's mean
// and the logarithm of its spread, and then any stretch, with a spare.
pub fn Parameters.point(self) -> List<F64> {
  var point = @curves.flat_map(curve => [curve.sharpness, curve.intercept])
  for position in @positions { point.extend([position.mean, position.log_spread]) }
  if @log_stretch is some(log_stretch) { point.extend([log_stretch, 0.0]) }
  point
}

// The same parameters with the values that `point` has.
pub fn Parameters.moved_to(self, point: [F64]) -> Parameters {
  rest = point[2 * @curves.size..]
  Parameters {
    curves: pairs_of(point, @curves.size, (sharpness, intercept) => Curve { sharpness, intercept }),
    positions: pairs_of(rest, @positions.size, (mean, log_spread) => Position { mean, log_spread }),
    log_stretch: @log_stretch.map(_ => rest[2 * @positions.size]),
  }
}

fn pairs_of<T>(numbers: [F64], count: Size, make: fn(F64, F64) -> T) -> List<T> {
  List.filled_by(count, pair => make(numbers[2 * pair], numbers[2 * pair + 1]))
}

// A log density, and its derivatives for each pair of the parameters.
pub data Density {
  value: F64 = 0.0,
  by_question: List<Derivatives>,
  by_population: List<Derivatives>,
  for_stretch: Derivatives? = none,
}

// A density with no terms yet.
pub fn Density.flat(at: Parameters) -> Density {
  Density {
    by_question: List.filled(at.curves.size, Derivatives {}),
    by_population: List.filled(at.positions.size, Derivatives {}),
  }
}

// Lays it out as `Parameters.point` does.
pub fn Density.evaluation(take self) -> Evaluation {
  var pairs = take @by_question
  pairs.extend(@by_population)
  if @for_stretch is some(pair) {
    // The spare has no gradient, but the optimizer divides by its curvature.
    pairs.push(Derivatives { ..pair, curvature: Curvature { ..pair.curvature, second: 1.0 } })
  }

  Evaluation {
    value: @value,
    gradient: pairs.flat_map(pair => [pair.first, pair.second]),
    curvatures: pairs.map(pair => pair.curvature),
  }
}

pub data Peak { parameters: Parameters, has_converged: Bool }

pub fn Parameters.climb(self, max_steps: Int, log_density: fn(Parameters) -> Density) -> Peak {
  best = optimize.maximize(@point(), max_steps, point => log_density(@moved_to(point)).evaluation())
  Peak { parameters: @moved_to(best.point), has_converged: best.has_converged }
}
