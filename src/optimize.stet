// Finds the maximum of a smooth function by L-BFGS. The parameters come in pairs, and an estimate
// of the curvature within each pair scales the steps.
import math

// Minus the second derivatives for one pair of parameters. It has to be positive definite.
pub data Curvature { first: F64, cross: F64, second: F64 }

// `curvatures[i]` belongs to the parameters 2i and 2i + 1.
pub data Evaluation { value: F64, gradient: List<F64>, curvatures: List<Curvature> }

pub data Maximum { point: List<F64>, has_converged: Bool }

const remembered_steps = 20
const max_halvings = 40

// The share of the gain that the gradient predicts which a step has to deliver.
const sufficient_gain = 1e-4

// An earlier step, and how far the gradient fell along it. `overlap` is their dot product.
data Step { moved: List<F64>, gradient_fall: List<F64>, overlap: F64 }

fn plus_multiple(base: [F64], factor: F64, other: [F64]) -> List<F64> {
  List.filled_by(base.size, i => base[i] + factor * other[i])
}

fn divide_by_curvature(vector: [F64], curvatures: [Curvature]) -> List<F64> {
  var quotient = List<F64>()
  for pair, curvature in curvatures {
    (x, y) = (vector[2 * pair], vector[2 * pair + 1])
    determinant = curvature.first * curvature.second - curvature.cross * curvature.cross
    quotient.push((curvature.second * x - curvature.cross * y) / determinant)
    quotient.push((curvature.first * y - curvature.cross * x) / determinant)
  }

  quotient
}

// L-BFGS's two-loop recursion, which corrects a Newton step by what the earlier steps showed.
fn direction(here: Evaluation, history: [Step]) -> List<F64> {
  var remainder = copy here.gradient, shares = List.filled(history.size, 0.0)
  for i, step in reverse history {
    shares[i] = math.dot(step.moved, remainder) / step.overlap
    remainder = plus_multiple(remainder, -shares[i], step.gradient_fall)
  }

  var heading = divide_by_curvature(remainder, here.curvatures)
  for i, step in history {
    correction = shares[i] - math.dot(step.gradient_fall, heading) / step.overlap
    heading = plus_multiple(heading, correction, step.moved)
  }

  heading
}

// A smaller gain than this would be lost in the value's rounding, or be of no use.
fn is_negligible(gain: F64, value: F64) -> Bool { gain.abs() <= 1e-9 + 1e-13 * value.abs() }

// Halves a step along `heading` until it gains enough. A value of NaN never does.
fn search_line(
  point: [F64],
  here: Evaluation,
  heading: [F64],
  evaluate: fn([F64]) -> Evaluation,
) -> (List<F64>, Evaluation)? {
  predicted_gain = math.dot(here.gradient, heading)
  var length = 1.0
  for _ in 0..max_halvings {
    candidate = plus_multiple(point, length, heading)
    there = evaluate(candidate)
    if there.value > here.value + sufficient_gain * length * predicted_gain {
      return (candidate, there)
    }

    length /= 2.0
  }

  none
}

// Climbs from `start`. Even if it doesn't converge, the result is no worse than `start`.
pub fn maximize(
  take start: List<F64>,
  max_steps: Int,
  evaluate: fn([F64]) -> Evaluation,
) -> Maximum {
  var here = evaluate(start), point = start, history = List<Step>()
  for _ in 0..max_steps {
    heading = direction(here, history)
    if is_negligible(math.dot(here.gradient, heading), here.value) {
      return Maximum { point, has_converged: true }
    }

    (next, there) = search_line(point, here, heading, evaluate) else break
    moved = plus_multiple(next, -1.0, point)
    gradient_fall = plus_multiple(here.gradient, -1.0, there.gradient)
    overlap = math.dot(moved, gradient_fall)

    // Where the function curves upward, the history no longer describes it.
    if overlap > 0.0 {
      history.push(Step { moved, gradient_fall, overlap })
    } else {
      history.clear()
    }

    if history.size > remembered_steps { _ = history.remove(0) }
    point = next
    here = there
  }

  Maximum { point, has_converged: false }
}
