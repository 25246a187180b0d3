const unit = Curvature { first: 1.0, cross: 0.0, second: 1.0 }

// Rosenbrock's valley, upside down. Its peak is at (1, 1).
fn curved_ridge(point: [F64]) -> Evaluation {
  (x, y) = (point[0], point[1])
  offset = y - x * x
  Evaluation {
    value: -(1.0 - x).powi(2) - 100.0 * offset * offset,
    gradient: [2.0 * (1.0 - x) + 400.0 * x * offset, -200.0 * offset],
    curvatures: [unit],
  }
}

test "the optimizer follows a curved ridge to its peak" {
  found = maximize([-1.2, 1.0], 100, curved_ridge)
  expect found.has_converged
  expect found.point.all(coordinate => (coordinate - 1.0).abs() < 1e-3)
}

test "the optimizer says when it ran out of steps" {
  found = maximize([-1.2, 1.0], 3, curved_ridge)
  expect not found.has_converged
  expect curved_ridge(found.point).value > curved_ridge([-1.2, 1.0]).value
}

test "the optimizer takes one step when the curvature is exact" {
  found = maximize([3.0, -7.0], 2, point => {
    (x, y) = (point[0], point[1])
    Evaluation {
      value: -(x * x + x * y + 2.0 * y * y),
      gradient: [-2.0 * x - y, -x - 4.0 * y],
      curvatures: [Curvature { first: 2.0, cross: 1.0, second: 4.0 }],
    }
  })

  expect found == Maximum { point: [0.0, 0.0], has_converged: true }
}

test "the optimizer backs away from where the function isn't defined" {
  found = maximize([0.5, 0.0], 100, point => Evaluation {
    value: point[0].ln() - 100.0 * point[0],
    gradient: [1.0 / point[0] - 100.0, 0.0],
    curvatures: [unit],
  })

  expect found.has_converged and (found.point[0] - 0.01).abs() < 1e-5
}

test "the optimizer says when no step would climb" {
  found = maximize([1.0, 2.0], 100, _ => Evaluation {
    value: 0.0,
    gradient: [1.0, 0.0],
    curvatures: [unit],
  })

  expect found == Maximum { point: [1.0, 2.0], has_converged: false }
}
