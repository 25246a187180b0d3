import ../synthetic { TrueQuestion, one_version }

test "every student is counted, in a class of more than one batch" {
  // These students all get both questions right, so each adds the same amount.
  pool = List.filled(2, TrueQuestion { sharpness: 1.0, difficulty: 0.0, wrong: "A" })
  at = Parameters {
    curves: List.filled(2, Curve { sharpness: 0.5, intercept: 0.5 }),
    positions: [Position {}],
  }

  values = [1, 2, 2 * batch_size + 1].map(students => {
    scale = one_version(pool, students).scale()
    var density = Density.flat(at)
    Model.of(scale, populations.of(scale)).add_likelihood(at, edit density)
    density.value
  })

  expect ((values[2] - values[0]) / (values[1] - values[0]) - F64(2 * batch_size)).abs() < 1e-3
}
