// Each row is a question. An odd number gives a point its information, and an even one none.
type Rows = List<[u8; 6]> where it.size <= 9

test "steps and inverting agree, for any average of the points" (rows: Rows, shares: [u8; 6]) {
  var shared = List<Map<Size, F64>>()
  for row in rows {
    var wires = Map<Size, F64>()
    for point, amount in row {
      if amount % 2 == 1 { wires[point] = F64(amount) }
    }

    if not wires.is_empty() { shared.push(wires) }
  }

  circuit = Circuit.of(shared, [0.01, each(5.0, F64.infinity()), 0.01, 1e-6, 1e-6, 1e-6])
  weights = Map.of_pairs(List.filled_by(6, i => (Size(i), F64(shares[i]) / 255.0)))
  expected = circuit.variances_by_inverting([weights])[0]
  expect circuit.variance_by_steps(weights, 100) is some(found)
    and (found - expected).abs() <= 1e-8 + 1e-5 * expected
}

test "steps give up if there are too few to cross a chain" {
  chain = List.filled_by(9, i => Map.of_pairs([(Size(i), 2.0), (Size(i + 1), 2.0)]))
  circuit = Circuit.of(chain, [F64.infinity()] + List.filled(9, 1e-9))
  far_end = Map.of_pairs([(Size(9), 1.0)])
  expect circuit.variance_by_steps(far_end, 5) is none
  expect circuit.variance_by_steps(far_end, 20) is some(found) and (found - 9.0).abs() < 1e-5
}
