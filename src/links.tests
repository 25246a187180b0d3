// A question on which two populations each have this much information.
fn shared_by(one: Size, other: Size, amount: F64) -> Map<Size, F64> {
  Map.of_pairs([(one, amount), (other, amount)])
}

fn variances(information: [Map<Size, F64>], population_count: Size) -> Text {
  errors_from(information, population_count).map(error => (error * error).to_fixed(3)).join(" ")
}

test "questions side by side make a link firmer" {
  expect variances([shared_by(0, 1, 100.0)], 2) == "0.000 0.020"
  expect variances([shared_by(0, 1, 100.0), shared_by(0, 1, 100.0)], 2) == "0.000 0.010"
}

test "errors add up along a chain" {
  chain = [shared_by(0, 1, 100.0), shared_by(1, 2, 20.0), shared_by(2, 3, 100.0)]
  expect variances(chain, 4) == "0.000 0.020 0.120 0.140"
}

test "a question that isn't shared makes no link" {
  expect variances([Map.of_pairs([(Size(1), 500.0)])], 2) == "0.000 100.000"
}
