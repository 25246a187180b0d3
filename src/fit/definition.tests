// What the fits' posteriors are tested against. It shares no code with them.
import ../scales { Scale }
import ../synthetic { Class, even_pool }

pub const five_questions = even_pool(5, -1.0, 1.0)

// It has a pair for each of the sample scale's five questions and two versions.
pub const sample_point = List.filled_by(14, i => 0.3 * F64(i % 7) - 0.5)

pub fn sample_scale() -> Scale {
  var class = Class.new(five_questions)
  class.sit("X", 12, 0, 3)
  class.sit("Y", 10, 2, 5)
  class.scale()
}

// The model written from its definition, with a fine grid and no logarithms until the end. The
// sittings are of version X, and maybe of Y, which has to be the smaller. The first `banked`
// questions are in the bank.
pub fn plain_log_posterior(scale: Scale, point: [F64], banked: Int = 0) -> F64 {
  var total = 0.0
  share_of_y =
    F64(scale.sittings.count(sitting => sitting.version == "Y")) / F64(scale.sittings.size)
  var mean_gap = 0.0, log_spread_gap = 0.0, origin = 0.0, log_unit = 0.0
  if point[2 * scale.questions.size..] is [x_mean, x_log_spread, y_mean, y_log_spread] {
    mean_gap = y_mean - x_mean
    log_spread_gap = y_log_spread - x_log_spread
    if banked > 0 {
      origin = x_mean + share_of_y * mean_gap
      log_unit = x_log_spread + share_of_y * log_spread_gap
    }
  }

  total -= origin.powi(2) / 2.0 + (log_unit / 0.25).powi(2) / 2.0
  for part in [-share_of_y, 1.0 - share_of_y] {
    total -= (part * mean_gap).powi(2) / 2.0 + (part * log_spread_gap / 0.25).powi(2) / 2.0
  }

  for i, tally in scale.tallies() {
    if i < banked { continue }
    from_y = scale.sittings.count(sitting => {
      sitting.version == "Y" and sitting.marks.any(mark => mark.question == i)
    })

    part = F64(from_y) / F64(tally.shown()) - share_of_y
    sharpness = point[2 * i] * (log_unit + part * log_spread_gap).exp()
    log_odds = point[2 * i] * (origin + part * mean_gap) + point[2 * i + 1]
    observed = F64(2 * tally.right + 1).ln() - F64(2 * tally.wrong + 1).ln()
    total -= ((sharpness - 1.0) / 0.75).powi(2) / 2.0 + ((log_odds - observed) / 3.0).powi(2) / 2.0
  }

  for sitting in scale.sittings {
    part = if sitting.version == "Y" { 1.0 - share_of_y } else { -share_of_y }
    var chance = 0.0
    for step in -400..=400 {
      z = F64(step) / 50.0
      ability = origin + part * mean_gap + (log_unit + part * log_spread_gap).exp() * z
      var product = (-z * z / 2.0).exp() / 2.5066282746310002 / 50.0
      for mark in sitting.marks {
        odds = (point[2 * mark.question] * ability + point[2 * mark.question + 1]).exp()
        product *= (if mark.is_right { odds } else { 1.0 }) / (1.0 + odds)
      }

      chance += product
    }

    total += chance.ln()
  }

  total
}

// Each number of the gradient has to be the slope of `value`, or zero if it's one that's `held`.
pub fn expect_slopes(gradient: [F64], point: [F64], held: [Int], value: fn([F64]) -> F64) {
  expect gradient.size == point.size
  for i, found in gradient {
    if held.has(i) {
      expect found == 0.0
      continue
    }

    var above = copy point, below = copy point
    above[i] += 1e-4
    below[i] -= 1e-4
    expect (found - (value(above) - value(below)) / 2e-4).abs() < 1e-4
  }
}
