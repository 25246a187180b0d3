// The parts that the three fits share: a scale's marks, and the terms that each fit builds its
// posterior from. All the versions are fitted together, so a shared question has one curve, and
// that links them.
import math
import parallel
import ../curve { Curve }
import ../likelihood { Batch, Derivatives, Normal }
import ../populations { Population }
import ../scales { Scale }
import ./parameters { Density, Parameters, Position }

// `curves` has one for each of the scale's questions, and `abilities` one for each population.
// Banked questions set the origin and the unit. If there are none, the students' abilities, taken
// together, have a mean of 0 and a standard deviation of 1.
pub data Fit { curves: List<Curve>, abilities: List<Normal>, has_converged: Bool }

pub const usual_max_steps = 1000
const batch_size = 4096

// The priors keep a question finite even if everyone, or nobody, got it right. They let a sharpness
// go below zero, since that's how a wrong key shows. `Model.add_question_prior` applies them.
pub const sharpness_prior = Normal { mean: 1.0, spread: 0.75 }
const log_odds_spread = 3.0
pub const mean_prior = Normal { mean: 0.0, spread: 1.0 }
const log_spread_prior = Normal { mean: 0.0, spread: 0.25 }

// The students who answered one question. `log_odds` is that of their being right, and `shares` has
// each population's share of them.
data Audience { log_odds: F64, shares: Map<Size, F64> }

fn audiences_of(scale: Scale, groups: [Population]) -> List<Audience> {
  tallies = scale.tallies()
  var audiences = tallies.map(tally => {
    odds = (F64(tally.right) + 0.5) / (F64(tally.wrong) + 0.5)
    Audience { log_odds: odds.ln(), shares: Map() }
  })

  for population, group in groups {
    for member in group.members {
      for mark in scale.sittings[member].marks {
        share = 1.0 / F64(tallies[mark.question].shown())
        audiences[mark.question].shares.get_or_insert(population, 0.0) += share
      }
    }
  }

  audiences
}

pub type Model {
  audiences: List<Audience>,     // One for each question.
  shares: List<F64>,             // Each population's share of the students.
  batches: List<(Size, Batch)>,  // With each one's population.
}

pub fn Model.of(scale: Scale, groups: [Population]) -> Model {
  var batches = List<(Size, Batch)>()
  for population, group in groups {
    for members in group.members.chunks(batch_size) {
      batches.push((population, Batch.of(scale.sittings, members)))
    }
  }

  shares = groups.map(group => F64(group.members.size) / F64(scale.sittings.size))
  Model { audiences: audiences_of(scale, groups), shares, batches }
}

// Starts each new question at a typical sharpness and at the odds with which it was answered right,
// with the populations all alike.
pub fn Model.start(self, banked: Map<Size, Curve> = Map()) -> Parameters {
  var curves = @audiences.map(audience => {
    Curve { sharpness: sharpness_prior.mean, intercept: audience.log_odds }
  })

  for question, curve in banked { curves[question] = curve }
  Parameters { curves, positions: List.filled(@shares.size, Position {}) }
}

// Each population counts by its share of the students.
fn Model.average(self, positions: [Position]) -> Position {
  Position {
    mean: math.sum_of_pairs(@shares, positions, (share, one) => share * one.mean),
    log_spread: math.sum_of_pairs(@shares, positions, (share, one) => share * one.log_spread),
  }
}

// Measures each position from their average.
pub fn Model.centered(self, positions: [Position]) -> List<Position> {
  average = @average(positions)
  positions.map(one => Position {
    mean: one.mean - average.mean,
    log_spread: one.log_spread - average.log_spread,
  })
}

// Shares out among the populations a gradient for their average's mean and log spread.
pub fn Model.add_average_gradient(self, for_mean: F64, for_log_spread: F64, edit density: Density) {
  for population, edit pair in density.by_population {
    pair.first += @shares[population] * for_mean
    pair.second += @shares[population] * for_log_spread
  }
}

// A question's priors are in terms of its own audience: its sharpness in units of their spread, and
// its log odds at their mean. So they're the same wherever a version lies on the scale, and only
// shared questions can place it. Priors on the common scale would say that the versions are alike,
// and in a large pool they would outweigh the link.
pub fn Model.add_question_prior(self, question: Size, at: Parameters, edit density: Density) {
  _ = @add_stretched_question_prior(question, at, 0.0, edit density)
}

// The same priors, but with the one on sharpness stretched. Returns the derivatives for
// `log_stretch`.
pub fn Model.add_stretched_question_prior(
  self,
  question: Size,
  at: Parameters,
  log_stretch: F64,
  edit density: Density,
) -> Derivatives {
  audience = @audiences[question]
  var mean = 0.0, log_spread = 0.0
  for population, share in audience.shares {
    mean += share * at.positions[population].mean
    log_spread += share * at.positions[population].log_spread
  }

  (curve, unit) = (at.curves[question], (log_spread - log_stretch).exp())
  (sharpness, log_odds) = (curve.sharpness * unit, curve.log_odds(mean))
  log_odds_prior = Normal { mean: audience.log_odds, spread: log_odds_spread }
  density.value += sharpness_prior.log_density(sharpness) + log_odds_prior.log_density(log_odds)
  density.by_question[question].add_prior(sharpness_prior, sharpness, (unit, 0.0))
  density.by_question[question].add_prior(log_odds_prior, log_odds, (mean, 1.0))
  for population, share in audience.shares {
    edit pair = density.by_population[population]
    pair.add_prior(sharpness_prior, sharpness, (0.0, share * sharpness))
    pair.add_prior(log_odds_prior, log_odds, (share * curve.sharpness, 0.0))
  }

  var for_stretch = Derivatives {}
  for_stretch.add_prior(sharpness_prior, sharpness, (-sharpness, 0.0))
  for_stretch
}

// The positions are centered, so that these priors draw the populations toward each other and not
// toward any one of them.
pub fn add_population_priors(centered: [Position], prior_of_means: Normal, edit density: Density) {
  for population, one in centered {
    density.value += prior_of_means.log_density(one.mean)
      + log_spread_prior.log_density(one.log_spread)
    density.by_population[population].add_prior(prior_of_means, one.mean, (1.0, 0.0))
    density.by_population[population].add_prior(log_spread_prior, one.log_spread, (0.0, 1.0))
  }
}

// On a bank's scale the populations' average is free, and this gives it one prior. If each of them
// were drawn toward the bank's 0, many versions could outweigh the link and hide a stronger class.
//
// It also adds the gradient that the populations' own priors owe to being measured from the
// average.
pub fn Model.add_class_prior(
  self,
  positions: [Position],
  prior_of_means: Normal,
  edit density: Density,
) {
  (average, centered) = (@average(positions), @centered(positions))
  density.value += prior_of_means.log_density(average.mean)
    + log_spread_prior.log_density(average.log_spread)
  for_mean = prior_of_means.gradient(average.mean)
    - math.sum_of(centered, one => prior_of_means.gradient(one.mean))
  for_log_spread = log_spread_prior.gradient(average.log_spread)
    - math.sum_of(centered, one => log_spread_prior.gradient(one.log_spread))
  @add_average_gradient(for_mean, for_log_spread, edit density)
}

pub fn Model.add_likelihood(self, at: Parameters, edit density: Density) {
  likelihoods = parallel.map(
    @batches,
    ((population, batch)) => batch.likelihood(at.curves, at.positions[population].abilities()),
  )
  for i, (population, batch) in @batches {
    density.value += likelihoods[i].log_value
    for j, outcome in batch.outcomes {
      density.by_question[outcome.question].add(likelihoods[i].by_outcome[j])
    }

    density.by_population[population].add(likelihoods[i].for_population)
  }
}

// The mean and the spread of several groups together. Each comes with its number of students.
pub fn combined(groups: [(Int, Normal)]) -> Normal {
  total = F64(groups.sum(((count, _)) => count))
  mean = math.sum_of(groups, ((count, normal)) => F64(count) * normal.mean) / total
  squares = math.sum_of(
    groups,
    ((count, normal)) => F64(count) * (normal.spread.powi(2) + (normal.mean - mean).powi(2)),
  )
  Normal { mean, spread: (squares / total).sqrt() }
}

// The mean and the spread of each population's actual students. They can be well away from the
// population's parameters when the questions, and so their priors, outnumber the students.
pub fn Model.students(self, at: Parameters) -> List<Normal> {
  by_batch = parallel.map(
    @batches,
    ((population, batch)) => batch.students(at.curves, at.positions[population].abilities()),
  )

  // The parameters count as one more student, so that even a class of one has a spread.
  var parts: List<List<(Int, Normal)>> = at.positions.map(position => [(1, position.abilities())])
  for i, (population, batch) in @batches { parts[population].push((batch.size(), by_batch[i])) }
  parts.map(part => combined(part))
}
