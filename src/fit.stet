// Fits the curves of one scale's questions, by marginal maximum likelihood with weak priors. All
// the versions are fitted together, so a shared question has one curve, and that links them.
// Any banked questions are held still, and the rest is fitted around them.
import math
import parallel
import ./curve { Curve }
import ./fit/parameters { Density, Parameters, Position }
import ./likelihood { Batch, Derivatives, Normal }
import ./optimize { Curvature }
import ./populations { Population }
import ./scales { Scale, enough_answers }

// `curves` has one for each of the scale's questions, and `abilities` one for each population.
// Banked questions set the origin and the unit. If there are none, the students' abilities, taken
// together, have a mean of 0 and a standard deviation of 1.
pub data Fit { curves: List<Curve>, abilities: List<Normal>, has_converged: Bool }

const usual_max_steps = 1000
const batch_size = 4096

// The priors keep a question finite even if everyone, or nobody, got it right. They let a sharpness
// go below zero, since that's how a wrong key shows. `Model.add_question_prior` applies them.
const sharpness_prior = Normal { mean: 1.0, spread: 0.75 }
const log_odds_spread = 3.0
const mean_prior = Normal { mean: 0.0, spread: 1.0 }
const log_spread_prior = Normal { mean: 0.0, spread: 0.25 }

// A fixed prior would draw every term's new sharpnesses the same way. The next term takes them as
// exact, so a bank's unit would creep. So for the questions that may join a bank's scale, the prior
// on sharpness is stretched by a factor that's fitted too. See `Model.add_stretch_prior`.
const log_stretch_prior = Normal { mean: 0.0, spread: 1.0 }

// While banked questions may drift, the usual prior would pass off a strong version as easy
// questions.
const loose_mean_prior = Normal { mean: 0.0, spread: 5.0 }
const negligible_move = 0.1

// The students who answered one question. `log_odds` is that of their being right, and `shares` has
// each population's share of them.
data Audience { log_odds: F64, shares: Map<Size, F64> }

fn audiences_of(scale: Scale, groups: [Population]) -> List<Audience> {
  tallies = scale.tallies()
  var audiences = tallies.map(tally => {
    odds = (F64(tally.right) + 0.5) / (F64(tally.wrong) + 0.5)
    Audience { log_odds: odds.ln(), shares: Map() }
  })

  for population, group in groups {
    for member in group.members {
      for mark in scale.sittings[member].marks {
        share = 1.0 / F64(tallies[mark.question].shown())
        audiences[mark.question].shares.get_or_insert(population, 0.0) += share
      }
    }
  }

  audiences
}

type Model {
  audiences: List<Audience>,     // One for each question.
  shares: List<F64>,             // Each population's share of the students.
  batches: List<(Size, Batch)>,  // With each one's population.
  banked: Map<Size, Curve>,
  may_drift: Bool = false,  // Frees the banked questions' difficulties.

  // The new questions with enough answers to join a bank's scale, and roughly how much information
  // those answers carry about each one's sharpness.
  joining: Map<Size, F64>,
}

fn joining_questions(scale: Scale, banked: Map<Size, Curve>) -> Map<Size, F64> {
  var joining = Map<Size, F64>()
  if banked.is_empty() { return joining }

  for question, tally in scale.tallies() {
    if tally.shown() >= enough_answers and not banked.has(question) {
      joining[question] = 0.5 * F64(tally.right) * F64(tally.wrong) / F64(tally.shown())
    }
  }

  joining
}

fn Model.of(scale: Scale, groups: [Population], banked: Map<Size, Curve> = Map()) -> Model {
  var batches = List<(Size, Batch)>()
  for population, group in groups {
    for members in group.members.chunks(batch_size) {
      batches.push((population, Batch.of(scale.sittings, members)))
    }
  }

  shares = groups.map(group => F64(group.members.size) / F64(scale.sittings.size))
  joining = joining_questions(scale, banked)
  Model { audiences: audiences_of(scale, groups), shares, batches, banked, joining }
}

fn Model.prior_of_means(self) -> Normal {
  if @may_drift { loose_mean_prior } else { mean_prior }
}

// Each population counts by its share of the students.
fn Model.average(self, positions: [Position]) -> Position {
  Position {
    mean: math.sum_of_pairs(@shares, positions, (share, one) => share * one.mean),
    log_spread: math.sum_of_pairs(@shares, positions, (share, one) => share * one.log_spread),
  }
}

// Measures each position from their average.
fn Model.centered(self, positions: [Position]) -> List<Position> {
  average = @average(positions)
  positions.map(one => Position {
    mean: one.mean - average.mean,
    log_spread: one.log_spread - average.log_spread,
  })
}

// Shares out among the populations a gradient for their average's mean and log spread.
fn Model.add_average_gradient(self, for_mean: F64, for_log_spread: F64, edit density: Density) {
  for population, edit pair in density.by_population {
    pair.first += @shares[population] * for_mean
    pair.second += @shares[population] * for_log_spread
  }
}

// A question's priors are in terms of its own audience: its sharpness in units of their spread, and
// its log odds at their mean. So they're the same wherever a version lies on the scale, and only
// shared questions can place it. Priors on the common scale would say that the versions are alike,
// and in a large pool they would outweigh the link.
fn Model.add_question_prior(self, question: Size, at: Parameters, edit density: Density) {
  _ = @add_stretched_question_prior(question, at, 0.0, edit density)
}

// The same priors, but with the one on sharpness stretched. Returns the derivatives for
// `log_stretch`.
fn Model.add_stretched_question_prior(
  self,
  question: Size,
  at: Parameters,
  log_stretch: F64,
  edit density: Density,
) -> Derivatives {
  audience = @audiences[question]
  var mean = 0.0, log_spread = 0.0
  for population, share in audience.shares {
    mean += share * at.positions[population].mean
    log_spread += share * at.positions[population].log_spread
  }

  (curve, unit) = (at.curves[question], (log_spread - log_stretch).exp())
  (sharpness, log_odds) = (curve.sharpness * unit, curve.log_odds(mean))
  log_odds_prior = Normal { mean: audience.log_odds, spread: log_odds_spread }
  density.value += sharpness_prior.log_density(sharpness) + log_odds_prior.log_density(log_odds)
  density.by_question[question].add_prior(sharpness_prior, sharpness, (unit, 0.0))
  density.by_question[question].add_prior(log_odds_prior, log_odds, (mean, 1.0))
  for population, share in audience.shares {
    edit pair = density.by_population[population]
    pair.add_prior(sharpness_prior, sharpness, (0.0, share * sharpness))
    pair.add_prior(log_odds_prior, log_odds, (share * curve.sharpness, 0.0))
  }

  var for_stretch = Derivatives {}
  for_stretch.add_prior(sharpness_prior, sharpness, (-sharpness, 0.0))
  for_stretch
}

// The positions are centered, so that these priors draw the populations toward each other and not
// toward any one of them.
fn add_population_priors(centered: [Position], prior_of_means: Normal, edit density: Density) {
  for population, one in centered {
    density.value += prior_of_means.log_density(one.mean)
      + log_spread_prior.log_density(one.log_spread)
    density.by_population[population].add_prior(prior_of_means, one.mean, (1.0, 0.0))
    density.by_population[population].add_prior(log_spread_prior, one.log_spread, (0.0, 1.0))
  }
}

// On a bank's scale the populations' average is free, and this gives it one prior. If each of them
// were drawn toward the bank's 0, many versions could outweigh the link and hide a stronger class.
//
// It also adds the gradient that the populations' own priors owe to being measured from the
// average.
fn Model.add_class_prior(
  self,
  positions: [Position],
  prior_of_means: Normal,
  edit density: Density,
) {
  (average, centered) = (@average(positions), @centered(positions))
  density.value += prior_of_means.log_density(average.mean)
    + log_spread_prior.log_density(average.log_spread)
  for_mean = prior_of_means.gradient(average.mean)
    - math.sum_of(centered, one => prior_of_means.gradient(one.mean))
  for_log_spread = log_spread_prior.gradient(average.log_spread)
    - math.sum_of(centered, one => log_spread_prior.gradient(one.log_spread))
  @add_average_gradient(for_mean, for_log_spread, edit density)
}

fn Model.add_likelihood(self, at: Parameters, edit density: Density) {
  likelihoods = parallel.map(
    @batches,
    ((population, batch)) => batch.likelihood(at.curves, at.positions[population].abilities()),
  )
  for i, (population, batch) in @batches {
    density.value += likelihoods[i].log_value
    for j, outcome in batch.outcomes {
      density.by_question[outcome.question].add(likelihoods[i].by_outcome[j])
    }

    density.by_population[population].add(likelihoods[i].for_population)
  }
}

// Returns the log density of the prior on the stretch, less its cost, and adds their derivatives.
//
// The cost is that of integrating out each sharpness, as in empirical Bayes. It draws them in by
// enough to offset their noise, which would make the next class look narrower. Noise in the link
// works the other way, so only a share is charged, and less for a link with few questions. That
// share was tuned on simulated courses like those in test/courses.py.
fn Model.add_stretch_prior(self, log_stretch: F64, edit pair: Derivatives) -> F64 {
  var value = log_stretch_prior.log_density(log_stretch)
  pair.add_prior(log_stretch_prior, log_stretch, (1.0, 0.0))

  share = F64(@banked.size) / F64(@banked.size + 6)
  prior_variance = (sharpness_prior.spread * log_stretch.exp()).powi(2)
  for _, information in @joining {
    ratio = information * prior_variance
    value -= share * 0.5 * ratio.log1p()
    pair.first -= share * ratio / (1.0 + ratio)
  }

  value
}

// How much harder a question has become, if its sharpness is as banked.
fn move_of(banked: Curve, now: Curve) -> F64 {
  (banked.intercept - now.intercept) / banked.sharpness
}

// Returns the log density of the prior on a banked question's move, and adds its derivatives.
//
// It's a Laplace prior with a rounded peak, which settles the origin where most of the questions
// haven't moved. A normal one would spread a leak over the other questions of its version.
fn add_drift_prior(banked: Curve, now: Curve, edit pair: Derivatives) -> F64 {
  moved = move_of(banked, now)
  distance = moved.hypot(negligible_move)

  // This normal prior has the same gradient here.
  pair.add_prior(
    Normal { mean: 0.0, spread: distance.sqrt() },
    moved,
    (0.0, -1.0 / banked.sharpness),
  )
  -distance
}

// Leaves no gradient for the optimizer to move a banked sharpness by, nor an intercept unless it
// may drift.
fn Model.hold_still(self, edit pair: Derivatives) {
  pair = Derivatives {
    second: if @may_drift { pair.second } else { 0.0 },
    curvature: Curvature {
      first: 1.0,
      cross: 0.0,
      second: if @may_drift { pair.curvature.second } else { 1.0 },
    },
  }
}

fn Model.log_posterior(self, uncentered: Parameters) -> Density {
  centered = @centered(uncentered.positions)
  at = if @banked.is_empty() {
    Parameters { ..uncentered, positions: centered }
  } else {
    uncentered
  }

  var density = Density.flat(at), for_stretch = Derivatives {}
  for question, now in at.curves {
    if @banked.get(question) is some(curve) {
      if @may_drift {
        density.value += add_drift_prior(curve, now, edit density.by_question[question])
      }
    } else if at.log_stretch is some(log_stretch) and @joining.has(question) {
      for_stretch.add(@add_stretched_question_prior(question, at, log_stretch, edit density))
    } else {
      @add_question_prior(question, at, edit density)
    }
  }

  if at.log_stretch is some(log_stretch) {
    density.value += @add_stretch_prior(log_stretch, edit for_stretch)
    density.for_stretch = for_stretch
  }

  add_population_priors(centered, @prior_of_means(), edit density)
  @add_likelihood(at, edit density)
  for question, _ in @banked { @hold_still(edit density.by_question[question]) }

  if @banked.is_empty() {
    // This turns the gradient for the centered positions into one for those that they came from.
    for_mean = math.sum_of(density.by_population, pair => pair.first)
    for_log_spread = math.sum_of(density.by_population, pair => pair.second)
    @add_average_gradient(-for_mean, -for_log_spread, edit density)
  } else {
    @add_class_prior(at.positions, @prior_of_means(), edit density)
  }

  density
}

// Starts each new question at a typical sharpness and at the odds with which it was answered right,
// with the populations all alike and no stretch.
fn Model.start(self) -> Parameters {
  var curves = @audiences.map(audience => {
    Curve { sharpness: sharpness_prior.mean, intercept: audience.log_odds }
  })

  for question, curve in @banked { curves[question] = curve }
  Parameters {
    curves,
    positions: List.filled(@shares.size, Position {}),
    log_stretch: if @joining.is_empty() { none } else { 0.0 },
  }
}

// The mean and the spread of several groups together. Each comes with its number of students.
fn combined(groups: [(Int, Normal)]) -> Normal {
  total = F64(groups.sum(((count, _)) => count))
  mean = math.sum_of(groups, ((count, normal)) => F64(count) * normal.mean) / total
  squares = math.sum_of(
    groups,
    ((count, normal)) => F64(count) * (normal.spread.powi(2) + (normal.mean - mean).powi(2)),
  )
  Normal { mean, spread: (squares / total).sqrt() }
}

// The mean and the spread of each population's actual students. They can be well away from the
// population's parameters when the questions, and so their priors, outnumber the students.
fn Model.students(self, at: Parameters) -> List<Normal> {
  by_batch = parallel.map(
    @batches,
    ((population, batch)) => batch.students(at.curves, at.positions[population].abilities()),
  )

  // The parameters count as one more student, so that even a class of one has a spread.
  var parts: List<List<(Int, Normal)>> = at.positions.map(position => [(1, position.abilities())])
  for i, (population, batch) in @batches { parts[population].push((batch.size(), by_batch[i])) }
  parts.map(part => combined(part))
}

pub fn fit(
  scale: Scale,
  groups: [Population],
  banked: Map<Size, Curve> = Map(),
  max_steps: Int = usual_max_steps,
) -> Fit {
  require not groups.is_empty()

  // A banked question keeps its curve, whatever the answers to it.
  claim every question, curve in banked {
    if question < scale.questions.size {
      question < result.curves.size and identical(result.curves[question], curve)
    }
  }

  model = Model.of(scale, groups, banked)
  best = model.start().climb(max_steps, at => model.log_posterior(at))
  if not banked.is_empty() {
    return Fit {
      curves: List.filled_by(
        scale.questions.size,
        i => banked.get(i) else best.parameters.curves[i],
      ),
      abilities: model.students(best.parameters),
      has_converged: best.has_converged,
    }
  }

  found = Parameters { ..best.parameters, positions: model.centered(best.parameters.positions) }
  abilities = model.students(found)

  // This moves the origin to the mean of all the students, and makes their spread the unit.
  overall = combined(List.filled_by(groups.size, i => (groups[i].members.size, abilities[i])))
  Fit {
    curves: found.curves.map(curve => Curve {
      sharpness: curve.sharpness * overall.spread,
      intercept: curve.log_odds(overall.mean),
    }),
    abilities: abilities.map(normal => Normal {
      mean: (normal.mean - overall.mean) / overall.spread,
      spread: normal.spread / overall.spread,
    }),
    has_converged: best.has_converged,
  }
}

// How much harder a banked question seems to be, and the standard error of that.
pub data Move { amount: F64, error: F64 }
pub data Moves { by_question: Map<Size, Move>, has_converged: Bool }

// Fits the scale with the banked difficulties set free. A move that all of them share can't be told
// from a change in the class, so the errors are only good for comparing one move with the others.
pub fn moves(scale: Scale, groups: [Population], banked: Map<Size, Curve>) -> Moves {
  require not groups.is_empty(), not banked.is_empty()

  // No number from this fit is banked.
  model = Model { ..Model.of(scale, groups, banked), may_drift: true, joining: Map() }
  best = model.start().climb(usual_max_steps, at => model.log_posterior(at))

  // The errors are taken halfway along each move. At its end, a leak that nearly everyone gets
  // right carries so little information that its error would hide it.
  var halfway = copy best.parameters
  for question, curve in banked {
    edit intercept = halfway.curves[question].intercept
    intercept = (curve.intercept + intercept) / 2.0
  }

  derivatives = model.log_posterior(halfway).by_question
  var by_question = Map<Size, Move>()
  for question, curve in banked {
    by_question[question] = Move {
      amount: move_of(curve, best.parameters.curves[question]),
      error: 1.0 / (curve.sharpness * derivatives[question].curvature.second.sqrt()),
    }
  }

  Moves { by_question, has_converged: best.has_converged }
}
