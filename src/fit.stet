// Fits the curves of one scale's questions, by marginal maximum likelihood with weak priors. All
// the versions are fitted together, so a shared question has one curve, and that links them.
// Any banked questions are held still, and the rest is fitted around them.
import math
import parallel
import ./curve { Curve }
import ./likelihood { Batch, Derivatives, Normal }
import ./optimize { Curvature, Evaluation }
import ./populations { Population }
import ./scales { Scale, enough_answers }

// `curves` has one for each of the scale's questions, and `abilities` one for each population.
// Banked questions set the origin and the unit. If there are none, the students' abilities, taken
// together, have a mean of 0 and a standard deviation of 1.
pub data Fit { curves: List<Curve>, abilities: List<Normal>, has_converged: Bool }

const usual_max_steps = 1000
const batch_size = 4096

// The priors keep a question finite even if everyone, or nobody, got it right. They let a sharpness
// go below zero, since that's how a wrong key shows. `Model.add_question_prior` applies them.
const sharpness_prior = Normal { mean: 1.0, spread: 0.75 }
const log_odds_spread = 3.0
const mean_prior = Normal { mean: 0.0, spread: 1.0 }
const log_spread_prior = Normal { mean: 0.0, spread: 0.25 }

// A fixed prior would draw every term's new sharpnesses the same way. The next term takes them as
// exact, so a bank's unit would creep. So for the questions that may join a bank's scale, the prior
// on sharpness is stretched by a factor that's fitted too. See `Model.add_stretch_prior`.
const log_stretch_prior = Normal { mean: 0.0, spread: 1.0 }

// While banked questions may drift, the usual prior would pass off a strong version as easy
// questions.
const loose_mean_prior = Normal { mean: 0.0, spread: 5.0 }
const negligible_move = 0.1

// The students who answered one question. `log_odds` is that of their being right, and `shares` has
// each population's share of them.
data Audience { log_odds: F64, shares: Map<Size, F64> }

fn audiences_of(scale: Scale, groups: [Population]) -> List<Audience> {
  tallies = scale.tallies()
  var audiences = tallies.map(tally => {
    odds = (F64(tally.right) + 0.5) / (F64(tally.wrong) + 0.5)
    Audience { log_odds: odds.ln(), shares: Map() }
  })

  for population, group in groups {
    for member in group.members {
      for mark in scale.sittings[member].marks {
        share = 1.0 / F64(tallies[mark.question].shown())
        audiences[mark.question].shares.get_or_insert(population, 0.0) += share
      }
    }
  }

  audiences
}

// The parameters come in pairs: each question's sharpness and intercept, and then each population's
// mean and the logarithm of its spread. If any question is `joining`, a last pair has the logarithm
// of the stretch, and a spare.
type Model {
  audiences: List<Audience>,     // One for each question.
  shares: List<F64>,             // Each population's share of the students.
  batches: List<(Size, Batch)>,  // With each one's population.
  banked: Map<Size, Curve>,
  may_drift: Bool = false,  // Frees the banked questions' difficulties.

  // The new questions with enough answers to join a bank's scale, and roughly how much information
  // those answers carry about each one's sharpness.
  joining: Map<Size, F64>,
}

fn joining_questions(scale: Scale, banked: Map<Size, Curve>) -> Map<Size, F64> {
  var joining = Map<Size, F64>()
  if banked.is_empty() { return joining }

  for question, tally in scale.tallies() {
    if tally.shown() >= enough_answers and not banked.has(question) {
      joining[question] = 0.5 * F64(tally.right) * F64(tally.wrong) / F64(tally.shown())
    }
  }

  joining
}

fn Model.of(scale: Scale, groups: [Population], banked: Map<Size, Curve> = Map()) -> Model {
  var batches = List<(Size, Batch)>()
  for population, group in groups {
    for members in group.members.chunks(batch_size) {
      batches.push((population, Batch.of(scale.sittings, members)))
    }
  }

  shares = groups.map(group => F64(group.members.size) / F64(scale.sittings.size))
  joining = joining_questions(scale, banked)
  Model { audiences: audiences_of(scale, groups), shares, batches, banked, joining }
}

fn curve_in(point: [F64], question: Int) -> Curve {
  Curve { sharpness: point[2 * question], intercept: point[2 * question + 1] }
}

fn Model.curves(self, point: [F64]) -> List<Curve> {
  List.filled_by(@audiences.size, question => curve_in(point, question))
}

fn Model.prior_of_means(self) -> Normal {
  if @may_drift { loose_mean_prior } else { mean_prior }
}

fn Model.pair_of(self, population: Int) -> Int { @audiences.size + population }

fn Model.stretch_pair(self) -> Int { @audiences.size + @shares.size }

fn Model.abilities(self, point: [F64], population: Int) -> Normal {
  pair = @pair_of(population)
  Normal { mean: point[2 * pair], spread: point[2 * pair + 1].exp() }
}

// The average of the populations' first or second parameters.
fn Model.average(self, point: [F64], side: Int) -> F64 {
  math.sum_of_pairs(@shares, @population_places(side), (share, at) => share * point[at])
}

// Fixes the origin and unit, by making each of the populations' parameters average zero, so that
// their priors draw them toward each other and not toward any one of them.
fn Model.centered(self, point: [F64]) -> List<F64> {
  var centered = copy point
  for side in 0..2 {
    average = @average(point, side)
    for at in @population_places(side) { centered[at] -= average }
  }

  centered
}

// Turns a gradient for a centered point into one for the point that it came from.
fn Model.uncenter_gradient(self, edit gradient: [F64]) {
  for side in 0..2 {
    places = @population_places(side)
    total = math.sum_of(places, at => gradient[at])
    for population, at in places { gradient[at] -= @shares[population] * total }
  }
}

// Where the first or the second parameter of each population is.
fn Model.population_places(self, side: Int) -> List<Int> {
  List.filled_by(@shares.size, population => 2 * @pair_of(population) + side)
}

// Returns the log density of a question's priors, and adds its derivatives to `pairs`.
//
// They're in terms of the question's own audience: its sharpness in units of their spread, and its
// log odds at their mean. So they're the same wherever a version lies on the scale, and only shared
// questions can place it. Priors on the common scale would say that the versions are alike, and in
// a large pool they would outweigh the link.
fn Model.add_question_prior(self, question: Size, point: [F64], edit pairs: [Derivatives]) -> F64 {
  audience = @audiences[question]
  var mean = 0.0, log_spread = 0.0
  for population, share in audience.shares {
    mean += share * point[2 * @pair_of(population)]
    log_spread += share * point[2 * @pair_of(population) + 1]
  }

  log_stretch = if @joining.has(question) { point[2 * @stretch_pair()] } else { 0.0 }
  (curve, unit) = (curve_in(point, question), (log_spread - log_stretch).exp())
  (sharpness, log_odds) = (curve.sharpness * unit, curve.log_odds(mean))
  log_odds_prior = Normal { mean: audience.log_odds, spread: log_odds_spread }
  pairs[question].add_prior(sharpness_prior, sharpness, (unit, 0.0))
  pairs[question].add_prior(log_odds_prior, log_odds, (mean, 1.0))
  for population, share in audience.shares {
    edit pair = pairs[@pair_of(population)]
    pair.add_prior(sharpness_prior, sharpness, (0.0, share * sharpness))
    pair.add_prior(log_odds_prior, log_odds, (share * curve.sharpness, 0.0))
  }

  if @joining.has(question) {
    pairs[@stretch_pair()].add_prior(sharpness_prior, sharpness, (-sharpness, 0.0))
  }

  sharpness_prior.log_density(sharpness) + log_odds_prior.log_density(log_odds)
}

// Returns the log density of the prior on the stretch, less its cost, and adds their derivatives.
//
// The cost is that of integrating out each sharpness, as in empirical Bayes. It draws them in by
// enough to offset their noise, which would make the next class look narrower. Noise in the link
// works the other way, so only a share is charged, and less for a link with few questions. That
// share was tuned on simulated courses like those in test/courses.py.
fn Model.add_stretch_prior(self, point: [F64], edit pair: Derivatives) -> F64 {
  log_stretch = point[2 * @stretch_pair()]
  var value = log_stretch_prior.log_density(log_stretch)
  pair.add_prior(log_stretch_prior, log_stretch, (1.0, 0.0))
  pair.curvature.second = 1.0  // The spare has no gradient, but the optimizer divides by this.

  share = F64(@banked.size) / F64(@banked.size + 6)
  prior_variance = (sharpness_prior.spread * log_stretch.exp()).powi(2)
  for _, information in @joining {
    ratio = information * prior_variance
    value -= share * 0.5 * ratio.log1p()
    pair.first -= share * ratio / (1.0 + ratio)
  }

  value
}

// On a bank's scale the populations' average is free, and this gives it one prior. If each of them
// were drawn toward the bank's 0, many versions could outweigh the link and hide a stronger class.
//
// Returns that prior's log density. It adds its gradient, and what the populations' own priors owe
// to being measured from the average.
fn Model.add_class_prior(self, point: [F64], edit gradient: [F64]) -> F64 {
  var value = 0.0
  for side, prior in [@prior_of_means(), log_spread_prior] {
    (places, average) = (@population_places(side), @average(point, side))
    total = prior.gradient(average) - math.sum_of(places, at => prior.gradient(point[at] - average))
    for population, at in places { gradient[at] += @shares[population] * total }
    value += prior.log_density(average)
  }

  value
}

// How much harder a question has become, if its sharpness is as banked.
fn move_of(banked: Curve, now: Curve) -> F64 {
  (banked.intercept - now.intercept) / banked.sharpness
}

// Returns the log density of the prior on a banked question's move, and adds its derivatives.
//
// It's a Laplace prior with a rounded peak, which settles the origin where most of the questions
// haven't moved. A normal one would spread a leak over the other questions of its version.
fn add_drift_prior(banked: Curve, now: Curve, edit pair: Derivatives) -> F64 {
  moved = move_of(banked, now)
  distance = moved.hypot(negligible_move)

  // This normal prior has the same gradient here.
  pair.add_prior(
    Normal { mean: 0.0, spread: distance.sqrt() },
    moved,
    (0.0, -1.0 / banked.sharpness),
  )
  -distance
}

// Leaves no gradient for the optimizer to move a banked sharpness by, nor an intercept unless it
// may drift.
fn Model.hold_still(self, edit pair: Derivatives) {
  pair = Derivatives {
    second: if @may_drift { pair.second } else { 0.0 },
    curvature: Curvature {
      first: 1.0,
      cross: 0.0,
      second: if @may_drift { pair.curvature.second } else { 1.0 },
    },
  }
}

fn Model.log_posterior(self, uncentered: [F64]) -> Evaluation {
  centered = @centered(uncentered)
  point = if @banked.is_empty() { centered[..] } else { uncentered }
  var value = 0.0, pairs = List.filled(point.size / 2, Derivatives {})
  for question in 0..@audiences.size {
    if @banked.get(question) is some(curve) {
      if @may_drift {
        value += add_drift_prior(curve, curve_in(point, question), edit pairs[question])
      }
    } else {
      value += @add_question_prior(question, point, edit pairs)
    }
  }

  if not @joining.is_empty() {
    value += @add_stretch_prior(point, edit pairs[@stretch_pair()])
  }

  for pair in @audiences.size..@stretch_pair() {
    (mean, log_spread) = (centered[2 * pair], centered[2 * pair + 1])
    value += @prior_of_means().log_density(mean) + log_spread_prior.log_density(log_spread)
    pairs[pair].add_prior(@prior_of_means(), mean, (1.0, 0.0))
    pairs[pair].add_prior(log_spread_prior, log_spread, (0.0, 1.0))
  }

  curves = @curves(point)
  likelihoods = parallel.map(
    @batches,
    ((population, batch)) => batch.likelihood(curves, @abilities(point, population)),
  )
  for i, (population, batch) in @batches {
    value += likelihoods[i].log_value
    for j, outcome in batch.outcomes { pairs[outcome.question].add(likelihoods[i].by_outcome[j]) }
    pairs[@pair_of(population)].add(likelihoods[i].for_population)
  }

  for question, _ in @banked { @hold_still(edit pairs[question]) }

  var gradient = pairs.flat_map(pair => [pair.first, pair.second])
  if @banked.is_empty() {
    @uncenter_gradient(edit gradient)
  } else {
    value += @add_class_prior(point, edit gradient)
  }

  Evaluation { value, gradient, curvatures: pairs.map(pair => pair.curvature) }
}

// Starts each new question at a typical sharpness and at the odds with which it was answered right,
// with the populations all alike and no stretch.
fn Model.starting_point(self) -> List<F64> {
  var curves = @audiences.map(audience => {
    Curve { sharpness: sharpness_prior.mean, intercept: audience.log_odds }
  })

  for question, curve in @banked { curves[question] = curve }
  other_pairs = @shares.size + if @joining.is_empty() { 0 } else { 1 }
  curves.flat_map(curve => [curve.sharpness, curve.intercept]) + List.filled(2 * other_pairs, 0.0)
}

// The mean and the spread of several groups together. Each comes with its number of students.
fn combined(groups: [(Int, Normal)]) -> Normal {
  total = F64(groups.sum(((count, _)) => count))
  mean = math.sum_of(groups, ((count, normal)) => F64(count) * normal.mean) / total
  squares = math.sum_of(
    groups,
    ((count, normal)) => F64(count) * (normal.spread.powi(2) + (normal.mean - mean).powi(2)),
  )
  Normal { mean, spread: (squares / total).sqrt() }
}

// The mean and the spread of each population's actual students. They can be well away from the
// population's parameters when the questions, and so their priors, outnumber the students.
fn Model.students(self, point: [F64]) -> List<Normal> {
  curves = @curves(point)
  by_batch = parallel.map(
    @batches,
    ((population, batch)) => batch.students(curves, @abilities(point, population)),
  )

  // The parameters count as one more student, so that even a class of one has a spread.
  var parts: List<List<(Int, Normal)>> =
    List.filled_by(@shares.size, i => [(1, @abilities(point, i))])
  for i, (population, batch) in @batches { parts[population].push((batch.size(), by_batch[i])) }
  parts.map(part => combined(part))
}

pub fn fit(
  scale: Scale,
  groups: [Population],
  banked: Map<Size, Curve> = Map(),
  max_steps: Int = usual_max_steps,
) -> Fit {
  require not groups.is_empty()

  // A banked question keeps its curve, whatever the answers to it.
  claim every question, curve in banked {
    if question < scale.questions.size {
      question < result.curves.size and identical(result.curves[question], curve)
    }
  }

  model = Model.of(scale, groups, banked)
  start = model.starting_point()
  best = optimize.maximize(start, max_steps, point => model.log_posterior(point))
  if not banked.is_empty() {
    return Fit {
      curves: List.filled_by(scale.questions.size, i => banked.get(i) else curve_in(best.point, i)),
      abilities: model.students(best.point),
      has_converged: best.has_converged,
    }
  }

  point = model.centered(best.point)
  abilities = model.students(point)

  // This moves the origin to the mean of all the students, and makes their spread the unit.
  overall = combined(List.filled_by(groups.size, i => (groups[i].members.size, abilities[i])))
  Fit {
    curves: model.curves(point).map(curve => Curve {
      sharpness: curve.sharpness * overall.spread,
      intercept: curve.log_odds(overall.mean),
    }),
    abilities: abilities.map(normal => Normal {
      mean: (normal.mean - overall.mean) / overall.spread,
      spread: normal.spread / overall.spread,
    }),
    has_converged: best.has_converged,
  }
}

// How much harder a banked question seems to be, and the standard error of that.
pub data Move { amount: F64, error: F64 }
pub data Moves { by_question: Map<Size, Move>, has_converged: Bool }

// Fits the scale with the banked difficulties set free. A move that all of them share can't be told
// from a change in the class, so the errors are only good for comparing one move with the others.
pub fn moves(scale: Scale, groups: [Population], banked: Map<Size, Curve>) -> Moves {
  require not groups.is_empty(), not banked.is_empty()

  // No number from this fit is banked.
  model = Model { ..Model.of(scale, groups, banked), may_drift: true, joining: Map() }
  start = model.starting_point()
  best = optimize.maximize(start, usual_max_steps, point => model.log_posterior(point))

  // The errors are taken halfway along each move. At its end, a leak that nearly everyone gets
  // right carries so little information that its error would hide it.
  var halfway = copy best.point
  for question, curve in banked {
    halfway[2 * question + 1] = (curve.intercept + halfway[2 * question + 1]) / 2.0
  }

  curvatures = model.log_posterior(halfway).curvatures
  var by_question = Map<Size, Move>()
  for question, curve in banked {
    by_question[question] = Move {
      amount: move_of(curve, curve_in(best.point, question)),
      error: 1.0 / (curve.sharpness * curvatures[question].second.sqrt()),
    }
  }

  Moves { by_question, has_converged: best.has_converged }
}
