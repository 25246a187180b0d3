// Runs each stage of the analysis on each scale, and keeps the results together. What's made of
// them is decided elsewhere, as in suspects.stet and banking.stet.
import parallel
import ./ability { Estimate }
import ./bank { Bank }
import ./choices { Choices }
import ./coverage { Level }
import ./drift { Drift }
import ./fit
import ./fit/model { Fit }
import ./gradebook { Gradebook }
import ./input { Responses }
import ./links
import ./placement { Placement, place }
import ./populations { Population }
import ./scales { Scale }
import ./sheet { Problem }
import ./suspects { Suspicion }

pub data CalibratedScale {
  scale: Scale,
  placement: Placement,
  populations: List<Population>,
  fit: Fit,
  drift: Drift,
  estimates: List<Estimate>,  // One for each sitting.
  link_errors: List<F64>,     // One for each population.
  choices: List<Choices>,     // One for each question.
}

// Returns each suspect question's position and what's wrong with it, the most telling first.
pub fn CalibratedScale.suspects(self) -> List<(Size, Suspicion)> {
  // No question loses its weight in the estimates without being listed.
  claim every question in 0..@choices.size {
    question < @fit.curves.size
      and if @fit.curves[question].weight() == 0.0 {
        any entry in result { entry.0 == question }
      }
  }

  // The list has just the questions that are judged suspect.
  claim every question, made in @choices {
    (suspects.review(made, @fit.curves[question], @drift.moved.get(question)) is not none)
      == any entry in result { entry.0 == question }
  }

  var found = List<(Size, Suspicion)>()
  for question, made in @choices {
    invariant every entry in found { entry.0 < question }
    invariant every i in 0..question {
      i < @fit.curves.size
        and (suspects.review(@choices[i], @fit.curves[i], @drift.moved.get(i)) is not none)
          == any entry in found { entry.0 == i }
    }

    if suspects.review(made, @fit.curves[question], @drift.moved.get(question)) is some(suspicion) {
      found.push((question, suspicion))
    }
  }

  found.sort_by(((_, suspicion)) => Int(suspicion.concern))
  found
}

pub fn CalibratedScale.levels(self, max_error: F64) -> List<Level> {
  coverage.levels(@scale, @fit.curves, max_error, @placement.unanswered)
}

pub data Calibration {
  scales: List<CalibratedScale>,  // In order of number.
  bank: Bank,                     // As it was given.
  unshown_rows: Int,
  unrated_students: List<Text>,
  unanswered_questions: List<Text>,
}

// True if each sitting's estimate comes from its own marks and the scale's curves, and so owes
// nothing to a question that it wasn't shown, or to the name of its version.
spec fn CalibratedScale.is_rated_by_own_marks(self) -> Bool {
  @estimates.size == @scale.sittings.size and every i, sitting in @scale.sittings {
    ability.can_estimate(@scale.marks_by_name(sitting), @fit.curves)
      and identical(@estimates[i], ability.estimate(@scale.marks_by_name(sitting), @fit.curves))
  }
}

// True if each banked question is on the scale that has its number, with the bank's curve.
spec fn CalibratedScale.keeps_to(self, bank: Bank) -> Bool {
  every position, question in @scale.questions {
    if bank.entries.get(question.name) is some(entry) {
      @placement.number == entry.scale
        and @placement.banked.has(position)
        and position < @fit.curves.size
        and identical(@fit.curves[position], entry.curve())
    }
  }
}

pub fn calibrate_scale(
  take scale: Scale,
  take placement: Placement = Placement {},
  is_two_stage: Bool = false,
) -> CalibratedScale {
  // Its keys and marks are unchanged, whatever is found to be suspect.
  claim result.scale == old scale
  claim result.is_rated_by_own_marks()
  claim every bank: Bank {
    if (old placement).agrees_with(bank, old scale) { result.keeps_to(bank) }
  }

  claim result.choices.size == result.fit.curves.size
    and result.choices.size == (old scale).questions.size

  groups = populations.of(scale, is_two_stage)
  fitted = fit.fit(scale, groups, placement.banked)
  drifted = drift.find(scale, groups, placement.banked)
  estimates = parallel.map(
    scale.sittings,
    sitting => ability.estimate(scale.marks_by_name(sitting), fitted.curves),
  )
  link_errors =
    links.errors(scale, groups, fitted.curves, estimates, Set.of(placement.banked.keys()))
  made = choices.by_question(scale, fitted.curves, estimates)
  CalibratedScale {
    scale,
    placement,
    populations: groups,
    fit: fitted,
    drift: drifted,
    estimates,
    link_errors,
    choices: made,
  }
}

fn unrated_students(book: Gradebook) -> List<Text> {
  var everyone = Set<Text>(), rated = Set<Text>()
  for sitting in book.sittings {
    everyone.add(sitting.student)
    if not sitting.marks.is_empty() { rated.add(sitting.student) }
  }

  everyone.difference(rated).keys()
}

fn unanswered_questions(book: Gradebook, linked: [Scale]) -> List<Text> {
  answered = Set.of(linked.flat_map(scale => scale.questions.map(question => question.name)))
  book.questions.map(question => question.name).filter(name => not answered.has(name))
}

pub fn calibrate(
  responses: Responses,
  bank: Bank = Bank.empty(),
  is_two_stage: Bool = false,
) -> Calibration {
  // The results are on just the scales that `split` made.
  claim if succeeds {
    is_permutation(
      result.scales.map(calibrated => calibrated.scale),
      scales.split(responses.book, bank),
    )
  }

  claim if succeeds {
    every calibrated in result.scales { calibrated.is_rated_by_own_marks() }
  }

  claim if succeeds {
    identical(result.bank, bank) and every calibrated in result.scales { calibrated.keeps_to(bank) }
  }

  claim if fails { place failed Problem }

  linked = scales.split(responses.book, bank)
  unanswered = unanswered_questions(responses.book, linked)
  placements = place(linked, bank, unanswered)
  var calibrated = List<CalibratedScale>()
  for i, scale in take linked {
    calibrated.push(calibrate_scale(scale, placements[i], is_two_stage))
  }

  calibrated.sort_by(one => one.placement.number)

  Calibration {
    scales: calibrated,
    bank,
    unshown_rows: responses.unshown_rows,
    unrated_students: unrated_students(responses.book),
    unanswered_questions: unanswered,
  }
}

// True if the two sittings answered only banked questions, the same ones in any order, and got the
// same ones right.
spec fn have_same_banked_marks(one: Scale, a: Size, other: Scale, b: Size, bank: Bank) -> Bool {
  mine = one.sittings.get(a) else return false
  scales.have_same_outcomes(one, a, other, b) and every mark in mine.marks {
    one.questions.get(mark.question) is some(question) and bank.entries.has(question.name)
  }
}

// If I answered only banked questions, my estimate and error bar are the same in any two runs with
// that bank, whoever else is in them. `calibrate` claims what the first two lines require.
pub proof fn classmates_are_ignored(
  one: CalibratedScale,
  a: Size,
  other: CalibratedScale,
  b: Size,
  bank: Bank,
) {
  require one.is_rated_by_own_marks(), one.keeps_to(bank)
  require other.is_rated_by_own_marks(), other.keeps_to(bank)
  require have_same_banked_marks(one.scale, a, other.scale, b, bank)
  claim identical(one.estimates[a], other.estimates[b])

  scales.row_order_is_ignored(one.scale, a, other.scale, b)
  ability.other_curves_are_ignored(
    one.scale.marks_by_name(one.scale.sittings[a]),
    one.fit.curves,
    other.scale.marks_by_name(other.scale.sittings[b]),
    other.fit.curves,
  )
}

// If you and I gave the same answers to the same questions, in any order and any versions, we get
// the same estimate.
pub proof fn same_answers_earn_the_same(calibrated: CalibratedScale, a: Size, b: Size) {
  spec scale = calibrated.scale

  require calibrated.is_rated_by_own_marks(), scales.have_same_outcomes(scale, a, scale, b)

  claim identical(calibrated.estimates[a], calibrated.estimates[b])

  scales.row_order_is_ignored(scale, a, scale, b)
  ability.other_curves_are_ignored(
    scale.marks_by_name(scale.sittings[a]),
    calibrated.fit.curves,
    scale.marks_by_name(scale.sittings[b]),
    calibrated.fit.curves,
  )
}
