// Runs each stage of the analysis on each scale, and keeps the results together.
import parallel
import ./ability { Estimate }
import ./choices { Choices }
import ./coverage { Level }
import ./fit { Fit }
import ./gradebook { Gradebook }
import ./input { Responses }
import ./links
import ./populations { Population }
import ./scales { Scale }
import ./suspects { Suspicion }

pub data CalibratedScale {
  scale: Scale,
  populations: List<Population>,
  fit: Fit,
  estimates: List<Estimate>,  // One for each sitting.
  link_errors: List<F64>,     // One for each population.
  choices: List<Choices>,     // One for each question.
}

// A link with a larger standard error than this could move a version's students noticeably.
const weak_link_error = 0.25

pub fn CalibratedScale.weakly_linked(self) -> List<Text> {
  var names = List<Text>()
  for i, population in @populations {
    if @link_errors[i] > weak_link_error { names.push(population.name()) }
  }

  names
}

// Returns each suspect question's position and what's wrong with it, the most telling first.
pub fn CalibratedScale.suspects(self) -> List<(Size, Suspicion)> {
  var found = List<(Size, Suspicion)>()
  for question, made in @choices {
    if suspects.review(made, @fit.curves[question]) is some(suspicion) {
      found.push((question, suspicion))
    }
  }

  found.sort_by(((_, suspicion)) => Int(suspicion.concern))
  found
}

pub fn CalibratedScale.levels(self, max_error: F64) -> List<Level> {
  coverage.levels(@scale, @fit.curves, max_error)
}

pub data Calibration {
  scales: List<CalibratedScale>,
  unshown_rows: Int,
  unrated_students: List<Text>,
  unanswered_questions: List<Text>,
}

pub fn calibrate_scale(take scale: Scale) -> CalibratedScale {
  groups = populations.of(scale)
  fitted = fit.fit(scale, groups)
  estimates =
    parallel.map(scale.sittings, sitting => ability.estimate(sitting.marks, fitted.curves))
  link_errors = links.errors(scale, groups, fitted.curves, estimates)
  made = choices.by_question(scale, fitted.curves, estimates)
  CalibratedScale { scale, populations: groups, fit: fitted, estimates, link_errors, choices: made }
}

fn unrated_students(book: Gradebook) -> List<Text> {
  var everyone = Set<Text>(), rated = Set<Text>()
  for sitting in book.sittings {
    everyone.add(sitting.student)
    if not sitting.marks.is_empty() { rated.add(sitting.student) }
  }

  everyone.difference(rated).keys()
}

fn unanswered_questions(book: Gradebook, linked: [Scale]) -> List<Text> {
  answered = Set.of(linked.flat_map(scale => scale.questions.map(question => question.name)))
  book.questions.map(question => question.name).filter(name => not answered.has(name))
}

pub fn calibrate(responses: Responses) -> Calibration {
  linked = scales.split(responses.book)
  unanswered = unanswered_questions(responses.book, linked)
  var calibrated = List<CalibratedScale>()
  for scale in take linked { calibrated.push(calibrate_scale(scale)) }

  Calibration {
    scales: calibrated,
    unshown_rows: responses.unshown_rows,
    unrated_students: unrated_students(responses.book),
    unanswered_questions: unanswered,
  }
}
